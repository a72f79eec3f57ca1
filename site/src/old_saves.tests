// Saves just as earlier versions of the page wrote them, which must go on opening.

// The page wrote this before it had shares or hugs. One more pull wins it.
pub const save_from_before_shares = [
  `{"number":529,"size":"enormous","names":{"parent":"Mama","child":"Pip"},"tale":{"family":{`,
  `"helpers":["fig","donkey","granny","goose","tilly","uncle","mouse"],"offers":[`,
  `{"who":"donkey","favor":{"treat":"honey"}},{"who":"granny","favor":{"treat":"bun"}},`,
  `{"who":"fig","favor":{"treat":"kite"}},{"who":"mouse","favor":{"treat":"cheese"}},`,
  `{"who":"uncle","favor":{"treat":"shell"}},{"who":"tilly","favor":{"apology":"granny"}},`,
  `{"who":"fig","favor":{"treat":"shell"}},{"who":"donkey","favor":{"treat":"kite"}},`,
  `{"who":"granny","favor":{"treat":"honey"}},{"who":"goose","favor":{"treat":"bun"}},`,
  `{"who":"goose","favor":{"treat":"honey"}},{"who":"tilly","favor":{"treat":"bun"}},`,
  `{"who":"uncle","favor":{"treat":"kite"}}],"demands":[`,
  `{"who":"tilly","condition":{"sorry_must_help":"granny"}},`,
  `{"who":"fig","condition":{"next_to":"granny"}},`,
  `{"who":"donkey","condition":{"wont_hold":"granny"}},`,
  `{"who":"granny","condition":{"jealous_of":["donkey","kite"]}},`,
  `{"who":"goose","condition":{"apart_from":"donkey"}},`,
  `{"who":"tilly","condition":{"apart_from":"goose"}},`,
  `{"who":"uncle","condition":{"jealous_of":["fig","shell"]}},`,
  `{"who":"mouse","condition":{"next_to":"uncle"}},`,
  `{"who":"mouse","condition":{"apart_from":"tilly"}},`,
  `{"who":"granny","condition":{"wont_hold":"fig"}}],"weight":21,"winning_line":{"bargains":[`,
  `{"who":"donkey","favor":{"treat":"honey"}},{"who":"granny","favor":{"treat":"bun"}},`,
  `{"who":"fig","favor":{"treat":"kite"}},{"who":"mouse","favor":{"treat":"cheese"}},`,
  `{"who":"uncle","favor":{"treat":"shell"}},{"who":"tilly","favor":{"apology":"granny"}}]}},`,
  `"asked":["donkey","granny","fig","mouse","uncle","tilly"],"line":{"bargains":[`,
  `{"who":"donkey","favor":{"treat":"honey"}},{"who":"granny","favor":{"treat":"bun"}},`,
  `{"who":"fig","favor":{"treat":"kite"}},{"who":"mouse","favor":{"treat":"cheese"}},`,
  `{"who":"uncle","favor":{"treat":"shell"}},{"who":"tilly","favor":{"apology":"granny"}}]},`,
  `"attempts":[{"bargains":[]},{"bargains":[]},{"bargains":[]}]},"is_stand_in":true}`,
].join("")

// The page wrote this before anyone could stay at home. It has a share and a hug.
pub const save_from_before_staying_home = [
  `{"number":1,"size":"big","names":{"parent":"Papa","child":"Ada"},`,
  `"tale":{"family":{"helpers":["donkey","granny","goat","grandpa","mouse"],"offers":[`,
  `{"who":"granny","favor":{"treat":"comb"}},{"who":"donkey","favor":{"apology":"granny"}},`,
  `{"who":"grandpa","favor":{"treat":"apple"}},{"who":"mouse","favor":{"treat":"cheese"}},`,
  `{"who":"donkey","favor":{"treat":"comb"}},{"who":"granny","favor":{"treat":"apple"}},`,
  `{"who":"goat","favor":{"treat":"comb"}},{"who":"goat","favor":{"treat":"apple"}},`,
  `{"who":"grandpa","favor":{"treat":"comb"}}],"demands":[`,
  `{"who":"donkey","condition":{"sorry_must_help":"granny"}},`,
  `{"who":"donkey","condition":{"jealous_of":["goat","apple"]}},`,
  `{"who":"granny","condition":{"next_to":"donkey"}},`,
  `{"who":"goat","condition":{"wont_hold":"donkey"}},`,
  `{"who":"grandpa","condition":{"jealous_of":["goat","comb"]}},`,
  `{"who":"mouse","condition":{"next_to":"grandpa"}}],"weight":19,"winning_line":{"bargains":[`,
  `{"who":"donkey","favor":{"apology":"granny"}},{"who":"granny","favor":{"treat":"comb"}},`,
  `{"who":"goat","favor":{"treat":"comb"}},{"who":"grandpa","favor":{"treat":"apple"}},`,
  `{"who":"mouse","favor":{"treat":"cheese"}}],"hugs":[`,
  `{"who":"grandpa","condition":{"jealous_of":["goat","comb"]}}]},"needs_everyone":true},`,
  `"asked":["donkey","granny","goat","grandpa","mouse"],"line":{"bargains":[`,
  `{"who":"donkey","favor":{"apology":"granny"}},{"who":"granny","favor":{"treat":"comb"}},`,
  `{"who":"goat","favor":{"treat":"comb"}},{"who":"grandpa","favor":{"treat":"apple"}},`,
  `{"who":"mouse","favor":{"treat":"cheese"}}],"hugs":[`,
  `{"who":"grandpa","condition":{"jealous_of":["goat","comb"]}}]},"attempts":[{"bargains":[],`,
  `"hugs":[]},{"bargains":[],"hugs":[]}]},"is_stand_in":false}`,
].join("")

// The page wrote this with Granny Dot at home, before it kept any other copy of that.
pub const save_from_before_the_backup = [
  `{"number":11,"size":"big","names":{"parent":"Mama","child":"Pip"},`,
  `"tale":{"family":{"helpers":["donkey","goat","grandpa","mouse"],"offers":[{"who":"grandpa",`,
  `"favor":{"treat":"apple"}},{"who":"mouse","favor":{"treat":"cheese"}},{"who":"donkey",`,
  `"favor":{"treat":"comb"}},{"who":"goat","favor":{"treat":"comb"}},{"who":"goat",`,
  `"favor":{"treat":"apple"}},{"who":"grandpa","favor":{"treat":"comb"}}],`,
  `"demands":[{"who":"donkey","condition":{"jealous_of":["goat","apple"]}},{"who":"goat",`,
  `"condition":{"wont_hold":"donkey"}},{"who":"grandpa","condition":{"jealous_of":["goat",`,
  `"comb"]}},{"who":"mouse","condition":{"next_to":"grandpa"}}],"weight":13,`,
  `"winning_line":{"bargains":[{"who":"grandpa","favor":{"treat":"apple"}},{"who":"mouse",`,
  `"favor":{"treat":"cheese"}},{"who":"donkey","favor":{"treat":"comb"}}],"hugs":[]},`,
  `"needs_everyone":false,"at_home":"granny"},"asked":[],"line":{"bargains":[],"hugs":[]},`,
  `"attempts":[{"bargains":[],"hugs":[]}]},"is_stand_in":false}`,
].join("")
