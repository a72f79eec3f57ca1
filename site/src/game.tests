import json
import random { Rng }
import test_tabs { BrowserTab, css, open_tab, wait }
import ./cast { Helper, Who }
import ./generate { make_family }
import ./home { leaving_at_home }
import ./line { Line }
import ./play { Listener, begin_tale, buttons_on, open_all_ready_to_win, open_save, open_small_tale, pull, recruit, reload_with, saved_text, teller, win }
import ./samples { deal, line_of, small_family, sorry }
import ./tale { Tale }
import ./voice { Voice }

with test_tabs

const apology = "We couldn’t read your saved tale, so here is a fresh one."

fn reload_edited(tab: BrowserTab, from: Str, to: Str) {
  expect saved_text(tab).contains(from)
  reload_with(tab, saved_text(tab).replace(from, to))
}

test "a saved family with a repeat or a stranger is set aside for a fresh one" {
  (list, extra) = each(
    (`"helpers":[`, `"granny",`),
    (`"helpers":[`, `"child",`),
    (`"offers":[`, `{"who":"cow","favor":{"treat":"kite"}},`),
    (`"offers":[`, `{"who":"pig","favor":{"treat":"kite"}},`),
    (`"demands":[`, `{"who":"mouse","condition":"last"},`),
    (`"demands":[`, `{"who":"child","condition":"last"},`),
  )
  tab = open_small_tale()
  reload_edited(tab, list, list + extra)
  expect tab.texts(css(".gauge")) == ["Strength 4 of 21"]
}

test "a saved family with one more helper, offer or demand still loads" {
  (list, extra) = each(
    (`"helpers":[`, `"pig",`),
    (`"offers":[`, `{"who":"goat","favor":{"treat":"kite"}},`),
    (`"demands":[`, `{"who":"cow","condition":"last"},`),
  )
  tab = open_small_tale()
  reload_edited(tab, list, list + extra)
  expect tab.texts(css(".gauge")) == ["Strength 4 of 13"]
}

test "a saved book is set aside just when it has a pull that couldn't have happened" {
  set_time_limit(2m)
  tumble = line_of([deal(:granny, :bun), sorry(:goat, :fig)])
  (real, forged, gauge) = each(
    (tumble, line_of([deal(:granny, :crown)]), "Strength 13 of 13"),
    (tumble, line_of([deal(:granny, :honey)]), "Strength 4 of 21"),  // She never wanted that.
    (tumble, line_of([deal(:cow, :kite)]), "Strength 4 of 21"),      // She was never asked.
    (Line(), line_of([deal(:granny, :bun)]), "Strength 4 of 21"),    // She hadn't come out yet.
    (tumble, small_family().winning_line, "Strength 4 of 21"),       // The turnip came up twice.
  )
  tab = open_small_tale()
  win(tab)
  reload_edited(tab, json.encode(real), json.encode(forged))
  expect tab.texts(css(".gauge")) == [gauge]
}

test "a saved tale is set aside just when someone was asked before they came out" {
  (who, gauge) = each((`"fig"`, "Strength 4 of 13"), (`"cow"`, "Strength 4 of 21"))
  tab = open_small_tale()
  pull(tab)
  reload_edited(tab, `"asked":[`, `"asked":[` + who)
  expect tab.texts(css(".gauge")) == [gauge]
}

test "saved names that clash give way to the usual ones, and the tale is kept" {
  (saved, child, parent) = each(
    (`"parent":"Papa","child":"Ada"`, "Ada", "Papa"),
    (`"parent":"Great-Grandma Harriet","child":"Ada"`, "Ada", "Great-Grandma Harriet"),
    (`"parent":"Mama","child":"Mama"`, "Pip", "Mama"),
    (`"child":"Mama"`, "Pip", "Mama"),
    (`"parent":"Granny  Dot","child":"Ada"`, "Pip", "Mama"),
    (`"parent":"Papa","child":"\u200b"`, "Pip", "Mama"),
  )
  tab = open_small_tale()
  pull(tab)
  recruit(tab, "Granny Dot", "the sticky bun")
  reload_edited(tab, `"parent":"Mama","child":"Pip"`, saved)
  expect tab.texts(css(".verses b")) == ["Granny Dot", child, parent]
  expect not tab.is_visible(apology)
}

fn saved_tale(tab: BrowserTab) -> Tale {
  saved = json.try_decode<Saved>(saved_text(tab))
  saved?.tale else panic("there's no saved tale")
}

// The buttons are read off the screen, so that one that's added later gets pressed too.
fn press_anything_but(tab: BrowserTab, spared: [Str], edit rng: Rng) {
  buttons = buttons_on(tab).filter(
    it => not spared.has(it) and not it.contains(", ") and not it.starts_with("Move ")
  )
  match rng.below(10) {
    0 => tab.press(["enter", "space", "escape"][rng.below(3)])
    1 if buttons.has("Begin") => tab.press_in("Family number", "enter")
    2 => wait(2s)
    else => tab.click(buttons[rng.below(buttons.size)].cut(':').0)
  }
}

test "nothing but Begin anyway loses a pull, whatever is pressed in either of two tabs"
    with Voice = Listener {} {
  set_time_limit(2m)
  tabs = [open_small_tale(), open_tab("/")]
  if each(true, false) { win(tabs[0]) }
  var rng = random.new(each(0..3))
  for _ in 0..100 {
    before = saved_tale(tabs[0])

    // Print would move the test to Chromium, where it takes minutes, so book.tests presses that.
    press_anything_but(tabs[rng.below(2)], ["Begin anyway", "Print"], edit rng)
    after = saved_tale(tabs[0])
    expect after.attempts.first_items(before.attempts.size) == before.attempts
    expect before.attempts.is_empty() or after.family == before.family
  }
}

test "Begin asks about a pull that this tab hasn't heard of, or that couldn't be saved" {
  tab = open_small_tale()
  if each(true, false) {
    elsewhere = open_tab("/", browser: "other")
    pull(elsewhere)
    tab.store(:local, "turnip", elsewhere.stored(:local, "turnip"), is_heard: false)
  } else {
    tab.set_storage_full(true)
    pull(tab)
  }

  tab.click("New tale")
  tab.click("Begin")
  tab.click("Keep this tale")
  tab.click("Cancel")
  expect teller(tab).starts_with("They pulled with a strength of 4")
}

test "a damaged save is owned up to until the next pull, and a first visit has no such message" {
  tab = open_tab("/")
  expect not tab.is_visible(apology)
  pull(tab)
  if each(true, false) {
    reload_edited(tab, `"weight":21`, `"weight":99`)
  } else {
    reload_with(tab, `{`)
  }

  expect tab.is_visible(apology) and teller(tab).ends_with("Give it a pull!")
  pull(tab)
  expect not tab.is_visible(apology)
  tab.reload()
  expect not tab.is_visible(apology) and tab.is_visible("Hint")
}

test "whichever byte of a save is lost, the tale is either kept or said to be gone" {
  set_time_limit(2m)
  tab = open_small_tale()
  pull(tab)
  saved = saved_text(tab)
  is_cut_off = each(true, false)
  for at in 0..saved.size by 61 {
    reload_with(tab, if is_cut_off { saved[..at] } else { saved[..at] + saved[at + 1..] })
    expect tab.is_visible(apology) == (tab.texts(css(".gauge")) == ["Strength 4 of 21"])
  }
}

test "only a pull or a new tale ends the message about a damaged save, in every tab" {
  tab = open_small_tale()
  reload_with(tab, "")
  other = open_tab("/")
  match each("recite", "rename", "abandon the form") {
    "recite" => tab.click("Recite it")
    "rename" => play.rename(tab, "Papa", "Ada")
    else => {
      tab.click("New tale")
      tab.click("Cancel")
    }
  }

  expect tab.is_visible(apology) and other.is_visible(apology)
  tab.reload()
  expect tab.is_visible(apology)
  if each(true, false) {
    pull(tab)
  } else {
    // This is the very family that stood in for the lost one.
    tab.click("New tale")
    tab.type("Family number", "529")
    tab.click("Begin")
  }

  expect not tab.is_visible(apology) and not other.is_visible(apology)
  tab.reload()
  expect not tab.is_visible(apology)
}

test "the message about a damaged save ends even if nothing more can be saved" {
  tab = open_small_tale()
  reload_with(tab, `{`)
  tab.set_storage_full(true)
  expect tab.is_visible(apology)
  if each(true, false) {
    pull(tab)
  } else {
    tab.click("New tale")
    tab.click("Begin")
  }

  expect not tab.is_visible(apology)
}

test "names that are changed on a first visit don't bring the message about a damaged save" {
  tab = open_tab("/")
  tab.set_storage_full(each(true, false))
  play.rename(tab, "Papa", "Ada")
  expect not tab.is_visible(apology)
  tab.reload()
  expect not tab.is_visible(apology)
}

test "a tab that's open when the save is damaged keeps its tale, and so has nothing to say" {
  tab = open_small_tale()
  tab.store(:local, "turnip", `{`)
  expect tab.texts(css(".gauge")) == ["Strength 4 of 13"] and not tab.is_visible(apology)
  pull(tab)
  tab.reload()
  expect tab.texts(css(".gauge")) == ["Strength 4 of 13"] and not tab.is_visible(apology)
}

// The page wrote this before it had shares or hugs. One more pull wins it.
const save_from_before_shares = [
  `{"number":529,"size":"enormous","names":{"parent":"Mama","child":"Pip"},"tale":{"family":{`,
  `"helpers":["fig","donkey","granny","goose","tilly","uncle","mouse"],"offers":[`,
  `{"who":"donkey","favor":{"treat":"honey"}},{"who":"granny","favor":{"treat":"bun"}},`,
  `{"who":"fig","favor":{"treat":"kite"}},{"who":"mouse","favor":{"treat":"cheese"}},`,
  `{"who":"uncle","favor":{"treat":"shell"}},{"who":"tilly","favor":{"apology":"granny"}},`,
  `{"who":"fig","favor":{"treat":"shell"}},{"who":"donkey","favor":{"treat":"kite"}},`,
  `{"who":"granny","favor":{"treat":"honey"}},{"who":"goose","favor":{"treat":"bun"}},`,
  `{"who":"goose","favor":{"treat":"honey"}},{"who":"tilly","favor":{"treat":"bun"}},`,
  `{"who":"uncle","favor":{"treat":"kite"}}],"demands":[`,
  `{"who":"tilly","condition":{"sorry_must_help":"granny"}},`,
  `{"who":"fig","condition":{"next_to":"granny"}},`,
  `{"who":"donkey","condition":{"wont_hold":"granny"}},`,
  `{"who":"granny","condition":{"jealous_of":["donkey","kite"]}},`,
  `{"who":"goose","condition":{"apart_from":"donkey"}},`,
  `{"who":"tilly","condition":{"apart_from":"goose"}},`,
  `{"who":"uncle","condition":{"jealous_of":["fig","shell"]}},`,
  `{"who":"mouse","condition":{"next_to":"uncle"}},`,
  `{"who":"mouse","condition":{"apart_from":"tilly"}},`,
  `{"who":"granny","condition":{"wont_hold":"fig"}}],"weight":21,"winning_line":{"bargains":[`,
  `{"who":"donkey","favor":{"treat":"honey"}},{"who":"granny","favor":{"treat":"bun"}},`,
  `{"who":"fig","favor":{"treat":"kite"}},{"who":"mouse","favor":{"treat":"cheese"}},`,
  `{"who":"uncle","favor":{"treat":"shell"}},{"who":"tilly","favor":{"apology":"granny"}}]}},`,
  `"asked":["donkey","granny","fig","mouse","uncle","tilly"],"line":{"bargains":[`,
  `{"who":"donkey","favor":{"treat":"honey"}},{"who":"granny","favor":{"treat":"bun"}},`,
  `{"who":"fig","favor":{"treat":"kite"}},{"who":"mouse","favor":{"treat":"cheese"}},`,
  `{"who":"uncle","favor":{"treat":"shell"}},{"who":"tilly","favor":{"apology":"granny"}}]},`,
  `"attempts":[{"bargains":[]},{"bargains":[]},{"bargains":[]}]},"is_stand_in":true}`,
].join("")

test "a tale that was saved before there were shares opens as it was, and wins" {
  tab = open_save(save_from_before_shares)
  expect saved_tale(tab).family == make_family(529, :enormous)
  expect tab.texts(css(".gauge")) == ["Strength 21 of 21"]
  tab.click("Ask the goose")
  expect tab.count(css(".tile, .hugs-left")) == 0
  pull(tab)
  expect teller(tab) == "All 8 of them pulled together, and up came the turnip!"
}

test "an ordinary tale that's saved with a share is damaged" {
  tab = open_save(save_from_before_shares)
  tilly = `{"who":"tilly","favor":{"apology":"granny"}}]},"attempts"`
  reload_edited(tab, tilly, tilly.replace(`"apology":"granny"`, `"treat":"bun"`))
  expect tab.is_visible(apology)
}

test "a save with a hug too many is owned up to, and gives way to an ordinary tale" {
  tab = open_all_ready_to_win()
  hug = `{"who":"fig","condition":{"next_to":"granny"}}]},"attempts"`
  reload_edited(tab, hug, `{"who":"mouse","condition":{"next_to":"uncle"}},` + hug)
  expect tab.is_visible(apology) and tab.texts(css(".gauge, .hugs-left")) == ["Strength 4 of 21"]
}

// The page wrote this before anyone could stay at home. It has a share and a hug.
const save_from_before_staying_home = [
  `{"number":1,"size":"big","names":{"parent":"Papa","child":"Ada"},`,
  `"tale":{"family":{"helpers":["donkey","granny","goat","grandpa","mouse"],"offers":[`,
  `{"who":"granny","favor":{"treat":"comb"}},{"who":"donkey","favor":{"apology":"granny"}},`,
  `{"who":"grandpa","favor":{"treat":"apple"}},{"who":"mouse","favor":{"treat":"cheese"}},`,
  `{"who":"donkey","favor":{"treat":"comb"}},{"who":"granny","favor":{"treat":"apple"}},`,
  `{"who":"goat","favor":{"treat":"comb"}},{"who":"goat","favor":{"treat":"apple"}},`,
  `{"who":"grandpa","favor":{"treat":"comb"}}],"demands":[`,
  `{"who":"donkey","condition":{"sorry_must_help":"granny"}},`,
  `{"who":"donkey","condition":{"jealous_of":["goat","apple"]}},`,
  `{"who":"granny","condition":{"next_to":"donkey"}},`,
  `{"who":"goat","condition":{"wont_hold":"donkey"}},`,
  `{"who":"grandpa","condition":{"jealous_of":["goat","comb"]}},`,
  `{"who":"mouse","condition":{"next_to":"grandpa"}}],"weight":19,"winning_line":{"bargains":[`,
  `{"who":"donkey","favor":{"apology":"granny"}},{"who":"granny","favor":{"treat":"comb"}},`,
  `{"who":"goat","favor":{"treat":"comb"}},{"who":"grandpa","favor":{"treat":"apple"}},`,
  `{"who":"mouse","favor":{"treat":"cheese"}}],"hugs":[`,
  `{"who":"grandpa","condition":{"jealous_of":["goat","comb"]}}]},"needs_everyone":true},`,
  `"asked":["donkey","granny","goat","grandpa","mouse"],"line":{"bargains":[`,
  `{"who":"donkey","favor":{"apology":"granny"}},{"who":"granny","favor":{"treat":"comb"}},`,
  `{"who":"goat","favor":{"treat":"comb"}},{"who":"grandpa","favor":{"treat":"apple"}},`,
  `{"who":"mouse","favor":{"treat":"cheese"}}],"hugs":[`,
  `{"who":"grandpa","condition":{"jealous_of":["goat","comb"]}}]},"attempts":[{"bargains":[],`,
  `"hugs":[]},{"bargains":[],"hugs":[]}]},"is_stand_in":false}`,
].join("")

test "a tale that was saved before anyone could stay at home opens as it was, with Nobody" {
  (saved, gauge) = each(
    (save_from_before_staying_home, "Strength 19 of 19"),
    (save_from_before_shares, "Strength 21 of 21"),
  )
  tab = open_save(saved)
  expect tab.texts(css(".gauge")) == [gauge] and not tab.is_visible(apology)
  pull(tab)
  expect tab.is_visible("To supper!")
  tab.click("New tale")
  expect tab.value("Stays at home") == ""
}

test "a save that mentions whoever is at home is damaged" {
  (list, extra) = each(
    (`"helpers":[`, `"donkey",`),
    (`"offers":[`, `{"who":"goose","favor":{"apology":"donkey"}},`),
    (`"demands":[`, `{"who":"goose","condition":{"apart_from":"donkey"}},`),
  )
  tab = begin_tale(529, :enormous, at_home: :donkey)
  reload_edited(tab, list, list + extra)
  expect tab.is_visible(apology)
}

fn reload_cut_short(tab: BrowserTab) {
  saved = saved_text(tab)
  reload_with(tab, saved[..saved.size - 5])
}

// What the form's list starts at.
fn listed_at_home(tab: BrowserTab) -> Text {
  tab.click("New tale")
  chosen = tab.value("Stays at home")
  tab.click("Cancel")
  chosen
}

// The page wrote this before it kept the choice apart from the tale.
const old_save_without_granny = [
  `{"number":11,"size":"big","names":{"parent":"Mama","child":"Pip"},`,
  `"tale":{"family":{"helpers":["donkey","goat","grandpa","mouse"],"offers":[{"who":"grandpa",`,
  `"favor":{"treat":"apple"}},{"who":"mouse","favor":{"treat":"cheese"}},{"who":"donkey",`,
  `"favor":{"treat":"comb"}},{"who":"goat","favor":{"treat":"comb"}},{"who":"goat",`,
  `"favor":{"treat":"apple"}},{"who":"grandpa","favor":{"treat":"comb"}}],`,
  `"demands":[{"who":"donkey","condition":{"jealous_of":["goat","apple"]}},{"who":"goat",`,
  `"condition":{"wont_hold":"donkey"}},{"who":"grandpa","condition":{"jealous_of":["goat",`,
  `"comb"]}},{"who":"mouse","condition":{"next_to":"grandpa"}}],"weight":13,`,
  `"winning_line":{"bargains":[{"who":"grandpa","favor":{"treat":"apple"}},{"who":"mouse",`,
  `"favor":{"treat":"cheese"}},{"who":"donkey","favor":{"treat":"comb"}}],"hugs":[]},`,
  `"needs_everyone":false,"at_home":"granny"},"asked":[],"line":{"bargains":[],"hugs":[]},`,
  `"attempts":[{"bargains":[],"hugs":[]}]},"is_stand_in":false}`,
].join("")

fn open_with_granny_at_home(is_old_save: Bool) -> BrowserTab {
  if is_old_save {
    open_save(old_save_without_granny)
  } else {
    begin_tale(11, :big, at_home: :granny)
  }
}

test "Granny Dot stays at home when the save is damaged, until a tale begins with Nobody" {
  is_old_save = each(false, true)
  tab = open_with_granny_at_home(is_old_save)
  if not is_old_save { pull(tab) }
  if each(true, false) { reload_cut_short(tab) } else { reload_with(tab, "oops") }
  expect tab.is_visible(apology) and tab.texts(css(".gauge")) == ["Strength 4 of 18"]
  expect tab.count(css("[data-who=granny]")) == 0 and listed_at_home(tab) == "granny"
  pull(tab)
  expect teller(tab).ends_with("The noise brought out Cousin Fig, the donkey and the goose.")

  tab.click("New tale")
  tab.type("Stays at home", "Nobody")
  tab.click("Begin")
  tab.click("Begin anyway")
  reload_cut_short(tab)
  expect tab.texts(css(".gauge")) == ["Strength 4 of 21"]
  pull(tab)
  expect teller(tab).ends_with("The noise brought out Cousin Fig, the donkey and Granny Dot.")
}

test "a save that's missing gives way to an ordinary tale without Granny Dot, and no message" {
  tab = begin_tale(11, :big, needs_everyone: true, at_home: :granny)
  play.rename(tab, "Mama", "Ada")
  pull(tab)
  reload_with(tab, none)
  expect not tab.is_visible(apology)
    and tab.texts(css(".gauge, .hugs-left")) == ["Strength 4 of 18"]
  expect tab.texts(css(".verses b")) == ["Pip", "Mama"]
}

fn expect_at_home(tab: BrowserTab, absent: Helper) {
  expect tab.count(css("[data-who={absent.name}]")) == 0 and listed_at_home(tab) == absent.name
}

test "whoever is at home stays there through a lost or damaged save, a change of names and another" {
  set_time_limit(2m)
  absent = each(Who.all.filter_map(who => Helper.of(who)))
  tab = begin_tale(11, :big, needs_everyone: true, at_home: absent)
  for (damaged, child) in [(none, "Ada"), (some(""), "Bo"), (some("null"), "Cy")] {
    reload_with(tab, damaged)
    expect_at_home(tab, absent)
    play.rename(tab, "Papa", child)
    expect saved_tale(tab).family == leaving_at_home(make_family(529, :enormous), absent)
  }
}

// Much of this leaves a save that can still be read.
test "whoever is at home stays there, whichever field of the save is lost, misspelled or changed" {
  set_time_limit(3m)
  tab = open_with_granny_at_home(each(false, true))
  saved = saved_text(tab)
  pieces = saved.split(',').list()
  for at, piece in pieces {
    // The lists of offers, demands and bargains are long, and all alike.
    if ["who", "favor", "condition"].any(key => piece.contains(key)) { continue }
    brackets = piece[piece.find('}') else piece.size..]
    (before, after) = (pieces[..at].join(","), pieces[at + 1..].map(it => ",{it}").join(""))
    for damaged in Set.of([
      before + brackets + after,
      saved.replace(piece, piece.replace(`":`, `x":`)),
      saved.replace(piece, piece.replace(`"granny"`, "null")),
      saved.replace(piece, piece.replace(`"granny"`, `"cat"`)),
    ]) {
      reload_with(tab, damaged)
      expect_at_home(tab, :granny)
    }
  }
}

test "a tab that missed the choice doesn't bring its own tale back over a damaged save" {
  stale = open_tab("/")
  if each(true, false) { pull(stale) }
  elsewhere = open_tab("/", browser: "other")
  elsewhere.click("New tale")
  elsewhere.type("Stays at home", "Granny Dot")
  elsewhere.click("Begin")
  is_heard = each(true, false)
  for key in elsewhere.stored_keys(:local) {
    text = if key == "turnip" { "oops" } else { elsewhere.stored(:local, key) }
    stale.store(:local, key, text, is_heard: is_heard)
  }

  if each(true, false) { pull(stale) } else { play.rename(stale, "Papa", "Ada") }
  expect_at_home(stale, :granny)
  stale.reload()
  expect_at_home(stale, :granny)
}

test "a choice that can't be read is put right by the tale, and nobody is at home if neither can" {
  tab = open_with_granny_at_home(false)
  tab.store(:local, "turnip-at-home", each(none, some("oops"), some(`{"at_home":"child"}`)))
  is_reopened = each(true, false)
  if is_reopened { tab.reload() }
  reload_cut_short(tab)
  expect tab.is_visible(apology) and listed_at_home(tab) == if is_reopened { "granny" } else { "" }
}

test "a choice that couldn't be saved at first is saved with the next move" {
  tab = open_tab("/")
  tab.set_storage_full(true)
  tab.click("New tale")
  tab.type("Stays at home", "Granny Dot")
  tab.click("Begin")
  tab.set_storage_full(false)
  pull(tab)
  reload_cut_short(tab)
  expect_at_home(tab, :granny)
}

test "the choice follows the latest tale, whichever tab or older page began it" {
  tabs = [begin_tale(529, :enormous, at_home: :pig), begin_tale(529, :enormous, at_home: :cat)]
  (saved, chosen) = each(
    (saved_text(tabs[1]), "cat"),
    (old_save_without_granny, "granny"),
    (save_from_before_staying_home, ""),
  )
  reload_with(tabs[0], saved)
  expect not tabs[0].is_visible(apology)
  reload_cut_short(tabs[0])
  expect tabs[0].is_visible(apology) and tabs.all(tab => listed_at_home(tab) == chosen)
}
