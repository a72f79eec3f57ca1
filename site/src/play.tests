// Steps that the page's tests share.
import json
import test_tabs { BrowserTab, css, open_blank_tab, open_tab, wait }
import ./cast { Helper }
import ./conditions { Demand }
import ./generate { TurnipSize, make_family }
import ./hints { Hint }
import ./names { Names, capitalized }
import ./samples { gathering, small_family }
import ./save { Saved }
import ./speech { favor_name, stated }
import ./tale { Tale }
import ./voice { Voice }
import ./winnable { follow_hints }

pub data Listener { is_stuck: Bool = false }

pub Listener is Voice {
  fn say(self, _text: Str) {}
  fn is_speaking(self) -> Bool { @is_stuck }
  fn hush(self) {}
}

// Opens the page on the hand-made family, whose every answer can be worked out by hand.
pub fn open_small_tale() -> BrowserTab { open_tale(Tale(small_family()), :big) }

// Opens the page on a tale that's been won, and whose book has long pages.
pub fn open_long_tale() -> BrowserTab {
  var tale = Tale(make_family(1, :gigantic))
  follow_hints(edit tale)
  open_tale(tale, :gigantic)
}

// Opens the page on a gigantic tale in which everyone pulls, and which the hints have won.
pub fn open_line_of_eleven(number: Int) -> BrowserTab {
  var tale = gathering(number, :gigantic)
  follow_hints(edit tale)
  open_tale(tale, :gigantic)
}

pub fn open_tale(tale: Tale, size: TurnipSize) -> BrowserTab {
  open_save(json.fill(`{"number":1,"size":?,"names":{},"tale":?}`, size, tale))
}

pub fn open_save(text: Str) -> BrowserTab {
  tab = open_blank_tab()
  tab.store(:local, "turnip", text)
  tab.visit("/")
  tab
}

// Puts this text in place of the save, or removes that, and loads the page again.
pub fn reload_with(tab: BrowserTab, text: Str?) {
  tab.store(:local, "turnip", text)
  tab.reload()
}

pub fn saved_text(tab: BrowserTab) -> Text {
  tab.stored(:local, "turnip") else panic("nothing was saved")
}

pub fn saved_tale(tab: BrowserTab) -> Tale {
  json.try_decode<Saved>(saved_text(tab))?.tale else panic("the save can't be read")
}

pub const apology = "We couldn’t read your saved tale, so here is a fresh one."

pub fn pull(tab: BrowserTab) {
  tab.click("Pull!")
  wait(2s)
  tab.click("Skip")
}

pub fn rename(tab: BrowserTab, parent: Str, child: Str) {
  tab.click("New tale")
  tab.type("The grown-up", parent)
  tab.type("The child", child)
  tab.click("Only change the names")
}

// Opens a tab, and begins this tale from the form.
pub fn begin_tale(
  number: Int,
  size: TurnipSize,
  needs_everyone: Bool = false,
  at_home: Helper? = none,
) -> BrowserTab {
  tab = open_tab("/")
  tab.click("New tale")
  tab.click(capitalized(size.name))
  if needs_everyone { tab.click("Everyone pulls") }
  tab.type("Family number", "{number}")
  tab.type("Stays at home", option_for(at_home))
  tab.click("Begin")
  tab
}

// What to choose under "Stays at home".
pub fn option_for(absent: Helper?) -> Text { capitalized(absent?.title else "nobody") }

pub fn teller(tab: BrowserTab) -> Text { tab.texts(css(".teller")).join("") }

// What the screen gives in brackets for each button, which is its label and then any state.
pub fn buttons_on(tab: BrowserTab) -> List<Text> {
  tab.screen().split('[').list()[1..].map(rest => Text(rest.cut(']').0))
}

pub fn recruit(tab: BrowserTab, name: Str, favor: Str) {
  tab.click("Ask {name}")
  tab.click("Give {name} {favor}")
}

pub fn recruit_all(tab: BrowserTab, line: [(Text, Text)]) {
  for (name, favor) in line { recruit(tab, name, favor) }
}

// This line wins the small tale. It's in the words of the cards, from the turnip back.
pub const small_answer: List<(Text, Text)> = [
  ("Granny Dot", "the sticky bun"),
  ("the goat", "a sorry from Cousin Fig"),
  ("Cousin Fig", "the kite"),
  ("the mouse", "the cheese"),
]

// Wins the small tale in four pulls: two alone, a tumble, and the one that works.
pub fn win(tab: BrowserTab) {
  pull(tab)
  pull(tab)
  recruit_all(tab, small_answer[..2])
  pull(tab)
  recruit_all(tab, small_answer[2..])
  pull(tab)
}

// This line wins the ordinary tale of family 529, which a first visit meets. It leaves out the
// goose.
pub const first_answer: List<(Text, Text)> = [
  ("the donkey", "the honey pot"),
  ("Granny Dot", "the sticky bun"),
  ("Cousin Fig", "the kite"),
  ("the mouse", "the cheese"),
  ("Uncle Boris", "the seashell"),
  ("Cousin Tilly", "a sorry from Granny Dot"),
]

// Pulls until all of an enormous family have come out, and recruits this line.
pub fn line_up(tab: BrowserTab, line: [(Text, Text)]) {
  for _ in 0..3 { pull(tab) }
  recruit_all(tab, line)
}

// Opens the page for the first time, and plays until one more pull would win.
pub fn open_ready_to_win() -> BrowserTab {
  tab = open_tab("/")
  line_up(tab, first_answer)
  tab
}

// Begins family 529 with everyone needed, and lines up all but the goose, who has yet to be asked.
pub fn open_one_helper_short() -> BrowserTab {
  tab = begin_tale(529, :enormous, needs_everyone: true)
  line_up(tab, first_answer)
  tab
}

pub const fig_and_wish = "Cousin Fig, who says, ‘I’ll only pull next to Granny Dot.’"

// Goes on until one more pull would win, with the bun shared and Cousin Fig hugged.
pub fn open_all_ready_to_win() -> BrowserTab {
  tab = open_one_helper_short()
  pull(tab)
  tab.click("Ask the goose")
  tab.click("Let the goose share the sticky bun")
  wait(2s)
  pull(tab)
  for _ in 0..4 { tab.click("Move the goose forward") }
  pull(tab)
  tab.click("Hug {fig_and_wish}")
  wait(2s)
  tab
}

// Does what this hint says, on a page that shows this tale.
pub fn press_for(tab: BrowserTab, hint: Hint, tale: Tale) {
  match hint {
    :pull | :make_noise => pull(tab)
    :ask(who) => tab.click("Ask {who.title}")
    :give(bargain) => tab.click("Give {bargain.who.title} {favor_name(bargain.favor, Names())}")
    :move(who, to) => {
      from = tale.line.place_of(who) else panic("the hint moves a bystander")
      for _ in to..from { tab.click("Move {who.title} forward") }
    }
    :dismiss(who) => tab.click("Let {who.title} sit out")
    :share(bargain) =>
      tab.click("Let {bargain.who.title} share {favor_name(bargain.favor, Names())}")
    :hug(demand) => tab.click("Hug {speaker(demand)}")
    :take_back(demand) => tab.click("Take back the hug from {speaker(demand)}")
  }

  // The next button may be on the same spot.
  if hint is :share(_) | :hug(_) { wait(1100ms) }
}

fn speaker(demand: Demand) -> Text {
  "{demand.who.title}, who says, ‘{stated(demand.condition, Names())}’"
}
