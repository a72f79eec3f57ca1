import test_tabs { BrowserTab, css, open_tab }
import ./play {
  begin_tale, fig_and_wish, open_all_ready_to_win, open_one_helper_short, open_ready_to_win,
  open_small_tale, pull, recruit, recruit_all, small_answer, teller,
}

with test_tabs

test "a helper's terms are heard by asking" {
  tab = open_small_tale()
  expect tab.is_visible("5 more to come. Pull to bring them out!")
  pull(tab)
  expect tab.texts(css(".helper h3")) == ["Granny Dot", "The goat", "Cousin Fig"]
  expect tab.texts(css(".helper hgroup p")) == ["Strength 3", "Strength 3", "Strength 2"]
  expect tab.is_visible("2 more to come. Pull to bring them out!")
  tab.double_click("Ask Granny Dot")
  expect tab.texts(css("q")) == ["I won’t hold Cousin Fig. Ugh, a jammy coat!"]
  expect tab.texts(css(".offers button")) == ["the paper crown", "the sticky bun"]
  expect tab.texts(css(".tag")) == ["Pip", "Mama"]
}

test "the picture, the gauge and the refrain follow each bargain and move" {
  tab = open_small_tale()
  pull(tab)
  recruit(tab, "Granny Dot", "the paper crown")
  recruit(tab, "the goat", "the sticky bun")
  expect tab.texts(css(".verses b")) == ["the goat", "Granny Dot", "Pip", "Mama"]
  expect tab.is_disabled("Move the goat back") and tab.is_disabled("Move Granny Dot forward")
  tab.click("Move the goat forward")
  expect tab.texts(css(".tag")) == ["Granny Dot", "The goat", "Pip", "Mama"]
  expect tab.attribute(css("[data-who=goat] .prop"), "data-favor") == "bun"
  expect tab.texts(css(".gauge")) == ["Strength 10 of 13"]
  expect tab.texts(css(".verses li"))[..2] == [
    "There was Granny Dot, who wouldn’t hold a jammy coat, but was given the crown, and a bow on one knee,",
    "holding on to the goat, who was promised the last sticky bun for tea,",
  ]

  tab.click("Let the goat sit out")
  expect tab.texts(css(".verses b")) == ["Granny Dot", "Pip", "Mama"]
}

test "an arrow moves a helper just one place" {
  tab = open_small_tale()
  pull(tab)
  recruit_all(tab, small_answer[..3])
  (arrow, order) = each(
    ("Move Granny Dot back", "Cousin Fig, Granny Dot, the goat, Pip, Mama"),
    ("Move Cousin Fig forward", "the goat, Cousin Fig, Granny Dot, Pip, Mama"),
  )
  tab.click(arrow)
  expect tab.texts(css(".verses b")).join(", ") == order
}

test "a helper whose favor is given away walks off, and the storyteller says so" {
  tab = open_small_tale()
  pull(tab)
  recruit(tab, "Granny Dot", "the sticky bun")
  tab.click("Ask the goat")
  expect tab.texts(css(".offers small")) == ["Granny Dot has it"]
  expect tab.texts(css(".offers [aria-pressed=true]")) == ["the sticky bun"]
  tab.double_click("Give the goat the sticky bun")
  expect tab.texts(css(".tag")) == ["The goat", "Pip", "Mama"]
  expect teller(tab) == "The goat got the sticky bun, so Granny Dot let go and stomped off."
  tab.click("Give Granny Dot the paper crown")
  expect teller(tab).starts_with("Everyone in the line is holding on.")
}

test "a helper with the wrong neighbor lets go, and holds on once they're moved" {
  tab = open_small_tale()
  pull(tab)
  recruit(tab, "Cousin Fig", "the kite")
  recruit(tab, "Granny Dot", "the sticky bun")
  expect tab.texts(css(".broken q")) == ["I won’t hold Cousin Fig. Ugh, a jammy coat!"]
  expect tab.attribute(css("[data-pose=sulking]"), "data-who") == "granny"
  expect teller(tab) == "Granny Dot grumbles, “I won’t hold Cousin Fig. Ugh, a jammy coat!”"
  pull(tab)
  expect teller(tab)
    == "Granny Dot let go, and the line fell in a heap. The noise brought out the cow and the mouse."
  expect tab.has_text(css(".couplet"), "Then someone let go.")
  tab.click("Move Cousin Fig back")
  expect tab.count(css(".broken")) == 0 and tab.count(css("[data-pose=pulling]")) == 4
}

fn tallies(tab: BrowserTab) -> List<Text> { tab.texts(css(".gauge, .hugs-left")) }

test "an ordinary tale offers no share or hug, and wins without the goose" {
  ordinary = open_ready_to_win()
  ordinary.click("Ask the goose")
  expect ordinary.count(css(".tile, .hugs-left")) == 0
  pull(ordinary)
  expect ordinary.is_visible("To supper!")
}

test "the goose shares the bun, and the line holds once it's beside Granny and Fig is hugged" {
  set_time_limit(2m)
  tab = open_one_helper_short()
  pull(tab)
  expect teller(tab) == "They pulled with a strength of 21, but needed 2 more."
  expect tab.is_visible("Let Cousin Tilly share the sticky bun")

  tab.click("Ask the goose")
  tab.click("Let the goose share the sticky bun")
  expect tab.texts(css(".tag"))[0] == "The goose"
  expect tallies(tab) == ["Strength 23 of 23", "Hugs left: 1"]
  expect not tab.is_visible("Let Cousin Tilly share the sticky bun")
  expect tab.texts(css("[aria-label='Cousin Tilly'] small")) == ["Granny Dot and the goose have it"]
  expect tab.texts(css(".sharing:has([aria-label='Not met']) q")) == [
    "I’m sharing with the goose, so we must stand side by side.",
    "I’m sharing with Granny Dot, so we must stand side by side.",
  ]
  expect tab.count(css(".sharing button")) == 0
  pull(tab)
  expect teller(tab)
    == "The goose, Cousin Tilly and Granny Dot let go, and the line fell in a heap."

  for _ in 0..4 { tab.click("Move the goose forward") }
  expect tab.count(css(".sharing [aria-label=Met]")) == 2
  pull(tab)
  expect teller(tab) == "Cousin Fig let go, and the line fell in a heap."
  tab.click("Hug {fig_and_wish}")
  tab.reload()
  expect tallies(tab) == ["Strength 23 of 23", "Hugs left: 0"] and tab.count(css(".broken")) == 0
  expect tab.texts(css(".helper:has(.hugged-mark) h3")) == ["Cousin Fig"]
  pull(tab)
  expect teller(tab) == "All 9 of them pulled together, and up came the turnip!"
  expect tab.texts(css(".verses li"))[3..5] == [
    "holding on to Cousin Fig, who had to be near a spotted headscarf until a hug, but was given the kite that goes up with a wheee,",
    "holding on to the goose, who was cross about the hee-hawing, but went halves on the sticky bun, fair as can be,",
  ]
  expect tab.count(css(".helper button:not(:disabled)")) == 0
}

test "a hug returns when its helper sits out, and they're unhugged on joining again" {
  tab = open_all_ready_to_win()
  tab.click("Let Cousin Fig sit out")
  expect tab.texts(css(".hugs-left")) == ["Hugs left: 1"] and tab.is_disabled("Hug {fig_and_wish}")
  tab.click("Give Cousin Fig the kite")
  expect tab.texts(css(".hugs-left")) == ["Hugs left: 1"] and tab.count(css(".hugged")) == 0
}

test "Granny has the whole bun again if the goose sits out, or if she's given it" {
  tab = open_all_ready_to_win()
  tab.click(each("Let the goose sit out", "Give Granny Dot the sticky bun"))
  expect tab.has_text(
    css(".verses li", showing: "Granny Dot"),
    "was promised the last sticky bun for tea",
  )
  expect tallies(tab) == ["Strength 21 of 23", "Hugs left: 0"] and tab.count(css(".sharing")) == 0
}

test "giving a shared treat to a third sends both sharers off" {
  tab = open_all_ready_to_win()
  tab.click("Give Cousin Tilly the sticky bun")
  expect teller(tab)
    == "Cousin Tilly got the sticky bun, so Granny Dot and the goose let go and stomped off."
  expect tab.texts(css(".gauge")) == ["Strength 18 of 23"]
}

test "a line can win with the hug unspent" {
  tab = open_all_ready_to_win()
  tab.click("Take back the hug from {fig_and_wish}")
  tab.click("Move the goose forward")
  for name in ["the mouse", "Uncle Boris"] {
    for _ in 0..3 { tab.click("Move {name} forward") }
  }

  pull(tab)
  expect tab.is_visible("To supper!") and tab.texts(css(".hugs-left")) == ["Hugs left: 1"]
}

test "with no hugs left none can be given, in this tab or another, until one is taken back" {
  set_time_limit(2m)
  mouse = "the mouse, who says, ‘I’ll only pull next to Grandpa Ivo.’"
  grandpa = "Grandpa Ivo, who says, ‘If the goat gets the best comb, I’m letting go.’"
  tab = begin_tale(11, :big, needs_everyone: true)
  for _ in 0..2 { pull(tab) }
  recruit(tab, "the donkey", "a sorry from Granny Dot")
  recruit(tab, "Granny Dot", "the best comb")
  tab.click("Ask the goat")
  tab.click("Let the goat share the best comb")
  recruit(tab, "Grandpa Ivo", "the red apple")
  recruit(tab, "the mouse", "the cheese")
  expect tab.count(css("[aria-label='the donkey'] q")) == 2
  expect tab.count(css("[aria-label='the donkey'] .demands button")) == 1  // None is for the sorry.
  pull(tab)
  expect teller(tab) == "Grandpa Ivo let go, and the line fell in a heap."

  other = open_tab("/")
  tab.click("Hug {mouse}")
  expect tab.is_disabled("Hug {grandpa}") and other.is_disabled("Hug {grandpa}")
  other.click("Take back the hug from {mouse}")
  tab.click("Hug {grandpa}")
  pull(tab)
  expect tab.is_visible("To supper!") and tallies(other) == ["Strength 19 of 19", "Hugs left: 0"]
}

test "a tab that hasn't heard of another's hug or share can't give one too many" {
  tab = open_one_helper_short()
  tab.click("Ask the goose")
  elsewhere = open_tab("/", browser: "other")
  elsewhere.store(:local, "turnip", tab.stored(:local, "turnip"))
  elsewhere.click("Hug {fig_and_wish}")
  elsewhere.click("Let the goose share the sticky bun")
  saved = elsewhere.stored(:local, "turnip")
  tab.store(:local, "turnip", saved, is_heard: false)
  tab.click(
    each(
      "Let Cousin Tilly share the sticky bun",
      "Hug the mouse, who says, ‘I’ll only pull next to Uncle Boris.’",
    )
  )
  expect tab.stored(:local, "turnip") == saved
}
