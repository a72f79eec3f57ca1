import test_tabs { css }
import ./play { open_small_tale, pull, recruit, teller }

with test_tabs

test "a helper's terms are heard by asking" {
  tab = open_small_tale()
  expect tab.is_visible("5 more to come. Pull to bring them out!")
  pull(tab)
  expect tab.texts(css(".helper h3")) == ["Granny Dot", "The goat", "Cousin Fig"]
  expect tab.texts(css(".helper hgroup p")) == ["Strength 3", "Strength 3", "Strength 2"]
  expect tab.is_visible("2 more to come. Pull to bring them out!")
  tab.double_click("Ask Granny Dot")
  expect tab.texts(css("q")) == ["I won’t hold Cousin Fig. Ugh, a jammy coat!"]
  expect tab.texts(css(".offers button")) == ["the paper crown", "the sticky bun"]
  expect tab.texts(css(".tag")) == ["Pip", "Mama"]
}

test "the picture, the gauge and the refrain follow each bargain and move" {
  tab = open_small_tale()
  pull(tab)
  recruit(tab, "Granny Dot", "the paper crown")
  recruit(tab, "the goat", "the sticky bun")
  expect tab.texts(css(".verses b")) == ["the goat", "Granny Dot", "Pip", "Mama"]
  expect tab.is_disabled("Move the goat back") and tab.is_disabled("Move Granny Dot forward")
  tab.click("Move the goat forward")
  expect tab.texts(css(".tag")) == ["Granny Dot", "The goat", "Pip", "Mama"]
  expect tab.attribute(css("[data-who=goat] .prop"), "data-favor") == "bun"
  expect tab.texts(css(".gauge")) == ["Strength 10 of 13"]
  expect tab.texts(css(".verses li"))[..2] == [
    "There was Granny Dot, who wouldn’t hold a jammy coat, but was given the crown, and a bow on one knee,",
    "holding on to the goat, who was promised the last sticky bun for tea,",
  ]

  tab.click("Let the goat sit out")
  expect tab.texts(css(".verses b")) == ["Granny Dot", "Pip", "Mama"]
}

test "an arrow moves a helper just one place" {
  tab = open_small_tale()
  pull(tab)
  recruit(tab, "Granny Dot", "the sticky bun")
  recruit(tab, "the goat", "a sorry from Cousin Fig")
  recruit(tab, "Cousin Fig", "the kite")
  (arrow, order) = each(
    ("Move Granny Dot back", "Cousin Fig, Granny Dot, the goat, Pip, Mama"),
    ("Move Cousin Fig forward", "the goat, Cousin Fig, Granny Dot, Pip, Mama"),
  )
  tab.click(arrow)
  expect tab.texts(css(".verses b")).join(", ") == order
}

test "a helper whose favor is given away walks off, and the storyteller says so" {
  tab = open_small_tale()
  pull(tab)
  recruit(tab, "Granny Dot", "the sticky bun")
  tab.click("Ask the goat")
  expect tab.texts(css(".offers small")) == ["Granny Dot has it"]
  expect tab.texts(css(".offers [aria-pressed=true]")) == ["the sticky bun"]
  tab.double_click("Give the goat the sticky bun")
  expect tab.texts(css(".tag")) == ["The goat", "Pip", "Mama"]
  expect teller(tab) == "The goat got the sticky bun, so Granny Dot let go and stomped off."
  tab.click("Give Granny Dot the paper crown")
  expect teller(tab).starts_with("Everyone in the line is holding on.")
}

test "a helper with the wrong neighbor lets go, and holds on once they're moved" {
  tab = open_small_tale()
  pull(tab)
  recruit(tab, "Cousin Fig", "the kite")
  recruit(tab, "Granny Dot", "the sticky bun")
  expect tab.texts(css(".broken q")) == ["I won’t hold Cousin Fig. Ugh, a jammy coat!"]
  expect tab.attribute(css("[data-pose=sulking]"), "data-who") == "granny"
  expect teller(tab) == "Granny Dot grumbles, “I won’t hold Cousin Fig. Ugh, a jammy coat!”"
  pull(tab)
  expect teller(tab)
    == "Granny Dot let go, and the line fell in a heap. The noise brought out the cow and the mouse."
  expect tab.has_text(css(".couplet"), "Then someone let go.")
  tab.click("Move Cousin Fig back")
  expect tab.count(css(".broken")) == 0 and tab.count(css("[data-pose=pulling]")) == 4
}
