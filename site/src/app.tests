import test_tabs { css, open_tab, wait }
import ./play { open_small_tale, pull, teller }

with test_tabs

test "the tale opens with the parent and the child alone" {
  tab = open_tab("/")
  expect tab.texts(css(".tag")) == ["Pip", "Mama"]
  expect tab.texts(css(".verses li")) == [
    "There was Pip, who said, “I can help! You can count upon me,”",
    "holding on to Mama, who had planted a seed that was ever so wee,",
    "holding on to the turnip. A-one, two, three! Will it come? Give a pull, and we’ll see…",
  ]
}

test "the first pull falls short, and is remembered after a reload" {
  tab = open_small_tale()
  pull(tab)
  tab.reload()
  expect teller(tab)
    == "They pulled with a strength of 4, but needed 9 more. The noise brought out Granny Dot, the goat and Cousin Fig."
  expect tab.texts(css(".gauge")) == ["Strength 4 of 13"]
  expect tab.count(css(".notches i")) == 13 and tab.count(css(".notches .filled")) == 4
  expect tab.has_text(css(".couplet"), "it would not come free.")
}

test "pressing twice makes one pull" {
  tab = open_small_tale()
  tab.double_click("Pull!")
  wait(2m)
  expect teller(tab).ends_with("Granny Dot, the goat and Cousin Fig.")
}
