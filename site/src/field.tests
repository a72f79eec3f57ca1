import test_tabs { BrowserTab, css, wait }
import ./play { open_small_tale, pull, recruit }

with test_tabs

fn open_line_of_three() -> BrowserTab {
  tab = open_small_tale()
  pull(tab)
  recruit(tab, "Granny Dot", "the sticky bun")
  recruit(tab, "the goat", "a sorry from Cousin Fig")
  recruit(tab, "Cousin Fig", "the kite")
  tab
}

test "a helper can be dragged along the line in the picture" {
  set_time_limit(2m)
  tab = open_line_of_three()
  tab.drag("Move Granny Dot", "Move Cousin Fig")
  wait(1s)
  expect tab.texts(css(".verses b")) == ["Granny Dot", "Cousin Fig", "the goat", "Pip", "Mama"]
  expect tab.texts(css(".tag")) == ["Granny Dot", "Cousin Fig", "The goat", "Pip", "Mama"]
}

test "the keys move a helper too, and Escape puts them back" {
  set_time_limit(2m)
  tab = open_line_of_three()
  (last_key, tail) = each(("space", "the goat"), ("escape", "Cousin Fig"))
  tab.press_in("Move Cousin Fig", "space")
  tab.press("right")
  tab.press(last_key)
  wait(1s)
  expect tab.texts(css(".verses b"))[0] == tail
}
