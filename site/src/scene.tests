import test_tabs { BrowserTab, css, wait }
import ./play { fig_and_wish, open_all_ready_to_win, open_line_of_eleven, open_long_tale, rename }

with test_tabs

// test/names.mjs measures the type itself, which a page test can't.
fn expect_legible(tab: BrowserTab, picture: Str, names: Str, count: Int) {
  wait(1s)
  (frame, boxes) = (tab.bounding_box(css(picture)), tab.bounding_boxes(css("{picture} {names}")))
  expect boxes.size == count
  for i, box in boxes {
    expect box.height >= 10.0
    expect frame.x <= box.x and box.x + box.width <= frame.x + frame.width
    expect frame.y <= box.y and box.y + box.height <= frame.y + frame.height
    expect not boxes[..i].any(other => other.overlaps(box))
  }

  expect not tab.overflows_horizontally(css("html"))
}

test "on a phone, each name in a line of nine and at a supper for eleven has room to be read" {
  set_time_limit(2m)
  tab = open_long_tale()
  tab.resize(360, 740)
  rename(tab, "Great-Grandma Hattie", "Maximiliana Wilhelma")
  expect_legible(tab, ".garden .scene", ".tag", 9)
  tab.click("To supper!")
  expect_legible(tab, ".feast", ".name", 11)
  tab.click("Previous page")
  expect_legible(tab, ".open .scene", ".tag", 9)
}

test "on a phone, each name in a line of eleven has room to be read, and nobody missed the pull" {
  set_time_limit(2m)
  tab = open_line_of_eleven(1)
  tab.resize(360, 740)
  expect_legible(tab, ".garden .scene", ".tag", 11)
  tab.click("To supper!")
  expect not tab.has_text(css(".guests"), "missed the last pull")
  tab.click("Previous page")
  expect_legible(tab, ".open .scene", ".tag", 11)
}

test "sharers have a half each, which meet when they're side by side, and a hug is worn" {
  set_time_limit(2m)
  tab = open_all_ready_to_win()
  expect tab.texts(css(".place:has(.half [data-favor=bun])")) == ["The goose", "Granny Dot"]
  expect tab.count(css(".scene .figure [data-favor=bun]")) == 0
  expect tab.texts(css(".place:has(.hug)")) == ["Cousin Fig"]
  expect gap_between_halves(tab).abs() < 1.0
  tab.click("Move the goose forward")
  expect gap_between_halves(tab).abs() < 1.0
  tab.click("Move the goose forward")
  expect gap_between_halves(tab) > 20.0
  tab.click("Take back the hug from {fig_and_wish}")
  expect tab.count(css(".scene .hug")) == 0
}

fn gap_between_halves(tab: BrowserTab) -> F64 {
  wait(1s)
  [left, right] =
    tab.bounding_boxes(css(".scene .half > path")) else panic("there aren't two halves")
  right.x - left.x - left.width
}
