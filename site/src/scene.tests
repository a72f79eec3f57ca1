import test_tabs { BrowserTab, css, wait }
import ./play { open_long_tale, rename }

with test_tabs

// test/names.mjs measures the type itself, which a page test can't.
fn expect_legible(tab: BrowserTab, picture: Str, names: Str, count: Int) {
  wait(1s)
  (frame, boxes) = (tab.bounding_box(css(picture)), tab.bounding_boxes(css("{picture} {names}")))
  expect boxes.size == count
  for i, box in boxes {
    expect box.height >= 10.0
    expect frame.x <= box.x and box.x + box.width <= frame.x + frame.width
    expect frame.y <= box.y and box.y + box.height <= frame.y + frame.height
    expect not boxes[..i].any(other => other.overlaps(box))
  }

  expect not tab.overflows_horizontally(css("html"))
}

test "on a phone, each name in a line of nine and at a supper for eleven has room to be read" {
  set_time_limit(2m)
  tab = open_long_tale()
  tab.resize(360, 740)
  rename(tab, "Great-Grandma Hattie", "Maximiliana Wilhelma")
  expect_legible(tab, ".garden .scene", ".tag", 9)
  tab.click("To supper!")
  expect_legible(tab, ".feast", ".name", 11)
  tab.click("Previous page")
  expect_legible(tab, ".open .scene", ".tag", 9)
}
