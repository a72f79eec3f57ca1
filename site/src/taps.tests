import test_tabs { BrowserTab, css, open_blank_tab, wait }
import ./play { begin_tale, buttons_on, fig_and_wish, open_one_helper_short, pull, recruit }

with test_tabs

test "a double click makes one share or one hug" {
  set_time_limit(2m)
  tab = open_one_helper_short()
  tab.resize(360, 1400)
  tab.click("Ask the goose")
  tab.double_click("Let the goose share the sticky bun")
  expect tab.has_text(css(".verses li", showing: "the goose"), "went halves on the sticky bun")
  tab.double_click("Hug {fig_and_wish}")
  expect tab.texts(css(".hugs-left")) == ["Hugs left: 0"]
}

// A finger on a phone, or else a mouse. It aims at places on the screen, whatever is there by then.
data Hand { tab: BrowserTab, is_finger: Bool }

fn Hand.find(self, label: Str) -> (F64, F64) {
  @tab.hover(label)
  box = @tab.bounding_box(label)
  (box.x + box.width / 2.0, box.y + box.height / 2.0)
}

fn Hand.tap(self, spot: (F64, F64), held_for: Duration = 0s) {
  page = @tab.bounding_box(css("html"))
  (x, y) = (spot.0 - page.x, spot.1 - page.y)
  if @is_finger {
    @tab.finger_down(css("html"), x, y)
    wait(held_for)
    @tab.finger_up()
  } else {
    @tab.point_at(css("html"), x, y)
    @tab.pointer_down()
    wait(held_for)
    @tab.pointer_up()
  }
}

// Granny Dot has the bun, and Cousin Tilly would share it.
fn open_to_share(is_finger: Bool) -> Hand {
  elsewhere = begin_tale(529, :enormous, needs_everyone: true)
  for _ in 0..3 { pull(elsewhere) }
  recruit(elsewhere, "Granny Dot", "the sticky bun")
  elsewhere.click("Ask Cousin Tilly")
  tab = open_blank_tab(browser: "hand")
  if is_finger {
    tab.add_touch_screen()
    tab.resize(360, 740)
  }

  tab.store(:local, "turnip", elsewhere.stored(:local, "turnip"))
  tab.visit("/")
  wait(1s)
  Hand { tab, is_finger }
}

const tilly_shares = "Let Cousin Tilly share the sticky bun"
const granny_and_grudge = "Granny Dot, who says, ‘I won’t hold Cousin Fig. Ugh, a jammy coat!’"

test "a slow double tap makes one share or one hug, and a later tap takes the hug back" {
  set_time_limit(2m)
  hand = open_to_share(each(true, false))
  for label in [tilly_shares, "Hug {granny_and_grudge}"] {
    spot = hand.find(label)
    hand.tap(spot)
    wait(700ms)
    hand.tap(spot)
    wait(2s)
    expect hand.tab.texts(css(".helper:has(.sharing) h3")) == ["Granny Dot", "Cousin Tilly"]
  }

  expect hand.tab.texts(css(".hugs-left")) == ["Hugs left: 0"]
  hand.tap(hand.find("Take back the hug from {granny_and_grudge}"))
  expect hand.tab.texts(css(".hugs-left")) == ["Hugs left: 1"]
}

test "whatever a share or a hug moves under the hand, more taps there change nothing for a second" {
  set_time_limit(3m)
  hand = open_to_share(each(true, false))
  tab = hand.tab
  recruit(tab, "Cousin Fig", "the kite")
  for name in ["the donkey", "the goose", "Uncle Boris"] { tab.click("Ask {name}") }
  start = tab.stored(:local, "turnip")
  tiles = buttons_on(tab).filter(
    it => (it.starts_with("Hug ") or it.contains(" share ")) and not it.ends_with("disabled")
  )
  expect tiles.size == 7
  for label in tiles {
    tab.store(:local, "turnip", start)
    wait(2s)
    (x, y) = hand.find(label.cut(':').0)
    hand.tap((x, y))
    once = tab.stored(:local, "turnip")
    expect once != start

    // A child's aim wanders, and the last press is still held when the second is up.
    for (pause, (right, down), held_for) in [
      (100ms, (0.0, 0.0), 0ms),
      (500ms, (-12.0, 9.0), 0ms),
      (150ms, (8.0, -18.0), 0ms),
      (150ms, (0.0, 0.0), 250ms),
    ] {
      wait(pause)
      hand.tap((x + right, y + down), held_for: held_for)
      expect tab.stored(:local, "turnip") == once
    }
  }
}

test "just after a share or a hug, a tap elsewhere and a key still act at once" {
  set_time_limit(2m)
  hand = open_to_share(each(true, false))
  hand.tap(hand.find(tilly_shares))
  hand.tap(hand.find("Give Cousin Tilly the sticky bun"))
  expect hand.tab.texts(css(".tag")) == ["Cousin Tilly", "Pip", "Mama"]

  hand.tap(hand.find("Give Granny Dot the honey pot"))
  wait(2s)
  hand.tap(hand.find("Hug {granny_and_grudge}"))
  for hugs_left in [1, 0, 1] {
    hand.tab.press("enter")
    expect hand.tab.texts(css(".hugs-left")) == ["Hugs left: {hugs_left}"]
  }
}

test "a quick double click on Take back doesn't give the hug again" {
  set_time_limit(2m)
  hand = open_to_share(false)
  hand.tap(hand.find("Hug {granny_and_grudge}"))
  wait(2s)
  expect hand.tab.texts(css(".hugs-left")) == ["Hugs left: 0"]
  hand.tab.double_click("Take back the hug from {granny_and_grudge}")
  expect hand.tab.texts(css(".hugs-left")) == ["Hugs left: 1"]
}

test "the spot of a hug moves with the page when that's scrolled" {
  set_time_limit(2m)
  hand = open_to_share(true)
  (x, y) = hand.find("Hug {granny_and_grudge}")
  hand.tap((x, y))
  hand.tab.scroll_by(css("html"), 0.0, 100.0)
  wait(500ms)
  take_back = hand.tab.bounding_box("Take back the hug from {granny_and_grudge}")
  expect take_back.y < y - 100.0 < take_back.y + take_back.height
  hand.tap((x, y - 100.0))
  expect hand.tab.texts(css(".hugs-left")) == ["Hugs left: 0"]
  wait(1s)
  hand.tap((x, y - 100.0))
  expect hand.tab.texts(css(".hugs-left")) == ["Hugs left: 1"]
}
