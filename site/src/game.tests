import random { Rng }
import test_tabs { BrowserTab, open_tab, wait }
import ./play { Listener, buttons_on, open_small_tale, pull, saved_tale, teller, win }
import ./voice { Voice }

with test_tabs

// The buttons are read off the screen, so that one that's added later gets pressed too.
fn press_anything_but(tab: BrowserTab, spared: [Str], edit rng: Rng) {
  buttons = buttons_on(tab)
    .filter(it => not spared.has(it) and not it.contains(", ") and not it.starts_with("Move "))
  match rng.below(10) {
    0 => tab.press(["enter", "space", "escape"][rng.below(3)])
    1 if buttons.has("Begin") => tab.press_in("Family number", "enter")
    2 => wait(2s)
    else => tab.click(buttons[rng.below(buttons.size)].cut(':').0)
  }
}

test "nothing but Begin anyway loses a pull, whatever is pressed in either of two tabs"
    with Voice = Listener {} {
  set_time_limit(2m)
  tabs = [open_small_tale(), open_tab("/")]
  if each(true, false) { win(tabs[0]) }
  var rng = random.new(each(0..3))
  for _ in 0..100 {
    before = saved_tale(tabs[0])

    // Print would move the test to Chromium, where it takes minutes, so book.tests presses that.
    press_anything_but(tabs[rng.below(2)], ["Begin anyway", "Print"], edit rng)
    after = saved_tale(tabs[0])
    expect after.attempts.first_items(before.attempts.size) == before.attempts
    expect before.attempts.is_empty() or after.family == before.family
  }
}

test "Begin asks about a pull that this tab hasn't heard of, or that couldn't be saved" {
  tab = open_small_tale()
  if each(true, false) {
    elsewhere = open_tab("/", browser: "other")
    pull(elsewhere)
    tab.store(:local, "turnip", elsewhere.stored(:local, "turnip"), is_heard: false)
  } else {
    tab.set_storage_full(true)
    pull(tab)
  }

  tab.click("New tale")
  tab.click("Begin")
  tab.click("Keep this tale")
  tab.click("Cancel")
  expect teller(tab).starts_with("They pulled with a strength of 4")
}
