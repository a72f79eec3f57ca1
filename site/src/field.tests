import test_tabs { BrowserTab, becomes_true, css, open_tab, wait }
import ./play {
  Listener, open_ready_to_win, open_small_tale, pull, recruit, recruit_all, small_answer, teller,
}
import ./voice { Voice }

with test_tabs

// Opens the small tale with everyone out, and this much of its winning line recruited.
fn open_line_of(helpers: Size) -> BrowserTab {
  tab = open_small_tale()
  for _ in 0..2 { pull(tab) }
  recruit_all(tab, small_answer[..helpers])
  tab
}

test "a helper can be dragged along the line in the picture" {
  set_time_limit(2m)
  tab = open_line_of(3)
  tab.drag("Move Granny Dot", "Move Cousin Fig")
  wait(1s)
  expect tab.texts(css(".verses b")) == ["Granny Dot", "Cousin Fig", "the goat", "Pip", "Mama"]
  expect tab.texts(css(".tag")) == ["Granny Dot", "Cousin Fig", "The goat", "Pip", "Mama"]
}

test "the keys move a helper too, and Escape puts them back" {
  set_time_limit(2m)
  tab = open_line_of(3)
  (last_key, tail) = each(("space", "the goat"), ("escape", "Cousin Fig"))
  tab.press_in("Move Cousin Fig", "space")
  tab.press("right")
  tab.press(last_key)
  wait(1s)
  expect tab.texts(css(".verses b"))[0] == tail
}

fn phase(tab: BrowserTab) -> Text { tab.attribute(css(".stage"), "data-phase") else "" }

fn noise(tab: BrowserTab) -> Text { tab.texts(css(".noise")).join("") }

fn wait_to_hear(tab: BrowserTab, words: Str) {
  expect becomes_true(1m, () => teller(tab).starts_with(words))
}

test "the turnip stays in the ground until the closing couplet, and is up all through Recite it" {
  set_time_limit(2m)
  tab = open_ready_to_win()
  tab.click("Pull!")
  for (verse, name) in [
    ("There was Cousin Tilly", "Cousin Tilly"),
    ("holding on to Mama", "Mama"),
  ] {
    wait_to_hear(tab, verse)
    expect phase(tab) == "heaving" and noise(tab) == "Heave!"
    expect tab.texts(css(".reciting .tag")) == [name]
  }

  wait_to_hear(tab, "holding on to the turnip. A-one, two, three!")
  expect phase(tab) == "pulled_up" and noise(tab) == "POP!"
  tab.click("Recite it")
  always(() => phase(tab) == "pulled_up", () => wait_to_hear(tab, "All 8 of them"))
}

test "Skip or a reload in the first verse shows the turnip up, and the tale won" {
  tab = open_ready_to_win()
  tab.click("Pull!")
  wait_to_hear(tab, "There was Cousin Tilly")
  expect noise(tab) == "Heave!" and tab.is_visible("To supper!")
  if each(true, false) { tab.click("Skip") } else { tab.reload() }
  expect phase(tab) == "pulled_up" and noise(tab) == "POP!" and tab.is_visible("To supper!")
}

test "Stuck! waits for the couplet, and never shows if the line has changed by then" {
  tab = open_tab("/")
  tab.click("Pull!")
  wait_to_hear(tab, "There was Pip")
  expect not tab.is_visible("Stuck!")
  if each(true, false) {
    wait_to_hear(tab, "holding on to the turnip.")
    expect tab.is_visible("Stuck!")
  } else {
    recruit(tab, "the donkey", "the honey pot")
    expect tab.texts(css(".tag")) == ["The donkey", "Pip", "Mama"]
    always(() => phase(tab) == "ready" and not tab.is_visible("Stuck!"), () => wait(30s))
    tab.reload()
    expect tab.is_visible("Hint") and tab.count(css(".helper")) == 3
  }
}

test "at every moment the line heaves until the couplet, and from then on the result shows"
    with Voice = Listener { is_stuck: true } {
  set_time_limit(2m)
  (helpers, result) = each((1, "stuck"), (2, "tumbled"), (4, "pulled_up"))
  tab = open_line_of(helpers)

  // This voice is slow, so the couplet comes three times later than it does in silence.
  if each(true, false) { tab.click("Voice") }
  tab.click("Pull!")
  couplet = "holding on to the turnip."
  always(
    () => phase(tab) == if teller(tab).starts_with(couplet) { result } else { "heaving" },
    () => {
      expect becomes_true(2m, () => teller(tab).starts_with(couplet))
    },
  )

  always(() => phase(tab) == result, () => wait(20s))
}

test "any other recital leaves the result in its picture, even if it cuts in on a pull's" {
  set_time_limit(2m)
  tab = open_line_of(4)
  tab.click("Pull!")
  wait_to_hear(tab, "There was the mouse")
  if each(true, false) {
    tab.click("Recite it")
  } else {
    for button in ["To supper!", "Previous page", "Read this page"] { tab.click(button) }
  }

  expect tab.count(css(".verses .reciting")) == 1
  always(() => noise(tab) == "POP!", () => wait(1m))
}
