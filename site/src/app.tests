import test_tabs { css, open_tab, wait }
import ./play {
  begin_tale, open_all_ready_to_win, open_ready_to_win, open_small_tale, pull, recruit, rename,
  teller, win,
}

with test_tabs

test "the tale opens with the parent and the child alone" {
  tab = open_tab("/")
  expect tab.texts(css(".tag")) == ["Pip", "Mama"]
  expect tab.texts(css(".verses li")) == [
    "There was Pip, who said, “I can help! You can count upon me,”",
    "holding on to Mama, who had planted a seed that was ever so wee,",
    "holding on to the turnip. A-one, two, three! Will it come? Give a pull, and we’ll see…",
  ]
}

test "the example in README.md goes from a first visit to the book" {
  tab = open_ready_to_win()
  expect tab.count(css(".helper")) == 7 and tab.texts(css(".gauge")) == ["Strength 21 of 21"]
  pull(tab)
  expect teller(tab) == "All 8 of them pulled together, and up came the turnip!"
  tab.click("To supper!")
  expect tab.is_visible("Page 4 of 4")
  tab.click("Read from the start")
  expect tab.texts(css(".open h2")) == ["Pip and the Enormous Turnip"]
}

test "the first pull falls short, and is remembered after a reload" {
  tab = open_small_tale()
  pull(tab)
  tab.reload()
  expect teller(tab)
    == "They pulled with a strength of 4, but needed 9 more. The noise brought out Granny Dot, the goat and Cousin Fig."
  expect tab.texts(css(".gauge")) == ["Strength 4 of 13"]
  expect tab.count(css(".notches i")) == 13 and tab.count(css(".notches .filled")) == 4
  expect tab.has_text(css(".couplet"), "it would not come free.")
}

test "pressing twice makes one pull" {
  tab = open_small_tale()
  tab.double_click("Pull!")
  wait(2m)
  expect teller(tab).ends_with("Granny Dot, the goat and Cousin Fig.")
}

test "a helper who joins in the middle of a heave is counted in that pull" {
  tab = open_small_tale()
  pull(tab)
  tab.click("Pull!")
  recruit(tab, "Granny Dot", "the sticky bun")
  wait(1m)
  expect teller(tab).starts_with("They pulled with a strength of 7, but needed 6 more.")
}

test "two tabs share one tale, and pulling in both at once makes one pull" {
  first = open_small_tale()
  second = open_tab("/")
  first.click("Pull!")
  wait(200ms)
  second.click("Pull!")
  wait(2s)
  expect second.count(css(".helper")) == 3 and first.is_visible("Skip")
  recruit(second, "Granny Dot", "the sticky bun")
  expect not first.is_visible("Skip")
  recruit(first, "Cousin Fig", "the kite")
  expect second.texts(css(".verses b")) == ["Cousin Fig", "Granny Dot", "Pip", "Mama"]
}

test "the garden and the book fit a phone" {
  set_time_limit(2m)
  tab = open_small_tale()
  tab.resize(360, 740)
  win(tab)
  expect not tab.overflows_horizontally(css("html"))
  tab.click("To supper!")
  wait(1s)
  expect not tab.overflows_horizontally(css("html"))
}

test "on a phone, the widest names don't run off the edge of any words" {
  set_time_limit(2m)
  words = css("html, .teller, .helper, .verses p, .leaf h2, .caption, .guests li")
  tab = open_small_tale()
  tab.resize(360, 740)
  rename(tab, "🐻".repeat(20), "W".repeat(20))
  expect tab.texts(css(".verses b")) == ["W".repeat(20), "🐻".repeat(20)]
  expect not tab.overflows_horizontally(words)
  win(tab)
  tab.click("To supper!")
  for page in 0..5 {
    tab.click(if page == 0 { "Read from the start" } else { "Turn the page" })
    wait(1s)
    expect not tab.overflows_horizontally(words) and not tab.overflows_horizontally(css(".open"))
  }
}

test "a toddler can't break it" {
  set_time_limit(3m)
  tab = open_small_tale()
  if each(true, false) {
    pull(tab)
  } else {
    win(tab)
    tab.click("To supper!")
  }

  tab.run_random_steps(60)
}

test "a toddler can't break a tale with shares and hugs either" {
  set_time_limit(3m)
  open_all_ready_to_win().run_random_steps(60)
}

test "on a phone, four hugs and the cards' extra buttons fit, beside the widest names" {
  set_time_limit(2m)
  tab = begin_tale(2144, :gigantic, needs_everyone: true)
  rename(tab, "🐻".repeat(20), "W".repeat(20))
  for _ in 0..2 { pull(tab) }
  recruit(tab, "the goose", "the seashell")
  tab.click("Ask Cousin Fig")
  tab.click("Let Cousin Fig share the seashell")
  tab.resize(360, 740)
  wait(1s)
  expect tab.count(css(".hugs-left svg.prop-icon")) == 4
  expect not tab.overflows_horizontally(css("html, .hugs-left, .helper, .demands li, .offer"))
}
