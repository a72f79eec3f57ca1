import test_tabs { css, wait }
import ./generate { make_family }
import ./play {
  Listener, open_all_ready_to_win, open_long_tale, open_ready_to_win, open_small_tale, open_tale,
  pull, teller, win,
}
import ./samples { deal }
import ./tale { Tale }
import ./voice { Voice }
import ./winnable { follow_hints }

with test_tabs

test "once the turnip is up, the line can't be changed" {
  tab = open_small_tale()
  win(tab)
  expect teller(tab) == "All 6 of them pulled together, and up came the turnip!"
  expect tab.is_disabled("Give Granny Dot the paper crown")
  expect not tab.is_visible("Pull!") and tab.count(css(".moves, .sortable-handle")) == 0
}

test "supper seats everyone with their own favor, and the cow who was never asked" {
  tab = open_small_tale()
  win(tab)
  tab.click("To supper!")
  expect tab.texts(css(".feast .name"))
    == ["The mouse", "Cousin Fig", "The goat", "Granny Dot", "Pip", "Mama", "The cow"]
  expect tab.count(css(".feast .figure")) == 7 and tab.count(css(".feast .prop")) == 4
  expect tab.attribute(css(".feast [data-who=fig] .prop"), "data-favor") == "kite"
  expect tab.texts(css(".guests li")) == [
    "The mouse nibbled the cheese, and felt very strong indeed.",
    "Cousin Fig flew the kite without leaving the table.",
    "The goat forgave Cousin Fig, and passed the butter.",
    "Granny Dot ate the sticky bun, cherry first.",
    "Pip saved one seed for next year.",
    "Mama ladled out seconds, and thirds.",
    "The cow missed the last pull, but was welcome all the same.",
  ]
}

test "the book keeps each pull as it was then, and leaves out a repeat" {
  tab = open_small_tale()
  win(tab)
  tab.click("To supper!")
  tab.press("right")
  expect tab.is_visible("Page 5 of 5")
  tab.click("Read from the start")
  expect tab.texts(css(".open h2")) == ["Pip and the Big Turnip"]
  tab.click("Turn the page")
  expect tab.texts(css(".open .verses b")) == ["Pip", "Mama"]
  tab.press("right")
  expect tab.texts(css(".open .verses b")) == ["the goat", "Granny Dot", "Pip", "Mama"]
  expect tab.texts(css(".open .tag")) == ["The goat", "Granny Dot", "Pip", "Mama"]
  expect tab.attribute(css(".open .stage"), "data-phase") == "tumbled"
  expect tab.attribute(css(".open [data-pose=sulking]"), "data-who") == "goat"
  expect tab.texts(css(".open .caption")) == ["The goat let go, and the line fell in a heap."]
  tab.click("Turn the page")
  expect tab.has_text(css(".open .couplet"), "The turnip came free!")
  expect tab.attribute(css(".open .stage"), "data-phase") == "pulled_up"
  tab.click("Garden")
  expect tab.is_visible("To supper!")
}

test "a change of names shuts the book, which opens again at supper with the new name on its cover" {
  tab = open_ready_to_win()
  pull(tab)
  for button in ["To supper!", "Read from the start", "Previous page"] { tab.click(button) }
  expect tab.is_visible("Page 1 of 4")
  tab.click("New tale")
  expect tab.is_disabled("Only change the names")
  tab.type("The child", "Ada")
  tab.click("Only change the names")
  expect tab.is_visible(css(".garden"))
  tab.click("To supper!")
  expect tab.is_visible("Page 4 of 4")
  tab.click("Read from the start")
  expect tab.texts(css(".open h2")) == ["Ada and the Enormous Turnip"]
}

test "turning a page stops the reading of the last one" {
  tab = open_small_tale()
  win(tab)
  tab.click("To supper!")
  tab.click("Read this page")
  expect tab.texts(css(".reciting b")) == ["The mouse"]
  tab.click("Previous page")
  expect tab.count(css(".reciting")) == 0
}

test "on a phone, the book opens at the supper table, though the cards had been scrolled" {
  set_time_limit(2m)
  tab = open_long_tale()
  tab.resize(360, 640)
  tab.scroll_by(css(".teller"), 0.0, 900.0)
  wait(1s)
  expect tab.bounding_box(css(".masthead")).y < -800.0
  tab.click("To supper!")
  wait(1s)
  expect tab.bounding_box(css(".feast")).y >= 0.0
}

test "every page opens with its top in sight, wherever the last one was scrolled to" {
  set_time_limit(2m)
  (width, height) = each((360, 640), (740, 360), (1280, 640))
  tab = open_long_tale()
  tab.resize(width, height)
  tab.focus("To supper!")
  for (key, page) in [("enter", 4), ("left", 3), ("left", 2), ("right", 3), ("right", 4)] {
    tab.scroll_by(css("main"), 0.0, 5000.0)
    wait(1s)
    tab.press(key)
    wait(1s)
    expect tab.is_visible("Page {page} of 4")
    expect 0.0 <= tab.bounding_box(css(".leaf.open")).y < F64(height) / 2.0
  }
}

test "a printout ends where the book does, so that no blank sheet follows" {
  set_time_limit(2m)
  tab = open_long_tale()
  tab.click("To supper!")
  tab.set_printing(true)
  (last, whole) = (tab.bounding_box(css(".leaf:last-child")), tab.bounding_box(css("body")))
  expect last.y + last.height == whole.y + whole.height
}

test "a page that's printed while it's being read has no line marked, and the tale is kept" {
  set_time_limit(2m)
  tab = open_long_tale()
  before = tab.stored(:local, "turnip")
  tab.click("To supper!")
  tab.click("Read this page")
  expect tab.count(css(".reciting")) == 1
  if each(true, false) { tab.set_printing(true) } else { tab.click("Print") }
  expect tab.count(css(".reciting")) == 0 and tab.stored(:local, "turnip") == before
}

test "a printout is every page's words and nothing else, whichever page is being read" {
  set_time_limit(2m)
  tab = open_long_tale()
  tab.click("To supper!")
  var words = List<Text>()
  for page in 0..4 {
    tab.click(if page == 0 { "Read from the start" } else { "Turn the page" })
    words.append(tab.texts(css(".leaf.open")))
  }

  for _ in 0..4 {
    tab.click("Read this page")
    tab.set_printing(true)
    expect tab.texts(css("body")) == [words.join(" ")]
    expect tab.count(css(".reciting")) == 0
    tab.set_printing(false)
    tab.click("Previous page")
  }
}

test "two who forgive, and two who sat out, each have a line of their own at supper" {
  tab = open_long_tale()
  tab.click("To supper!")
  expect tab.texts(css(".guests li")).filter(it => it.contains("forgave")) == [
    "The cow forgave Auntie Maud, and passed the butter.",
    "Aunt Bertha forgave the donkey, and poured the lemonade.",
  ]
  expect tab.texts(css(".guests li"))[9..] == [
    "The dog missed the last pull, but was welcome all the same.",
    "Cousin Tilly sat this one out, but painted all the place cards.",
  ]
}

test "supper's couplet breaks at each half line on a phone, and is two lines where there's room" {
  set_time_limit(2m)
  tab = open_long_tale()
  tab.click("To supper!")
  expect tab.texts(css(".closing span")) == [
    "So they all had their supper,",
    "as snug as could be,",
    "and for one whole evening",
    "did not disagree.",
  ]
  for (width, rows) in [
    (360, [0, 1, 2, 3]),
    (430, [0, 1, 2, 3]),
    (601, [0, 0, 1, 1]),
    (1280, [0, 0, 1, 1]),
  ] {
    tab.resize(width, 740)
    wait(1s)
    boxes = tab.bounding_boxes(css(".closing span"))
    expect boxes.all(box => box.height < 30.0)
    expect boxes.map(box => ((box.y - boxes[0].y) / 24.0).round()) == rows.map(row => F64(row))
  }
}

test "each page shows and tells the shares and hugs as they stood, and a hug alone earns a page" {
  set_time_limit(2m)
  tab = open_all_ready_to_win()
  pull(tab)
  tab.click("To supper!")
  expect tab.is_visible("Page 7 of 7")
  expect tab.texts(css(".guests li"))[3..6] == [
    "Cousin Fig flew the kite without leaving the table. But a hug was best of all.",
    "The goose shared the sticky bun with Granny Dot.",
    "Granny Dot shared the sticky bun with the goose.",
  ]
  expect tab.count(css(".feast [data-who=fig] .hug")) == 1

  for page in 1..=7 {
    tab.click(if page == 1 { "Read from the start" } else { "Turn the page" })
    expect tab.is_visible("Page {page} of 7")
    expect tab.has_text(css(".open"), "It would take everyone") == (page == 1)
    expect tab.has_text(css(".open"), "went halves") == (4 <= page <= 6)
    expect tab.has_text(css(".open"), "until a hug") == (page == 6)
    expect tab.count(css(".open .half")) == if page >= 4 { 2 } else { 0 }
    expect tab.count(css(".open .hug")) == Int(page >= 6)
  }
}

test "the dog helped earlier if he was in a pull, and not if he was only in the line between pulls"
    with Voice = Listener {} {
  set_time_limit(2m)
  (has_pulled, dog_line) = each(
    (true, "The dog helped earlier, and licked every plate clean."),
    (false, "The dog didn’t pull, but licked every plate clean."),
  )
  var tale = Tale(make_family(50, :gigantic))
  for _ in 0..2 { tale.pull() }
  for bargain in [deal(:dog, :honey), deal(:fig, :shell)] {
    tale.ask(bargain.who)
    tale.strike(bargain)
  }

  if not has_pulled { tale.dismiss(:dog) }
  tale.pull()
  tale.dismiss(:dog)
  tale.dismiss(:fig)
  follow_hints(edit tale)

  tab = open_tale(tale, :gigantic)
  tab.click("To supper!")
  lines: List<Text> = [
    "The cat had honey on everything.",
    "Uncle Boris forgave the goat, and passed the butter.",
    "Grandpa Ivo let everyone listen to the seashell.",
    "The goat forgave Aunt Bertha, and poured the lemonade.",
    "Aunt Bertha put up the umbrella, in case of splashes.",
    "The mouse nibbled the cheese, and felt very strong indeed.",
    "The donkey crunched the red apple, core and all.",
    "Pip saved one seed for next year.",
    "Mama ladled out seconds, and thirds.",
    "Cousin Fig missed the last pull, but was welcome all the same.",
    dog_line,
  ]
  expect tab.texts(css(".guests li")) == lines

  tab.click("Voice")
  tab.click("Read this page")
  wait(1m)
  for i, line in lines { expect Voice.say.calls[i].args.text == line }
}
