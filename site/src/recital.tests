import test_tabs { css, wait }
import ./play { Listener, open_small_tale, pull, recruit, rename, teller, win }

test "a pull is followed by each verse in turn, in silence" with test_tabs, Voice = Listener {} {
  tab = open_small_tale()
  tab.click("Pull!")
  wait(2s)
  expect teller(tab) == "There was Pip, who said, “I can help! You can count upon me,”"
  expect tab.texts(css(".reciting b, .reciting .tag")) == ["Pip", "Pip"]
  wait(4s)
  expect tab.texts(css(".reciting b, .reciting .tag")) == ["Mama", "Mama"]
  wait(4s)
  expect teller(tab).ends_with("But the turnip, the turnip, it would not come free.")
  wait(5s)
  expect teller(tab).starts_with("They pulled with a strength of 4")
  expect Voice.say.calls.is_empty()
}

test "the voice says just what's printed, even if it never reports an end"
    with test_tabs, Voice = Listener { is_stuck: true } {
  tab = open_small_tale()
  pull(tab)
  recruit(tab, "Granny Dot", "the sticky bun")
  tab.click("Voice")
  tab.click("Pull!")
  wait(90s)
  expect Voice.say.calls.size == 4
  for i, printed in tab.texts(css(".verses li")) { expect Voice.say.calls[i].args.text == printed }
}

test "a change to the line cuts short a recital of the old one"
    with test_tabs, Voice = Listener {} {
  tab = open_small_tale()
  pull(tab)
  tab.click("Voice")
  tab.click("Recite it")
  hushes = Voice.hush.calls.size
  recruit(tab, "Granny Dot", "the sticky bun")
  expect tab.count(css(".reciting")) == 0 and Voice.hush.calls.size == hushes + 1
  wait(1m)
  expect Voice.say.calls.size == 1
}

test "a recital never carries on with a line or a name that's out of date"
    with test_tabs, Voice = Listener {} {
  tab = open_small_tale()
  pull(tab)
  recruit(tab, "Granny Dot", "the sticky bun")
  recruit(tab, "Cousin Fig", "the kite")
  tab.click("Voice")
  tab.click("Recite it")
  button = each(
    "Give Granny Dot the paper crown",
    "Move Granny Dot back",
    "Let Granny Dot sit out",
    "Only change the names",
  )
  if button == "Only change the names" {
    tab.click("New tale")
    tab.type("The child", "Ada")
  }

  tab.click(button)
  wait(1m)
  expect Voice.say.calls.size == 1
}

test "closing the book stops the reading of its page" with test_tabs, Voice = Listener {} {
  tab = open_small_tale()
  win(tab)
  tab.click("To supper!")
  tab.click("Voice")
  tab.click("Read this page")
  tab.click("Garden")
  wait(1m)
  expect Voice.say.calls.size == 1
}

test "with the voice on, the book reads each page as it's turned"
    with test_tabs, Voice = Listener {} {
  tab = open_small_tale()
  win(tab)
  tab.click("To supper!")
  tab.click("Voice")
  tab.click("Read from the start")
  wait(1m)
  expect Voice.say.calls.size == 1
  expect Voice.say.calls[0].args.text == tab.texts(css(".open .caption"))[0]
}

test "every page of the book is read just as it's printed, with the readers' own names"
    with test_tabs, Voice = Listener {} {
  tab = open_small_tale()
  win(tab)
  child = each("Zoë", "Maximiliana Wilhelma")
  rename(tab, "Great-Grandma Hattie", child)
  tab.click("Voice")
  tab.click("Recite it")
  var printed = tab.texts(css(".verses li"))
  wait(2m)
  tab.click("To supper!")
  for page in 0..5 {
    tab.click(if page == 0 { "Read from the start" } else { "Turn the page" })
    printed.append(tab.texts(css(".open .verses li, .open .guests li, .open .caption")))
    wait(2m)
  }

  expect printed.count(passage => passage.contains(child)) == 6
  expect printed.count(passage => passage.contains("Great-Grandma Hattie")) == 6
  expect Voice.say.calls.size == printed.size
  for i, passage in printed {
    expect Voice.say.calls[i].args.text.replace("\n", " ") == passage
  }
}
