import test_tabs { BoundingBox, BrowserTab, css, open_blank_tab, open_tab, role, wait }
import ./cast { Helper, Who }
import ./play {
  begin_tale, open_ready_to_win, open_small_tale, option_for, pull, recruit, teller, win,
}

with test_tabs

test "a new tale has the names, the size and the family that were chosen" {
  tab = open_small_tale()
  win(tab)
  tab.click("To supper!")
  tab.click("New tale")
  tab.type("The grown-up", " Papa ")
  tab.type("The child", "Zoë")
  tab.click("Gigantic")
  tab.type("Family number", "42")
  tab.click("Begin")
  tab.click("Begin anyway")
  expect teller(tab)
    == "Papa and Zoë grew a turnip for supper. It grew and it grew, until it was gigantic. Give it a pull!"
  expect tab.is_visible("9 more to come. Pull to bring them out!")
  expect tab.texts(css(".verses b")) == ["Zoë", "Papa"]
  tab.click("New tale")
  expect tab.has_text(role(:dialog), "of family 42,")
}

test "names can change without losing the line, but not to a blank or to someone else's" {
  tab = open_small_tale()
  pull(tab)
  recruit(tab, "Cousin Fig", "the kite")
  tab.click("New tale")
  for refused in ["  ", "mama", "The Goat", "Granny  Dot", "\u{200b}"] {
    tab.type("The child", refused)
    expect tab.is_disabled("Begin") and tab.is_disabled("Only change the names")
  }

  tab.type("The child", "Ada")
  tab.press("enter")
  tab.click("Only change the names")
  expect tab.texts(css(".verses b")) == ["Cousin Fig", "Ada", "Mama"]
}

test "a form that's wrong and then abandoned changes nothing" {
  tab = open_small_tale()
  pull(tab)
  before = tab.stored(:local, "turnip")
  tab.click("New tale")
  tab.type("The child", "Ada")
  tab.type("Family number", each("", "0", "10000", "turnip"))
  expect tab.is_disabled("Begin")
  tab.press("escape")
  expect tab.stored(:local, "turnip") == before
}

test "a pull that's under way doesn't carry over into a new tale" {
  tab = open_small_tale()
  tab.click("Pull!")
  tab.click("New tale")
  tab.click("Begin")
  wait(3s)
  expect teller(tab).ends_with("Give it a pull!")
}

test "a name in capitals, ended with Shift still held, doesn't cost the finished book" {
  tab = open_small_tale()
  win(tab)
  tab.click("New tale")
  tab.type("The child", "ADA")
  tab.press("shift+enter")
  expect tab.texts(css(".gauge")) == ["Strength 13 of 13"]
  tab.click("Only change the names")
  tab.click("To supper!")
  expect tab.texts(css(".guests b")).has("ADA")
}

test "no key that's pressed in a name changes the saved tale, whatever is held with it" {
  set_time_limit(2m)
  tab = open_small_tale()
  pull(tab)
  before = tab.stored(:local, "turnip")
  field = each("The grown-up", "The child")
  for held in ["", "shift+", "ctrl+", "alt+", "meta+", "ctrl+shift+", "alt+shift+", "meta+shift+"] {
    for key in ["enter", "space", "tab", "escape", "backspace", "down", "a"] {
      if tab.count(role(:dialog)) == 0 { tab.click("New tale") }
      tab.type(field, "Ada")
      tab.press(held + key)
      expect tab.stored(:local, "turnip") == before
    }
  }
}

test "Enter in the family's number begins that tale, with the names that were typed" {
  tab = open_small_tale()
  pull(tab)
  tab.click("New tale")
  tab.type("The child", "Ada")
  tab.type("Family number", "42")
  tab.press("enter")
  tab.click("Begin anyway")
  expect teller(tab).starts_with("Mama and Ada grew a turnip")
}

test "a finished book outlasts Enter, and only gives way to Begin anyway" {
  tab = open_ready_to_win()
  pull(tab)
  tab.click("To supper!")
  book = tab.texts(css(".leaf"))
  tab.click("New tale")
  tab.type("Family number", "42")
  tab.press("enter")
  expect tab.is_visible("Begin anyway") and tab.is_focused("Keep this tale")
  tab.press("enter")
  expect not tab.is_visible("Begin anyway") and tab.value("Family number") == "42"
  tab.click("Cancel")
  tab.reload()
  tab.click("To supper!")
  expect tab.texts(css(".leaf")) == book

  tab.click("New tale")
  tab.type("Family number", "42")
  tab.click("Begin")
  tab.click("Begin anyway")
  expect teller(tab).ends_with("Give it a pull!")
  tab.click("New tale")
  expect tab.has_text(role(:dialog), "of family 42,")
  tab.click("Begin")
  expect tab.count(css("dialog[open]")) == 0
}

test "Begin asks once another tab has pulled, though the form was opened before" {
  first = open_tab("/")
  first.click("New tale")
  pull(open_tab("/"))
  first.click("Begin")
  expect first.is_visible("Begin anyway")
}

test "keeping the tale returns to the form as it was filled in" {
  tab = open_small_tale()
  pull(tab)
  before = tab.stored(:local, "turnip")
  tab.click("New tale")
  tab.type("The child", "Ada")
  tab.click("Gigantic")
  tab.type("Family number", "42")
  tab.click("Begin")
  if each(true, false) { tab.click("Keep this tale") } else { tab.press("escape") }
  expect tab.count(css("dialog[open]")) == 1 and tab.is_focused("Begin")
  expect tab.value("The child") == "Ada" and tab.value("Family number") == "42"
  expect tab.is_checked("Gigantic") and tab.stored(:local, "turnip") == before
}

test "the second half of a double click on Begin can't land on Begin anyway" {
  set_time_limit(2m)
  tab = open_small_tale()
  pull(tab)
  tab.click("New tale")
  for (width, height) in [(360, 640), (390, 844), (740, 360), (768, 1024), (1280, 800)] {
    tab.resize(width, height)
    tab.click("Begin")
    wait(1s)
    expect not tab.bounding_box("Begin anyway")
      .overlaps(tab.bounding_box(css(".new-tale .primary")))
    tab.click("Keep this tale")
  }
}

test "a name of up to 20 characters is whole in the refrain, and a longer one is refused uncut" {
  too_long = "A name can have up to 20 characters."
  tab = open_tab("/")
  for name in ["Grandma Rosie", "Great-Grandma Hattie"] {
    tab.click("New tale")
    tab.type("The grown-up", name)
    expect not tab.is_visible(too_long)
    tab.click("Only change the names")
    tab.reload()
    expect tab.texts(css(".verses li"))[1]
      == "holding on to {name}, who had planted a seed that was ever so wee,"
  }

  tab.click("New tale")
  tab.type("The grown-up", "Great-Grandma Harriet")
  expect tab.value("The grown-up") == "Great-Grandma Harriet"
  expect tab.texts(role(:alert)) == [too_long]
  expect tab.is_disabled("Begin") and tab.is_disabled("Only change the names")
}

test "whatever is typed or pasted stays whole, and is taken just if it has up to 20 characters" {
  set_time_limit(2m)
  field = each("The grown-up", "The child")
  is_pasted = each(true, false)
  tab = open_tab("/")

  // Each is one character to a reader, however many bytes or code points it has.
  for character in ["W", "Ж", "明", "E\u{308}", "🐻", "👩‍👧"] {
    for length in [1, 13, 20, 21, 60] {
      name = character.repeat(length)
      tab.click("New tale")
      tab.type(field, "")
      if is_pasted { tab.paste(field, "  {name} ") } else { tab.type(field, "  {name} ") }
      expect tab.value(field) == "  {name} "
      expect tab.is_visible("A name can have up to 20 characters.") == (length > 20)
      expect tab.is_disabled("Begin") == (length > 20)
      tab.click(if length > 20 { "Cancel" } else { "Only change the names" })
      expect tab.texts(css(".verses b")).has(name) == (length <= 20)
    }
  }
}

test "Everyone pulls brings a heavier turnip and a hug, and the first page says what's different" {
  tab = begin_tale(529, :enormous, needs_everyone: true)
  expect tab.texts(css(".gauge, .hugs-left")) == ["Strength 4 of 23", "Hugs left: 1"]
  expect teller(tab).ends_with(
    "enormous. It would take everyone, with treats to share and hugs to mend quarrels. Give it a pull!"
  )
  expect tab.texts(css(".how-to-play b"))[3..] == ["Everyone pulls", "Share treats", "Give a hug"]
}

test "the box starts as it is in the current tale, and only Begin acts on it" {
  tab = begin_tale(2144, :gigantic, needs_everyone: true)
  tab.reload()
  tab.click("New tale")
  expect tab.is_checked("Everyone pulls")
  tab.click("Everyone pulls")
  tab.type("The child", "Ada")
  tab.click("Only change the names")
  expect tab.texts(css(".gauge, .hugs-left")) == ["Strength 4 of 32", "Hugs left: 4"]

  tab.click("New tale")
  tab.click("Everyone pulls")
  tab.click("Enormous")
  tab.type("Family number", "529")
  tab.click("Begin")
  expect tab.texts(css(".gauge, .hugs-left")) == ["Strength 4 of 21"]
  expect tab.count(css(".how-to-play li")) == 3
  tab.click("New tale")
  expect not tab.is_checked("Everyone pulls")
}

test "the list has Nobody and the fifteen helpers, and a first visit has nobody at home" {
  tab = open_tab("/")
  tab.click("New tale")
  expect tab.value("Stays at home") == ""
  expect tab.texts(css("option")) == [
    "Nobody", "Granny Dot", "Grandpa Ivo", "Aunt Bertha", "Uncle Boris", "Cousin Fig",
    "Cousin Tilly", "Auntie Maud", "The cow", "The donkey", "The pig", "The goat", "The dog",
    "The cat", "The goose", "The mouse",
  ]
}

test "the list starts as it is in the current tale, and only Begin acts on it" {
  (absent, chosen, gauge) = each(
    (Who.donkey, "donkey", "Strength 4 of 16"),
    (Who.goose, "goose", "Strength 4 of 19"),
    (Who.pig, "pig", "Strength 4 of 21"),
  )
  tab = begin_tale(529, :enormous, at_home: absent)
  tab.reload()
  tab.click("New tale")
  expect tab.value("Stays at home") == chosen
  tab.type("The child", "Ada")
  tab.click("Only change the names")
  expect tab.texts(css(".gauge")) == [gauge]

  tab.click("New tale")
  expect tab.value("Stays at home") == chosen
  tab.type("Stays at home", "Nobody")
  tab.type("Family number", "529")
  tab.click("Begin")
  expect tab.texts(css(".gauge")) == ["Strength 4 of 21"]
  tab.click("New tale")
  expect tab.value("Stays at home") == ""
}

const press_begin = "Press Begin to change who stays at home."

test "the names can't be changed alone until the list is put back" {
  tab = open_tab("/")
  tab.click("New tale")
  tab.type("The grown-up", "Dad")
  tab.type("Stays at home", "Granny Dot")
  expect tab.is_disabled("Only change the names") and tab.is_visible(press_begin)
  tab.type("Stays at home", "Nobody")
  expect not tab.is_visible(press_begin)
  tab.click("Only change the names")
  expect tab.texts(css(".verses b")) == ["Pip", "Dad"]
  expect tab.texts(css(".gauge")) == ["Strength 4 of 21"]
}

test "the donkey stays at home through a change of names, and through Cancel or Escape" {
  tab = begin_tale(529, :enormous, at_home: :donkey)
  tab.click("New tale")
  tab.type("The grown-up", "Dad")
  expect not tab.is_visible(press_begin)
  tab.click("Only change the names")
  expect tab.texts(css(".verses b")) == ["Pip", "Dad"]

  tab.click("New tale")
  expect tab.value("Stays at home") == "donkey"
  tab.type("Stays at home", "Nobody")
  expect tab.is_visible(press_begin)
  if each(true, false) { tab.click("Cancel") } else { tab.press("escape") }
  expect tab.texts(css(".gauge")) == ["Strength 4 of 16"]
}

test "only Cancel closes the form on a choice of who stays at home that the tale hasn't got" {
  // Two of these are in the family, and one isn't.
  choices: List<Helper?> = [none, :granny, :donkey, :pig]
  (before, chosen, is_changed_elsewhere) = (each(choices), each(choices), each(false, true))
  tab = begin_tale(529, :enormous, at_home: if is_changed_elsewhere { chosen } else { before })
  tab.click("New tale")
  tab.type("The child", "Ada")
  tab.type("Stays at home", option_for(chosen))
  if is_changed_elsewhere { begin_tale(529, :enormous, at_home: before).close() }
  is_warned = tab.is_visible(press_begin)

  // Whichever of the other buttons comes first is pressed.
  tab.click(tab.texts(css(".new-tale button:not(:disabled)"))[1])
  tab.click("New tale")
  expect tab.value("Stays at home") == (chosen?.name else "") and tab.value("The child") == "Ada"
  expect is_warned == (chosen != before)
}

fn open_form_on_a_phone(width: Int, height: Int, has_touch: Bool) -> BrowserTab {
  tab = open_blank_tab()
  if has_touch { tab.add_touch_screen() }
  tab.resize(width, height)
  tab.visit("/")
  tab.click("New tale")
  tab
}

// The form has to be unscrolled, or a step that scrolled it might have brought the box into view.
fn expect_in_view(tab: BrowserTab, box: BoundingBox, screen: BoundingBox) {
  form = tab.bounding_box(css(".new-tale"))
  expect 0.0 <= form.y <= tab.bounding_box(css(".new-tale h2")).y
  for frame in [form, screen] {
    expect frame.x <= box.x and box.x + box.width <= frame.x + frame.width
    expect frame.y <= box.y and box.y + box.height <= frame.y + frame.height
  }
}

fn expect_buttons_and_messages(tab: BrowserTab, messages: [Text], screen: BoundingBox) {
  expect tab.texts(css(".new-tale button")) == ["Cancel", "Only change the names", "Begin"]
  expect tab.texts(role(:alert)) == messages
  boxes = tab.bounding_boxes(css(".new-tale :is(button, [role=alert])"))
  expect boxes.size == 3 + messages.size
  for i, box in boxes {
    expect_in_view(tab, box, screen)
    expect not boxes[..i].any(other => other.overlaps(box))
  }

  expect not tab.overflows_horizontally(css("html, .new-tale"))
}

test "on any upright phone, each button and message is whole and uncovered, and Begin works" {
  set_time_limit(2m)
  (width, height, has_touch) = each(
    (360, 740, true),
    (360, 740, false),
    (320, 568, true),
    (360, 640, true),
    (390, 664, true),
    (412, 915, true),
  )
  screen = BoundingBox { x: 0.0, y: 0.0, width: F64(width), height: F64(height) }
  must_all_fit = height >= 740
  tab = open_form_on_a_phone(width, height, has_touch)
  for absent in ["Nobody", "Auntie Maud"] {
    for name in ["Pip", "", "W".repeat(21), "Ada"] {
      tab.type("Stays at home", absent)
      tab.type("The child", name)
      if not must_all_fit { tab.scroll_by(css(".readers"), 0.0, -1000.0) }
      wait(1s)
      var messages = List<Text>()
      if name == "" {
        messages.push("Each needs a name that nobody else in the story has.")
      }

      if name.size > 20 { messages.push("A name can have up to 20 characters.") }
      if absent != "Nobody" { messages.push(press_begin) }
      expect_buttons_and_messages(tab, messages, screen)
      if has_touch {
        expect tab.bounding_boxes(css(".new-tale button"))
          .all(it => min(it.width, it.height) >= 44.0)
      }

      if must_all_fit {
        expect_in_view(tab, tab.bounding_box("Stays at home"), screen)
        expect not tab.bounding_box(css(".who-comes"))
          .overlaps(tab.bounding_box(css("form footer")))
      }
    }
  }

  tab.click("Begin")
  expect not tab.overflows_horizontally(css("html"))
  tab.click("New tale")
  expect tab.value("Stays at home") == "maud"
}
