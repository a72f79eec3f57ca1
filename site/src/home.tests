import crc
import json
import test_tabs { BrowserTab, css, open_tab }
import ./cast { Who }
import ./everyone { with_everyone }
import ./generate { FamilyNumber, TurnipSize, last_family_number, make_family }
import ./hints { next_hint }
import ./names { Names }
import ./play { begin_tale, first_answer, line_up, press_for, pull, recruit, teller }
import ./samples { deal, line_of, sorry }
import ./speech { favor_name, stated }
import ./tale { Tale }
import ./winnable { follow_hint }
import ./words { marks }

fn members(family: Family) -> List<Helper> { family.helpers.filter_map(who => Helper.of(who)) }

test "the turnip is lighter by the strength of whoever stays at home, even one who could be spared" {
  (number, size, absent, weight, for_everyone) = each(
    (529, TurnipSize.enormous, Who.donkey, 16, 18),
    (529, TurnipSize.enormous, Who.granny, 18, 20),
    (529, TurnipSize.enormous, Who.goose, 19, 21),
    (529, TurnipSize.enormous, Who.pig, 21, 23),
    (11, TurnipSize.big, Who.mouse, 15, 18),
  )
  family = leaving_at_home(make_family(number, size), absent)
  expect family.weight == weight and with_everyone(family).weight == for_everyone
}

test "family 11 wins without the mouse" {
  family = leaving_at_home(make_family(11, :big), :mouse)
  line = line_of([deal(:granny, :comb), sorry(:donkey, :granny), deal(:grandpa, :apple)])
  expect line.bargains.all(it => family.offers.has(it)) and family.pull(line) == :pulled_up
}

test "the turnip is lighter still where the others couldn't pull it up" {
  family = make_family(36, :big)
  expect family.weight == 17 and leaving_at_home(family, :donkey).weight == 11
}

test "the others keep their order, and all their terms but those that name the one at home" (
  number: FamilyNumber,
  size: TurnipSize,
  absent: Helper,
) {
  whole = make_family(number, size)
  family = leaving_at_home(whole, absent)
  expect family.at_home == absent and family.helpers == whole.helpers.filter(who => who != absent)
  expect family.offers == whole.offers.filter(it => {
    not "{it.who.title} {favor_name(it.favor, Names())}".contains(absent.title)
  })

  expect family.demands == whole.demands.filter(it => {
    words = "{it.who.title} {stated(it.condition, Names())}"
    not words.lower_ascii().contains(absent.title.lower_ascii())
  })

  if not whole.helpers.has(absent) {
    expect family.offers == whole.offers and family.demands == whole.demands
    expect family.weight == whole.weight and family.winning_line == whole.winning_line
  }
}

// Tries every line that begins with this one, as a player could.
fn most_strength(family: Family, start: Line) -> Int {
  var most = if family.pull(start) == :tumbled { 0 } else { start.strength() }
  for offer in family.offers {
    if start.has(offer.who) or not start.rivals_for(offer).is_empty() { continue }
    var longer = copy start
    longer.strike(offer)
    most = max(most, most_strength(family, longer))
  }

  most
}

test "a plain search of every line agrees on the weight" {
  set_time_limit(3m)
  (size, last) = each((TurnipSize.big, 1000), (TurnipSize.enormous, 30))
  for number in 1..=last {
    whole = make_family(number, size)
    for absent in members(whole) {
      family = leaving_at_home(whole, absent)
      expect family.weight == min(whole.weight - absent.strength, most_strength(family, Line()))
    }
  }
}

// The hints lead to the lines that are found, so a checksum of those holds the searches to them.
test "whichever member of any family stays at home, both kinds of tale begin, and take some help" {
  set_time_limit(10m)
  (size, expected) = each(
    (TurnipSize.big, 3288707985),
    (TurnipSize.enormous, 1936675126),
    (TurnipSize.gigantic, 3844707219),
  )
  var sum: u32 = 0
  for number in 1..=last_family_number {
    whole = make_family(number, size)
    for absent in members(whole) {
      family = leaving_at_home(whole, absent)
      expect family.pull(Line()) == :stuck
      for_everyone = with_everyone(family)
      expect for_everyone.weight
        == 4 + whole.helpers.sum(who => Int(who.strength)) - absent.strength
      sum = crc.crc32(sum, json.encode([family.winning_line, for_everyone.winning_line]))
      sum = crc.crc32(sum, "{family.weight}")
    }
  }

  expect sum == expected
}

fn conditions_of(tab: BrowserTab, name: Str) -> List<Text> {
  tab.texts(css(".helper[aria-label='{name}'] q"))
}

fn is_pictured(tab: BrowserTab, who: Who) -> Bool { tab.count(css("[data-who={who.name}]")) > 0 }

const line_without_the_donkey = first_answer.filter(((name, _)) => name != "the donkey")

test "with the donkey at home, the others close up, and drop their quarrels with him"
    with test_tabs {
  tab = begin_tale(529, :enormous, at_home: :donkey)
  expect tab.texts(css(".gauge")) == ["Strength 4 of 16"]
  for newcomers in [
    "Cousin Fig, Granny Dot and the goose",
    "Cousin Tilly and Uncle Boris",
    "the mouse",
  ] {
    pull(tab)
    expect teller(tab).ends_with("The noise brought out {newcomers}.")
  }

  tab.click("Ask the goose")
  tab.click("Ask Granny Dot")
  expect conditions_of(tab, "the goose").is_empty()
  expect conditions_of(tab, "Granny Dot") == ["I won’t hold Cousin Fig. Ugh, a jammy coat!"]
}

test "with the donkey at home, seven win after a reload, and supper seats eight" with test_tabs {
  tab = begin_tale(529, :enormous, at_home: :donkey)
  line_up(tab, line_without_the_donkey)
  tab.reload()
  pull(tab)
  expect teller(tab) == "All 7 of them pulled together, and up came the turnip!"
  tab.click("To supper!")
  expect tab.count(css(".guests li")) == 8 and tab.count(css(".feast .figure")) == 8
  tab.click("Read from the start")
  for page in 1..=4 {
    expect tab.is_visible("Page {page} of 4")
    expect not tab.screen().contains("donkey") and not tab.screen().contains("hee-hawing")
    if page < 4 { tab.click("Turn the page") }
  }
}

test "with Granny Dot at home, Cousin Tilly has no sorry to ask for, and takes the bun"
    with test_tabs {
  tab = begin_tale(529, :enormous, at_home: :granny)
  expect tab.texts(css(".gauge")) == ["Strength 4 of 18"] and not is_pictured(tab, :granny)
  for _ in 0..3 { pull(tab) }
  recruit(tab, "the donkey", "the honey pot")
  recruit(tab, "Cousin Fig", "the kite")
  recruit(tab, "the mouse", "the cheese")
  recruit(tab, "Uncle Boris", "the seashell")
  recruit(tab, "Cousin Tilly", "the sticky bun")
  expect tab.texts(css(".helper[aria-label='Cousin Tilly'] .offer")) == ["the sticky bun"]
  expect conditions_of(tab, "Cousin Tilly")
    == ["I won’t stand next to the goose. Not after the honking!"]
  pull(tab)
  expect tab.is_visible("To supper!")
}

test "with the cow at home, a sorry can come from someone who only comes out at the next pull"
    with test_tabs {
  tab = begin_tale(5801, :enormous, at_home: :cow)
  pull(tab)
  recruit(tab, "Aunt Bertha", "a sorry from Auntie Maud")
  expect not tab.texts(css(".helper h3")).has("Auntie Maud")
  expect teller(tab)
    == "Aunt Bertha grumbles, “A sorry for the opera at dawn only counts if Auntie Maud joins the line.”"
  pull(tab)
  expect teller(tab)
    == "Aunt Bertha let go, and the line fell in a heap. The noise brought out Auntie Maud and Cousin Fig."
}

test "with the pig at home, who isn't in the family, the same seven say the same things"
    with test_tabs {
  tabs = [begin_tale(529, :enormous, at_home: :pig), open_tab("/", browser: "other")]
  expect not is_pictured(tabs[0], :pig) and is_pictured(tabs[1], :pig)
  for tab in tabs {
    for _ in 0..3 { pull(tab) }
    for who in make_family(529, :enormous).helpers { tab.click("Ask {who.title}") }
  }

  expect tabs[0].count(css(".helper")) == 7 and tabs[0].screen() == tabs[1].screen()
}

test "when everyone pulls, that's everyone who came" with test_tabs {
  tab = begin_tale(529, :enormous, needs_everyone: true, at_home: :donkey)
  expect tab.texts(css(".gauge, .hugs-left")) == ["Strength 4 of 18", "Hugs left: 1"]
  line_up(tab, line_without_the_donkey)
  pull(tab)
  expect teller(tab) == "They pulled with a strength of 16, but needed 2 more."
  recruit(tab, "the goose", "the honey pot")
  for _ in 0..5 { tab.click("Move the goose forward") }
  pull(tab)
  expect teller(tab) == "All 8 of them pulled together, and up came the turnip!"
  expect tab.texts(css(".hugs-left")) == ["Hugs left: 1"]
}

test "the how-to-play shows someone else in place of whoever is at home" with test_tabs {
  (absent, gauge, faces) = each(
    (none, "Strength 4 of 19", ["child", "pig", "granny", "mouse"]),
    (some(Who.pig), "Strength 4 of 19", ["child", "goat", "granny", "mouse"]),
    (some(Who.granny), "Strength 4 of 16", ["child", "pig", "uncle", "mouse"]),
    (some(Who.mouse), "Strength 4 of 18", ["child", "pig", "granny", "cat"]),
  )
  tab = begin_tale(11, :big, needs_everyone: true, at_home: absent)
  expect tab.texts(css(".gauge")) == [gauge]
  for i, face in faces {
    expect tab.attribute(css(".how-to-play li:nth-child({i + 1}) .portrait"), "data-who") == face
  }
}

fn expect_no_sign_of(tab: BrowserTab, absent: Who) {
  words = tab.screen().lower_ascii()
  own = marks(absent)
  for sign in [absent.title, own.back, own.grip, own.charm, own.misdeed] {
    expect not words.contains(sign.lower_ascii())
  }

  expect tab.count(css("[data-who={absent.name}]")) == 0
}

test "whoever stays at home is in no word or picture, from the first page through the hints to the book"
    with test_tabs {
  set_time_limit(5m)
  absent = each(Who.all.filter_map(who => Helper.of(who)))
  needs_everyone = each(true, false)

  // It's the first family in which somebody has something to say about them.
  var number = 1
  while make_family(number, :big).demands.all(it => it.condition.subject() != absent)
      and absent != :mouse {
    number += 1
  }

  family = leaving_at_home(make_family(number, :big), absent)
  var tale = Tale(if needs_everyone { with_everyone(family) } else { family })
  tab = begin_tale(number, :big, needs_everyone: needs_everyone, at_home: absent)
  while not tale.is_won() {
    if not tale.attempts.is_empty() { tab.click("Hint") }
    expect_no_sign_of(tab, absent)
    press_for(tab, next_hint(tale), tale)
    follow_hint(edit tale)
    expect_no_sign_of(tab, absent)
  }

  tab.click("To supper!")
  expect_no_sign_of(tab, absent)
  tab.click("Read from the start")
  while tab.is_visible("Turn the page") {
    expect_no_sign_of(tab, absent)
    tab.click("Turn the page")
  }
}
