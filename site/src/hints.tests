import random
import test_tabs { BrowserTab, css }
import ./cast { Helper }
import ./family { Family }
import ./generate { FamilyNumber, TurnipSize, make_family }
import ./home { leaving_at_home }
import ./everyone { with_everyone }
import ./play {
  begin_tale, fig_and_wish, open_one_helper_short, open_small_tale, press_for, pull, recruit,
  teller,
}
import ./refrain { recitation }
import ./samples { deal, fiddle, gathering, small_family }
import ./winnable { follow_hint }

test "hints win with any family, from any muddle" (
  number: FamilyNumber,
  size: TurnipSize,
  absent: Helper?,
  seed: u32,
) {
  whole = make_family(number, size)
  family = if absent is some(who) { leaving_at_home(whole, who) } else { whole }
  var tale = Tale(family), rng = random.new(seed)
  for _ in 0..rng.below(6) { tale.pull() }
  for offer in rng.sample(family.offers, rng.below(20)) {
    tale.ask(offer.who)
    tale.strike(offer)
  }

  // That's five pulls, three steps for each of seven helpers, and two to send away.
  for _ in 0..28 { follow_hint(edit tale) }
  expect tale.is_won()
}

// That's four steps for each of nine helpers, two for each of four hugs, and a pull.
const most_hints = 45

test "hints win when everyone pulls, from any muddle of shares and hugs" (
  number: FamilyNumber,
  size: TurnipSize,
  seed: u32,
) {
  var tale = gathering(number, size), rng = random.new(seed)
  for _ in 0..rng.below(80) { fiddle(edit tale, edit rng) }
  for _ in 0..most_hints { follow_hint(edit tale) }
  expect tale.is_won() and tale.line.bargains.size == tale.family.helpers.size
}

test "hints win from the start, and after every hug was spent on conditions that were met" {
  (number, size) =
    each((60, TurnipSize.enormous), (1, TurnipSize.gigantic), (2144, TurnipSize.gigantic))
  var tale = Tale(gathering(number, size).family)
  if each(true, false) {
    while tale.line.bargains != tale.family.winning_line.bargains { follow_hint(edit tale) }
    for demand in tale.family.demands.filter(it => not it.is_broken(tale.line)) { tale.hug(demand) }
    expect tale.hugs_left() == 0
  }

  for _ in 0..most_hints { follow_hint(edit tale) }
  expect tale.is_won()
}

test "a line of the child's own that one hug would win gets that hug, and then a pull"
    with test_tabs {
  tab = open_one_helper_short()
  tab.click("Ask the goose")
  tab.click("Let the goose share the sticky bun")
  for _ in 0..4 { tab.click("Move the goose forward") }
  tab.click("Hint")
  expect teller(tab) == "A little bird whispers, “Hug {fig_and_wish}”"
  tab.click("Hug {fig_and_wish}")
  tab.click("Hint")
  expect teller(tab) == "A little bird whispers, “This line will do it. Pull!”"
}

test "hints keep a line of everyone just when the hugs that are left would win it" {
  (number, size) = each(
    (529, TurnipSize.enormous),
    (60, TurnipSize.enormous),
    (11, TurnipSize.big),
    (2144, TurnipSize.gigantic),
  )
  var start = gathering(number, size), rng = random.new(number), kept = 0, rearranged = 0
  for bargain in copy start.family.winning_line.bargains {
    if start.can_share(bargain) { start.share(bargain) } else { start.strike(bargain) }
  }

  for _ in 0..400 {
    var tale = copy start
    for _ in 0..2 {
      tale.move(
        tale.family.helpers[rng.below(tale.family.helpers.size)],
        rng.below(tale.family.helpers.size),
      )
    }

    if rng.below(3) == 0 {
      tale.hug(copy tale.family.demands[rng.below(tale.family.demands.size)])
    }

    if tale.line.bargains == start.line.bargains { continue }

    // A player would hug whoever grumbles, until the hugs ran out.
    var hugged = copy tale
    for demand in tale.family.demands.filter(it => it.is_broken(tale.line)) { hugged.hug(demand) }
    if hugged.family.pull(hugged.line) == :pulled_up {
      for _ in 0..=(tale.hugs_left() - hugged.hugs_left()) { follow_hint(edit tale) }
      expect tale.is_won() and tale.line == hugged.line
      kept += 1
    } else {
      expect next_hint(tale) is :move(_, _)
      rearranged += 1
    }
  }

  expect kept > 0 and rearranged > 0
}

test "a hint says what to share, and which condition a hug is for" {
  demand = Demand { who: :fig, condition: :next_to(:granny) }
  (hint, advice) = each(
    (Hint.share(deal(:goose, :bun)), "Let the goose share the sticky bun."),
    (Hint.hug(demand), "Hug Cousin Fig, who says, ‘I’ll only pull next to Granny Dot.’"),
    (
      Hint.take_back(demand),
      "Take back the hug from Cousin Fig, who says, ‘I’ll only pull next to Granny Dot.’",
    ),
  )
  expect hint.text(Tale(small_family()), Names()) == "A little bird whispers, “{advice}”"
}

test "a hint names the next step, and goes once that's taken" with test_tabs {
  tab = open_small_tale()
  pull(tab)
  pull(tab)
  recruit(tab, "Granny Dot", "the sticky bun")
  recruit(tab, "Cousin Fig", "the kite")
  for (advice, button) in [
    ("Go and ask the goat.", "Ask the goat"),
    ("Give the goat a sorry from Cousin Fig.", "Give the goat a sorry from Cousin Fig"),
    ("Put the goat just behind Granny Dot.", "Move the goat forward"),
  ] {
    tab.click("Hint")
    expect teller(tab) == "A little bird whispers, “{advice}”"
    tab.click(button)
    expect not teller(tab).starts_with("A little bird")
  }
}

test "a hint says when to wait for more hands, to send one away and to pull" {
  (hint, advice) = each(
    (Hint.make_noise, "There are more hands to come. Get whoever you can, and pull."),
    (Hint.dismiss(:cow), "Let the cow sit out."),
    (Hint.pull, "This line will do it. Pull!"),
  )
  expect hint.text(Tale(small_family()), Names()) == "A little bird whispers, “{advice}”"
}

test "the page has a button for each hint, and shows the proved refrain all the way to a win"
    with test_tabs {
  set_time_limit(2m)
  size = each(TurnipSize.all)
  tab = begin_tale(77, size)

  // Start from a muddle, by taking up every offer, with the winning ones in the wrong order.
  var tale = Tale(make_family(77, size))
  while tale.present() != tale.family.helpers {
    pull(tab)
    tale.pull()
  }

  for offer in tale.family.offers.reversed() {
    if not tale.asked.has(offer.who) { press_for(tab, :ask(offer.who), tale) }
    press_for(tab, :give(offer), tale)
    tale.ask(offer.who)
    tale.strike(offer)
  }

  while not tale.is_won() {
    press_for(tab, next_hint(tale), tale)
    follow_hint(edit tale)
    expect tab.texts(css(".verses li"))
      == recitation(tale.family, tale.line, Names(), tale.outcome())
  }

  expect tab.is_visible("To supper!")
}

test "the page has a button for each hint when everyone pulls, with both hugs spent amiss"
    with test_tabs {
  set_time_limit(2m)
  tab = begin_tale(60, :enormous, needs_everyone: true)
  var tale = Tale(gathering(60, :enormous).family), taken_back = 0
  while not tale.is_won() {
    hint = next_hint(tale)
    if hint is :take_back(_) { taken_back += 1 }
    press_for(tab, hint, tale)
    follow_hint(edit tale)
    for demand in tale.family.demands.filter(it => not tale.family.winning_line.hugs.has(it)) {
      if taken_back == 0 and tale.can_hug(demand) and not tale.line.hugs.has(demand) {
        press_for(tab, :hug(demand), tale)
        tale.hug(demand)
      }
    }

    expect tab.texts(css(".verses li"))
      == recitation(tale.family, tale.line, Names(), tale.outcome())
  }

  expect tab.is_visible("To supper!") and taken_back == 2
}

// Pulls once, and then does just what each hint says. The page has to be at the start of this
// family.
fn win_by_hints(tab: BrowserTab, family: Family) {
  var tale = Tale(family)
  pull(tab)
  tale.pull()
  while not tale.is_won() {
    tab.click("Hint")
    expect teller(tab) == next_hint(tale).text(tale, Names())
    press_for(tab, next_hint(tale), tale)
    follow_hint(edit tale)
  }
}

test "the hints lead family 36 without the donkey to its strongest line" with test_tabs {
  tab = begin_tale(36, :big, at_home: :donkey)
  expect tab.texts(css(".gauge")) == ["Strength 4 of 11"]
  win_by_hints(tab, leaving_at_home(make_family(36, :big), :donkey))
  expect tab.texts(css(".verses b")) == ["the dog", "Auntie Maud", "Pip", "Mama"]
  expect tab.attribute(css("[data-who=dog] .prop"), "data-favor") == "apple"
  expect tab.attribute(css("[data-who=maud] .prop"), "data-favor") == "honey"
}

test "the hints lead all of family 2144 to a line with two shares and four hugs" with test_tabs {
  set_time_limit(2m)
  tab = begin_tale(2144, :gigantic, needs_everyone: true)
  win_by_hints(tab, with_everyone(make_family(2144, :gigantic)))
  expect tab.texts(css(".verses b")) == [
    "the mouse", "Aunt Bertha", "the donkey", "the cat", "the goose", "Auntie Maud", "Grandpa Ivo",
    "the pig", "Cousin Fig", "Pip", "Mama",
  ]
  expect tab.texts(css(".place:has(.half [data-favor=shell])")) == ["The cat", "The goose"]
  expect tab.texts(css(".place:has(.half [data-favor=bun])")) == ["The pig", "Cousin Fig"]
  expect tab.texts(css(".place:has(.hug)"))
    == ["Aunt Bertha", "The goose", "Grandpa Ivo", "Cousin Fig"]
}

test "the hints lead all of family 60 but the mouse to a line with a share and two hugs"
    with test_tabs {
  set_time_limit(2m)
  tab = begin_tale(60, :enormous, needs_everyone: true, at_home: :mouse)
  expect tab.texts(css(".gauge, .hugs-left")) == ["Strength 4 of 22", "Hugs left: 2"]
  win_by_hints(tab, with_everyone(leaving_at_home(make_family(60, :enormous), :mouse)))
  expect tab.texts(css(".verses b")) == [
    "the pig", "the cat", "Auntie Maud", "Cousin Fig", "Uncle Boris", "Cousin Tilly", "Pip", "Mama",
  ]
  expect tab.texts(css(".place:has(.half [data-favor=comb])")) == ["Uncle Boris", "Cousin Tilly"]
  expect tab.texts(css(".place:has(.hug)")) == ["Cousin Fig", "Cousin Tilly"]
}
