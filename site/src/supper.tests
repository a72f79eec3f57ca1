import random
import ./conditions { Demand }
import ./generate { FamilyNumber, TurnipSize, make_family }
import ./samples { fiddle, line_of, line_with_sharers, small_family }
import ./story
import ./tale { Tale }
import ./winnable { follow_hints }

test "one guest passes the butter, one missed the last pull, and no two have the same line" (
  number: FamilyNumber,
  size: TurnipSize,
  seed: u32,
) {
  family = make_family(number, size)
  var rng = random.new(seed)
  line = line_of(rng.sample(family.offers, rng.below(family.offers.size)))
  earlier = line_of(rng.sample(family.offers, rng.below(family.offers.size)))
  guests = seats(family, line, [earlier, line])
  deeds = guests.map(seat => seat.deed(guests, Names()))
  expect deeds.count(it => it.contains("butter"))
    == Int(line.bargains.any(it => it.favor is :apology(_)))
  expect deeds.count(it => it.contains("missed the last pull"))
    == Int(line.bargains.size < family.helpers.size)
  expect Set.of(deeds).size == guests.size
}

test "sharers name each other, and only a guest who was hugged has a hug in their line" {
  var line = line_with_sharers()
  line.hug(Demand { who: :cow, condition: :next_to(:fig) })
  line.hug(Demand { who: :fig, condition: :jealous_of(:granny, :crown) })
  guests = seats(small_family(), line, [line])
  expect guests[..4].map(seat => seat.deed(guests, Names())) == [
    "shared the sticky bun with Granny Dot. But a hug was best of all.",
    "flew the kite without leaving the table. But a hug was best of all.",
    "crunched the red apple, core and all.",
    "shared the sticky bun with the cow.",
  ]
}

test "supper agrees with the book's other pages about who pulled" (
  number: FamilyNumber,
  size: TurnipSize,
  seed: u32,
) {
  var tale = Tale(make_family(number, size)), rng = random.new(seed)
  for _ in 0..6 {
    tale.pull()
    for who in tale.present() { tale.ask(who) }
    for _ in 0..12 { fiddle(edit tale, edit rng) }
  }

  follow_hints(edit tale)
  pages = story.leaves(tale).map(leaf => story.passages(leaf, tale, Names(), size))
  (pulls, supper) = (pages[1..pages.size - 1].map(it => it.join(" ")), pages[pages.size - 1])
  var is_first_to_sit_out = true
  for who in tale.family.helpers {
    said = supper.first_where(it => it.starts_with(Names().heading(who))) else panic("no seat")
    has_sat_out = not pulls[pulls.size - 1].contains(who.title)
    is_shown_pulling = pulls.any(it => it.contains(who.title))
    expect said.contains("missed the last pull") == (has_sat_out and is_first_to_sit_out)
    expect said.contains("helped earlier")
      == (has_sat_out and is_shown_pulling and not is_first_to_sit_out)
    if has_sat_out { is_first_to_sit_out = false }
  }
}
