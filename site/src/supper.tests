import random
import ./conditions { Demand }
import ./generate { FamilyNumber, TurnipSize, make_family }
import ./samples { line_of, line_with_sharers, small_family }

test "one guest passes the butter, one missed the last pull, and no two have the same line" (
  number: FamilyNumber,
  size: TurnipSize,
  seed: u32,
) {
  family = make_family(number, size)
  var rng = random.new(seed)
  line = line_of(rng.sample(family.offers, rng.below(family.offers.size)))
  guests = seats(family, line)
  deeds = guests.map(seat => seat.deed(guests, Names()))
  expect deeds.count(it => it.contains("butter"))
    == Int(line.bargains.any(it => it.favor is :apology(_)))
  expect deeds.count(it => it.contains("missed the last pull"))
    == Int(line.bargains.size < family.helpers.size)
  expect Set.of(deeds).size == guests.size
}

test "sharers name each other, and only a guest who was hugged has a hug in their line" {
  var line = line_with_sharers()
  line.hug(Demand { who: :cow, condition: :next_to(:fig) })
  line.hug(Demand { who: :fig, condition: :jealous_of(:granny, :crown) })
  guests = seats(small_family(), line)
  expect guests[..4].map(seat => seat.deed(guests, Names())) == [
    "shared the sticky bun with Granny Dot. But a hug was best of all.",
    "flew the kite without leaving the table. But a hug was best of all.",
    "crunched the red apple, core and all.",
    "shared the sticky bun with the cow.",
  ]
}
