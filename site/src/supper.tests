import random
import ./generate { FamilyNumber, TurnipSize, make_family }
import ./samples { line_of }

test "one guest passes the butter, one missed the last pull, and no two have the same line" (
  number: FamilyNumber,
  size: TurnipSize,
  seed: u32,
) {
  family = make_family(number, size)
  var rng = random.new(seed)
  line = line_of(rng.sample(family.offers, rng.below(family.offers.size)))
  guests = seats(family, line)
  deeds = guests.map(seat => seat.deed(guests, Names()))
  expect deeds.count(it => it.contains("butter"))
    == Int(line.bargains.any(it => it.favor is :apology(_)))
  expect deeds.count(it => it.contains("missed the last pull"))
    == Int(line.bargains.size < family.helpers.size)
  expect Set.of(deeds).size == guests.size
}
