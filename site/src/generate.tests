import crc
import json

// Tries every line that begins with this one, without looking at the family's own answer.
fn winning_lines(family: Family, start: Line) -> List<Line> {
  var found: List<Line> = if family.pull(start) == :pulled_up { [start] } else { [] }
  for offer in family.offers {
    if start.has(offer.who) or not start.rivals_for(offer).is_empty() { continue }
    var longer = copy start
    longer.strike(offer)
    found.append(winning_lines(family, longer))
  }

  found
}

test "a plain search finds a way to win" {
  expect not winning_lines(make_family(each(1..=30), :big), Line()).is_empty()
}

test "a family is the size that was asked for, and the mouse comes last" (number: FamilyNumber) {
  (size, helpers, pullers) =
    each((TurnipSize.big, 5, 4), (TurnipSize.enormous, 7, 6), (TurnipSize.gigantic, 9, 7))
  family = make_family(number, size)
  expect family.helpers.size == helpers and Set.of(family.helpers).size == helpers
  expect family.helpers.last() == :mouse
  expect family.winning_line.bargains.size == pullers
  expect family.pull(Line()) == :stuck
}

test "every helper has a price, and only talks of those who have arrived" (
  number: FamilyNumber,
  size: TurnipSize,
) {
  family = make_family(number, size)
  for index, who in family.helpers {
    expect Set.of(family.offers_of(who)).size == if who == :mouse { 1 } else { 2 }
    present = family.helpers[..[3, 3, 3, 5, 5, 7, 7, 9, 9][index]] + [Who.child]
    for demand in family.demands_of(who) {
      if demand.condition.subject() is some(other) { expect other != who and present.has(other) }
    }
  }
}

test "a number always gives the same family, and the next gives another" {
  expect make_family(7, :enormous) == make_family(7, :enormous)
  expect make_family(7, :enormous) != make_family(8, :enormous)
}

test "in every family there is, an apology never counts while whoever made it sits out" {
  set_time_limit(5m)
  size = each(TurnipSize.all)
  for number in 1..=last_family_number {
    family = make_family(number, size)
    for offer in family.offers {
      :apology(culprit) = offer.favor else continue
      expect family.demands.has(Demand { who: offer.who, condition: :sorry_must_help(culprit) })
      expect culprit != offer.who and family.helpers.has(culprit)
    }
  }
}

// The sums were taken before anyone could stay at home.
test "every number and size brings the family and the weight that it always has" {
  set_time_limit(5m)
  (size, expected) = each(
    (TurnipSize.big, 492065134),
    (TurnipSize.enormous, 3050560493),
    (TurnipSize.gigantic, 789711308),
  )
  var sum: u32 = 0
  for number in 1..=last_family_number {
    family = make_family(number, size)
    for part in [
      json.encode(family.helpers),
      json.encode(family.offers),
      json.encode(family.demands),
      "{family.weight}",
    ] {
      sum = crc.crc32(sum, part)
    }
  }

  expect sum == expected
}
