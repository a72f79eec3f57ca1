import crc
import json
import ./cast { Helper }
import ./generate { TurnipSize, last_family_number, make_family }
import ./home { leaving_at_home }

test "the turnip weighs what they can all pull, and the child has the fewest hugs that will do" {
  (number, size, weight, hugs) = each(
    (529, TurnipSize.enormous, 23, 1),
    (11, TurnipSize.big, 19, 1),
    (60, TurnipSize.enormous, 23, 2),
    (1, TurnipSize.gigantic, 36, 1),
    (2144, TurnipSize.gigantic, 32, 4),
  )
  family = with_everyone(make_family(number, size))
  expect family.weight == weight and family.hugs() == hugs
  expect make_family(number, size).hugs() == 0
}

// The hints lead to the line that's found, so a checksum of those lines holds the search to them.
test "every family there is has a line in which everyone pulls, and it's always the same one" {
  set_time_limit(5m)
  (size, expected) = each(
    (TurnipSize.big, 2741793259),
    (TurnipSize.enormous, 3321858658),
    (TurnipSize.gigantic, 3990603325),
  )
  var sum: u32 = 0
  for number in 1..=last_family_number {
    family = with_everyone(make_family(number, size))
    expect family.weight == 4 + family.helpers.sum(who => Int(who.strength))
    sum = crc.crc32(sum, json.encode(family.winning_line))
  }

  expect sum == expected
}

// Tries every way of finishing this line as a player could, and hugs all that then needs it.
fn fewest_hugs(family: Family, start: Line) -> Int? {
  if start.bargains.size == family.helpers.size {
    var line = copy start
    broken = family.demands.filter(it => it.is_broken(start))
    for demand in broken { line.hug(demand) }
    return if family.pull(line) == :pulled_up { broken.size } else { none }
  }

  family.offers
    .filter_map(offer => {
      var longer = copy start
      if start.rivals_for(offer).is_empty() { longer.strike(offer) } else { longer.share(offer) }
      if longer.bargains.size > start.bargains.size { fewest_hugs(family, longer) } else { none }
    })
    .min()
}

test "a plain search of every line agrees on the number of hugs" {
  set_time_limit(2m)
  (size, last) = each((TurnipSize.big, 300), (TurnipSize.enormous, 5))
  for number in List.filled_by(last, i => i + 1) + [60] {
    family = with_everyone(make_family(number, size))
    expect fewest_hugs(family, Line()).map(hugs => max(hugs, 1)) == family.hugs()
  }
}

test "a plain search agrees on the number of hugs when someone stays at home" {
  set_time_limit(2m)
  (size, first, last) = each((TurnipSize.big, 1, 300), (TurnipSize.enormous, 60, 61))
  for number in first..=last {
    whole = make_family(number, size)
    for absent in whole.helpers.filter_map(who => Helper.of(who)) {
      family = with_everyone(leaving_at_home(whole, absent))
      expect fewest_hugs(family, Line()).map(hugs => max(hugs, 1)) == family.hugs()
    }
  }
}
