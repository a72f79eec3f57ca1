import ./cast { Who }
import ./everyone { with_everyone }
import ./generate { FamilyNumber, TurnipSize, last_family_number, make_family }
import ./names { Names }
import ./samples { deal, line_of, sorry }
import ./speech { favor_name, stated }

fn members(family: Family) -> List<Helper> { family.helpers.filter_map(who => Helper.of(who)) }

test "the turnip is lighter by the strength of whoever stays at home, even one who could be spared" {
  (number, size, absent, weight, for_everyone) = each(
    (529, TurnipSize.enormous, Who.donkey, 16, 18),
    (529, TurnipSize.enormous, Who.granny, 18, 20),
    (529, TurnipSize.enormous, Who.goose, 19, 21),
    (529, TurnipSize.enormous, Who.pig, 21, 23),
    (11, TurnipSize.big, Who.mouse, 15, 18),
  )
  family = leaving_at_home(make_family(number, size), absent)
  expect family.weight == weight and with_everyone(family).weight == for_everyone
}

test "family 11 wins without the mouse" {
  family = leaving_at_home(make_family(11, :big), :mouse)
  line = line_of([deal(:granny, :comb), sorry(:donkey, :granny), deal(:grandpa, :apple)])
  expect line.bargains.all(it => family.offers.has(it)) and family.pull(line) == :pulled_up
}

test "the turnip is lighter still where the others couldn't pull it up" {
  family = make_family(36, :big)
  expect family.weight == 17 and leaving_at_home(family, :donkey).weight == 11
}

test "the others keep their order, and all their terms but those that name the one at home" (
  number: FamilyNumber,
  size: TurnipSize,
  absent: Helper,
) {
  whole = make_family(number, size)
  family = leaving_at_home(whole, absent)
  expect family.at_home == absent and family.helpers == whole.helpers.filter(who => who != absent)
  expect family.offers == whole.offers.filter(it => {
    not "{it.who.title} {favor_name(it.favor, Names())}".contains(absent.title)
  })

  expect family.demands == whole.demands.filter(it => {
    words = "{it.who.title} {stated(it.condition, Names())}"
    not words.lower_ascii().contains(absent.title.lower_ascii())
  })

  if not whole.helpers.has(absent) {
    expect family.offers == whole.offers and family.demands == whole.demands
    expect family.weight == whole.weight and family.winning_line == whole.winning_line
  }
}

// Tries every line that begins with this one, as a player could.
fn most_strength(family: Family, start: Line) -> Int {
  var most = if family.pull(start) == :tumbled { 0 } else { start.strength() }
  for offer in family.offers {
    if start.has(offer.who) or not start.rivals_for(offer).is_empty() { continue }
    var longer = copy start
    longer.strike(offer)
    most = max(most, most_strength(family, longer))
  }

  most
}

test "a plain search of every line agrees on the weight" {
  set_time_limit(3m)
  (size, last) = each((TurnipSize.big, 1000), (TurnipSize.enormous, 30))
  for number in 1..=last {
    whole = make_family(number, size)
    for absent in members(whole) {
      family = leaving_at_home(whole, absent)
      expect family.weight == min(whole.weight - absent.strength, most_strength(family, Line()))
    }
  }
}

test "whichever member of any family stays at home, both kinds of tale begin, and take some help" {
  set_time_limit(10m)
  size = each(TurnipSize.all)
  for number in 1..=last_family_number {
    whole = make_family(number, size)
    for absent in members(whole) {
      family = leaving_at_home(whole, absent)
      expect family.pull(Line()) == :stuck
      expect with_everyone(family).weight
        == 4 + whole.helpers.sum(who => Int(who.strength)) - absent.strength
    }
  }
}
