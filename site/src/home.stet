// Leaves one of the cast at home. The family's own answer may not hold together without them, so
// this searches for another, and `Family.without` checks the line that's found.
import ./cast { Helper }
import ./conditions { Demand, mentions }
import ./family { Family }
import ./favors { Bargain }
import ./line { Line }
import ./search { arranged, with_one_more }

pub fn leaving_at_home(family: Family, absent: Helper) -> Family {
  claim result.at_home == absent and not result.needs_everyone

  // The others come out in the same order, and nobody takes the empty place.
  claim result.helpers == family.helpers.filter(who => who != absent)

  // They keep all their terms but those that mention the one at home, and get no new ones.
  claim result.offers
    == family.offers.filter(it => it.who != absent and it.favor != :apology(absent))
  claim result.demands
    == family.demands.filter(it => it.who != absent and not mentions(it.condition, absent))

  // Nobody has to make up the missing strength, and a stranger takes nothing off the turnip.
  claim if family.helpers.has(absent) {
    result.weight == min(family.weight - absent.strength, result.winning_line.strength())
  } else {
    result.weight == family.weight and result.winning_line == family.winning_line
  }

  if not family.helpers.has(absent) {
    return family.without(absent, family.weight, family.winning_line)
      else panic("a stranger was missed")
  }

  // Every family must be able to win, so the turnip is lighter still if no line can pull this much.
  lighter = family.weight - absent.strength
  (offers, demands) = family.terms_without(absent)
  line = line_nearest_to(lighter, offers, demands)
  family.without(absent, min(lighter, line.strength()), line)
    else panic("the line that was found doesn't win")
}

// Of the lines in which nobody lets go, the weakest that can pull this weight, or else the
// strongest.
fn line_nearest_to(weight: Int, offers: [Bargain], demands: [Demand]) -> Line {
  // These are all the ways of giving some of the helpers a whole favor that they asked for.
  var lines: List<Line> = [Line()]
  for offer in offers { lines.append(with_one_more(lines, [offer])) }

  var by_strength = Map<Int, List<Line>>()
  for line in take lines { by_strength.get_or_insert(line.strength(), []).push(line) }
  strengths = by_strength.keys().sorted()
  enough = strengths.filter(it => it >= weight)
  too_little = strengths.filter(it => it < weight)
  for strength in enough + too_little.reversed() {
    for line in by_strength[strength] {
      if arranged(line, demands, 0) is some(found) { return found }
    }
  }

  panic("even the parent and the child let go")
}
