// Turns a family into one in which everyone pulls, by searching for a line of them all that takes
// as few hugs as the child can be given. `Family.needing_everyone` checks the line that's found.
import ./family { Family }
import ./line { Line }
import ./search { arranged, with_one_more }

pub fn with_everyone(family: Family) -> Family {
  claim result.needs_everyone
  claim result.helpers == family.helpers
    and result.offers == family.offers
    and result.demands == family.demands
    and result.at_home == family.at_home

  var line = line_for_fewest_hugs(family) else panic("there aren't enough favors, even shared")
  for demand in family.demands {
    if demand.is_broken(line) { line.hug(demand) }
  }

  family.needing_everyone(line) else panic("the line that was found doesn't win")
}

fn line_for_fewest_hugs(family: Family) -> Line? {
  // These are all the ways of giving everyone a favor that they asked for, whole or shared.
  var lines: List<Line> = [Line()]
  for who in family.helpers {
    lines = with_one_more(lines, family.offers_of(who), may_share: true)
  }

  // Jealousy doesn't depend on the order, so counting it first rules out many lines at once.
  jealousies = family.demands.filter(it => it.condition is :jealous_of(_, _))
  others = family.demands.filter(it => not jealousies.has(it))

  // The child has a hug anyway, so there's no call to look for a line that takes none.
  for hugs in 1..=max(family.demands.size, 1) {
    for line in lines {
      hugs_left = hugs - jealousies.count(it => it.is_broken(line))
      if arranged(line, others, hugs_left) is some(found) { return found }
    }
  }

  none
}
