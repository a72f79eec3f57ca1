// Leaves one of the cast at home. The family's own answer may not hold together without them, so
// this searches for another, and `Family.weighing` checks the line that's found.
import ./cast { Helper }
import ./everyone { arrange }
import ./family { Family }
import ./line { Line }

pub fn leaving_at_home(family: Family, absent: Helper) -> Family {
  others = family.without(absent)
  if not family.helpers.has(absent) {
    return others.weighing(family.weight, family.winning_line) else panic("a stranger was missed")
  }

  // Every family must be able to win, so the turnip is lighter still if no line can pull this much.
  lighter = family.weight - absent.strength
  line = line_nearest_to(lighter, others)
  others.weighing(min(lighter, line.strength()), line)
    else panic("the line that was found doesn't win")
}

// Of the lines in which nobody lets go, the weakest that can pull this weight, or else the
// strongest.
fn line_nearest_to(weight: Int, family: Family) -> Line {
  var deals = ordinary_deals(family).map(deal => (deal.strength(), deal))
  deals.sort_by(((strength, _)) => (max(weight - strength, 0), strength))
  for (_, deal) in deals {
    var line = copy deal
    if arrange(edit line, 0, family.demands, 0) { return line }
  }

  panic("even the parent and the child let go")
}

// A line for each way of giving some of the helpers a whole favor that they asked for.
fn ordinary_deals(family: Family) -> List<Line> {
  var deals: List<Line> = [Line()]
  for offer in family.offers {
    for deal in deals.filter(it => not it.has(offer.who) and it.rivals_for(offer).is_empty()) {
      var line = copy deal
      line.strike(offer)
      deals.push(line)
    }
  }

  deals
}
