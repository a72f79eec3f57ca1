// Turns a family into one in which everyone pulls, by searching for a line of them all that takes
// as few hugs as the child can be given. `Family.needing_everyone` checks the line that's found.
import ./conditions { Demand, is_parted_from_sharer }
import ./family { Family }
import ./line { Line }

pub fn with_everyone(family: Family) -> Family {
  claim result.needs_everyone
  claim result.helpers == family.helpers
    and result.offers == family.offers
    and result.demands == family.demands
    and result.at_home == family.at_home

  var line = line_for_fewest_hugs(family) else panic("there aren't enough favors, even shared")
  for demand in family.demands {
    if demand.is_broken(line) { line.hug(demand) }
  }

  family.needing_everyone(line) else panic("the line that was found doesn't win")
}

fn line_for_fewest_hugs(family: Family) -> Line? {
  deals = every_deal(family)

  // Jealousy doesn't depend on the order, so counting it first rules out many deals at once.
  jealousies = family.demands.filter(it => it.condition is :jealous_of(_, _))
  others = family.demands.filter(it => not jealousies.has(it))

  // The child has a hug anyway, so there's no call to look for a line that takes none.
  for hugs in 1..=max(family.demands.size, 1) {
    for deal in deals {
      var line = copy deal
      if arrange(edit line, 0, others, hugs - jealousies.count(it => it.is_broken(deal))) {
        return line
      }
    }
  }

  none
}

// A line for each way of giving everyone a favor that they asked for, whole or shared.
fn every_deal(family: Family) -> List<Line> {
  var deals: List<Line> = [Line()]
  for who in family.helpers {
    var longer = List<Line>()
    for deal in deals {
      for offer in family.offers_of(who) {
        var line = copy deal
        if line.rivals_for(offer).is_empty() { line.strike(offer) } else { line.share(offer) }
        if line.has(who) { longer.push(line) }
      }
    }

    deals = longer
  }

  deals
}

// Tries each order of the helpers from this place back, until these hugs are enough for the demands
// that are still open. If they never are, the line is left as it was.
pub fn arrange(edit line: Line, place: Int, open: [Demand], hugs: Int) -> Bool {
  if hugs < 0 { return false }
  if place == line.bargains.size { return open.count(it => it.is_broken(line)) <= hugs }

  // Filling this place gives whoever is in front both their neighbors, which settles any demand
  // that's by them or about them.
  front = line.everyone()[place + 1]
  settled = open.filter(it => it.who == front or it.condition.subject() == front)
  rest = open.filter(it => not settled.has(it))
  for from in place..line.bargains.size {
    who = line.bargains[from].who
    line.move(who, place)
    hugs_left = hugs - settled.count(it => it.is_broken(line))
    if not is_parted_from_sharer(front, line) and arrange(edit line, place + 1, rest, hugs_left) {
      return true
    }

    line.move(who, from)
  }

  false
}
