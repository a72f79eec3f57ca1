// The two steps of a search for a winning line: giving out the favors, and then finding an order.
// Hints lead to the first line that's found, so the order in which lines are tried matters.
import ./conditions { Demand, is_parted_from_sharer }
import ./favors { Bargain }
import ./line { Line }

// Each way for one more helper to join one of these lines for one of these offers, with nobody
// leaving.
pub fn with_one_more(lines: [Line], offers: [Bargain], may_share: Bool = false) -> List<Line> {
  var longer_lines = List<Line>()
  for line in lines {
    for offer in offers {
      if line.has(offer.who) { continue }
      is_free = line.rivals_for(offer).is_empty()
      if not (is_free or (may_share and line.can_share(offer))) { continue }
      var longer = copy line
      if is_free { longer.strike(offer) } else { longer.share(offer) }
      longer_lines.push(longer)
    }
  }

  longer_lines
}

// The same bargains in an order that keeps sharers together, and breaks no more of these demands
// than there are hugs, or none if there's no such order.
pub fn arranged(line: Line, demands: [Demand], hugs: Int) -> Line? {
  var ordered = copy line
  if arrange(edit ordered, 0, demands, hugs) { ordered } else { none }
}

// Tries each order of the helpers from this place back, until these hugs are enough for the demands
// that are still open. If they never are, the line is left as it was.
fn arrange(edit line: Line, place: Int, open: [Demand], hugs: Int) -> Bool {
  if hugs < 0 { return false }
  if place == line.bargains.size { return open.count(it => it.is_broken(line)) <= hugs }

  // Filling this place gives whoever is in front both their neighbors, which settles any demand
  // that's by them or about them.
  front = line.everyone()[place + 1]
  settled = open.filter(it => it.who == front or it.condition.subject() == front)
  rest = open.filter(it => not settled.has(it))
  for from in place..line.bargains.size {
    who = line.bargains[from].who
    line.move(who, place)
    hugs_left = hugs - settled.count(it => it.is_broken(line))
    if not is_parted_from_sharer(front, line) and arrange(edit line, place + 1, rest, hugs_left) {
      return true
    }

    line.move(who, from)
  }

  false
}
