// The proof that nobody can lose. The page never runs this, but it makes the page's own moves.
import ./cast { Who }
import ./conditions { Demand }
import ./family { Family }
import ./favors { Bargain }
import ./hints { next_hint, settled_places }
import ./line { Line, after_joining, after_striking, all_but }
import ./tale { Tale }

// With any family, and after any moves at all, a player who does as the hints say wins.
pub fn follow_hints(edit tale: Tale) {
  claim tale.is_won()
  claim terminates
  claim never panics

  while not tale.is_won() {
    decreases if tale.is_won() { 0 } else { 1 + distance(tale) }

    follow_hint(edit tale)
  }
}

pub fn follow_hint(edit tale: Tale) {
  claim tale.is_won() or distance(tale) < distance(old tale)
  claim never panics

  spec before = tale.line.bargains
  spec answer = tale.family.winning_line.bargains
  spec settled = settled_places(before, answer)
  match next_hint(tale) {
    :pull | :make_noise => tale.pull()
    :ask(who) => tale.ask(who)
    :give(bargain) => {
      tale.strike(bargain)
      proof striking_keeps_front(before, bargain, settled)
      prove settled_places(tale.line.bargains, answer) >= settled
    }
    :share(bargain) => {
      tale.share(bargain)
      proof joining_keeps_front(before, bargain, settled)
      prove tale.line.bargains.has(bargain)
      prove settled_places(tale.line.bargains, answer) >= settled
    }
    :hug(demand) => {
      spec unhugged = tale.line
      tale.hug(demand)
      proof hugging_leaves_fewer(tale.family, unhugged, tale.line, demand)
    }
    :take_back(demand) => {
      spec hugged = tale.line
      tale.take_back(demand)
      prove hugs_to_give(tale.family, tale.line) == hugs_to_give(tale.family, hugged)
      prove tale.hugs_left() > 0
    }
    :move(who, to) => {
      tale.move(who, to)
      proof dismissing_keeps_front(before, who, settled)
      proof dismissing_keeps_front(tale.line.bargains, who, settled)
      prove tale.line.bargains[to] == answer[to]
      prove settled_places(tale.line.bargains, answer) > settled
    }
    :dismiss(who) => {
      tale.dismiss(who)
      proof dismissing_keeps_front(before, who, settled)
      prove tale.line.bargains.size < before.size
      prove settled_places(tale.line.bargains, answer) >= settled
    }
  }
}

// Each place in the winning line takes up to three chores: to ask, to give and to move. A chore
// counts double, since giving may also make the line longer.
spec fn distance(tale: Tale) -> Int {
  claim result >= 0

  (line, answer) = (tale.line.bargains, tale.family.winning_line.bargains)
  settled = settled_places(line, answer)
  chores_begun = if answer.get(settled) is some(wanted) {
    Int(tale.asked.has(wanted.who)) + Int(line.has(wanted))
  } else {
    0
  }

  chores = 3 * (answer.size - settled) - chores_begun

  // Each hug takes up to two more: to take one back, and to give it. Until the line is in order,
  // any of them may yet be needed.
  hug_chores = if line == answer {
    2 * hugs_to_give(tale.family, tale.line) + Int(tale.hugs_left() == 0)
  } else {
    2 * tale.family.demands.size + 1
  }

  max(tale.family.helpers.size - tale.attempts.size, 0) + 2 * chores + line.size + hug_chores
}

spec fn hugs_to_give(family: Family, line: Line) -> Int {
  claim 0 <= result <= family.demands.size

  family.demands.count(it => family.winning_line.hugs.has(it) and not line.hugs.has(it))
}

proof fn hugging_leaves_fewer(family: Family, before: Line, after: Line, given: Demand) {
  require family.winning_line.hugs.has(given) and not before.hugs.has(given)
  require every hug: Demand {
    after.hugs.has(hug) == (before.hugs.has(hug) or hug == given)
  }

  claim hugs_to_give(family, after) < hugs_to_give(family, before)

  if family.demands.find(given) is some(at) {
    count_differs_at(
      family.demands,
      at,
      it => family.winning_line.hugs.has(it) and not before.hugs.has(it),
      it => family.winning_line.hugs.has(it) and not after.hugs.has(it),
    )
  }
}

proof fn joining_keeps_front(line: [Bargain], struck: Bargain, places: Int) {
  require 0 <= places <= line.size
  require every i in 0..places { line[i].who != struck.who }

  claim places <= after_joining(line, struck).size <= line.size + 1
  claim every i in 0..places { after_joining(line, struck)[i] == line[i] }
}

proof fn striking_keeps_front(line: [Bargain], struck: Bargain, places: Int) {
  require 0 <= places <= line.size
  require every i in 0..places { line[i].who != struck.who and line[i].favor != struck.favor }

  claim places <= after_striking(line, struck).size <= line.size + 1
  claim every i in 0..places { after_striking(line, struck)[i] == line[i] }

  filter_keeps_front(line, it => it.who == struck.who or it.favor != struck.favor, places)
}

proof fn dismissing_keeps_front(line: [Bargain], who: Who, places: Int) {
  require 0 <= places <= line.size
  require every i in 0..places { line[i].who != who }

  claim places <= all_but(line, who).size
  claim every i in 0..places { all_but(line, who)[i] == line[i] }

  filter_keeps_front(line, bargain => bargain.who != who, places)
}

proof fn filter_keeps_front(line: [Bargain], stays: fn(Bargain) -> Bool, places: Int) {
  require 0 <= places <= line.size
  require every i in 0..places { stays(line[i]) }

  claim line.filter(stays) == line[..places] + line[places..].filter(stays)

  prove line == line[..places] + line[places..]

  filter_join(line[..places], line[places..], stays)
  filter_all(line[..places], stays)
}
