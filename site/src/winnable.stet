// The proof that nobody can lose. The page never runs this, but it makes the page's own moves.
import ./cast { Who }
import ./favors { Bargain }
import ./hints { next_hint, settled_places }
import ./line { after_striking, all_but }
import ./tale { Tale }

// With any family, and after any moves at all, a player who does as the hints say wins.
pub fn follow_hints(edit tale: Tale) {
  claim tale.is_won()
  claim terminates
  claim never panics

  while not tale.is_won() {
    decreases if tale.is_won() { 0 } else { 1 + distance(tale) }

    follow_hint(edit tale)
  }
}

pub fn follow_hint(edit tale: Tale) {
  claim tale.is_won() or distance(tale) < distance(old tale)
  claim never panics

  spec before = tale.line.bargains
  spec answer = tale.family.winning_line.bargains
  spec settled = settled_places(before, answer)
  match next_hint(tale) {
    :pull | :make_noise => tale.pull()
    :ask(who) => tale.ask(who)
    :give(bargain) => {
      tale.strike(bargain)
      proof striking_keeps_front(before, bargain, settled)
      prove settled_places(tale.line.bargains, answer) >= settled
    }
    :share(bargain) => tale.share(bargain)
    :hug(demand) => tale.hug(demand)
    :take_back(demand) => tale.take_back(demand)
    :move(who, to) => {
      tale.move(who, to)
      proof dismissing_keeps_front(before, who, settled)
      proof dismissing_keeps_front(tale.line.bargains, who, settled)
      prove tale.line.bargains[to] == answer[to]
      prove settled_places(tale.line.bargains, answer) > settled
    }
    :dismiss(who) => {
      tale.dismiss(who)
      proof dismissing_keeps_front(before, who, settled)
      prove tale.line.bargains.size < before.size
      prove settled_places(tale.line.bargains, answer) == settled
    }
  }
}

// Each place in the winning line takes up to three chores: to ask, to give and to move. A chore
// counts double, since giving may also make the line longer.
spec fn distance(tale: Tale) -> Int {
  claim result >= 0

  (line, answer) = (tale.line.bargains, tale.family.winning_line.bargains)
  settled = settled_places(line, answer)
  chores_begun = if answer.get(settled) is some(wanted) {
    Int(tale.asked.has(wanted.who)) + Int(line.has(wanted))
  } else {
    0
  }

  chores = 3 * (answer.size - settled) - chores_begun
  max(tale.family.helpers.size - tale.attempts.size, 0) + 2 * chores + line.size
}

proof fn striking_keeps_front(line: [Bargain], struck: Bargain, places: Int) {
  require 0 <= places <= line.size
  require every i in 0..places { line[i].who != struck.who and line[i].favor != struck.favor }

  claim places <= after_striking(line, struck).size <= line.size + 1
  claim every i in 0..places { after_striking(line, struck)[i] == line[i] }

  filter_keeps_front(line, it => it.who == struck.who or it.favor != struck.favor, places)
}

proof fn dismissing_keeps_front(line: [Bargain], who: Who, places: Int) {
  require 0 <= places <= line.size
  require every i in 0..places { line[i].who != who }

  claim places <= all_but(line, who).size
  claim every i in 0..places { all_but(line, who)[i] == line[i] }

  filter_keeps_front(line, bargain => bargain.who != who, places)
}

proof fn filter_keeps_front(line: [Bargain], stays: fn(Bargain) -> Bool, places: Int) {
  require 0 <= places <= line.size
  require every i in 0..places { stays(line[i]) }

  claim line.filter(stays) == line[..places] + line[places..].filter(stays)

  prove line == line[..places] + line[places..]

  filter_join(line[..places], line[places..], stays)
  filter_all(line[..places], stays)
}
