// The proofs about the hints: that they always win, so nobody can lose, and that they keep a line
// that only lacks hugs. The page never runs this, but it makes the page's own moves.
import ./cast { Who }
import ./conditions { Demand, hugs_move_nobody }
import ./family { Family, nobody_can_be_spared }
import ./favors { Bargain }
import ./hints { next_hint, settled_places, upsets, would_hugs_win }
import ./line { Line, after_joining, after_striking, all_but }
import ./tale { Tale }

// With any family, and after any moves at all, a player who does as the hints say wins.
pub fn follow_hints(edit tale: Tale) {
  claim tale.is_won()
  claim terminates
  claim never panics

  while not tale.is_won() {
    decreases if tale.is_won() { 0 } else { 1 + distance(tale) }

    follow_hint(edit tale)
  }
}

pub fn follow_hint(edit tale: Tale) {
  claim tale.is_won() or distance(tale) < distance(old tale)
  claim never panics

  spec before = tale.line.bargains
  spec answer = tale.family.winning_line.bargains
  spec settled = settled_places(before, answer)
  match next_hint(tale) {
    :pull | :make_noise => tale.pull()
    :ask(who) => tale.ask(who)
    :give(bargain) => {
      tale.strike(bargain)
      proof striking_keeps_front(before, bargain, settled)
      prove settled_places(tale.line.bargains, answer) >= settled
    }
    :share(bargain) => {
      tale.share(bargain)
      proof joining_keeps_front(before, bargain, settled)
      prove tale.line.bargains.has(bargain)
      prove settled_places(tale.line.bargains, answer) >= settled
    }
    :hug(demand) => {
      spec unhugged = tale
      tale.hug(demand)
      proof if would_hugs_win(unhugged) {
        hugging_calms(unhugged, tale, demand)
      } else {
        hugging_leaves_fewer(tale.family, unhugged.line, tale.line, demand)
      }
    }
    :take_back(demand) => {
      spec hugged = tale.line
      tale.take_back(demand)
      prove hugs_to_give(tale.family, tale.line) == hugs_to_give(tale.family, hugged)
      prove tale.hugs_left() > 0
    }
    :move(who, to) => {
      tale.move(who, to)
      proof dismissing_keeps_front(before, who, settled)
      proof dismissing_keeps_front(tale.line.bargains, who, settled)
      prove tale.line.bargains[to] == answer[to]
      prove settled_places(tale.line.bargains, answer) > settled
    }
    :dismiss(who) => {
      tale.dismiss(who)
      proof dismissing_keeps_front(before, who, settled)
      prove tale.line.bargains.size < before.size
      prove settled_places(tale.line.bargains, answer) >= settled
    }
  }
}

// Each place in the winning line takes up to three chores: to ask, to give and to move. A chore
// counts double, since giving may also make the line longer.
spec fn distance(tale: Tale) -> Int {
  claim result >= 0

  (line, answer) = (tale.line.bargains, tale.family.winning_line.bargains)
  settled = settled_places(line, answer)
  chores_begun = if answer.get(settled) is some(wanted) {
    Int(tale.asked.has(wanted.who)) + Int(line.has(wanted))
  } else {
    0
  }

  chores = 3 * (answer.size - settled) - chores_begun

  // Each hug takes up to two more: to take one back, and to give it. Until the line is in order,
  // any of them may yet be needed.
  hug_chores = if line == answer {
    2 * hugs_to_give(tale.family, tale.line) + Int(tale.hugs_left() == 0)
  } else {
    2 * tale.family.demands.size + 1
  }

  // Once hugs alone would win, only they are left to do, which is less than in any other line.
  line_chores = if would_hugs_win(tale) {
    upsets(tale).size
  } else {
    tale.family.demands.size + 1 + 2 * chores + line.size + hug_chores
  }

  max(tale.family.helpers.size - tale.attempts.size, 0) + line_chores
}

proof fn hugging_calms(before: Tale, after: Tale, given: Demand) {
  require would_hugs_win(before) and before.can_hug(given) and given.is_upsetting(before.line)
  require identical(after.family, before.family) and after.line.bargains == before.line.bargains
  require after.line.hugs.size <= before.line.hugs.size + 1
  require every hug: Demand {
    after.line.hugs.has(hug) == (before.line.hugs.has(hug) or hug == given)
  }

  claim would_hugs_win(after) and upsets(after).size < upsets(before).size

  hugs_move_nobody(before.line, after.line)
  if before.family.demands.find(given) is some(at) {
    count_differs_at(
      before.family.demands,
      at,
      it => it.is_upsetting(before.line),
      it => it.is_upsetting(after.line),
    )
  }

  prove upsets(after).size == before.family.demands.count(it => it.is_upsetting(after.line))
  prove upsets(before).size == before.family.demands.count(it => it.is_upsetting(before.line))
  prove upsets(after).size < upsets(before).size
  prove after.line.strength() == before.line.strength()
  prove every demand in upsets(after) { upsets(before).has(demand) }
}

spec fn hugs_to_give(family: Family, line: Line) -> Int {
  claim 0 <= result <= family.demands.size

  family.demands.count(it => family.winning_line.hugs.has(it) and not line.hugs.has(it))
}

proof fn hugging_leaves_fewer(family: Family, before: Line, after: Line, given: Demand) {
  require family.winning_line.hugs.has(given) and not before.hugs.has(given)
  require every hug: Demand {
    after.hugs.has(hug) == (before.hugs.has(hug) or hug == given)
  }

  claim hugs_to_give(family, after) < hugs_to_give(family, before)

  if family.demands.find(given) is some(at) {
    count_differs_at(
      family.demands,
      at,
      it => family.winning_line.hugs.has(it) and not before.hugs.has(it),
      it => family.winning_line.hugs.has(it) and not after.hugs.has(it),
    )
  }
}

proof fn joining_keeps_front(line: [Bargain], struck: Bargain, places: Int) {
  require 0 <= places <= line.size
  require every i in 0..places { line[i].who != struck.who }

  claim places <= after_joining(line, struck).size <= line.size + 1
  claim every i in 0..places { after_joining(line, struck)[i] == line[i] }
}

proof fn striking_keeps_front(line: [Bargain], struck: Bargain, places: Int) {
  require 0 <= places <= line.size
  require every i in 0..places { line[i].who != struck.who and line[i].favor != struck.favor }

  claim places <= after_striking(line, struck).size <= line.size + 1
  claim every i in 0..places { after_striking(line, struck)[i] == line[i] }

  filter_keeps_front(line, it => it.who == struck.who or it.favor != struck.favor, places)
}

proof fn dismissing_keeps_front(line: [Bargain], who: Who, places: Int) {
  require 0 <= places <= line.size
  require every i in 0..places { line[i].who != who }

  claim places <= all_but(line, who).size
  claim every i in 0..places { all_but(line, who)[i] == line[i] }

  filter_keeps_front(line, bargain => bargain.who != who, places)
}

proof fn filter_keeps_front(line: [Bargain], stays: fn(Bargain) -> Bool, places: Int) {
  require 0 <= places <= line.size
  require every i in 0..places { stays(line[i]) }

  claim line.filter(stays) == line[..places] + line[places..].filter(stays)

  prove line == line[..places] + line[places..]

  filter_join(line[..places], line[places..], stays)
  filter_all(line[..places], stays)
}

// If the hugs that are left can win the player's line as it stands, the hint is one of those hugs.
pub proof fn own_line_is_kept(tale: Tale, hugged: Line) {
  require hugged.bargains == tale.line.bargains
    and every hug in tale.line.hugs { hugged.hugs.has(hug) }
  require tale.family.allows(hugged) and tale.family.pull(hugged) == :pulled_up
  require tale.family.pull(tale.line) != :pulled_up

  claim next_hint(tale) is :hug(demand)
    and hugged.hugs.has(demand)
    and not tale.line.hugs.has(demand)

  hugs_were_enough(tale, hugged)
  prove tale.family.needs_everyone
  prove every who in tale.family.helpers { hugged.has(who) } by {
    if not hugged.has(who) { nobody_can_be_spared(tale.family, hugged, who) }
  }

  everyone_has_come(tale)
}

proof fn hugs_were_enough(tale: Tale, hugged: Line) {
  require hugged.bargains == tale.line.bargains
  require every hug in tale.line.hugs { hugged.hugs.has(hug) }
  require hugged.hugs.size <= tale.family.hugs() and tale.family.pull(hugged) == :pulled_up

  claim would_hugs_win(tale) and every demand in upsets(tale) { hugged.hugs.has(demand) }

  hugs_move_nobody(tale.line, hugged)
  prove every demand in tale.family.demands { not demand.is_upsetting(hugged) }
  prove every demand in upsets(tale) { hugged.hugs.has(demand) and not tale.line.hugs.has(demand) }
  pigeonhole(upsets(tale) + tale.line.hugs.keys(), hug => hug, hugged.hugs.keys())
  prove upsets(tale).size <= tale.hugs_left()
}

proof fn everyone_has_come(tale: Tale) {
  require every who in tale.family.helpers { tale.line.has(who) }

  claim tale.present() == tale.family.helpers
}
