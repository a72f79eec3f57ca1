// One telling of the story: a family, and all that the player has done with it.
import json { Json }
import ./cast { Who }
import ./family { Family, Outcome, arrived_after }
import ./favors { Bargain }
import ./line { Line }

pub type Tale {
  pub readonly family: Family,
  pub readonly asked: List<Who> = [],
  pub readonly line: Line = Line(),
  pub readonly attempts: List<Line> = [],
}
  // Nobody is in the line unless they were asked, and have a favor that they asked for.
  // allow(slow-guard): a family is no larger than the cast.
  claim every bargain in @line.bargains { @asked.has(bargain.who) and @family.offers.has(bargain) }

pub Tale is Json

pub fn Tale.new(family: Family) -> Tale { Tale { family } }

pub fn Tale.present(self) -> List<Who> { arrived_after(@family.helpers, @attempts.size) }

// Those whom the latest pull brought out.
pub fn Tale.newcomers(self) -> List<Who> {
  earlier = arrived_after(@family.helpers, max(@attempts.size - 1, 0))
  @present().filter(who => not earlier.has(who))
}

// How the latest pull went, or none if the line has changed since.
pub fn Tale.outcome(self) -> Outcome? {
  if @attempts.last() == @line { @family.pull(@line) } else { none }
}

pub fn Tale.is_won(self) -> Bool { @outcome() == :pulled_up }

pub fn Tale.ask(edit self, who: Who) {
  if @present().has(who) and not @asked.has(who) { @asked.push(who) }
}

pub fn Tale.strike(edit self, bargain: Bargain) {
  spec is_welcome = old (@asked.has(bargain.who) and @family.offers.has(bargain) and not @is_won())
  claim if is_welcome { @line.bargains.has(bargain) } else { identical(self, old self) }

  if @is_won() or not @asked.has(bargain.who) or not @family.offers.has(bargain) { return }
  @line.strike(bargain)
}

pub fn Tale.dismiss(edit self, who: Who) {
  claim if old @is_won() { identical(self, old self) }

  if not @is_won() { @line.dismiss(who) }
}

pub fn Tale.move(edit self, who: Who, to: Int) {
  claim if old @is_won() { identical(self, old self) }

  if not @is_won() { @line.move(who, to) }
}

pub fn Tale.pull(edit self) {
  claim @line == old @line
  claim if old @is_won() { identical(self, old self) } else { @attempts == old @attempts + [@line] }

  if not @is_won() { @attempts.push(@line) }
}
