// One telling of the story: a family, and all that the player has done with it.
import json { Json }
import ./cast { Who }
import ./conditions { Demand, mentions }
import ./family { Family, Outcome, arrived_after, nobody_can_be_spared }
import ./favors { Bargain }
import ./line { Line, after_joining, after_striking, all_but, has_kept_hugs, is_move }

pub type Tale {
  pub readonly family: Family,
  pub readonly asked: List<Who> = [],
  pub readonly line: Line = Line(),
  pub readonly attempts: List<Line> = [],
}
  // Nobody is in the line unless they were asked, and have a favor that they asked for.
  // allow(slow-guard): a family is no larger than the cast.
  claim every bargain in @line.bargains { @asked.has(bargain.who) and @family.offers.has(bargain) }
  // Only those who have come out have been asked.
  // allow(slow-guard): a family is no larger than the cast.
  claim every who in @asked { arrived_after(@family.helpers, @attempts.size).has(who) }
  // Each pull in the book kept to those rules too, and had only those who had come out by then.
  // allow(slow-guard): a line is no longer than the cast.
  claim every earlier_pulls in 0..@attempts.size {
    every bargain in @attempts[earlier_pulls].bargains {
      @asked.has(bargain.who)
        and @family.offers.has(bargain)
        and arrived_after(@family.helpers, earlier_pulls).has(bargain.who)
    }
  }
  // No more hugs are in use than the child has, and nobody shares in an ordinary tale. That goes
  // for the book too.
  // allow(slow-guard): a line is no longer than the cast.
  claim @family.allows(@line) and every line in @attempts { @family.allows(line) }
  // The turnip comes up only once, and the line that did it goes to supper.
  // allow(slow-guard): a line is no longer than the cast.
  claim every i in 0..@attempts.size {
    if @family.pull(@attempts[i]) == :pulled_up {
      i == @attempts.size - 1 and @attempts[i] == @line
    }
  }
  // No move changes the family. Only asking changes who's been asked, and only a pull adds a page.
  claim every method { identical(@family, old @family) }
  claim every method except [ask] { @asked == old @asked }
  claim every method except [pull] { @attempts == old @attempts }
  // A hug stays until it's taken back or its helper leaves.
  claim every method except [hug, take_back] { has_kept_hugs(old @line, @line) }

pub Tale is Json

pub fn Tale.new(family: Family) -> Tale { Tale { family } }

pub fn Tale.present(self) -> List<Who> {
  // Everyone comes out in the end, however the pulls went.
  claim if 2 * @attempts.size >= @family.helpers.size { result == @family.helpers }

  arrived_after(@family.helpers, @attempts.size)
}

// Whoever stays at home never comes out, and neither pulls nor says sorry in the line or the book.
pub proof fn stays_out_of_the_tale(tale: Tale, absent: Who) {
  require tale.family.at_home == absent

  claim not tale.present().has(absent) and not tale.asked.has(absent)
  claim is_left_out(absent, tale.line) and every line in tale.attempts { is_left_out(absent, line) }
}

spec fn is_left_out(who: Who, line: Line) -> Bool {
  not line.everyone().has(who)
    and line.bargains.all(it => it.favor != :apology(who))
    and every hug in line.hugs { hug.who != who and not mentions(hug.condition, who) }
}

// Those whom the latest pull brought out.
pub fn Tale.newcomers(self) -> List<Who> {
  earlier = arrived_after(@family.helpers, max(@attempts.size - 1, 0))
  @present().filter(who => not earlier.has(who))
}

// How the latest pull went, or none if the line has changed since.
pub fn Tale.outcome(self) -> Outcome? {
  claim (result is none) == (@attempts.last() != @line)
  claim if result is some(outcome) { outcome == @family.pull(@line) }

  if @attempts.last() == @line { @family.pull(@line) } else { none }
}

pub fn Tale.is_won(self) -> Bool {
  claim result == (@attempts.last() == @line and @family.pull(@line) == :pulled_up)

  // When everyone pulls, no child's favorite is left out of the win.
  claim if result and @family.needs_everyone {
    every who in @family.helpers { @line.has(who) }
  }

  prove every who in @family.helpers {
    if @family.needs_everyone and not @line.has(who) { @family.pull(@line) != :pulled_up }
  } by {
    nobody_can_be_spared(@family, @line, who)
  }

  @outcome() == :pulled_up
}

pub fn Tale.ask(edit self, who: Who) {
  spec is_new = old (@present().has(who) and not @asked.has(who))
  claim if is_new { @asked == old @asked + [who] } else { @asked == old @asked }
  claim @line == old @line

  if @present().has(who) and not @asked.has(who) { @asked.push(who) }
}

pub fn Tale.strike(edit self, bargain: Bargain) {
  spec is_welcome = old (@asked.has(bargain.who) and @family.offers.has(bargain) and not @is_won())
  claim if is_welcome {
    @line.bargains == after_striking(old @line.bargains, bargain)
  } else {
    identical(self, old self)
  }

  if @is_won() or not @asked.has(bargain.who) or not @family.offers.has(bargain) { return }
  @line.strike(bargain)
}

pub fn Tale.can_share(self, offer: Bargain) -> Bool {
  @family.needs_everyone
    and @asked.has(offer.who)
    and @family.offers.has(offer)
    and @line.can_share(offer)
}

pub fn Tale.share(edit self, bargain: Bargain) {
  claim if old (@can_share(bargain) and not @is_won()) {
    @line.bargains == after_joining(old @line.bargains, bargain)
  } else {
    identical(self, old self)
  }

  if not @is_won() and @can_share(bargain) { @line.share(bargain) }
}

pub fn Tale.hugs_left(self) -> Int {
  claim 0 <= result <= @family.hugs()

  @family.hugs() - @line.hugs.size
}

pub fn Tale.can_hug(self, demand: Demand) -> Bool {
  @hugs_left() > 0 and @family.demands.has(demand) and @line.can_hug(demand)
}

pub fn Tale.hug(edit self, demand: Demand) {
  spec is_welcome = old (@can_hug(demand) and not @is_won())
  claim if not is_welcome { identical(self, old self) }
  claim @line.bargains == old @line.bargains
  claim every hug: Demand {
    @line.hugs.has(hug) == (old @line.hugs.has(hug) or (is_welcome and hug == demand))
  }

  claim @line.hugs.size <= old @line.hugs.size + 1

  if not @is_won() and @can_hug(demand) { @line.hug(demand) }
}

pub fn Tale.take_back(edit self, demand: Demand) {
  claim if old @is_won() { identical(self, old self) }
  claim @line.bargains == old @line.bargains
  claim if not old @is_won() {
    every hug: Demand {
      @line.hugs.has(hug) == (old @line.hugs.has(hug) and hug != demand)
    }
  }

  if not @is_won() { @line.take_back(demand) }
}

pub fn Tale.dismiss(edit self, who: Who) {
  claim if old @is_won() { identical(self, old self) }
  claim if not old @is_won() { @line.bargains == all_but(old @line.bargains, who) }

  if @is_won() { return }
  prove every line in @attempts { @family.pull(line) != :pulled_up }
  @line.dismiss(who)
}

pub fn Tale.move(edit self, who: Who, to: Int) {
  claim if old @is_won() { identical(self, old self) }
  claim if not old @is_won() { is_move(old @line.bargains, @line.bargains, who, to) }

  if not @is_won() { @line.move(who, to) }
}

pub fn Tale.pull(edit self) {
  claim @line == old @line
  claim if old @is_won() { identical(self, old self) } else { @attempts == old @attempts + [@line] }
  claim @attempts.last() == @line

  if not @is_won() { @attempts.push(@line) }
}
