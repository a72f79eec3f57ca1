// A family is one puzzle: who there is to ask, what they want, and how heavy the turnip is.
import json { Json }
import ./cast { Helper, Who }
import ./conditions { Demand, hugs_move_nobody, is_parted_from_sharer }
import ./favors { Bargain }
import ./line { Line }
import ./repeats { has_no_repeats, without_repeats }

pub type Outcome = tumbled | stuck | pulled_up

pub type Family {
  pub readonly helpers: List<Who>,     // They're in the order that they arrive.
  pub readonly offers: List<Bargain>,  // A helper joins for any one of theirs.
  pub readonly demands: List<Demand>,
  pub readonly weight: Int,
  pub readonly winning_line: Line,
  pub readonly needs_everyone: Bool = false,  // Only such a family has shares and hugs.
  pub readonly at_home: Helper? = none,       // They may never have been in this family.
}
  // Every family can win: there's a line that its helpers would agree to, and that does the job.
  // allow(slow-guard): a family is no larger than the cast.
  claim every bargain in @winning_line.bargains {
    @helpers.has(bargain.who) and @offers.has(bargain)
  }
  claim outcome(@demands, @weight, @winning_line) == :pulled_up
  // If everyone is needed, they're all in that line, and the turnip weighs all that they can pull.
  // allow(slow-guard): a family is no larger than the cast.
  claim if @needs_everyone {
    @helpers.all(who => @winning_line.has(who)) and @weight == @winning_line.strength()
  } else {
    @winning_line.is_ordinary()
  }
  // That line has no hug that it could do without.
  // allow(slow-guard): a family is no larger than the cast.
  claim every hug in @winning_line.hugs { @demands.has(hug) and hug.is_broken(@winning_line) }
  // Each helper has one card, which lists each of their terms once.
  claim has_no_repeats(@helpers) and has_no_repeats(@offers) and has_no_repeats(@demands)
  // The parent and the child have no card, and nobody has terms without one.
  claim every who in @helpers { who.is_helper() }
  // allow(slow-guard): a family is no larger than the cast.
  claim @offers.all(it => @helpers.has(it.who)) and @demands.all(it => @helpers.has(it.who))
  // Whoever stays at home never comes out, and is in nobody's terms.
  // allow(slow-guard): a family is no larger than the cast.
  claim if @at_home is some(absent) {
    not @helpers.has(absent)
      and @offers.all(it => it.favor != :apology(absent))
      and @demands.all(it => it.condition.subject() != absent)
  }

pub Family is Json

// Builds a family backward from its answer. The turnip weighs just what that line can pull, and a
// demand that the line would break is left out. So are repeats, and the terms of anyone who never
// comes.
pub fn Family.around(
  line: Line,
  arrivals: [Who],
  other_offers: [Bargain],
  demands: [Demand],
) -> Family {
  require line.is_ordinary()

  claim result.winning_line == line and result.weight == line.strength()
  claim not result.needs_everyone and result.at_home is none

  helpers = without_repeats(arrivals.filter(who => who.is_helper()) + line.helpers())
  Family {
    helpers,
    offers: without_repeats(line.bargains + other_offers.filter(it => helpers.has(it.who))),
    demands: without_repeats(demands.filter(it => helpers.has(it.who) and not it.is_broken(line))),
    weight: line.strength(),
    winning_line: line,
  }
}

// The same family with a turnip that takes them all, or none if this line doesn't show how.
pub fn Family.needing_everyone(self, line: Line) -> Family? {
  claim if result is some(family) {
    family.needs_everyone
      and family.helpers == @helpers
      and family.offers == @offers
      and family.demands == @demands
      and family.at_home == @at_home
  }

  has_everyone = @helpers.all(who => line.has(who))
  if not has_everyone or not is_answer(line, @offers, @demands, line.strength()) { return none }
  Family { ..self, weight: line.strength(), winning_line: line, needs_everyone: true }
}

// The same family less one helper, with an ordinary turnip of this weight, or none if this line of
// the others doesn't pull it up.
pub fn Family.without(self, absent: Helper, weight: Int, line: Line) -> Family? {
  claim if result is some(family) {
    family.weight == weight
      and family.winning_line == line
      and not family.needs_everyone
      and family.helpers == @helpers.filter(who => who != absent)
      and (family.offers, family.demands) == @terms_without(absent)
      and family.at_home == absent
  }

  (offers, demands) = @terms_without(absent)
  if not line.is_ordinary() or not is_answer(line, offers, demands, weight) { return none }
  helpers = @helpers.filter(who => who != absent)
  Family { helpers, offers, demands, weight, winning_line: line, at_home: absent }
}

// The other helpers' offers and demands, less any that mention this one.
pub fn Family.terms_without(self, absent: Helper) -> (List<Bargain>, List<Demand>) {
  (
    @offers.filter(it => it.who != absent and it.favor != :apology(absent)),
    @demands.filter(it => it.who != absent and it.condition.subject() != absent),
  )
}

// Whether this line keeps to these terms, has no hug to spare, and pulls up this weight.
fn is_answer(line: Line, offers: [Bargain], demands: [Demand], weight: Int) -> Bool {
  line.bargains.all(it => offers.has(it))
    and line.hugs.all(hug => demands.has(hug) and hug.is_broken(line))
    and outcome(demands, weight, line) == :pulled_up
}

// How many hugs the child has to give.
pub fn Family.hugs(self) -> Int {
  if @needs_everyone { max(@winning_line.hugs.size, 1) } else { 0 }
}

fn outcome(demands: [Demand], weight: Int, line: Line) -> Outcome {
  if demands.any(demand => demand.is_upsetting(line)) { return :tumbled }
  if line.bargains.any(it => is_parted_from_sharer(it.who, line)) { return :tumbled }
  if line.strength() >= weight { :pulled_up } else { :stuck }
}

pub fn Family.pull(self, line: Line) -> Outcome {
  spec all_hold_on = every bargain in line.bargains { not @lets_go(bargain.who, line) }
  claim (result == :tumbled) == not all_hold_on
  claim (result == :pulled_up) == (all_hold_on and line.strength() >= @weight)

  outcome(@demands, @weight, line)
}

pub fn Family.lets_go(self, who: Who, line: Line) -> Bool {
  // Nobody lets go for a reason that they didn't state, or holds on in spite of one that they did,
  // unless it's been hugged.
  claim result
    == (is_parted_from_sharer(who, line)
      or any demand in @demands_of(who) { demand.is_broken(line) and not line.hugs.has(demand) })

  is_parted_from_sharer(who, line)
    or @demands.any(demand => demand.who == who and demand.is_upsetting(line))
}

// A hug never does harm: a line that wins still wins with more of them.
pub proof fn more_hugs_still_win(family: Family, line: Line, hugged: Line) {
  require hugged.bargains == line.bargains and every hug in line.hugs { hugged.hugs.has(hug) }

  claim if family.pull(line) == :pulled_up { family.pull(hugged) == :pulled_up }

  hugs_move_nobody(line, hugged)
}

// If everyone is needed, no line wins while any of the family sits out.
pub proof fn nobody_can_be_spared(family: Family, line: Line, who: Who) {
  require family.needs_everyone and every bargain in line.bargains { family.offers.has(bargain) }
  require family.helpers.has(who) and not line.has(who)

  claim family.pull(line) != :pulled_up

  fewer_are_weaker(line.bargains, family.winning_line.bargains, who)
}

proof fn fewer_are_weaker(few: [Bargain], all: [Bargain], absent: Who) {
  require every i, a in few {
    every j, b in few { i == j or a.who != b.who }
  }

  require every a in few { a.who != absent and all.any(it => it.who == a.who) }
  require all.any(it => it.who == absent)

  claim few.sum(it => Int(it.who.strength)) < all.sum(it => Int(it.who.strength))

  if few.size > 0 and all.find_where(it => it.who == few[0].who) is some(at) {
    fewer_are_weaker(few[1..], all.without(at), absent)
  }
}

// Those who won't hold on, from the tail of the line forward.
pub fn Family.sulkers(self, line: Line) -> List<Who> {
  claim every who: Who { result.has(who) == @lets_go(who, line) }

  everyone = line.everyone()
  prove every who: Who {
    if @lets_go(who, line) { everyone.has(who) }
  } by {
    prove line.place_of(who) is not none
  }

  everyone.reversed().filter(who => @lets_go(who, line))
}

// Whether this line's shares and hugs are within the rules.
pub fn Family.allows(self, line: Line) -> Bool {
  (@needs_everyone or line.is_ordinary())
    and line.hugs.size <= @hugs()
    and line.hugs.all(hug => @demands.has(hug))
}

pub fn Family.demands_of(self, who: Who) -> List<Demand> {
  claim every demand: Demand {
    result.has(demand) == (demand.who == who and @demands.has(demand))
  }

  @demands.filter(demand => demand.who == who)
}

pub fn Family.offers_of(self, who: Who) -> List<Bargain> {
  claim every offer: Bargain {
    result.has(offer) == (offer.who == who and @offers.has(offer))
  }

  @offers.filter(offer => offer.who == who)
}

// The noise of the first pull brings out three helpers, and each pull after that brings two more.
pub fn arrived_after(helpers: [Who], pulls: Size) -> List<Who> {
  claim result == helpers[..min(helpers.size, if pulls == 0 { 0 } else { 3 + 2 * (pulls - 1) })]

  helpers.first_items(if pulls == 0 { 0 } else { 2 * pulls + 1 })
}
