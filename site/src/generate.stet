// Makes up a family from a number. It picks the winning line first, and then invents quarrels that
// spoil other lines. Nothing here can make a family unwinnable, since `Family.around` sees to that.
import json { Json }
import random { Rng }
import ./cast { Helper, Who }
import ./conditions { Condition, Demand }
import ./family { Family, arrived_after }
import ./favors { Bargain, Treat }
import ./line { Line }

pub table TurnipSize | relatives: u8 | animals: u8 | spares: u8 | apologies: u8 | quarrels: u8 {
  big                | 2             | 2           | 1          | 1             | 5
  enormous           | 4             | 2           | 1          | 1             | 9
  gigantic           | 4             | 4           | 2          | 2             | 15
}

pub TurnipSize is Json

pub const last_family_number = 9999

pub type FamilyNumber = Int where 1 <= it <= last_family_number, "Choose a number from 1 to 9999."

pub fn make_family(number: FamilyNumber, size: TurnipSize) -> Family {
  claim never panics

  var rng = random.stream(number, Int(size))
  crowd = choose_crowd(edit rng, size)

  // As in the old tale, the mouse comes last of all.
  helpers = crowd + [Who.mouse]
  answer = choose_answer(edit rng, crowd, size)
  other_offers = choose_other_offers(edit rng, crowd, answer)
  demands = choose_demands(edit rng, helpers, answer, other_offers, size)
  Family.around(answer, helpers, other_offers, demands)
}

fn choose_crowd(edit rng: Rng, size: TurnipSize) -> List<Helper> {
  everyone = Who.all.filter_map(who => Helper.of(who))
  relatives = everyone.filter(who => who.kind == :relative)
  animals = everyone.filter(who => who.kind == :animal and who != :mouse)
  var crowd = rng.sample(relatives, size.relatives)
  crowd.append(rng.sample(animals, size.animals))
  rng.shuffle(edit crowd)
  crowd
}

// Helpers only talk about those who are already in the garden when they arrive.
fn acquaintances(who: Who, helpers: [Who]) -> List<Who> {
  for pulls in 1..=helpers.size {
    present = arrived_after(helpers, pulls)
    if present.has(who) { return present.filter(other => other != who) }
  }

  []
}

fn choose_answer(edit rng: Rng, crowd: [Helper], size: TurnipSize) -> Line {
  // The spares tend to be the weaker ones, or a much shorter line would often do.
  handicaps = crowd.map(who => (who, Int(who.strength) + rng.below(3)))
  spares = handicaps.sorted_by(it => it.1).first_items(size.spares).map(it => it.0)
  pullers = crowd.filter(who => not spares.has(who))
  var treats = Treat.all.filter(treat => treat != :cheese)
  rng.shuffle(edit treats)

  var bargains: List<Bargain> = [Bargain { who: :mouse, favor: :treat(:cheese) }]
  for who in rng.sample(pullers, pullers.size) {
    culprits = acquaintances(who, crowd).filter(other => {
      pullers.any(it => it == other) and bargains.all(it => it.favor != :apology(other))
    })

    is_owed = bargains.count(it => it.favor is :apology(_)) < size.apologies
    if is_owed and rng.choice(culprits) is some(culprit) {
      bargains.push(Bargain { who, favor: :apology(culprit) })
    } else if treats.pop() is some(treat) {
      bargains.push(Bargain { who, favor: :treat(treat) })
    }
  }

  careless_line(edit rng, bargains)
}

// Everyone but the mouse has two prices. The extra ones are treats that the answer needs for
// someone else, so there aren't enough to go round.
fn choose_other_offers(edit rng: Rng, crowd: [Helper], answer: Line) -> List<Bargain> {
  var offers = List<Bargain>()
  for who in crowd {
    var coveted =
      answer.bargains.filter(it => it.who != who and it.who != :mouse and it.favor is :treat(_))

    // The least wanted go first, so that the whole family isn't after the same bun.
    rng.shuffle(edit coveted)
    coveted.sort_by(it => offers.count(offer => offer.favor == it.favor))
    for bargain in coveted.first_items(if answer.has(who) { 1 } else { 2 }) {
      offers.push(Bargain { who, favor: bargain.favor })
    }
  }

  offers
}

fn choose_demands(
  edit rng: Rng,
  helpers: [Who],
  answer: Line,
  other_offers: [Bargain],
  size: TurnipSize,
) -> List<Demand> {
  var demands = answer.bargains.filter_map(it => {
    if it.favor is :apology(culprit) {
      Demand { who: it.who, condition: :sorry_must_help(culprit) }
    } else {
      none
    }
  })

  var rivals = rival_lines(edit rng, answer, other_offers)
  turns =
    helpers + rng.sample(helpers.filter(who => demands.all(it => it.who != who)), helpers.size)
  for who in turns.first_items(size.quarrels) {
    // Nobody has two quarrels with the same person, and no two helpers have the same quarrel.
    choices = possible_conditions(edit rng, acquaintances(who, helpers), other_offers)
      .map(condition => Demand { who, condition })
      .filter(new => not new.is_broken(answer) and not demands.any(it => overlaps(it, new)))

    // The best of just a few is taken, so that the strictest kind doesn't crowd out the rest.
    shortlist = rng.sample(choices, 2)
    best = shortlist.max_by(demand => rivals.count(line => demand.is_broken(line))) else continue
    rivals.retain(line => not best.is_broken(line))
    demands.push(best)
  }

  demands
}

fn overlaps(a: Demand, b: Demand) -> Bool {
  a.condition == b.condition or (a.who == b.who and a.condition.subject() == b.condition.subject())
}

fn possible_conditions(edit rng: Rng, others: [Who], other_offers: [Bargain]) -> List<Condition> {
  var conditions: List<Condition> = [:last, :not_last]
  for other in others + [Who.child] { conditions.push(:next_to(other)) }
  for other in rng.sample(others, 2) {
    conditions.extend([:wont_hold(other), :wont_be_held_by(other), :apart_from(other)])
  }

  for offer in rng.sample(other_offers.filter(it => others.has(it.who)), 2) {
    if offer.favor is :treat(treat) { conditions.push(:jealous_of(offer.who, treat)) }
  }

  conditions
}

// Lines that would be strong enough if nobody quarreled: careless ones, and near misses.
fn rival_lines(edit rng: Rng, answer: Line, other_offers: [Bargain]) -> List<Line> {
  offers = answer.bargains + other_offers
  var rivals = List.filled_by(100, _ => careless_line(edit rng, offers))
  for bargain in answer.bargains {
    for place in 0..answer.bargains.size {
      var near_miss = answer
      near_miss.move(bargain.who, place)
      rivals.push(near_miss)
    }
  }

  rivals.filter(line => line.strength() >= answer.strength())
}

// Takes the offers in any order, passing over those that are no longer free.
fn careless_line(edit rng: Rng, offers: [Bargain]) -> Line {
  claim result.is_ordinary()

  var line = Line()
  for offer in rng.sample(offers, offers.size) {
    invariant line.is_ordinary()

    if not line.has(offer.who) and line.rivals_for(offer).is_empty() { line.strike(offer) }
  }

  line
}
