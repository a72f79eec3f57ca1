// The tugging line: who stands where, and what each was promised.
import json { Json }
import ./cast { Who, gardeners }
import ./conditions { Demand }
import ./favors { Bargain, Favor }

pub type Line {
  // These are the helpers, from the one who holds the child to the one at the tail.
  pub readonly bargains: List<Bargain>,
  // Each of these conditions has been set aside with a hug.
  pub readonly hugs: Set<Demand> = Set(),
}
  // Nobody stands in two places, and only a treat is ever promised twice, which is to share it.
  // allow(slow-guard): a line is no longer than the cast.
  claim every i, a in @bargains {
    every j, b in @bargains {
      i == j or (a.who != b.who and (a.favor != b.favor or a.favor is :treat(_)))
    }
  }
  // No treat goes to more than two.
  // allow(slow-guard): a line is no longer than the cast.
  claim every a in @bargains {
    every b in @bargains {
      if a.favor == b.favor and a.who != b.who {
        every c in @bargains { c.favor != a.favor or c.who == a.who or c.who == b.who }
      }
    }
  }
  // Only those in the line are hugged, and never for a sorry whose giver must join.
  // allow(slow-guard): a line is no longer than the cast.
  claim every hug in @hugs {
    @bargains.any(it => it.who == hug.who) and hug.condition is not :sorry_must_help(_)
  }
  // A hug stays through moves and changes of favor, and comes back when its helper leaves.
  claim every method except [hug, take_back] { has_kept_hugs(old self, self) }

pub spec fn has_kept_hugs(before: Line, after: Line) -> Bool {
  after.hugs.size <= before.hugs.size and every hug: Demand {
    after.hugs.has(hug) == (before.hugs.has(hug) and after.bargains.any(it => it.who == hug.who))
  }
}

pub Line is Json

pub fn Line.new() -> Line { Line { bargains: [] } }

pub fn Line.helpers(self) -> List<Who> { @bargains.map(bargain => bargain.who) }

// Everyone who pulls, starting at the turnip.
pub fn Line.everyone(self) -> List<Who> {
  claim result.size == @bargains.size + 2 and result[0] == :parent and result[1] == :child
  claim every place, bargain in @bargains { result[place + 2] == bargain.who }

  gardeners + @helpers()
}

pub fn Line.place_of(self, who: Who) -> Int? { @bargains.find_where(bargain => bargain.who == who) }

pub fn Line.has(self, who: Who) -> Bool { not who.is_helper() or @place_of(who) is not none }

pub fn Line.favor_of(self, who: Who) -> Favor? {
  claim every bargain in @bargains {
    if bargain.who == who { result == bargain.favor }
  }

  claim (result is none) == every bargain in @bargains { bargain.who != who }

  @bargains[try @place_of(who)].favor
}

// The other helpers who have the favor that this one asks for, from the turnip back.
pub fn Line.rivals_for(self, offer: Bargain) -> List<Who> {
  claim every who: Who {
    result.has(who)
      == (who != offer.who and @bargains.any(it => it.who == who and it.favor == offer.favor))
  }

  @bargains.filter(it => it.favor == offer.favor and it.who != offer.who).map(it => it.who)
}

// Whoever has the other half of this helper's treat.
pub fn Line.sharer_with(self, who: Who) -> Who? {
  claim every other: Who {
    (result == other) == (other != who and have_same_favor(self, who, other))
  }

  favor = try @favor_of(who)
  @bargains.first_where(it => it.favor == favor and it.who != who)?.who
}

spec fn have_same_favor(line: Line, one: Who, another: Who) -> Bool {
  any a in line.bargains {
    any b in line.bargains { a.who == one and b.who == another and a.favor == b.favor }
  }
}

// Whether it has no hugs and no shares.
pub fn Line.is_ordinary(self) -> Bool {
  @hugs.is_empty() and @bargains.all(a => @bargains.all(b => a.favor != b.favor or a.who == b.who))
}

pub fn Line.can_share(self, offer: Bargain) -> Bool {
  // It's a treat, and exactly one other helper has it.
  claim result
    == (offer.favor is :treat(_) and any rival in @rivals_for(offer) {
      every other in @rivals_for(offer) { other == rival }
    })

  offer.favor is :treat(_) and @rivals_for(offer).size == 1
}

pub fn Line.strength(self) -> Int {
  // The parent, the child and each helper count once, and nobody else counts.
  spec of_helpers = @bargains.sum(bargain => Int(bargain.who.strength))
  claim result == Who.parent.strength + Who.child.strength + of_helpers

  @everyone().sum(who => Int(who.strength))
}

pub fn Line.strike(edit self, bargain: Bargain) {
  claim @bargains == after_striking(old @bargains, bargain)

  rivals = @rivals_for(bargain)
  @hugs.retain(hug => not rivals.has(hug.who))
  @bargains.retain(it => it.who == bargain.who or it.favor != bargain.favor)
  join(edit @bargains, bargain)
}

pub fn Line.share(edit self, bargain: Bargain) {
  claim if old @can_share(bargain) {
    @bargains == after_joining(old @bargains, bargain)
  } else {
    identical(self, old self)
  }

  // Sharing sends nobody away.
  claim every other in old @bargains { other.who == bargain.who or @bargains.has(other) }

  if @can_share(bargain) { join(edit @bargains, bargain) }
}

fn join(edit bargains: List<Bargain>, bargain: Bargain) {
  if bargains.find_where(it => it.who == bargain.who) is some(place) {
    bargains[place] = bargain
  } else {
    bargains.push(bargain)
  }
}

// Whoever had been promised the same favor loses it, and leaves.
pub spec fn after_striking(bargains: [Bargain], struck: Bargain) -> [Bargain] {
  after_joining(bargains.filter(it => it.who == struck.who or it.favor != struck.favor), struck)
}

// A newcomer joins at the tail, and a helper who swaps favors stays put. Everyone else keeps their
// favor and their order.
pub spec fn after_joining(bargains: [Bargain], struck: Bargain) -> [Bargain] {
  if bargains.any(it => it.who == struck.who) {
    bargains.map(it => if it.who == struck.who { struck } else { it })
  } else {
    bargains + [struck]
  }
}

// The other helpers' bargains, in their order.
pub spec fn all_but(bargains: [Bargain], who: Who) -> [Bargain] {
  bargains.filter(bargain => bargain.who != who)
}

pub fn Line.dismiss(edit self, who: Who) {
  claim @bargains == all_but(old @bargains, who)

  @hugs.retain(hug => hug.who != who)
  @bargains.retain(bargain => bargain.who != who)
}

pub fn Line.is_hugged(self, who: Who) -> Bool { @hugs.any(hug => hug.who == who) }

pub fn Line.can_hug(self, demand: Demand) -> Bool {
  @place_of(demand.who) is not none and demand.condition.yields_to_a_hug()
}

pub fn Line.hug(edit self, demand: Demand) {
  claim @bargains == old @bargains
  claim every hug: Demand {
    @hugs.has(hug) == old (@hugs.has(hug) or (hug == demand and @can_hug(demand)))
  }

  claim @hugs.size <= old @hugs.size + 1

  if @can_hug(demand) { @hugs.add(demand) }
}

pub fn Line.take_back(edit self, demand: Demand) {
  claim @bargains == old @bargains
  claim every hug: Demand { @hugs.has(hug) == old (@hugs.has(hug) and hug != demand) }
  claim @hugs.size == old (@hugs.size - Int(@hugs.has(demand)))

  @hugs.swap_remove(demand)
}

// The helper takes that place, everyone keeps their favor, and the others keep their order. Nothing
// changes if the helper isn't in the line, or there's no such place.
pub spec fn is_move(before: [Bargain], after: [Bargain], who: Who, to: Int) -> Bool {
  if before.any(it => it.who == who) and 0 <= to < before.size {
    is_permutation(after, before)
      and after[to].who == who
      and all_but(after, who) == all_but(before, who)
  } else {
    after == before
  }
}

pub fn Line.move(edit self, who: Who, to: Int) {
  claim is_move(old @bargains, @bargains, who, to)

  from = @place_of(who) else return
  if not (0 <= to < @bargains.size) { return }
  moved = @bargains.remove(from)
  spec others = @bargains
  prove old @bargains == others[..from] + [moved] + others[from..]
  proof ignores_own_place(others, moved, from)
  @bargains.insert(to, moved)
  proof ignores_own_place(others, moved, to)
}

proof fn ignores_own_place(others: [Bargain], own: Bargain, place: Int) {
  require 0 <= place <= others.size

  claim all_but(others[..place] + [own] + others[place..], own.who) == all_but(others, own.who)
}
