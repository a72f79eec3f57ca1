// The tugging line: who stands where, and what each was promised.
import json { Json }
import ./cast { Who, gardeners }
import ./favors { Bargain, Favor }

// These are the helpers, from the one who holds the child to the one at the tail.
pub type Line { pub readonly bargains: List<Bargain> }
  // Nobody stands in two places, and no favor is promised twice.
  // allow(slow-guard): a line is no longer than the cast.
  claim every i, a in @bargains {
    every j, b in @bargains { i == j or (a.who != b.who and a.favor != b.favor) }
  }

pub Line is Json

pub fn Line.new() -> Line { Line { bargains: [] } }

pub fn Line.helpers(self) -> List<Who> { @bargains.map(bargain => bargain.who) }

// Everyone who pulls, starting at the turnip.
pub fn Line.everyone(self) -> List<Who> { gardeners + @helpers() }

pub fn Line.place_of(self, who: Who) -> Int? { @bargains.find_where(bargain => bargain.who == who) }

pub fn Line.has(self, who: Who) -> Bool { not who.is_helper() or @place_of(who) is not none }

pub fn Line.favor_of(self, who: Who) -> Favor? { @bargains[try @place_of(who)].favor }

pub fn Line.holder_of(self, favor: Favor) -> Who? {
  @bargains.first_where(bargain => bargain.favor == favor)?.who
}

pub fn Line.strength(self) -> Int { @everyone().sum(who => Int(who.strength)) }

// A newcomer joins at the tail, and a helper who swaps favors stays put. Whoever had been promised
// the same favor loses it, and leaves.
pub fn Line.strike(edit self, bargain: Bargain) {
  claim @bargains.has(bargain)
  claim every other in old @bargains {
    if other.who != bargain.who and other.favor != bargain.favor { @bargains.has(other) }
  }

  claim every other in @bargains { other == bargain or (old @bargains).has(other) }

  if @holder_of(bargain.favor) is some(rival) and rival != bargain.who { @dismiss(rival) }
  if @place_of(bargain.who) is some(place) {
    @bargains[place] = bargain
  } else {
    @bargains.push(bargain)
  }
}

pub fn Line.dismiss(edit self, who: Who) {
  claim @bargains == (old @bargains).filter(bargain => bargain.who != who)

  @bargains.retain(bargain => bargain.who != who)
}

// Does nothing if the helper isn't in the line, or there's no such place.
pub fn Line.move(edit self, who: Who, to: Int) {
  claim is_permutation(@bargains, old @bargains)
  claim if old @place_of(who) is not none and 0 <= to < @bargains.size { @bargains[to].who == who }

  from = @place_of(who) else return
  if not (0 <= to < @bargains.size) { return }
  moved = @bargains.remove(from)
  @bargains.insert(to, moved)
}
