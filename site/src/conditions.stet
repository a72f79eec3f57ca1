// What helpers insist on, about their neighbors and about other people's favors.
import json { Json }
import ./cast { Who }
import ./favors { Treat }
import ./line { Line }

pub type Condition =
  | wont_hold(Who)
  | wont_be_held_by(Who)
  | apart_from(Who)
  | next_to(Who)
  | last
  | not_last
  | jealous_of(Who, Treat)
  | sorry_must_help(Who)  // An apology only counts if whoever made it is in the line.

pub data Demand { who: Who, condition: Condition }

pub Condition is Json
pub Demand is Json

// The other party to the quarrel, if it has one.
pub fn Condition.subject(self) -> Who? {
  claim every who: Who { (result == who) == mentions(self, who) }

  match self {
    :wont_hold(who) | :wont_be_held_by(who) | :apart_from(who) | :next_to(who) => who
    :jealous_of(who, _) | :sorry_must_help(who) => who
    :last | :not_last => none
  }
}

pub spec fn mentions(condition: Condition, who: Who) -> Bool {
  condition == :wont_hold(who)
    or condition == :wont_be_held_by(who)
    or condition == :apart_from(who)
    or condition == :next_to(who)
    or condition == :sorry_must_help(who)
    or any treat: Treat { condition == :jealous_of(who, treat) }
}

pub fn Condition.yields_to_a_hug(self) -> Bool { self is not :sorry_must_help(_) }

// Whether this condition makes its helper let go.
pub fn Demand.is_upsetting(self, line: Line) -> Bool {
  @is_broken(line) and not line.hugs.has(self)
}

// Someone who isn't in the line has nothing to complain about.
pub fn Demand.is_broken(self, line: Line) -> Bool {
  place = line.place_of(@who) else return false
  ahead = if place == 0 { Who.child } else { line.bargains[place - 1].who }
  behind = line.bargains.get(place + 1)?.who

  match @condition {
    :wont_hold(other) => ahead == other
    :wont_be_held_by(other) => behind == other
    :apart_from(other) => ahead == other or behind == other
    :next_to(other) => ahead != other and behind != other
    :last => behind is not none
    :not_last => behind is none
    :jealous_of(other, treat) => line.favor_of(other) == some(:treat(treat))
    :sorry_must_help(other) => line.bargains[place].favor == :apology(other) and not line.has(other)
  }
}

// Sharers have to stand side by side.
pub fn is_parted_from_sharer(who: Who, line: Line) -> Bool {
  claim result == any i, own in line.bargains {
    any j, other in line.bargains {
      own.who == who and other.favor == own.favor and (j < i - 1 or j > i + 1)
    }
  }

  sharer = line.sharer_with(who) else return false
  Demand { who, condition: :next_to(sharer) }.is_broken(line)
}

pub proof fn hugs_move_nobody(line: Line, hugged: Line) {
  require hugged.bargains == line.bargains

  claim every demand: Demand { demand.is_broken(hugged) == demand.is_broken(line) }
  claim every who: Who {
    is_parted_from_sharer(who, hugged) == is_parted_from_sharer(who, line)
  }
}

// Whether `back` has hold of `front`, as someone watching the whole line would see it.
spec fn has_hold_of(line: Line, back: Who, front: Who) -> Bool {
  everyone = line.everyone()
  any i in 1..everyone.size { everyone[i] == back and everyone[i - 1] == front }
}

// Each condition means what its helper says, in terms of who has hold of whom.
pub proof fn conditions_mean_what_they_say(line: Line, place: Int, condition: Condition) {
  require 0 <= place < line.bargains.size

  spec who = line.bargains[place].who
  claim Demand { who, condition }.is_broken(line) == match condition {
    :wont_hold(other) => has_hold_of(line, who, other)
    :wont_be_held_by(other) => has_hold_of(line, other, who)
    :apart_from(other) => has_hold_of(line, who, other) or has_hold_of(line, other, who)
    :next_to(other) => not (has_hold_of(line, who, other) or has_hold_of(line, other, who))
    :last => line.everyone().last() != who
    :not_last => line.everyone().last() == who
    :jealous_of(other, treat) =>
      line.bargains.any(it => it.who == other and it.favor == :treat(treat))
    :sorry_must_help(other) =>
      line.bargains[place].favor == :apology(other) and not line.everyone().has(other)
  }
}
