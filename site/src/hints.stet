// Hints lead to the family's own winning line, a step at a time, working back from the turnip.
// Its hugs come last. But a line that only lacks some of the hugs that are left is given those.
import ./cast { Who }
import ./conditions { Demand, is_parted_from_sharer }
import ./family { more_hugs_still_win }
import ./favors { Bargain }
import ./names { Names }
import ./speech { favor_name, stated }
import ./tale { Tale }

pub type Hint =
  | pull
  | make_noise
  | ask(Who)
  | give(Bargain)
  | share(Bargain)
  | move(who: Who, to: Int)
  | dismiss(Who)
  | hug(Demand)
  | take_back(Demand)

pub fn next_hint(tale: Tale) -> Hint {
  // A player who has found some other way to win is never led away from it.
  claim (result == :pull) == (tale.family.pull(tale.line) == :pulled_up)
  claim (result == :make_noise) == (result != :pull and tale.present() != tale.family.helpers)

  // Any other hint is a hug for the player's own line, or else is about the first place that isn't
  // as it is in the winning line.
  spec line = tale.line.bargains
  spec answer = tale.family.winning_line.bargains
  spec settled = settled_places(line, answer)
  claim match result {
    :pull | :make_noise => true
    _ if would_hugs_win(tale) =>
      result is :hug(demand) and tale.can_hug(demand) and demand.is_upsetting(tale.line)
    :ask(who) => settled < answer.size and who == answer[settled].who and not tale.asked.has(who)
    :give(bargain) => answer.get(settled) == bargain
      and tale.asked.has(bargain.who)
      and not line.has(bargain)
      and every other in line { other.favor != bargain.favor or not answer.has(other) }
    :share(bargain) =>
      answer.get(settled) == bargain and tale.can_share(bargain) and not line.has(bargain)
    :move(who, to) => to == settled
      and to < min(line.size, answer.size)
      and who == answer[to].who
      and line.has(answer[to])
    :dismiss(who) => if answer.get(settled) is some(wanted) {
      // They have the half of a treat that's wanted there.
      spec half = Bargain { who, favor: wanted.favor }
      line.has(half) and not answer.has(half) and not line.has(wanted)
    } else {
      settled < line.size and who == line[line.size - 1].who
    }
    :hug(demand) => line == answer
      and tale.can_hug(demand)
      and tale.family.winning_line.hugs.has(demand)
      and not tale.line.hugs.has(demand)
    :take_back(demand) => line == answer
      and tale.hugs_left() == 0
      and tale.line.hugs.has(demand)
      and not tale.family.winning_line.hugs.has(demand)
  }

  claim never panics

  if tale.family.pull(tale.line) == :pulled_up { return :pull }
  if tale.present() != tale.family.helpers { return :make_noise }
  if would_hugs_win(tale) { return :hug(upsets(tale)[0]) }
  for place, wanted in tale.family.winning_line.bargains {
    invariant place <= settled

    if not tale.asked.has(wanted.who) { return :ask(wanted.who) }
    if not tale.line.bargains.has(wanted) { return hint_toward(wanted, tale) }
    if tale.line.place_of(wanted.who) != place { return :move(wanted.who, place) }
  }

  if tale.line.bargains.size > tale.family.winning_line.bargains.size {
    return :dismiss(tale.line.bargains[tale.line.bargains.size - 1].who)
  }

  (given, needed) = (tale.line.hugs, tale.family.winning_line.hugs)
  prove line == answer
  prove not every hug in needed { given.has(hug) } by {
    if every hug in needed { given.has(hug) } {
      more_hugs_still_win(tale.family, tale.family.winning_line, tale.line)
    }
  }

  missing =
    needed.keys().first_where(hug => not given.has(hug)) else panic("the winning line didn't win")
  if tale.hugs_left() > 0 { return :hug(missing) }
  proof one_is_to_spare(given, needed, missing)
  :take_back(given.keys().first_where(hug => not needed.has(hug)) else panic("the hugs ran out"))
}

// Whether the line would win as it stands, with no more hugs than are left. Where there are hugs, a
// line is only strong enough if everyone is in it.
pub fn would_hugs_win(tale: Tale) -> Bool {
  tale.line.strength() >= tale.family.weight
    and not tale.line.bargains.any(it => is_parted_from_sharer(it.who, tale.line))
    and upsets(tale).size <= tale.hugs_left()
    and upsets(tale).all(it => it.condition.yields_to_a_hug())
}

// The conditions that make someone let go.
pub fn upsets(tale: Tale) -> List<Demand> {
  claim every demand: Demand {
    result.has(demand) == (tale.family.demands.has(demand) and demand.is_upsetting(tale.line))
  }

  tale.family.demands.filter(it => it.is_upsetting(tale.line))
}

// The next step toward this bargain of the winning line, which is usually to give the favor. But
// that would send away a helper who's meant to have the other half. So if they have it already, the
// step is to share it, once anyone else who has some has sat out.
fn hint_toward(wanted: Bargain, tale: Tale) -> Hint {
  proved require tale.family.winning_line.bargains.has(wanted) and tale.asked.has(wanted.who)
  proved require not tale.line.bargains.has(wanted)

  spec line = tale.line.bargains
  spec goal = tale.family.winning_line.bargains
  claim match result {
    :give(bargain) => bargain == wanted
      and every other in line { other.favor != wanted.favor or not goal.has(other) }
    :share(bargain) => bargain == wanted and tale.can_share(wanted)
    :dismiss(who) => line.has(Bargain { who, favor: wanted.favor })
      and not goal.has(Bargain { who, favor: wanted.favor })
    else => false
  }

  answer = tale.family.winning_line.bargains
  holders = tale.line.bargains.filter(it => it.favor == wanted.favor)
  if not holders.any(it => answer.has(it)) { return :give(wanted) }
  if holders.first_where(it => not answer.has(it)) is some(extra) { return :dismiss(extra.who) }
  spec sharer = holders[0]
  prove answer.has(sharer)
    and line.has(sharer)
    and sharer.favor == wanted.favor
    and sharer.who != wanted.who
  prove wanted.favor is :treat(_) and tale.family.needs_everyone
  prove tale.line.rivals_for(wanted).has(sharer.who)
  prove every other in line {
    if other.favor == wanted.favor { answer.has(other) and other.who == sharer.who }
  }

  prove every other in tale.line.rivals_for(wanted) { other == sharer.who }
  :share(wanted)
}

pub fn Hint.text(self, tale: Tale, names: Names) -> Text {
  advice = match self {
    :pull => "This line will do it. Pull!"
    :make_noise => "There are more hands to come. Get whoever you can, and pull."
    :ask(who) => "Go and ask {names.of(who)}."
    :give(bargain) => "Give {names.of(bargain.who)} {favor_name(bargain.favor, names)}."
    :share(bargain) => "Let {names.of(bargain.who)} share {favor_name(bargain.favor, names)}."
    :move(who, to) => "Put {names.of(who)} just behind {names.of(tale.line.everyone()[to + 1])}."
    :dismiss(who) => "Let {names.of(who)} sit out."
    :hug(demand) => "Hug {names.of(demand.who)}, who says, ‘{stated(demand.condition, names)}’"
    :take_back(demand) =>
      "Take back the hug from {names.of(demand.who)}, who says, ‘{stated(demand.condition, names)}’"
  }

  "A little bird whispers, “{advice}”"
}

// The page runs nothing below here. These two serve `next_hint`'s own claims, on which the proofs
// in winnable.stet rest.

// How many places, counting from the turnip, have the same bargain in both lines.
pub spec fn settled_places(line: [Bargain], answer: [Bargain]) -> Int {
  opaque

  claim 0 <= result <= min(line.size, answer.size)
  claim every place in 0..result { line[place] == answer[place] }
  claim result == min(line.size, answer.size) or line[result] != answer[result]

  if line.size == 0 or answer.size == 0 or line[0] != answer[0] { return 0 }
  1 + settled_places(line[1..], answer[1..])
}

// If a hug that's needed hasn't been given, and there are none left, one went to something else.
proof fn one_is_to_spare(given: Set<Demand>, needed: Set<Demand>, missing: Demand) {
  require given.size >= needed.size and needed.has(missing) and not given.has(missing)

  claim any hug in given.keys() { not needed.has(hug) }

  if every hug in given.keys() { needed.has(hug) } {
    pigeonhole(given.keys(), hug => hug, needed.keys())
  }
}
