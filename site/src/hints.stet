// Hints lead to the family's own winning line, a step at a time, working back from the turnip.
import ./cast { Who }
import ./favors { Bargain }
import ./names { Names }
import ./speech { favor_name }
import ./tale { Tale }

pub type Hint =
  | pull
  | make_noise
  | ask(Who)
  | give(Bargain)
  | move(who: Who, to: Int)
  | dismiss(Who)

pub fn next_hint(tale: Tale) -> Hint {
  // A player who has found some other way to win is never led away from it.
  claim (result == :pull) == (tale.family.pull(tale.line) == :pulled_up)
  claim (result == :make_noise) == (result != :pull and tale.present() != tale.family.helpers)

  // Any other hint is about the first place that isn't as it is in the winning line.
  spec line = tale.line.bargains
  spec answer = tale.family.winning_line.bargains
  spec settled = settled_places(line, answer)
  claim match result {
    :pull | :make_noise => true
    :ask(who) => settled < answer.size and who == answer[settled].who and not tale.asked.has(who)
    :give(bargain) =>
      answer.get(settled) == bargain and tale.asked.has(bargain.who) and not line.has(bargain)
    :move(who, to) => to == settled
      and to < min(line.size, answer.size)
      and who == answer[to].who
      and line.has(answer[to])
    :dismiss(who) =>
      settled == answer.size and settled < line.size and who == line[line.size - 1].who
  }

  claim never panics

  if tale.family.pull(tale.line) == :pulled_up { return :pull }
  if tale.present() != tale.family.helpers { return :make_noise }
  for place, wanted in tale.family.winning_line.bargains {
    invariant place <= settled

    if not tale.asked.has(wanted.who) { return :ask(wanted.who) }
    if not tale.line.bargains.has(wanted) { return :give(wanted) }
    if tale.line.place_of(wanted.who) != place { return :move(wanted.who, place) }
  }

  :dismiss(tale.line.helpers().last() else panic("the winning line didn't win"))
}

// How many places, counting from the turnip, have the same bargain in both lines.
pub spec fn settled_places(line: [Bargain], answer: [Bargain]) -> Int {
  opaque

  claim 0 <= result <= min(line.size, answer.size)
  claim every place in 0..result { line[place] == answer[place] }
  claim result == min(line.size, answer.size) or line[result] != answer[result]

  if line.size == 0 or answer.size == 0 or line[0] != answer[0] { return 0 }
  1 + settled_places(line[1..], answer[1..])
}

pub fn Hint.text(self, tale: Tale, names: Names) -> Text {
  advice = match self {
    :pull => "This line will do it. Pull!"
    :make_noise => "There are more hands to come. Get whoever you can, and pull."
    :ask(who) => "Go and ask {names.of(who)}."
    :give(bargain) => "Give {names.of(bargain.who)} {favor_name(bargain.favor, names)}."
    :move(who, to) => "Put {names.of(who)} just behind {names.of(tale.line.everyone()[to + 1])}."
    :dismiss(who) => "Let {names.of(who)} sit out."
  }

  "A little bird whispers, “{advice}”"
}
