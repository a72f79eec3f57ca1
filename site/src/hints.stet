// Hints lead to the family's own winning line, a step at a time, working back from the turnip.
import ./cast { Who }
import ./favors { Bargain }
import ./names { Names }
import ./speech { favor_name }
import ./tale { Tale }

pub type Hint =
  | pull
  | make_noise
  | ask(Who)
  | give(Bargain)
  | move(who: Who, to: Int)
  | dismiss(Who)

pub fn next_hint(tale: Tale) -> Hint {
  // A player who has found some other way to win is never led away from it.
  claim (result == :pull) == (tale.family.pull(tale.line) == :pulled_up)

  if tale.family.pull(tale.line) == :pulled_up { return :pull }
  if tale.present() != tale.family.helpers { return :make_noise }
  for place, wanted in tale.family.winning_line.bargains {
    if not tale.asked.has(wanted.who) { return :ask(wanted.who) }
    if not tale.line.bargains.has(wanted) { return :give(wanted) }
    if tale.line.place_of(wanted.who) != place { return :move(wanted.who, place) }
  }

  :dismiss(tale.line.helpers().last() else panic("the winning line didn't win"))
}

pub fn Hint.text(self, tale: Tale, names: Names) -> Text {
  advice = match self {
    :pull => "This line will do it. Pull!"
    :make_noise => "There are more hands to come. Get whoever you can, and pull."
    :ask(who) => "Go and ask {names.of(who)}."
    :give(bargain) => "Give {names.of(bargain.who)} {favor_name(bargain.favor, names)}."
    :move(who, to) => "Put {names.of(who)} just behind {names.of(tale.line.everyone()[to + 1])}."
    :dismiss(who) => "Let {names.of(who)} sit out."
  }

  "A little bird whispers, “{advice}”"
}
