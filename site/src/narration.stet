// What the storyteller says between refrains.
import ./cast { Who }
import ./conditions { is_parted_from_sharer }
import ./family { Family }
import ./favors { Bargain }
import ./generate { TurnipSize }
import ./line { Line }
import ./names { Names, capitalized }
import ./speech { favor_name, stated, stated_sharing }
import ./tale { Tale }

pub fn tell(tale: Tale, names: Names, size: TurnipSize) -> Text {
  if tale.attempts.is_empty() { return "{opening(tale.family, names, size)} Give it a pull!" }
  if tale.outcome() is none { return prospects(tale, names) }
  result = aftermath(tale.family, tale.line, names)
  if tale.is_won() or tale.newcomers().is_empty() { return result }
  "{result} The noise brought out {names.listed(tale.newcomers())}."
}

pub fn opening(family: Family, names: Names, size: TurnipSize) -> Text {
  growth = "{names.heading(:parent)} and {names.child} grew a turnip for supper. It grew and it grew, until it was {size.name}."
  if not family.needs_everyone { return growth }
  "{growth} It would take everyone, with treats to share and hugs to mend quarrels."
}

pub fn aftermath(family: Family, line: Line, names: Names) -> Text {
  match family.pull(line) {
    :tumbled =>
      "{capitalized(names.listed(family.sulkers(line)))} let go, and the line fell in a heap."
    :stuck => "They pulled with a strength of {line.strength()}, but needed {family.weight - line.strength()} more."
    :pulled_up => "All {line.everyone().size} of them pulled together, and up came the turnip!"
  }
}

pub fn walkout(rivals: [Who], bargain: Bargain, names: Names) -> Text {
  "{names.heading(bargain.who)} got {favor_name(bargain.favor, names)}, so {names.listed(rivals)} let go and stomped off."
}

fn prospects(tale: Tale, names: Names) -> Text {
  parted = tale.line.helpers().first_where(who => is_parted_from_sharer(who, tale.line))
  if parted is some(who) and tale.line.sharer_with(who) is some(sharer) {
    "{names.heading(who)} grumbles, “{stated_sharing(sharer, names)}”"
  } else if tale.family.demands.first_where(it => it.is_upsetting(tale.line)) is some(demand) {
    "{names.heading(demand.who)} grumbles, “{stated(demand.condition, names)}”"
  } else if tale.family.pull(tale.line) == :pulled_up {
    "Nobody is grumbling, and the turnip looks nervous. Pull!"
  } else if tale.present() != tale.family.helpers {
    "Everyone in the line is holding on. Each pull brings out more of the family."
  } else {
    "Everyone in the line is holding on, but it isn’t strong enough yet."
  }
}
