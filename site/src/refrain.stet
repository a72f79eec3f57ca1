// The refrain, which goes along the line from its tail to the turnip, with a verse for each.
import ./cast { Who }
import ./conditions { Condition, Demand }
import ./family { Family, Outcome }
import ./favors { Bargain, Favor, Treat }
import ./line { Line }
import ./names { Names, capitalized }
import ./repeats { has_no_repeats, without_repeats }
import ./words { marks, shared_rhyme, tells_of, treat_name, treat_rhyme }

pub data Verse { key who: Who, lead: Text, name: Text, grudges: List<Text>, bargain: Text }

pub fn refrain(family: Family, line: Line, names: Names) -> List<Verse> {
  // It names everyone in the line, in their order, and nobody twice.
  claim result.map(verse => verse.who) == line.everyone().reversed()
  claim every verse in result { verse.name == names.of(verse.who) }
  claim every i, a in result {
    every j, b in result { i == j or a.who != b.who }
  }

  // Each helper's verse has the bargain that was struck with that helper, shared or whole.
  claim every verse in result {
    every bargain in line.bargains {
      if bargain.who == verse.who { verse.bargain == rhyme_for(bargain, line) }
    }
  }

  // It has all of that helper's grudges, and nobody else's.
  claim every verse in result { verse.grudges == grudges_of(family, line, verse.who) }

  // No verse says the same thing twice.
  claim every verse in result { has_no_repeats(verse.grudges) }

  chain = line.everyone().reversed()
  chain.map(who => Verse {
    who,
    lead: if who == chain[0] { "There was" } else { "holding on to" },
    name: names.of(who),
    // Jealousy of two helpers over one treat comes out in the same words.
    grudges: without_repeats(
      family.demands_of(who).filter_map(it => told_grudge(it, family, line))
    ),
    bargain: match line.favor_of(who) {
      some(:treat(treat)) if line.sharer_with(who) is not none => shared_rhyme(treat)
      some(favor) => favor_rhyme(favor)
      none => gardener_rhyme(who)
    },
  })
}

// What follows the name on the verse's first line.
pub fn Verse.aside(self) -> Text {
  if @grudges.is_empty() { "," } else { ", who {@grudges.join(" and ")}," }
}

pub fn Verse.second_line(self) -> Text {
  joint = if @grudges.is_empty() { "who" } else { "but" }
  "{joint} {with_comma(@bargain)}"
}

// A comma goes inside a closing quotation mark.
fn with_comma(words: Str) -> Text { "{words},".replace("”,", ",”") }

pub fn Verse.text(self) -> Text { "{@lead} {@name}{@aside()} {@second_line()}" }

// The closing couplet. It's left hanging until this line has pulled.
pub fn ending(outcome: Outcome?) -> (Text, Text) {
  last = match outcome {
    none => "Will it come? Give a pull, and we’ll see…"
    some(:stuck) => "But the turnip, the turnip, it would not come free."
    some(:tumbled) => "Then someone let go. Down they went! Dearie me!"
    some(:pulled_up) => "And POP! went the turnip. The turnip came free!"
  }

  ("holding on to the turnip. A-one, two, three!", last)
}

// The whole refrain, as the passages that are read out.
pub fn recitation(family: Family, line: Line, names: Names, outcome: Outcome?) -> List<Text> {
  claim recites(result, family, line, names, outcome)

  (heave, last) = ending(outcome)
  verses = refrain(family, line, names)
  prove every i, verse in verses {
    spec place = verses.size - 1 - i
    verse.who == line.everyone()[place]
      and verse.lead == (if i == 0 { "There was" } else { "holding on to" })
      and verse.bargain
        == (if place < 2 {
          gardener_rhyme(verse.who)
        } else {
          rhyme_for(line.bargains[place - 2], line)
        })
  }

  verses.map(verse => verse.text()) + ["{heave} {last}"]
}

// There's a passage for each place in the line, from the tail, and then only the closing couplet.
pub spec fn recites(
  passages: [Text],
  family: Family,
  line: Line,
  names: Names,
  outcome: Outcome?,
) -> Bool {
  places = line.everyone().size
  passages.size == places + 1
    and passages[places] == "{ending(outcome).0} {ending(outcome).1}"
    and every i in 0..places {
      is_verse_for(passages[i], places - 1 - i, family, line, names)
    }
}

// The passage has the name, the grudges and the bargain of whoever is at this place, and no more.
spec fn is_verse_for(passage: Str, place: Int, family: Family, line: Line, names: Names) -> Bool {
  require 0 <= place < line.everyone().size

  who = line.everyone()[place]
  lead = if place == line.everyone().size - 1 { "There was" } else { "holding on to" }
  grudges = grudges_of(family, line, who)
  rhyme = if place < 2 { gardener_rhyme(who) } else { rhyme_for(line.bargains[place - 2], line) }
  if grudges.size == 0 {
    passage == "{lead} {names.of(who)}, who {with_comma(rhyme)}"
  } else {
    passage == "{lead} {names.of(who)}, who {grudges.join(" and ")}, but {with_comma(rhyme)}"
  }
}

spec fn rhyme_for(bargain: Bargain, line: Line) -> Text {
  is_shared = any other in line.bargains {
    other.who != bargain.who and other.favor == bargain.favor
  }

  if is_shared and bargain.favor is :treat(treat) {
    shared_rhyme(treat)
  } else {
    favor_rhyme(bargain.favor)
  }
}

spec fn grudges_of(family: Family, line: Line, who: Who) -> List<Text> {
  own = family.demands.filter(demand => demand.who == who)
  without_repeats(own.filter_map(demand => told_grudge(demand, family, line)))
}

fn told_grudge(demand: Demand, family: Family, line: Line) -> Text? {
  // It's only "until a hug" if each of this helper's conditions that has these words is hugged.
  spec is_mended = every other in family.demands {
    if other.who == demand.who and grudge(other.condition) == grudge(demand.condition) {
      line.hugs.has(other)
    }
  }

  claim match grudge(demand.condition) {
    some(words) => if is_mended { result == "{words} until a hug" } else { result == words }
    none => result is none
  }

  words = try grudge(demand.condition)
  alike = family.demands_of(demand.who).filter(it => grudge(it.condition) == words)
  if alike.all(it => line.hugs.has(it)) { "{words} until a hug" } else { words }
}

fn gardener_rhyme(who: Who) -> Text {
  if who == :parent {
    "had planted a seed that was ever so wee"
  } else {
    "said, “I can help! You can count upon me”"
  }
}

fn favor_rhyme(favor: Favor) -> Text {
  match favor {
    :treat(treat) => treat_rhyme(treat)
    :apology(from) => "heard, “I’m sorry! {capitalized(marks(from).misdeed)}? That was me”"
  }
}

claim every treat: Treat { tells_of(favor_rhyme(:treat(treat)), treat) }

fn grudge(condition: Condition) -> Text? {
  match condition {
    :wont_hold(other) => "wouldn’t hold {marks(other).back}"
    :wont_be_held_by(other) => "wouldn’t be grabbed by {marks(other).grip}"
    :apart_from(other) => "was cross about {marks(other).misdeed}"
    :next_to(other) => "had to be near {marks(other).charm}"
    :last => "was too ticklish to hold"
    :not_last => "wouldn’t go last"
    :jealous_of(_, treat) => "kept an eye on {treat_name(treat)}"
    :sorry_must_help(_) => none  // The apology's own rhyme tells this one.
  }
}
