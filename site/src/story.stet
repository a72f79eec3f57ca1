// The pages of the finished book, and the words on each.
import ./generate { TurnipSize }
import ./names { Names }
import ./narration { aftermath, opening }
import ./refrain { recitation, recites }
import ./supper { seats }
import ./tale { Tale }

pub type Leaf = cover | attempt(Size) | supper

// The couplet is in half lines, since a phone has no room for whole ones.
pub const closing: List<Text> = [
  "So they all had their supper,",
  "as snug as could be,",
  "and for one whole evening",
  "did not disagree.",
]

// Each pull gets a page, unless it only repeats the one before.
pub fn leaves(tale: Tale) -> List<Leaf> {
  spec told = range_list(0, tale.attempts.size)
    .filter(i => i == 0 or tale.attempts.get(i) != tale.attempts.get(i - 1))
  claim result.size == told.size + 2 and result[0] == :cover and result[result.size - 1] == :supper
  claim every page, pull in told { result[page + 1] is :attempt(i) and i == pull }

  var pages: List<Leaf> = [:cover]
  for i, line in tale.attempts {
    if i == 0 or line != tale.attempts[i - 1] { pages.push(:attempt(i)) }
  }

  pages + [Leaf.supper]
}

pub fn passages(leaf: Leaf, tale: Tale, names: Names, size: TurnipSize) -> List<Text> {
  // A pull's page recites the line as it stood then, with that pull's outcome, and then its
  // caption.
  claim if leaf is :attempt(i) and tale.attempts.get(i) is some(line) {
    result.last() == aftermath(tale.family, line, names)
      and recites(result[..result.size - 1], tale.family, line, names, tale.family.pull(line))
  }

  // Supper's has a sentence for each seat in turn, with that guest's name and deed.
  spec seated = seats(tale.family, tale.line, tale.attempts)
  claim if leaf == :supper {
    result.size == seated.size + 1 and every i, seat in seated {
      result[i] == "{names.heading(seat.who)} {seat.deed(seated, names)}"
    }
  }

  match leaf {
    :cover => [opening(tale.family, names, size)]
    :attempt(i) => {
      line = tale.attempts[i]
      recitation(tale.family, line, names, tale.family.pull(line))
        + [aftermath(tale.family, line, names)]
    }
    :supper => {
      guests = seats(tale.family, tale.line, tale.attempts)
      guests.map(seat => "{names.heading(seat.who)} {seat.deed(guests, names)}")
        + [closing.join(" ")]
    }
  }
}

// A guest who sat out the last pull is said to have helped earlier just if a page shows them
// pulling, unless all that's said is that they missed that one.
pub proof fn supper_agrees_with_the_pulls(tale: Tale, names: Names) {
  spec seated = seats(tale.family, tale.line, tale.attempts)
  claim every seat in seated {
    deed = seat.deed(seated, names)
    if not tale.line.has(seat.who) and not deed.starts_with("missed the last pull") {
      deed.starts_with("helped earlier") == tale.attempts.any(line => line.has(seat.who))
    }
  }
}
