// The pages of the finished book, and the words on each.
import ./generate { TurnipSize }
import ./names { Names }
import ./narration { aftermath, opening }
import ./refrain { recitation }
import ./supper { seats }
import ./tale { Tale }

pub type Leaf = cover | attempt(Size) | supper

pub const closing =
  "So they all had their supper, as snug as could be,\nand for one whole evening did not disagree."

// Each pull gets a page, unless it only repeats the one before.
pub fn leaves(tale: Tale) -> List<Leaf> {
  var pages: List<Leaf> = [:cover]
  for i, line in tale.attempts {
    if i == 0 or line != tale.attempts[i - 1] { pages.push(:attempt(i)) }
  }

  pages + [Leaf.supper]
}

pub fn passages(leaf: Leaf, tale: Tale, names: Names, size: TurnipSize) -> List<Text> {
  match leaf {
    :cover => [opening(names, size)]
    :attempt(i) => {
      line = tale.attempts[i]
      recitation(tale.family, line, names, tale.family.pull(line))
        + [aftermath(tale.family, line, names)]
    }
    :supper => {
      guests = seats(tale.family, tale.line)
      guests.map(seat => "{names.heading(seat.who)} {seat.deed(names)}") + [closing]
    }
  }
}
