// Who sits where at supper, and what becomes of each bargain.
import ./cast { Who }
import ./family { Family }
import ./favors { Favor, Treat }
import ./line { Line }
import ./names { Names }
import ./words { tells_of }

pub data Seat { key who: Who, favor: Favor? }

// The line sits down in the order that it pulled, and the rest of the family squeezes in after.
pub fn seats(family: Family, line: Line) -> List<Seat> {
  claim every who: Who {
    result.any(seat => seat.who == who) == (line.everyone().has(who) or family.helpers.has(who))
  }

  claim every i, a in result {
    every j, b in result { i == j or a.who != b.who }
  }

  claim every seat in result { seat.favor == line.favor_of(seat.who) }

  var guests = line.everyone().reversed()
  for at, who in family.helpers {
    invariant every other: Who {
      guests.has(other) == (line.everyone().has(other) or family.helpers[..at].has(other))
    }

    invariant every i, a in guests {
      every j, b in guests { i == j or a != b }
    }

    if not guests.has(who) { guests.push(who) }
  }

  guests.map(who => Seat { who, favor: line.favor_of(who) })
}

// The rest of a sentence that begins with the guest's name.
pub fn Seat.deed(self, names: Names) -> Text {
  match @favor {
    some(:treat(treat)) => enjoyment(treat)
    some(:apology(from)) => "forgave {names.of(from)}, and passed the butter."
    none if @who == :parent => "ladled out seconds, and thirds."
    none if @who == :child => "saved one seed for next year."
    none => "missed the last pull, but was welcome all the same."
  }
}

table enjoyment(treat: Treat) -> Str {
  :bun      => "ate the sticky bun, cherry first."
  :crown    => "wore the crown, and waved to the soup."
  :trumpet  => "tooted the trumpet between spoonfuls."
  :apple    => "crunched the red apple, core and all."
  :honey    => "had honey on everything."
  :shell    => "let everyone listen to the seashell."
  :kite     => "flew the kite without leaving the table."
  :comb     => "kept the comb, and had never looked finer."
  :bowl     => "emptied the big bowl. Twice."
  :umbrella => "put up the umbrella, in case of splashes."
  :cheese   => "nibbled the cheese, and felt very strong indeed."
}

claim every treat: Treat { tells_of(enjoyment(treat), treat) }
