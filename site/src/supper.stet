// Who sits where at supper, and what becomes of each bargain.
import ./cast { Who }
import ./family { Family }
import ./favors { Favor, Treat }
import ./line { Line }
import ./names { Names }
import ./words { tells_of, treat_name }

pub data Seat { key who: Who, favor: Favor?, sharer: Who?, is_hugged: Bool }

// The line sits down in the order that it pulled, and the rest of the family squeezes in after.
pub fn seats(family: Family, line: Line) -> List<Seat> {
  claim every who: Who {
    result.any(seat => seat.who == who) == (line.everyone().has(who) or family.helpers.has(who))
  }

  claim every i, a in result {
    every j, b in result { i == j or a.who != b.who }
  }

  claim every seat in result { seat.favor == line.favor_of(seat.who) }
  claim every seat in result {
    seat.sharer == line.sharer_with(seat.who) and seat.is_hugged == line.is_hugged(seat.who)
  }

  var guests = line.everyone().reversed()
  for at, who in family.helpers {
    invariant every other: Who {
      guests.has(other) == (line.everyone().has(other) or family.helpers[..at].has(other))
    }

    invariant every i, a in guests {
      every j, b in guests { i == j or a != b }
    }

    if not guests.has(who) { guests.push(who) }
  }

  guests.map(who => Seat {
    who,
    favor: line.favor_of(who),
    sharer: line.sharer_with(who),
    is_hugged: line.is_hugged(who),
  })
}

// The rest of a guest's line, which begins with their name.
pub fn Seat.deed(self, guests: [Seat], names: Names) -> Text {
  first_to_forgive = guests.first_where(it => it.favor is some(:apology(_)))?.who
  first_to_sit_out = guests.first_where(it => it.favor is none and it.who.is_helper())?.who

  sentence = match @favor {
    some(:treat(treat)) if @sharer is some(sharer) =>
      "shared {treat_name(treat)} with {names.of(sharer)}."
    some(:treat(treat)) => enjoyment(treat)
    some(:apology(from)) if @who == first_to_forgive =>
      "forgave {names.of(from)}, and passed the butter."
    some(:apology(from)) => "forgave {names.of(from)}, and poured the lemonade."
    none if @who == first_to_sit_out => "missed the last pull, but was welcome all the same."
    none => without_a_favor(@who)
  }

  if @is_hugged { "{sentence} But a hug was best of all." } else { sentence }
}

table without_a_favor(who: Who) -> Str {
  :parent  => "ladled out seconds, and thirds."
  :child   => "saved one seed for next year."
  :granny  => "sat this one out, but had baked the bread."
  :grandpa => "dozed through the pulling, but woke up for the soup."
  :aunt    => "sat this one out, but carried the table in one hand."
  :uncle   => "only watched, and said that he’d once caught a bigger one."
  :fig     => "kept out of the line, but not out of the jam."
  :tilly   => "sat this one out, but painted all the place cards."
  :maud    => "didn’t pull, but sang for her supper."
  :cow     => "stayed in the meadow, but brought the milk."
  :donkey  => "wouldn’t budge for the turnip, but trotted to the table."
  :pig     => "stayed in the mud until the soup was ready."
  :goat    => "sat this one out, and ate a napkin."
  :dog     => "didn’t pull, but licked every plate clean."
  :cat     => "only watched, and took the softest chair."
  :goose   => "kept out of the line, but honked everyone in to supper."
  :mouse   => "sat this one out, but tidied up the crumbs."
}

table enjoyment(treat: Treat) -> Str {
  :bun      => "ate the sticky bun, cherry first."
  :crown    => "wore the crown, and waved to the soup."
  :trumpet  => "tooted the trumpet between spoonfuls."
  :apple    => "crunched the red apple, core and all."
  :honey    => "had honey on everything."
  :shell    => "let everyone listen to the seashell."
  :kite     => "flew the kite without leaving the table."
  :comb     => "kept the comb, and had never looked finer."
  :bowl     => "emptied the big bowl. Twice."
  :umbrella => "put up the umbrella, in case of splashes."
  :cheese   => "nibbled the cheese, and felt very strong indeed."
}

claim every treat: Treat { tells_of(enjoyment(treat), treat) }
