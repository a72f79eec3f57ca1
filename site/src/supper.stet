// Who sits where at supper, and what becomes of each bargain.
import ./cast { Who }
import ./family { Family }
import ./favors { Favor, Treat }
import ./line { Line }
import ./names { Names }
import ./words { tells_of, treat_name }

pub data Seat { key who: Who, favor: Favor?, sharer: Who?, is_hugged: Bool, has_pulled: Bool }

// The line sits down in the order that it pulled, and the rest of the family squeezes in after.
pub fn seats(family: Family, line: Line, pulls: [Line]) -> List<Seat> {
  claim every who: Who {
    result.any(seat => seat.who == who) == (line.everyone().has(who) or family.helpers.has(who))
  }

  claim every i, a in result {
    every j, b in result { i == j or a.who != b.who }
  }

  claim every seat in result { seat.favor == line.favor_of(seat.who) }
  claim every seat in result {
    seat.sharer == line.sharer_with(seat.who) and seat.is_hugged == line.is_hugged(seat.who)
  }

  claim every seat in result { seat.has_pulled == pulls.any(it => it.has(seat.who)) }

  var guests = line.everyone().reversed()
  for at, who in family.helpers {
    invariant every other: Who {
      guests.has(other) == (line.everyone().has(other) or family.helpers[..at].has(other))
    }

    invariant every i, a in guests {
      every j, b in guests { i == j or a != b }
    }

    if not guests.has(who) { guests.push(who) }
  }

  guests.map(who => Seat {
    who,
    favor: line.favor_of(who),
    sharer: line.sharer_with(who),
    is_hugged: line.is_hugged(who),
    has_pulled: pulls.any(it => it.has(who)),
  })
}

// The rest of a guest's line, which begins with their name.
pub fn Seat.deed(self, guests: [Seat], names: Names) -> Text {
  claim if @who.is_helper() and @favor is none and not @is_hugged {
    result.starts_with("missed the last pull")
      or result.starts_with("helped earlier") == @has_pulled
  }

  first_to_forgive = guests.first_where(it => it.favor is some(:apology(_)))?.who
  first_to_sit_out = guests.first_where(it => it.favor is none and it.who.is_helper())?.who

  sentence = match @favor {
    some(:treat(treat)) if @sharer is some(sharer) =>
      "shared {treat_name(treat)} with {names.of(sharer)}."
    some(:treat(treat)) => enjoyment(treat)
    some(:apology(from)) if @who == first_to_forgive =>
      "forgave {names.of(from)}, and passed the butter."
    some(:apology(from)) => "forgave {names.of(from)}, and poured the lemonade."
    none if @who == :parent => "ladled out seconds, and thirds."
    none if @who == :child => "saved one seed for next year."
    none if @who == first_to_sit_out => "missed the last pull, but was welcome all the same."
    none => after_sitting_out(@who, @has_pulled)
  }

  if @is_hugged { "{sentence} But a hug was best of all." } else { sentence }
}

table after_sitting_out(who: Who, has_pulled: Bool) -> Str {
  :granny           | false => "sat this one out, but had baked the bread."
  :granny           | true  => "helped earlier, and then baked the bread."
  :grandpa          | false => "dozed through the pulling, but woke up for the soup."
  :grandpa          | true  => "helped earlier, and then dozed until the soup came."
  :aunt             | false => "sat this one out, but carried the table in one hand."
  :aunt             | true  => "helped earlier, and carried the table in one hand."
  :uncle            | false => "only watched, and said that he’d once caught a bigger one."
  :uncle            | true  => "helped earlier, and said that he’d loosened it."
  :fig              | false => "kept out of the line, but not out of the jam."
  :fig              | true  => "helped earlier, and then got into the jam."
  :tilly            | false => "sat this one out, but painted all the place cards."
  :tilly            | true  => "helped earlier, and then painted all the place cards."
  :maud             | false => "didn’t pull, but sang for her supper."
  :maud             | true  => "helped earlier, and sang for her supper too."
  :cow              | false => "stayed in the meadow, but brought the milk."
  :cow              | true  => "helped earlier, and then brought the milk."
  :donkey           | false => "wouldn’t budge for the turnip, but trotted to the table."
  :donkey           | true  => "helped earlier, and was first to trot to the table."
  :pig              | false => "stayed in the mud until the soup was ready."
  :pig              | true  => "helped earlier, and then cooled off in the mud."
  :goat             | false => "sat this one out, and ate a napkin."
  :goat             | true  => "helped earlier, and then ate a napkin."
  :dog              | false => "didn’t pull, but licked every plate clean."
  :dog              | true  => "helped earlier, and licked every plate clean."
  :cat              | false => "only watched, and took the softest chair."
  :cat              | true  => "helped earlier, and then took the softest chair."
  :goose            | false => "kept out of the line, but honked everyone in to supper."
  :goose            | true  => "helped earlier, and honked everyone in to supper."
  :mouse            | false => "sat this one out, but tidied up the crumbs."
  :mouse            | true  => "helped earlier, and then tidied up the crumbs."
  :parent or :child | _     => panic("the readers never sit out")
}

table enjoyment(treat: Treat) -> Str {
  :bun      => "ate the sticky bun, cherry first."
  :crown    => "wore the crown, and waved to the soup."
  :trumpet  => "tooted the trumpet between spoonfuls."
  :apple    => "crunched the red apple, core and all."
  :honey    => "had honey on everything."
  :shell    => "let everyone listen to the seashell."
  :kite     => "flew the kite without leaving the table."
  :comb     => "kept the comb, and had never looked finer."
  :bowl     => "emptied the big bowl. Twice."
  :umbrella => "put up the umbrella, in case of splashes."
  :cheese   => "nibbled the cheese, and felt very strong indeed."
}

claim every treat: Treat { tells_of(enjoyment(treat), treat) }
