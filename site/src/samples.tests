// Small, hand-made values that several files' tests share.
import ./cast { Who }
import ./conditions { Demand }
import ./family { Family }
import ./favors { Bargain, Treat }
import ./line { Line }
import ./names { Names }

pub fn named(parent: Str, child: Str) -> Names {
  Names.typed(parent, child) else panic("those names were refused")
}

pub fn deal(who: Who, treat: Treat) -> Bargain { Bargain { who, favor: :treat(treat) } }

pub fn sorry(who: Who, from: Who) -> Bargain { Bargain { who, favor: :apology(from) } }

pub fn line_of(bargains: [Bargain]) -> Line {
  var line = Line()
  for bargain in bargains { line.strike(bargain) }
  line
}

// Granny holds the child, the goat holds her, and Cousin Fig is at the tail.
pub fn three_helpers() -> Line {
  line_of([deal(:granny, :bun), deal(:goat, :apple), deal(:fig, :kite)])
}

// Granny, the goat and Cousin Fig come first, and then the cow and the mouse. The turnip weighs 13.
pub fn small_family() -> Family {
  answer =
    line_of([deal(:granny, :bun), sorry(:goat, :fig), deal(:fig, :kite), deal(:mouse, :cheese)])
  other_offers = [deal(:granny, :crown), deal(:goat, :bun), deal(:cow, :kite)]
  demands = [
    Demand { who: :granny, condition: :wont_hold(:fig) },
    Demand { who: :goat, condition: :sorry_must_help(:fig) },
    Demand { who: :fig, condition: :jealous_of(:granny, :crown) },
    Demand { who: :cow, condition: :next_to(:fig) },
    Demand { who: :mouse, condition: :last },
  ]

  Family.around(answer, [:granny, :goat, :fig, :cow, :mouse], other_offers, demands)
}

// The cow is at the tail, and shares Granny's bun.
pub fn line_with_sharers() -> Line {
  var line = three_helpers()
  line.share(deal(:cow, :bun))
  line
}
