// Small, hand-made values that several files' tests share.
import random { Rng }
import ./cast { Who }
import ./conditions { Demand }
import ./everyone { with_everyone }
import ./family { Family }
import ./favors { Bargain, Treat }
import ./generate { TurnipSize, make_family }
import ./line { Line }
import ./names { Names }
import ./tale { Tale }

pub fn named(parent: Str, child: Str) -> Names {
  Names.typed(parent, child) else panic("those names were refused")
}

pub fn deal(who: Who, treat: Treat) -> Bargain { Bargain { who, favor: :treat(treat) } }

pub fn sorry(who: Who, from: Who) -> Bargain { Bargain { who, favor: :apology(from) } }

pub fn line_of(bargains: [Bargain]) -> Line {
  var line = Line()
  for bargain in bargains { line.strike(bargain) }
  line
}

// Granny holds the child, the goat holds her, and Cousin Fig is at the tail.
pub fn three_helpers() -> Line {
  line_of([deal(:granny, :bun), deal(:goat, :apple), deal(:fig, :kite)])
}

// Granny, the goat and Cousin Fig come first, and then the cow and the mouse. The turnip weighs 13.
pub fn small_family() -> Family {
  answer =
    line_of([deal(:granny, :bun), sorry(:goat, :fig), deal(:fig, :kite), deal(:mouse, :cheese)])
  other_offers = [deal(:granny, :crown), deal(:goat, :bun), deal(:cow, :kite)]
  demands = [
    Demand { who: :granny, condition: :wont_hold(:fig) },
    Demand { who: :goat, condition: :sorry_must_help(:fig) },
    Demand { who: :fig, condition: :jealous_of(:granny, :crown) },
    Demand { who: :cow, condition: :next_to(:fig) },
    Demand { who: :mouse, condition: :last },
  ]

  Family.around(answer, [:granny, :goat, :fig, :cow, :mouse], other_offers, demands)
}

// The cow is at the tail, and shares Granny's bun.
pub fn line_with_sharers() -> Line {
  var line = three_helpers()
  line.share(deal(:cow, :bun))
  line
}

// A tale in which everyone pulls, and has come out and been asked.
pub fn gathering(number: Int, size: TurnipSize) -> Tale {
  var tale = Tale(with_everyone(make_family(number, size)))
  while tale.present() != tale.family.helpers { tale.pull() }
  for who in copy tale.family.helpers { tale.ask(who) }
  tale
}

// Tries any move but a pull, whether or not the rules allow it.
pub fn fiddle(edit tale: Tale, edit rng: Rng) {
  offer = copy tale.family.offers[rng.below(tale.family.offers.size)]
  demand = copy tale.family.demands[rng.below(tale.family.demands.size)]
  match rng.below(12) {
    0..=2 => tale.strike(offer)
    3..=5 => tale.share(offer)
    6..=8 => tale.hug(demand)
    9 => tale.take_back(demand)
    10 => tale.move(offer.who, rng.below(9))
    else => tale.dismiss(offer.who)
  }
}
