// Small, hand-made values that several files' tests share.
import ./cast { Who }
import ./favors { Bargain, Treat }
import ./line { Line }

pub fn deal(who: Who, treat: Treat) -> Bargain { Bargain { who, favor: :treat(treat) } }

pub fn line_of(bargains: [Bargain]) -> Line {
  var line = Line()
  for bargain in bargains { line.strike(bargain) }
  line
}

// Granny holds the child, the goat holds her, and Cousin Fig is at the tail.
pub fn three_helpers() -> Line {
  line_of([deal(:granny, :bun), deal(:goat, :apple), deal(:fig, :kite)])
}
