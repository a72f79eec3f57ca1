// What a helper can be given in return for pulling.
import json { Json }
import ./cast { Helper, Who }

pub type Treat =
  | bun
  | crown
  | trumpet
  | apple
  | honey
  | shell
  | kite
  | comb
  | bowl
  | umbrella
  | cheese

pub type Favor = treat(Treat) | apology(from: Who)

pub data Bargain { key who: Helper, favor: Favor }

pub Treat is Json
pub Favor is Json
pub Bargain is Json
