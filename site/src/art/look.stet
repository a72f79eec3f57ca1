// Everyone's colors and height.
import ../cast { Who }

pub const ink: Literal = "#43302b"
pub const cream: Literal = "#fffaf0"
pub const blush: Literal = "#f2a3a0"
pub const gold: Literal = "#f4c244"
pub const red: Literal = "#d8503f"
pub const blue: Literal = "#5b8fc7"
pub const green: Literal = "#5f9e4f"
pub const plum: Literal = "#a4508b"

// A grown-up's stature is 1.
pub data Look { skin: Literal, coat: Literal, legs: Literal, stature: F64 }

pub fn look(who: Who) -> Look {
  match who {
    :parent => dressed("#c98d62", "#4f7fb0", "#4f7fb0", 1.0)
    :child => dressed("#d39a6e", gold, red, 0.72)
    :granny => dressed("#f3cdb0", "#b8483f", "#7a6a63", 0.9)
    :grandpa => dressed("#b87c55", "#7d8f4e", "#6b5648", 0.96)
    :aunt => dressed("#f6c9a8", "#56707a", "#6b5648", 1.08)
    :uncle => dressed("#eab58e", "#f0e3c8", "#3f5f78", 1.04)
    :fig => dressed("#f3cdb0", "#e58a3c", "#56707a", 0.8)
    :tilly => dressed("#a86c48", "#8ccfc1", "#e77fa3", 0.78)
    :maud => dressed("#e2ad85", "#8463a8", "#56456b", 1.0)
    :cow => furry(cream, 1.1)
    :donkey => furry("#a59d9b", 1.0)
    :pig => furry("#f5b3ae", 0.9)
    :goat => furry("#eadfc8", 0.9)
    :dog => furry("#d29a58", 0.82)
    :cat => furry("#8c96a8", 0.72)
    :goose => dressed(cream, cream, "#ef9636", 0.78)
    :mouse => furry("#bfa999", 0.5)
  }
}

fn dressed(skin: Literal, coat: Literal, legs: Literal, stature: F64) -> Look {
  Look { skin, coat, legs, stature }
}

fn furry(fur: Literal, stature: F64) -> Look { dressed(fur, fur, fur, stature) }

// A thick, outlined stroke, such as an arm, a tail or a horn.
pub view Limb(path: Str, color: Literal, width: Int = 10) {
  <path d={path} fill="none" stroke-width={width + 4}/>
  <path d={path} fill="none" stroke={color} stroke-width={width}/>
}
