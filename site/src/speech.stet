// What helpers say when they're asked, and what they're doing until then.
import ./cast { Who }
import ./conditions { Condition }
import ./favors { Favor }
import ./names { Names }
import ./words { marks, treat_name }

pub fn stated(condition: Condition, names: Names) -> Text {
  match condition {
    :wont_hold(other) => "I won’t hold {names.of(other)}. Ugh, {marks(other).back}!"
    :wont_be_held_by(other) =>
      "{names.heading(other)} mustn’t hold me. Not with {marks(other).grip}!"
    :apart_from(other) =>
      "I won’t stand next to {names.of(other)}. Not after {marks(other).misdeed}!"
    :next_to(other) => "I’ll only pull next to {names.of(other)}."
    :last => "I must go last. I’m too ticklish to be held!"
    :not_last => "I won’t go last. I need someone to land on!"
    :jealous_of(other, treat) => "If {names.of(other)} gets {treat_name(treat)}, I’m letting go."
    :sorry_must_help(other) =>
      "A sorry for {marks(other).misdeed} only counts if {names.of(other)} joins the line."
  }
}

pub fn stated_sharing(sharer: Who, names: Names) -> Text {
  "I’m sharing with {names.of(sharer)}, so we must stand side by side."
}

pub fn favor_name(favor: Favor, names: Names) -> Text {
  match favor {
    :treat(treat) => treat_name(treat)
    :apology(from) => "a sorry from {names.of(from)}"
  }
}

pub table pastime(who: Who) -> Str {
  :parent or :child => "is busy with the turnip."
  :granny           => "is up to her elbows in dough, and says that she saw this coming."
  :grandpa          => "is not asleep. He is only resting his eyes."
  :aunt             => "is straightening horseshoes with her bare hands."
  :uncle            => "is telling nobody about the fish that got away."
  :fig              => "has certainly not been anywhere near the jam."
  :tilly            => "is painting the gate, and quite a lot of herself."
  :maud             => "is practicing her highest note."
  :cow              => "is chewing things over."
  :donkey           => "has decided not to move today."
  :pig              => "has just got the mud exactly right."
  :goat             => "is halfway through the washing line."
  :dog              => "has very nearly caught his tail."
  :cat              => "heard you the first time."
  :goose            => "is looking for someone to chase."
  :mouse            => "is sure that she’s much too small to matter."
}
