// What everyone is called. Readers may lend their own names to the parent and the child.
import json { Json }
import unicode
import ./cast { Who }

// This is as many letters as fit on a place card.
pub const longest_name = 12

pub data Names { parent: Text = Who.parent.title, child: Text = Who.child.title }

pub Names is Json

// Returns none if a name is blank or is shared, since the refrain would then seem to skip or repeat
// someone.
pub fn Names.typed(parent: Str, child: Str) -> Names? {
  names = Names { parent: unicode.trim(parent), child: unicode.trim(child) }
  keys = Set.of(Who.all.map(who => unicode.lower(names.of(who))))
  if keys.size == Who.all.size and not keys.has("") { names } else { none }
}

pub fn Names.of(self, who: Who) -> Text {
  match who {
    :parent => @parent
    :child => @child
    else => who.title
  }
}

// The name as it's written at the start of a sentence, or on a label.
pub fn Names.heading(self, who: Who) -> Text { capitalized(@of(who)) }

pub fn Names.listed(self, people: [Who]) -> Text {
  last = people.last() else return ""
  others = people[..people.size - 1].map(who => @of(who))
  if others.is_empty() { @of(last) } else { "{others.join(", ")} and {@of(last)}" }
}

pub fn capitalized(text: Str) -> Text {
  first = text.first_bytes(1)
  "{first.upper_ascii()}{text[first.size..]}"
}

expect Names {}.listed([:goat]) == "the goat"
expect Names { child: "Ada" }.listed([:child, :goat, :fig]) == "Ada, the goat and Cousin Fig"
expect capitalized("the goat") == "The goat" and capitalized("Émile") == "Émile"
