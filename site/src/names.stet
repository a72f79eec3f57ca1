// What everyone is called. Readers may lend their own names to the parent and the child.
import json { Json }
import unicode
import ./cast { Who }

pub const longest_name = 20

pub type Names { pub readonly parent: Text, pub readonly child: Text }
  claim tell_everyone_apart(@parent, @child)

// No name is blank or is shared, since the refrain would then seem to skip or repeat someone.
spec fn tell_everyone_apart(parent: Str, child: Str) -> Bool {
  gist(parent) != ""
    and gist(child) != ""
    and gist(parent) != gist(child)
    and every who in Who.all {
      if who.is_helper() {
        gist(who.title) != gist(parent) and gist(who.title) != gist(child)
      }
    }
}

pub data SavedNames is Json { parent: Text = Who.parent.title, child: Text = Who.child.title }

pub Names is StandIn {
  fn stand_in(self) -> SavedNames { SavedNames { parent: @parent, child: @child } }

  // The form once took names that it now refuses, and nobody should lose their tale over that.
  fn from_stand_in(take saved: SavedNames) -> Names? {
    claim result is not none

    Names.told_apart(saved.parent, saved.child) else Names()
  }
}

pub fn Names.new() -> Names {
  Names.told_apart(Who.parent.title, Who.child.title) else panic("two of the cast share a name")
}

pub fn Names.typed(parent_text: Str, child_text: Str) -> Names? {
  spec wanted = (unicode.trim(parent_text), unicode.trim(child_text))
  spec are_short = unicode.grapheme_count(wanted.0) <= 20 and unicode.grapheme_count(wanted.1) <= 20
  claim (result is not none) == (are_short and tell_everyone_apart(wanted.0, wanted.1))
  claim if result is some(names) { names.parent == wanted.0 and names.child == wanted.1 }

  if is_too_long(parent_text) or is_too_long(child_text) { return none }
  Names.told_apart(parent_text, child_text)
}

// A character is what a reader sees as one, such as a letter with its accent.
pub fn is_too_long(typed: Str) -> Bool {
  unicode.grapheme_count(unicode.trim(typed)) > longest_name
}

fn Names.told_apart(parent_text: Str, child_text: Str) -> Names? {
  spec wanted = (unicode.trim(parent_text), unicode.trim(child_text))
  claim (result is not none) == tell_everyone_apart(wanted.0, wanted.1)
  claim if result is some(names) { names.parent == wanted.0 and names.child == wanted.1 }

  (parent, child) = (unicode.trim(parent_text), unicode.trim(child_text))
  gists = [gist(parent), gist(child)]
  if gists.has("") or gists[0] == gists[1] { return none }
  if Who.all.any(who => who.is_helper() and gists.has(gist(who.title))) { return none }
  Names { parent, child }
}

// What's left of a name without its case, encoding, spaces, punctuation and invisible characters.
fn gist(name: Str) -> Text {
  var kept = ""
  for char in unicode.nfkd(name).chars {
    if not is_filler(char) { kept.push_char(char) }
  }

  unicode.name_key(kept)
}

// Ranges do here, and spare the page from downloading Unicode's categories.
fn is_filler(char: Char) -> Bool {
  match char {
    'a'..='z' | 'A'..='Z' | '0'..='9' => false
    '\u{0}'..='\u{9f}' => true       // The rest of ASCII, and the control characters.
    '\u{2010}'..='\u{205e}' => true  // Dashes, curly quotes and the like.
    '\u{2800}' => true               // Braille's blank.
    else => char.is_space() or unicode.is_default_ignorable(char)
  }
}

pub fn Names.of(self, who: Who) -> Text {
  match who {
    :parent => @parent
    :child => @child
    else => who.title
  }
}

pub proof fn nobody_shares_a_name(names: Names, one: Who, another: Who) {
  require one != another

  claim names.of(one) != names.of(another)
  claim if not one.is_helper() { gist(names.of(one)) != gist(names.of(another)) }
}

// The name as it's written at the start of a sentence, or on a label.
pub fn Names.heading(self, who: Who) -> Text { capitalized(@of(who)) }

pub fn Names.listed(self, people: [Who]) -> Text {
  last = people.last() else return ""
  others = people[..people.size - 1].map(who => @of(who))
  if others.is_empty() { @of(last) } else { "{others.join(", ")} and {@of(last)}" }
}

pub fn capitalized(text: Str) -> Text {
  var written = ""
  for char in text.chars {
    written.push_char(if written.is_empty() { unicode.title_char(char) } else { char })
  }

  written
}
