import json
import random
import ./generate { FamilyNumber, TurnipSize }
import ./samples { deal, fiddle, gathering, small_family, sorry }

test "each pull brings out more of the family, until they're all there" {
  var tale = Tale(small_family())
  expect tale.present().is_empty()
  tale.pull()
  expect tale.newcomers() == [:granny, :goat, :fig]
  tale.pull()
  expect tale.newcomers() == [:cow, :mouse]
  tale.pull()
  expect tale.newcomers().is_empty() and tale.present().size == 5
}

test "a helper has to arrive, be asked and get their own price before they join" {
  var tale = Tale(small_family())
  tale.ask(:granny)
  tale.pull()
  tale.strike(deal(:granny, :bun))
  tale.ask(:granny)
  tale.strike(deal(:granny, :kite))
  expect not tale.line.has(:granny)
  tale.strike(deal(:granny, :bun))
  expect tale.line.has(:granny)
}

test "a winning line has to pull before the tale is won, and then it stays won" {
  var tale = Tale(small_family())
  tale.pull()
  tale.pull()
  expect tale.outcome() == :stuck
  for bargain in small_family().winning_line.bargains {
    tale.ask(bargain.who)
    tale.strike(bargain)
  }

  expect tale.outcome() is none
  tale.pull()
  tale.dismiss(:mouse)
  tale.pull()
  expect tale.is_won() and tale.attempts.size == 3
}

test "an ordinary tale has no shares or hugs" {
  var tale = Tale(small_family())
  tale.pull()
  tale.ask(:granny)
  tale.ask(:goat)
  tale.strike(deal(:granny, :bun))
  before = copy tale
  tale.share(deal(:goat, :bun))
  tale.hug(Demand { who: :granny, condition: :wont_hold(:fig) })
  expect tale == before
}

test "the one hug wins where it's needed, and can't be given twice or taken back after the win" {
  jealousy = Demand { who: :grandpa, condition: :jealous_of(:goat, :comb) }
  wish = Demand { who: :mouse, condition: :next_to(:grandpa) }
  var tale = gathering(11, :big)
  tale.strike(sorry(:donkey, :granny))
  tale.strike(deal(:granny, :comb))
  tale.share(deal(:goat, :comb))
  tale.strike(deal(:grandpa, :apple))
  tale.strike(deal(:mouse, :cheese))
  tale.pull()
  expect tale.family.sulkers(tale.line) == [:grandpa]
  tale.hug(wish)
  tale.hug(jealousy)
  expect tale.line.hugs.keys() == [wish] and tale.hugs_left() == 0 and tale.outcome() is none
  tale.take_back(wish)
  tale.hug(jealousy)
  tale.pull()
  won = copy tale
  tale.take_back(jealousy)
  tale.share(deal(:goat, :apple))
  expect tale.is_won() and tale == won
}

test "whatever is tried, the tale can be saved and read back" (
  number: FamilyNumber,
  size: TurnipSize,
  seed: u32,
) {
  var tale = gathering(number, size), rng = random.new(seed)
  for _ in 0..4 {
    for _ in 0..15 { fiddle(edit tale, edit rng) }
    tale.pull()
  }

  expect json.try_decode<Tale>(json.encode(tale)) == tale
}

test "a save that breaks a rule of sharing or hugging can't be read, in its line or in its book" {
  var tale = gathering(529, :enormous)
  tale.strike(deal(:granny, :bun))
  tale.share(deal(:goose, :bun))
  tale.strike(sorry(:tilly, :granny))
  tale.hug(Demand { who: :goose, condition: :apart_from(:donkey) })
  line = json.encode(tale.line)
  tale.pull()
  hug = `{"who":"goose","condition":{"apart_from":"donkey"}}`
  other_hug = `{"who":"granny","condition":{"wont_hold":"fig"}}`
  (real, forged, is_read) = each(
    (hug, other_hug, true),
    (hug, hug + "," + other_hug, false),  // The child has only one.
    (hug, hug + "," + hug, false),
    (hug, `{"who":"goose","condition":"last"}`, false),              // It never asked for that.
    (hug, `{"who":"fig","condition":{"next_to":"granny"}}`, false),  // Fig isn't in the line.
    (hug, `{"who":"tilly","condition":{"sorry_must_help":"granny"}}`, false),
    (`{"apology":"granny"}`, `{"treat":"bun"}`, false),  // That's three to a bun.
  )
  (before, after) = each((`"line":`, ""), ("", "]"))
  saved = json.encode(tale)
  expect saved.contains(before + line + after) and line.contains(real)
  edited = saved.replace(before + line + after, before + line.replace(real, forged) + after)
  expect (json.try_decode<Tale>(edited) is not none) == is_read
}

test "a saved line can't share a sorry" {
  line = `{"bargains":[{"who":"cat","favor":FAVOR},{"who":"dog","favor":FAVOR}]}`
  expect json.try_decode<Line>(line.replace("FAVOR", `{"treat":"bun"}`)) is not none
  expect json.try_decode<Line>(line.replace("FAVOR", `{"apology":"fig"}`)) is none
}

test "a saved family that needs everyone can't pass for an ordinary one, or have a lighter turnip" {
  saved = json.encode(gathering(529, :enormous))
  (real, forged) =
    each((`"needs_everyone":true`, `"needs_everyone":false`), (`"weight":23`, `"weight":22`))
  expect json.try_decode<Tale>(saved) is not none
  expect json.try_decode<Tale>(saved.replace(real, forged)) is none
}
