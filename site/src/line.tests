import ./samples { deal, line_of, line_with_sharers, sorry, three_helpers }

test "helpers join at the tail, and add their strength" {
  expect Line().everyone() == [:parent, :child] and Line().strength() == 4
  expect three_helpers().everyone() == [:parent, :child, :granny, :goat, :fig]
  expect three_helpers().strength() == 12
}

test "a helper who swaps favors keeps their place" {
  var line = three_helpers()
  line.strike(deal(:granny, :crown))
  expect line.bargains == [deal(:granny, :crown), deal(:goat, :apple), deal(:fig, :kite)]
}

test "a helper whose favor goes to someone else leaves" {
  var line = three_helpers()
  line.strike(deal(:fig, :bun))
  expect line.bargains == [deal(:goat, :apple), deal(:fig, :bun)]
}

test "striking a bargain twice changes nothing" {
  var line = three_helpers()
  line.strike(deal(:granny, :bun))
  expect line == three_helpers()
}

test "a move leaves the others in order" {
  var line = three_helpers()
  line.move(:granny, 2)
  expect line.everyone() == [:parent, :child, :goat, :fig, :granny]
  line.move(:fig, 0)
  expect line.everyone() == [:parent, :child, :fig, :goat, :granny]
}

test "a move off either end, or of a bystander, does nothing" {
  var line = three_helpers()
  line.move(:goat, each(-1, 3))
  line.move(:cow, 0)
  expect line == three_helpers()
}

test "a newcomer who shares joins at the tail, and someone in the line stays put" {
  var line = line_with_sharers()
  line.share(deal(:goat, :kite))
  expect line.bargains
    == [deal(:granny, :bun), deal(:goat, :kite), deal(:fig, :kite), deal(:cow, :bun)]
  expect line.helpers().map(who => line.sharer_with(who))
    == [some(:cow), some(:fig), some(:goat), some(:granny)]
}

test "there's no share of a sorry, or of a treat that nobody else has, or that two others have" {
  var line = line_with_sharers()
  line.strike(sorry(:pig, :fig))
  before = copy line
  line.share(
    each(
      sorry(:cat, :fig),
      deal(:cat, :comb),
      deal(:fig, :kite),
      deal(:fig, :bun),
      deal(:cat, :bun),
    )
  )
  expect line == before
}

test "a sharer keeps the whole treat if the other leaves or takes another favor" {
  var line = line_with_sharers()
  match each(0..3) {
    0 => line.dismiss(:cow)
    1 => line.strike(deal(:cow, :comb))
    else => line.share(deal(:cow, :kite))
  }

  expect line.favor_of(:granny) == some(:treat(:bun)) and line.sharer_with(:granny) is none
}

test "giving a shared treat sends away everyone else who has it" {
  (who, left) = each(
    (Who.fig, [deal(:goat, :apple), deal(:fig, :bun)][..]),
    (Who.cow, [deal(:goat, :apple), deal(:fig, :kite), deal(:cow, :bun)][..]),
  )
  var line = line_with_sharers()
  line.strike(deal(who, :bun))
  expect line == line_of(left)
}

const grudge = Demand { who: :granny, condition: :wont_hold(:fig) }

test "a hug stays through moves and changes of favor" {
  var line = three_helpers()
  line.hug(grudge)
  line.move(:granny, 2)
  line.strike(deal(:granny, :crown))
  line.share(deal(:granny, :kite))
  line.dismiss(:fig)
  expect line.hugs.keys() == [grudge] and line.is_hugged(:granny) and not line.is_hugged(:goat)
}

test "a hug returns when it's taken back, or its helper sits out or loses their favor" {
  var line = three_helpers()
  line.hug(grudge)
  match each(0..3) {
    0 => line.take_back(grudge)
    1 => line.dismiss(:granny)
    else => line.strike(deal(:goat, :bun))
  }

  line.strike(deal(:granny, :crown))
  expect line.hugs.is_empty()
}

test "there's no hug for a bystander, a gardener, or a sorry whose giver must join" {
  var line = three_helpers()
  line.hug(Demand { who: each(Who.cow, Who.child), condition: :last })
  line.hug(Demand { who: :goat, condition: :sorry_must_help(:cow) })
  expect line == three_helpers()
}

test "a hug changes the line, but the order of two hugs doesn't" {
  other = Demand { who: :fig, condition: :last }
  var one = three_helpers(), another = three_helpers()
  for hug in [grudge, other] { one.hug(hug) }
  for hug in [other, grudge] { another.hug(hug) }
  expect one == another and one != three_helpers()
}
