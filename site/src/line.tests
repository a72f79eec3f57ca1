import ./samples { deal, three_helpers }

test "helpers join at the tail, and add their strength" {
  expect Line().everyone() == [:parent, :child] and Line().strength() == 4
  expect three_helpers().everyone() == [:parent, :child, :granny, :goat, :fig]
  expect three_helpers().strength() == 12
}

test "a helper who swaps favors keeps their place" {
  var line = three_helpers()
  line.strike(deal(:granny, :crown))
  expect line.bargains == [deal(:granny, :crown), deal(:goat, :apple), deal(:fig, :kite)]
}

test "a helper whose favor goes to someone else leaves" {
  var line = three_helpers()
  line.strike(deal(:fig, :bun))
  expect line.bargains == [deal(:goat, :apple), deal(:fig, :bun)]
}

test "striking a bargain twice changes nothing" {
  var line = three_helpers()
  line.strike(deal(:granny, :bun))
  expect line == three_helpers()
}

test "a move leaves the others in order" {
  var line = three_helpers()
  line.move(:granny, 2)
  expect line.everyone() == [:parent, :child, :goat, :fig, :granny]
  line.move(:fig, 0)
  expect line.everyone() == [:parent, :child, :fig, :goat, :granny]
}

test "a move off either end, or of a bystander, does nothing" {
  var line = three_helpers()
  line.move(:goat, each(-1, 3))
  line.move(:cow, 0)
  expect line == three_helpers()
}
