import ./samples { deal, line_of, small_family }

test "the turnip comes up for its exact weight, and not for one less" {
  family = small_family()
  var line = copy family.winning_line
  expect family.pull(line) == :pulled_up
  line.dismiss(:mouse)
  expect family.pull(line) == :stuck
}

test "a line that's strong enough still tumbles if one helper lets go" {
  family = small_family()
  var line = copy family.winning_line
  line.move(:fig, 0)
  expect family.pull(line) == :tumbled
  expect family.sulkers(line) == [:granny]
}

test "sharers both let go unless they stand side by side, whichever is in front" {
  var line = line_of([deal(:granny, :bun), deal(:fig, :kite)])
  line.share(deal(:goat, :bun))
  expect small_family().pull(line) == :tumbled and small_family().sulkers(line) == [:goat, :granny]
  line.move(:goat, each(0, 1))
  expect small_family().pull(line) == :stuck
}

test "a hug sets aside just its own condition, and doesn't bring parted sharers together" {
  var line = line_of([deal(:mouse, :cheese), deal(:fig, :kite), deal(:granny, :bun)])
  expect small_family().sulkers(line) == [:granny, :mouse]
  line.hug(Demand { who: :granny, condition: :wont_hold(:fig) })
  expect small_family().sulkers(line) == [:mouse]
  line.hug(Demand { who: :mouse, condition: :last })
  expect small_family().pull(line) == :stuck
  line.share(deal(:cow, :kite))
  line.hug(Demand { who: :cow, condition: :next_to(:fig) })
  expect small_family().sulkers(line) == [:cow, :fig]
}
