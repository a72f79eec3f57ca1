import ./samples { deal, small_family }

test "each pull brings out more of the family, until they're all there" {
  var tale = Tale(small_family())
  expect tale.present().is_empty()
  tale.pull()
  expect tale.newcomers() == [:granny, :goat, :fig]
  tale.pull()
  expect tale.newcomers() == [:cow, :mouse]
  tale.pull()
  expect tale.newcomers().is_empty() and tale.present().size == 5
}

test "a helper has to arrive, be asked and get their own price before they join" {
  var tale = Tale(small_family())
  tale.ask(:granny)
  tale.pull()
  tale.strike(deal(:granny, :bun))
  tale.ask(:granny)
  tale.strike(deal(:granny, :kite))
  expect not tale.line.has(:granny)
  tale.strike(deal(:granny, :bun))
  expect tale.line.has(:granny)
}

test "a winning line has to pull before the tale is won, and then it stays won" {
  var tale = Tale(small_family())
  tale.pull()
  tale.pull()
  expect tale.outcome() == :stuck
  for bargain in small_family().winning_line.bargains {
    tale.ask(bargain.who)
    tale.strike(bargain)
  }

  expect tale.outcome() is none
  tale.pull()
  tale.dismiss(:mouse)
  tale.pull()
  expect tale.is_won() and tale.attempts.size == 3
}
