import ./samples { deal, line_of, small_family, sorry }

test "everyone who lets go is named, from the tail forward, and nobody who holds on" {
  line =
    line_of([deal(:mouse, :cheese), deal(:granny, :bun), sorry(:goat, :fig), deal(:cow, :kite)])
  expect aftermath(small_family(), line, Names())
    == "The cow, the goat and the mouse let go, and the line fell in a heap."
}

test "the storyteller only promises a win to a line that's strong enough" {
  var tale = Tale(small_family()), said = List<Text>()
  tale.pull()
  tale.pull()
  for bargain in small_family().winning_line.bargains {
    tale.ask(bargain.who)
    tale.strike(bargain)
    said.push(tell(tale, Names(), :big))
  }

  expect said == [
    "Everyone in the line is holding on, but it isn’t strong enough yet.",
    "The goat grumbles, “A sorry for the frog in the bed only counts if Cousin Fig joins the line.”",
    "Everyone in the line is holding on, but it isn’t strong enough yet.",
    "Nobody is grumbling, and the turnip looks nervous. Pull!",
  ]
}
