import ./conditions { Demand }
import ./samples { deal, gathering, line_of, small_family, sorry }

test "everyone who lets go is named, from the tail forward, and nobody who holds on" {
  line =
    line_of([deal(:mouse, :cheese), deal(:granny, :bun), sorry(:goat, :fig), deal(:cow, :kite)])
  expect aftermath(small_family(), line, Names())
    == "The cow, the goat and the mouse let go, and the line fell in a heap."
}

test "the storyteller only promises a win to a line that's strong enough" {
  var tale = Tale(small_family()), said = List<Text>()
  tale.pull()
  tale.pull()
  for bargain in small_family().winning_line.bargains {
    tale.ask(bargain.who)
    tale.strike(bargain)
    said.push(tell(tale, Names(), :big))
  }

  expect said == [
    "Everyone in the line is holding on, but it isn’t strong enough yet.",
    "The goat grumbles, “A sorry for the frog in the bed only counts if Cousin Fig joins the line.”",
    "Everyone in the line is holding on, but it isn’t strong enough yet.",
    "Nobody is grumbling, and the turnip looks nervous. Pull!",
  ]
}

test "parted sharers grumble, and nobody grumbles about a condition that's been hugged" {
  var tale = gathering(11, :big)
  tale.strike(deal(:goat, :comb))
  tale.strike(deal(:grandpa, :apple))
  tale.share(deal(:donkey, :comb))
  expect tell(tale, Names(), :big)
    == "The goat grumbles, “I’m sharing with the donkey, so we must stand side by side.”"
  tale.move(:donkey, 1)
  expect tell(tale, Names(), :big)
    == "Grandpa Ivo grumbles, “If the goat gets the best comb, I’m letting go.”"
  tale.hug(Demand { who: :grandpa, condition: :jealous_of(:goat, :comb) })
  expect tell(tale, Names(), :big).starts_with("Everyone in the line is holding on")
}
