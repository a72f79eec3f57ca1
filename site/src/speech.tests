import ./samples { named }

test "each condition is stated the right way round" {
  conditions: List<Condition> = [
    :wont_hold(:cat), :wont_be_held_by(:cat), :apart_from(:cat), :next_to(:child), :last, :not_last,
    :jealous_of(:cat, :kite), :sorry_must_help(:cat),
  ]
  expect conditions.map(condition => stated(condition, named("Mama", "Ada"))) == [
    "I won’t hold the cat. Ugh, a sneezy tail!",
    "The cat mustn’t hold me. Not with scratchy claws!",
    "I won’t stand next to the cat. Not after the spilled cream!",
    "I’ll only pull next to Ada.",
    "I must go last. I’m too ticklish to be held!",
    "I won’t go last. I need someone to land on!",
    "If the cat gets the kite, I’m letting go.",
    "A sorry for the spilled cream only counts if the cat joins the line.",
  ]
}
