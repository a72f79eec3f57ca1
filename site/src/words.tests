// A listener knows who a grudge is about only by these, so they have to go with the drawings.
test "everyone's marks are their own" {
  rows = Who.all.map(who => {
    Marks { back, grip, charm, misdeed } = marks(who)
    "{who.name}: {back}, {grip}, {charm}, {misdeed}"
  })

  expect rows == [
    "parent: earthy dungarees, earthy thumbs, a straw hat, the seed",
    "child: a soggy raincoat, wormy fingers, a yellow raincoat, the worms",
    "granny: a floury apron, floury fingers, a spotted headscarf, the lumpy porridge",
    "grandpa: an itchy cardigan, icy hands, a long white beard, the snoring",
    "aunt: a sooty sleeve, sooty fists, a pair of red braids, the arm wrestling",
    "uncle: twangy suspenders, fishy fingers, a fine mustache, the squashed hat",
    "fig: a jammy coat, jammy hands, a bobble hat, the frog in the bed",
    "tilly: a painty smock, painty palms, two pink ribbons, the purple paint",
    "maud: a mothy shawl, pinchy fingers, a feathered hat, the opera at dawn",
    "cow: a swishy tail, heavy hooves, a jingling bell, the trampled tulips",
    "donkey: a thistly tail, dusty hooves, two long ears, the hee-hawing",
    "pig: a curly tail, muddy trotters, a friendly snout, the mud on the sofa",
    "goat: a smelly tail, nibbly teeth, two curly horns, the eaten socks",
    "dog: a waggy tail, slobbery paws, two floppy ears, the stolen sausages",
    "cat: a sneezy tail, scratchy claws, a warm purr, the spilled cream",
    "goose: tickly feathers, a nippy beak, a blue bonnet, the honking",
    "mouse: a wiggly tail, teeny toes, a tiny squeak, the hole in the cake",
  ]
}

test "every treat's verse ends on the refrain's rhyme" {
  rhyme = treat_rhyme(each(Treat.all))
  expect ["ee", "ea", "key"].any(sound => rhyme.ends_with(sound))
}
