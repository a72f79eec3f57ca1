import random
import ./favors { Treat }
import ./generate { FamilyNumber, TurnipSize, make_family }
import ./samples { deal, line_of, named, small_family, sorry }

test "the refrain reads from the tail to the turnip" {
  line = line_of([deal(:granny, :bun), sorry(:goat, :fig), deal(:fig, :kite)])
  expect refrain(small_family(), line, named("Mama", "Ada")).map(verse => verse.text()) == [
    "There was Cousin Fig, who kept an eye on the paper crown, but was given the kite that goes up with a wheee,",
    "holding on to the goat, who heard, “I’m sorry! The frog in the bed? That was me,”",
    "holding on to Granny Dot, who wouldn’t hold a jammy coat, but was promised the last sticky bun for tea,",
    "holding on to Ada, who said, “I can help! You can count upon me,”",
    "holding on to Mama, who had planted a seed that was ever so wee,",
  ]
}

test "the words that are read out name everyone in the line once, in order, and nobody else" (
  number: FamilyNumber,
  size: TurnipSize,
  seed: u32,
) {
  family = make_family(number, size)
  var rng = random.new(seed)
  line = line_of(rng.sample(family.offers, rng.below(family.offers.size)))
  verses = refrain(family, line, Names()).map(verse => verse.text())
  (heave, last) = ending(family.pull(line))
  text = "{verses.join(" ")} {heave} {last}"

  var heard = List<Who>()
  for at in 0..text.size {
    heard.append(Who.all.filter(who => text.bytes[at..].starts_with(who.title)))
  }

  expect heard.reversed() == line.everyone()
}

test "no two favors sound alike, and no two people's grudges do" {
  favors = Treat.all.map(treat => Favor.treat(treat)) + Who.all.map(who => Favor.apology(who))
  expect Set.of(favors.map(favor_rhyme)).size == favors.size
  conditions = Who.all.flat_map(who => [
    Condition.wont_hold(who),
    :wont_be_held_by(who),
    :apart_from(who),
    :next_to(who),
  ])
  expect Set.of(conditions.filter_map(grudge)).size == conditions.size
}

test grudge {
  :wont_hold(:cat)         => "wouldn’t hold a sneezy tail"
  :wont_be_held_by(:cat)   => "wouldn’t be grabbed by scratchy claws"
  :apart_from(:cat)        => "was cross about the spilled cream"
  :next_to(:cat)           => "had to be near a warm purr"
  :last                    => "was too ticklish to hold"
  :not_last                => "wouldn’t go last"
  :jealous_of(:cat, :kite) => "kept an eye on the kite"
  :sorry_must_help(:cat)   => none
}

test "the last line says how the pull went" {
  expect ending(none).1 == "Will it come? Give a pull, and we’ll see…"
  expect ending(:stuck).1 == "But the turnip, the turnip, it would not come free."
  expect ending(:tumbled).1 == "Then someone let go. Down they went! Dearie me!"
  expect ending(:pulled_up).1 == "And POP! went the turnip. The turnip came free!"
}
