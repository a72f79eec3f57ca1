import random
import ./conditions { Demand }
import ./favors { Treat }
import ./generate { FamilyNumber, TurnipSize, make_family }
import ./samples { deal, fiddle, gathering, line_of, named, small_family, sorry }

test "the refrain reads from the tail to the turnip" {
  line = line_of([deal(:granny, :bun), sorry(:goat, :fig), deal(:fig, :kite)])
  expect refrain(small_family(), line, named("Mama", "Ada")).map(verse => verse.text()) == [
    "There was Cousin Fig, who kept an eye on the paper crown, but was given the kite that goes up with a wheee,",
    "holding on to the goat, who heard, “I’m sorry! The frog in the bed? That was me,”",
    "holding on to Granny Dot, who wouldn’t hold a jammy coat, but was promised the last sticky bun for tea,",
    "holding on to Ada, who said, “I can help! You can count upon me,”",
    "holding on to Mama, who had planted a seed that was ever so wee,",
  ]
}

test "the words that are read out name everyone in the line once, in order, and nobody else" (
  number: FamilyNumber,
  size: TurnipSize,
  seed: u32,
) {
  family = make_family(number, size)
  var rng = random.new(seed)
  line = line_of(rng.sample(family.offers, rng.below(family.offers.size)))
  names = each(Names(), named("Pip", "Mama"), named("Baba Yaga", "Zoë"))
  for outcome in [none, some(family.pull(line))] {
    expect named_in(recitation(family, line, names, outcome).join(" "), names).reversed()
      == line.everyone()
  }
}

test "with shares and hugs too, everyone is named once, in order, with their own bargain" (
  number: FamilyNumber,
  size: TurnipSize,
  seed: u32,
) {
  var tale = gathering(number, size), rng = random.new(seed)
  for _ in 0..rng.below(60) { fiddle(edit tale, edit rng) }
  passages = recitation(tale.family, tale.line, Names(), none)
  expect named_in(passages.join(" "), Names()).reversed() == tale.line.everyone()
  for i, bargain in tale.line.bargains.reversed() {
    expect passages[i].contains("went halves")
      == (tale.line.bargains.count(it => it.favor == bargain.favor) == 2)
    expect tale.line.is_hugged(bargain.who) or not passages[i].contains("hug")
  }
}

// Everyone whose name is in the text, as often as it's there, and in that order.
fn named_in(text: Str, names: Names) -> List<Who> {
  heard = text.lower_ascii()
  cast = Who.all.map(who => (who, names.of(who).lower_ascii()))
  var found = List<Who>()
  for at in 0..heard.size {
    for (who, name) in cast {
      if heard.bytes[at..].starts_with(name) { found.push(who) }
    }
  }

  found
}

test "no rhyme, grudge or ending has anyone's name in it" {
  var phrases = Outcome.all.map(outcome => ending(outcome).1) + [ending(none).0, ending(none).1]
  var conditions: List<Condition> = [:last, :not_last]
  for who in Who.all {
    phrases.extend([gardener_rhyme(who), favor_rhyme(:apology(who))])
    conditions.extend([:wont_hold(who), :wont_be_held_by(who), :apart_from(who), :next_to(who)])
    conditions.append(Treat.all.map(treat => Condition.jealous_of(who, treat)))
  }

  phrases.append(Treat.all.map(treat => favor_rhyme(:treat(treat))))
  phrases.append(Treat.all.map(shared_rhyme))
  phrases.append(conditions.filter_map(grudge))
  for phrase in phrases { expect named_in(phrase, Names()).is_empty() }
}

test "a helper with two grudges has both read out, before the couplet" {
  line = line_of([deal(:pig, :honey), deal(:cat, :shell)])
  family = Family.around(
    line,
    [],
    [],
    [
      Demand { who: :pig, condition: :not_last },
      Demand { who: :cat, condition: :last },
      Demand { who: :pig, condition: :next_to(:child) },
    ],
  )
  expect recitation(family, line, named("Papa", "Zoë"), :pulled_up) == [
    "There was the cat, who was too ticklish to hold, but was handed the shell with the sound of the sea,",
    "holding on to the pig, who wouldn’t go last and had to be near a yellow raincoat, but was given the honey, with thanks to the bee,",
    "holding on to Zoë, who said, “I can help! You can count upon me,”",
    "holding on to Papa, who had planted a seed that was ever so wee,",
    "holding on to the turnip. A-one, two, three! And POP! went the turnip. The turnip came free!",
  ]
}

test "a helper who would begrudge two others the same treat keeps an eye on it once" {
  family = make_family(54, :gigantic)
  expect family.demands_of(:grandpa).count(it => it.condition is :jealous_of(_, :trumpet)) == 2
  expect recitation(family, line_of([deal(:grandpa, :kite)]), Names(), none)[0]
    == "There was Grandpa Ivo, who kept an eye on the tin trumpet, but was given the kite that goes up with a wheee,"
}

test "two grudges that are told as one only last until a hug if both are hugged" {
  family = make_family(54, :gigantic)
  var line = line_of([deal(:grandpa, :kite)]), told = List<Text>()
  for demand in family.demands_of(:grandpa) {
    line.hug(demand)
    told.append(refrain(family, line, Names())[0].grudges)
  }

  expect told == ["kept an eye on the tin trumpet", "kept an eye on the tin trumpet until a hug"]
}

test "sharers both go halves, and a hug follows just the grudge that it's for" {
  var line = line_of([deal(:granny, :bun)])
  line.share(deal(:goose, :bun))
  line.hug(Demand { who: :granny, condition: :jealous_of(:donkey, :kite) })
  expect recitation(make_family(529, :enormous), line, Names(), none)[..2] == [
    "There was the goose, who was cross about the hee-hawing, but went halves on the sticky bun, fair as can be,",
    "holding on to Granny Dot, who kept an eye on the kite until a hug and wouldn’t hold a jammy coat, but went halves on the sticky bun, fair as can be,",
  ]
}

test "no two favors sound alike, and no two people's grudges do" {
  favors = Treat.all.map(treat => Favor.treat(treat)) + Who.all.map(who => Favor.apology(who))
  expect Set.of(favors.map(favor_rhyme)).size == favors.size
  conditions = Who.all.flat_map(who => [
    Condition.wont_hold(who),
    :wont_be_held_by(who),
    :apart_from(who),
    :next_to(who),
  ])
  expect Set.of(conditions.filter_map(grudge)).size == conditions.size
}

test grudge {
  :wont_hold(:cat)         => "wouldn’t hold a sneezy tail"
  :wont_be_held_by(:cat)   => "wouldn’t be grabbed by scratchy claws"
  :apart_from(:cat)        => "was cross about the spilled cream"
  :next_to(:cat)           => "had to be near a warm purr"
  :last                    => "was too ticklish to hold"
  :not_last                => "wouldn’t go last"
  :jealous_of(:cat, :kite) => "kept an eye on the kite"
  :sorry_must_help(:cat)   => none
}

test "the last line says how the pull went" {
  expect ending(none).1 == "Will it come? Give a pull, and we’ll see…"
  expect ending(:stuck).1 == "But the turnip, the turnip, it would not come free."
  expect ending(:tumbled).1 == "Then someone let go. Down they went! Dearie me!"
  expect ending(:pulled_up).1 == "And POP! went the turnip. The turnip came free!"
}
