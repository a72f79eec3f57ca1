import random
import test_tabs
import ./generate { FamilyNumber, TurnipSize, make_family }
import ./play { open_small_tale, pull, recruit, teller }
import ./samples { small_family }
import ./winnable { follow_hint }

test "hints win with any family, from any muddle" (
  number: FamilyNumber,
  size: TurnipSize,
  seed: u32,
) {
  family = make_family(number, size)
  var tale = Tale(family), rng = random.new(seed)
  for _ in 0..rng.below(6) { tale.pull() }
  for offer in rng.sample(family.offers, rng.below(20)) {
    tale.ask(offer.who)
    tale.strike(offer)
  }

  // That's five pulls, three steps for each of seven helpers, and two to send away.
  for _ in 0..28 { follow_hint(edit tale) }
  expect tale.is_won()
}

test "a hint names the next step, and goes once that's taken" with test_tabs {
  tab = open_small_tale()
  pull(tab)
  pull(tab)
  recruit(tab, "Granny Dot", "the sticky bun")
  recruit(tab, "Cousin Fig", "the kite")
  for (advice, button) in [
    ("Go and ask the goat.", "Ask the goat"),
    ("Give the goat a sorry from Cousin Fig.", "Give the goat a sorry from Cousin Fig"),
    ("Put the goat just behind Granny Dot.", "Move the goat forward"),
  ] {
    tab.click("Hint")
    expect teller(tab) == "A little bird whispers, “{advice}”"
    tab.click(button)
    expect not teller(tab).starts_with("A little bird")
  }
}

test "a hint says when to wait for more hands, to send one away and to pull" {
  (hint, advice) = each(
    (Hint.make_noise, "There are more hands to come. Get whoever you can, and pull."),
    (Hint.dismiss(:cow), "Let the cow sit out."),
    (Hint.pull, "This line will do it. Pull!"),
  )
  expect hint.text(Tale(small_family()), Names()) == "A little bird whispers, “{advice}”"
}
