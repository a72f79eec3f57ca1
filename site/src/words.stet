// The phrases that the story is put together from.
import ./cast { Who }
import ./favors { Treat }

// The refrain may only name each helper once, so a grudge is told by the thing that it's about.
// No two people share one of these, and a listener can work out who's meant.
pub data Marks { back: Str, grip: Str, charm: Str, misdeed: Str }

pub fn marks(who: Who) -> Marks {
  (back, grip, charm, misdeed) = match who {
    :parent => ("earthy dungarees", "earthy thumbs", "a straw hat", "the seed")
    :child => ("a soggy raincoat", "wormy fingers", "a yellow raincoat", "the worms")
    :granny => ("a floury apron", "floury fingers", "a spotted headscarf", "the lumpy porridge")
    :grandpa => ("an itchy cardigan", "icy hands", "a long white beard", "the snoring")
    :aunt => ("a sooty sleeve", "sooty fists", "a pair of red braids", "the arm wrestling")
    :uncle => ("twangy suspenders", "fishy fingers", "a fine mustache", "the squashed hat")
    :fig => ("a jammy coat", "jammy hands", "a bobble hat", "the frog in the bed")
    :tilly => ("a painty smock", "painty palms", "two pink ribbons", "the purple paint")
    :maud => ("a mothy shawl", "pinchy fingers", "a feathered hat", "the opera at dawn")
    :cow => ("a swishy tail", "heavy hooves", "a jingling bell", "the trampled tulips")
    :donkey => ("a thistly tail", "dusty hooves", "two long ears", "the hee-hawing")
    :pig => ("a curly tail", "muddy trotters", "a friendly snout", "the mud on the sofa")
    :goat => ("a smelly tail", "nibbly teeth", "two curly horns", "the eaten socks")
    :dog => ("a waggy tail", "slobbery paws", "two floppy ears", "the stolen sausages")
    :cat => ("a sneezy tail", "scratchy claws", "a warm purr", "the spilled cream")
    :goose => ("tickly feathers", "a nippy beak", "a blue bonnet", "the honking")
    :mouse => ("a wiggly tail", "teeny toes", "a tiny squeak", "the hole in the cake")
  }

  Marks { back, grip, charm, misdeed }
}

pub table treat_name(treat: Treat) -> Str {
  :bun      => "the sticky bun"
  :crown    => "the paper crown"
  :trumpet  => "the tin trumpet"
  :apple    => "the red apple"
  :honey    => "the honey pot"
  :shell    => "the seashell"
  :kite     => "the kite"
  :comb     => "the best comb"
  :bowl     => "the big bowl"
  :umbrella => "the umbrella"
  :cheese   => "the cheese"
}

// Every verse ends on the same sound, so the refrain rhymes whatever order the line is in.
pub table treat_rhyme(treat: Treat) -> Str {
  :bun      => "was promised the last sticky bun for tea"
  :crown    => "was given the crown, and a bow on one knee"
  :trumpet  => "was lent the tin trumpet that toots out of key"
  :apple    => "was fetched the red apple from high in the tree"
  :honey    => "was given the honey, with thanks to the bee"
  :shell    => "was handed the shell with the sound of the sea"
  :kite     => "was given the kite that goes up with a wheee"
  :comb     => "was combed with the comb till there wasn’t a flea"
  :bowl     => "was promised the bowl that holds supper for three"
  :umbrella => "was lent the umbrella, and twirled it with glee"
  :cheese   => "was paid with a cheese just the size of a pea"
}

pub fn shared_rhyme(treat: Treat) -> Text { "went halves on {treat_name(treat)}, fair as can be" }

// Whether the words mention this treat, and no other.
pub spec fn tells_of(words: Str, treat: Treat) -> Bool {
  every other: Treat { words.contains(other.name) == (other == treat) }
}

claim every treat: Treat { tells_of(treat_name(treat), treat) }
claim every treat: Treat { tells_of(treat_rhyme(treat), treat) }
claim every treat: Treat { tells_of(shared_rhyme(treat), treat) }
