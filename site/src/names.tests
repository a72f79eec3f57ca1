import ./samples { named }

expect Names().listed([:goat]) == "the goat"
expect named("Mama", "Ada").listed([:child, :goat, :fig]) == "Ada, the goat and Cousin Fig"
expect capitalized("the goat") == "The goat" and capitalized("Émile") == "Émile"

test "no two of the cast have the same name" {
  expect Set.of(Who.all.map(who => gist(Names().of(who)))).size == Who.all.size
}

test "a name with nothing to read is refused" {
  blank = each("", " \u{a0}", "\u{200b}", "\u{200d} \u{fe0f}", "\u{3164}", "\u{2800}", "\u{7}", "…")
  expect Names.typed(blank, "Ada") is none and Names.typed("Ada", blank) is none
}

test "a helper's name is refused, however it's disguised" {
  taken = each(
    "Granny Dot",
    "Granny  Dot",
    "GRANNYDOT",
    "Granny\u{a0}Dot",
    "Gran\u{200b}ny Dot",
    "Granny-Dot!",
    "“Granny Dot”",
    "Ｇranny Dot",
    "Cousin \u{fb01}g",
  )
  expect Names.typed(taken, "Ada") is none and Names.typed("Ada", taken) is none
}

test "the readers can't share a name, however it's encoded" {
  same = each("Zo\u{eb}", "Zoe\u{308}", "ZO\u{cb}", "Zoe\u{200b}\u{308}", "Zo\u{ad}\u{eb}")
  expect Names.typed("Zo\u{eb}", same) is none
}

test "names that differ are kept as they were typed" {
  (parent, child) = each(
    ("Zoe", "Zoe\u{308}"),
    ("Pip", "Mama"),
    ("Granny", "Dot"),
    ("Anna", "Ann"),
    ("Sam 1", "Sam 2"),
    ("D’Arcy", "Mary-Jo"),
    ("妈妈", "小明"),
    ("माला", "मीला"),
    ("🐻", "🐸"),
  )
  names = named(" {parent} ", child)
  expect names.of(:parent) == parent and names.of(:child) == child
}

test "a name that begins a sentence gets its capital, in any alphabet that has them" {
  (typed, shown) = each(
    ("ada", "Ada"),
    ("émile", "Émile"),
    ("łucja", "Łucja"),
    ("иван", "Иван"),
    ("小明", "小明"),
    ("ნინო", "ნინო"),
  )
  expect named("Mama", typed).heading(:child) == shown
}
