import ./favors { Bargain }
import ./samples { deal, line_with_sharers, three_helpers }

fn objects(who: Who, condition: Condition) -> Bool {
  Demand { who, condition }.is_broken(three_helpers())
}

test "holding someone isn't the same as being held by them" {
  expect objects(:goat, :wont_hold(:granny)) and not objects(:goat, :wont_hold(:fig))
  expect objects(:goat, :wont_be_held_by(:fig)) and not objects(:goat, :wont_be_held_by(:granny))
}

test "the first helper holds the child" {
  expect objects(:granny, :wont_hold(:child)) and not objects(:granny, :next_to(:child))
}

test "a neighbor may be on either side, but not two places away" {
  neighbor = each(Who.granny, Who.fig)
  expect objects(:goat, :apart_from(neighbor)) and not objects(:goat, :next_to(neighbor))
  expect objects(:fig, :next_to(:granny)) and not objects(:fig, :apart_from(:granny))
  expect objects(:fig, :next_to(:cow))
}

test "the tail is the end that's furthest from the turnip" {
  expect objects(:granny, :last) and not objects(:fig, :last)
  expect objects(:fig, :not_last) and not objects(:granny, :not_last)
}

test "jealousy is about one helper getting one treat" {
  expect objects(:fig, :jealous_of(:granny, :bun))
  expect not objects(:fig, :jealous_of(:granny, :apple))
  expect not objects(:fig, :jealous_of(:goat, :bun))
}

test "an apology only counts if whoever made it helps" {
  demand = Demand { who: :goat, condition: :sorry_must_help(:cow) }
  var line = three_helpers()
  expect not demand.is_broken(line)
  line.strike(Bargain { who: :goat, favor: :apology(:cow) })
  expect demand.is_broken(line)
  line.strike(deal(:cow, :comb))
  expect not demand.is_broken(line)
}

test "a bystander objects to nothing" {
  expect not objects(:cow, each(Condition.last, :not_last, :next_to(:goat)))
}

test "half a treat is enough to make someone jealous" {
  expect Demand { who: :fig, condition: :jealous_of(each(Who.granny, Who.cow), :bun) }.is_broken(
    line_with_sharers()
  )
}
