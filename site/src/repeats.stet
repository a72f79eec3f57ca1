// Lists in which nothing comes twice. They're all short, so plain searches will do.

pub fn has_no_repeats<T: Equal>(items: [T]) -> Bool {
  claim result == every i in 0..items.size {
    every j in 0..i { items[i] != items[j] }
  }

  for at, item in items {
    if items[..at].has(item) { return false }
  }

  true
}

// Keeps the first of each.
pub fn without_repeats<T: Equal + Copy>(items: [T]) -> List<T> {
  claim has_no_repeats(result)
  claim every item in items { result.has(item) }
  claim every item in result { items.has(item) }

  var kept = List<T>()
  for item in items {
    if not kept.has(item) { kept.push(item) }
  }

  kept
}

expect without_repeats([3, 1, 3, 2, 1]) == [3, 1, 2]
