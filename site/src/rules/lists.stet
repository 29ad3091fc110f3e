// A field changed its list from `shown` to `chosen`, but another tab may have saved a different one
// meanwhile. This makes the same additions and removals in the saved list.
pub fn carry_over<T: Equal + Copy + Owned>(saved: [T], shown: [T], chosen: [T]) -> List<T> {
  claim every it: T {
    result.has(it) == if shown.has(it) == chosen.has(it) { saved.has(it) } else { chosen.has(it) }
  }

  kept = chosen.filter(it => saved.has(it) or not shown.has(it))
  kept + saved.filter(it => not shown.has(it) and not chosen.has(it))
}

test "a correction keeps its place in the list" {
  expect carry_over([1, 2, 3], [1, 2, 3], [1, 9, 3]) == [1, 9, 3]
}

test "what another tab added stays, and what it removed doesn't come back" {
  expect carry_over([2, 3, 4, 5], [1, 2, 3], [1, 3, 5]) == [3, 5, 4]
}
