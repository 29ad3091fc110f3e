import ./plant { Breaker }

// The form's list of breakers was changed from `shown` to `chosen`, but another tab may have saved
// a different one meanwhile. This makes the same additions and removals in the saved list.
pub fn carry_over(saved: [Breaker], shown: [Breaker], chosen: [Breaker]) -> List<Breaker> {
  claim every it: Breaker {
    result.has(it) == if shown.has(it) == chosen.has(it) { saved.has(it) } else { chosen.has(it) }
  }

  Breaker.all.filter(it => {
    is_added = chosen.has(it) and not shown.has(it)
    is_removed = shown.has(it) and not chosen.has(it)
    is_added or (saved.has(it) and not is_removed)
  })
}

test "what another tab added stays, and what it removed doesn't come back" {
  expect carry_over([:a2, :a3, :a4, :a5], [:a1, :a2, :a3], [:a1, :a3, :a5]) == [:a3, :a4, :a5]
}
