import ./helpers { funnel_of }

// The places are numbered Won = 0, A = 1, and then as they appear.
fn snags_of(moves: Str) -> Snags { find_snags(funnel_of("A -> Won: 1; {moves}")) }

expect snags_of("A -> B: 1; B -> A: 1") == Snags { dead_ends: [], traps: [] }
expect snags_of("A -> B: 1") == Snags { dead_ends: [2], traps: [] }
expect snags_of("A -> B: 1; B -> B: 5") == Snags { dead_ends: [], traps: [[2]] }

test "a move with a count of 0 isn't an exit" {
  expect snags_of("B -> Won: 0") == Snags { dead_ends: [2], traps: [] }
  expect snags_of("B -> C: 1; C -> B: 1; C -> Won: 0") == Snags { dead_ends: [], traps: [[2, 3]] }
}

test "a loop that drains into a snag isn't itself a trap" {
  snags = snags_of("B -> C: 1; C -> B: 1; C -> D: 1; C -> E: 1; E -> E: 1")
  expect snags == Snags { dead_ends: [4], traps: [[5]] }
  expect snags.flags(6) == [false, false, false, false, true, true]
}
