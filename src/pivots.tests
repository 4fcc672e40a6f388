fn equations_with(size: Int, is_filled: fn(Int, Int) -> Bool) -> List<List<Integer>> {
  List.filled_by(size, row => List.filled_by(size, column => {
    Integer.from_int(if row == column or is_filled(row, column) { 1 } else { 0 })
  }))
}

type Unknown = Int where 0 <= it <= 5

test "each unknown is in one group, and in no equation of a later one" (
  cells: [(Unknown, Unknown); 8],
) {
  groups = choose(equations_with(6, (row, column) => cells.has((row, column))))
  expect groups.flat_map(group => group).sorted() == [0, 1, 2, 3, 4, 5]
  for (row, column) in cells {
    expect groups.find_where(group => group.has(row)) is some(earlier)
      and groups[earlier..].any(group => group.has(column))
  }
}

test "stages that only feed another are groups of their own, after it" {
  fed = each(0..6)
  groups = choose(equations_with(6, (row, _) => row == fed))
  expect groups.size == 6 and groups[0] == [fed]
}

// Once it has just one of them left, the two are alike.
test "a stage that trades leads with many others waits for them" {
  hub = each(0..6)
  groups = choose(equations_with(6, (row, column) => row == hub or column == hub))
  expect groups.size == 1 and groups[0][4..].has(hub)
}
