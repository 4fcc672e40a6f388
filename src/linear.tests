import ./helpers { integers }

test "solves for two right-hand sides at once" {
  solved = solve([integers([3, -1]), integers([-2, 4])], [integers([1, 0]), integers([0, 1])])
  expect solved.denominator == Integer.from_int(10)
  expect solved.numerators == [integers([4, 2]), integers([1, 3])]
}

// Many cells are empty, so that rows are often left alone for a few pivots.
test "the answers satisfy the equations" (cells: [u32?; 25], right_side: [i32; 5]) {
  equations = List.filled_by(5, row => {
    var coefficients = List.filled_by(5, column => -Int(cells[5 * row + column] else 0))

    // It outweighs the rest, so the pivots are positive.
    coefficients[row] = 1 - coefficients.sum()
    integers(coefficients)
  })

  solved = solve(equations, [integers(right_side.map(number => Int(number)))])
  for row, coefficients in equations {
    var total = Integer.from_int(0)
    for column, unknown in solved.numerators[0] {
      total = total.add(coefficients[column].mul(unknown))
    }

    expect total == solved.denominator.mul_int(right_side[row])
  }
}
