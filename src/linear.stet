// Solves linear equations exactly, by Bareiss's elimination. It stays in whole numbers, and every
// number along the way is a determinant, so none grows larger than the answers do.
import big { Integer }
import ./fraction { divide_exactly }
import ./pivots

// `numerators` has a list for each right-hand side, with an item for each unknown.
pub data Solutions { numerators: List<List<Integer>>, denominator: Integer }

// Each equation is a row of coefficients. The pivots are on the diagonal, in any order. So each set
// of rows has to have a positive determinant in the same set of columns, as it does for the
// equations of a flow that drains.
pub fn solve(equations: [List<Integer>], right_sides: [List<Integer>]) -> Solutions {
  groups = pivots.choose(equations)
  order = groups.flat_map(group => group)
  var rows = order.map(row => {
    order.map(column => equations[row][column]) + right_sides.map(side => side[row])
  })

  var denominator = Integer.from_int(1), first = 0
  for group in groups {
    denominator = denominator.mul(eliminate(edit rows[first..first + group.size], first))
    first += group.size
  }

  var positions = List.filled(order.size, 0)
  for at, unknown in order { positions[unknown] = at }
  numerators = List.filled_by(right_sides.size, side => {
    found = substitute(rows, order.size + side, denominator)
    positions.map(at => found[at])
  })

  Solutions { numerators, denominator }
}

// Clears everything below the diagonal in one group's rows, and returns the group's determinant.
// Its diagonal begins in the column `first`.
//
// Bareiss scales every later row at each pivot. Most of a funnel's rows have nothing to clear, so
// they're left alone here, and `last_pivots` has the pivot that each row was last scaled to.
fn eliminate(edit rows: [List<Integer>], first: Int) -> Integer {
  var determinant = Integer.from_int(1), last_pivots = List.filled(rows.size, Integer.from_int(1))
  for at in 0..rows.size {
    pivot_row = rows[at].map(cell => {
      if cell.is_zero() { cell } else { divide_exactly(cell.mul(determinant), last_pivots[at]) }
    })

    pivot = pivot_row[first + at]
    if not fraction.is_positive(pivot) { panic("every pivot is positive") }

    for below in at + 1..rows.size {
      factor = rows[below][first + at]
      if factor.is_zero() { continue }
      for column in first + at..pivot_row.size {
        edit cell = rows[below][column]
        if cell.is_zero() and pivot_row[column].is_zero() { continue }
        cell =
          divide_exactly(cell.mul(pivot).sub(factor.mul(pivot_row[column])), last_pivots[below])
      }

      last_pivots[below] = pivot
    }

    determinant = pivot
  }

  determinant
}

// Returns each unknown times the determinant, which Cramer's rule says is a whole number.
fn substitute(rows: [List<Integer>], right_side: Int, determinant: Integer) -> List<Integer> {
  var unknowns = List.filled(rows.size, Integer.from_int(0))
  for at, row in reverse rows {
    var rest = row[right_side].mul(determinant)
    for column in at + 1..rows.size {
      if not row[column].is_zero() { rest = rest.sub(row[column].mul(unknowns[column])) }
    }

    unknowns[at] = divide_exactly(rest, row[at])
  }

  unknowns
}
