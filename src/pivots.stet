// Chooses the order in which ./linear eliminates its unknowns. Any order gives the same answers,
// but a bad one fills empty cells with large numbers, and takes minutes in place of seconds.
import big { Integer }
import graph

// Returns the unknowns in groups. No group's equations have an unknown of an earlier group, so each
// can be eliminated by itself. In a funnel, a group is the stages that all lead to each other.
pub fn choose(equations: [List<Integer>]) -> List<List<Int>> {
  mentions = graph.Graph.filled_by(equations.size, (edit edges, row) => {
    for column, cell in equations[row] {
      if not cell.is_zero() { edges.add(column) }
    }
  })

  groups = mentions.strongly_connected_components().to_lists().reversed()
  groups.map(group => least_fill_first(equations, group.sorted()))
}

// Eliminating an unknown fills a cell for each pair of another cell in its row and one in its
// column. This is Markowitz's rule, which always takes the unknown with the fewest such pairs.
fn least_fill_first(equations: [List<Integer>], group: [Int]) -> List<Int> {
  var filled = Pattern.of(equations, group), order = List<Int>()
  var left = List.filled_by(group.size, at => at)
  while left.find_min_by(at => filled.in_row[at].size * filled.in_column[at].size) is some(best) {
    pivot = left.remove(best)
    filled.eliminate(pivot)
    order.push(group[pivot])
  }

  order
}

// Which cells off the diagonal aren't zero, by their positions in a group.
type Pattern { in_row: List<Set<Int>>, in_column: List<Set<Int>> }

fn Pattern.of(equations: [List<Integer>], group: [Int]) -> Pattern {
  empty = List.filled(group.size, Set<Int>())
  var filled = Pattern { in_row: empty, in_column: empty }
  for row, equation in group {
    for column, unknown in group {
      if not equations[equation][unknown].is_zero() { filled.fill(row, column) }
    }
  }

  filled
}

fn Pattern.fill(edit self, row: Int, column: Int) {
  if row != column and @in_row[row].add(column) { @in_column[column].add(row) }
}

fn Pattern.eliminate(edit self, pivot: Int) {
  rows = @in_column[pivot].keys()
  columns = @in_row[pivot].keys()
  for column in columns { @in_column[column].swap_remove(pivot) }
  for row in rows {
    @in_row[row].swap_remove(pivot)
    for column in columns { @fill(row, column) }
  }
}
