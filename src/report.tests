// These tests read what's printed for generated funnels, and compare it with the exact model.
import ./model { Drawing, Pick, written }

// Returns the rows below the header that begins with this word, with one space between cells.
fn rows_below(header: Str, text: Str) -> List<Text> {
  var rows = List<Text>(), is_inside = false
  for line in text.lines() {
    if line.is_empty() { is_inside = false }
    if is_inside { rows.push(line.words().list().join(" ")) }
    if line.starts_with("{header} ") { is_inside = true }
  }

  rows
}

test "each stage's row has the model's figures" (drawing: Drawing, wanted: Pick) {
  goal = Goal { start: drawing.stage(0), outcome: drawing.outcome(wanted) }
  var rows = List<Text>()
  for stage in drawing.outcome_count..drawing.size() {
    tour = drawing.model().tour(stage)
    shares = List.filled_by(drawing.outcome_count, outcome => tour.share(outcome).exact_text())
    rows.push(
      "{drawing.name(stage)} {shares.join(" ")} {tour.stuck_share().exact_text()} "
        + "{written(tour.visits())} {written(tour.cost())} {written(tour.cost_per(goal.outcome))}"
    )
  }

  expect rows_below("From", solution(drawing.funnel(), goal, :exact)) == rows
}

test "the average lead has the model's visits and costs" (drawing: Drawing, start: Pick) {
  goal = Goal { start: drawing.stage(start), outcome: 0 }
  tour = drawing.model().tour(goal.start)
  var rows = List<Text>()
  for place, cost in tour.costs {
    if place < drawing.outcome_count and cost.is_zero() { continue }
    rows.push(
      "{drawing.name(place)} {written(tour.arrivals[place])} {cost.exact_text()} "
        + written(tour.cost_at(place))
    )
  }

  expect rows_below("At", solution(drawing.funnel(), goal, :exact)) == rows
}

test "a stage is flagged exactly if it has no exits or its leads return forever" (
  drawing: Drawing,
) {
  lines = warnings(drawing.funnel()).lines().map(line => "{line}")
  plain = drawing.model()
  for place in 0..drawing.size() {
    name = drawing.name(place)
    is_dead_end = place >= drawing.outcome_count and plain.rates[place].all(rate => rate.is_zero())
    expect lines.has("Warning: {name} has no recorded exits, so its leads count as stuck.")
      == is_dead_end
    expect lines.any(line => line.contains("circle forever") and line.contains(name))
      == (plain.tour(place).arrivals[place] is :endless)
  }
}
