// These tests read what's printed for generated funnels, and compare it with the exact model.
import ./fraction { Fraction }
import ./funnel { Step }
import ./helpers { Places, Points, percent_of }
import ./layout { Layout, stdout_of }
import ./model { Drawing, Pick, Tally, written }
import ./notation
import ./strays { Network }

// Returns the rows below the header that begins with this word, with one space between cells.
fn rows_below(header: Str, answer: Answer) -> List<Text> {
  var rows = List<Text>(), is_inside = false
  for line in stdout_of(answer).lines() {
    if line.is_empty() { is_inside = false }
    if is_inside { rows.push(line.words().list().join(" ")) }
    if line.starts_with("{header} ") { is_inside = true }
  }

  rows
}

test "each stage's row has the model's figures" (drawing: Drawing, wanted: Pick) {
  goal = Goal { start: drawing.stage(0), outcome: drawing.outcome(wanted) }
  var rows = List<Text>()
  for stage in drawing.outcome_count..drawing.size() {
    tour = drawing.model().tour(stage)
    shares = List.filled_by(drawing.outcome_count, outcome => tour.share(outcome).exact_text())
    rows.push(
      "{drawing.name(stage)} {shares.join(" ")} {tour.stuck_share().exact_text()} "
        + "{written(tour.visits())} {written(tour.cost())} {written(tour.cost_per(goal.outcome))}"
    )
  }

  expect rows_below("From", solution(drawing.funnel(), goal, :exact)) == rows
}

test "the average lead has the model's visits and costs" (drawing: Drawing, start: Pick) {
  goal = Goal { start: drawing.stage(start), outcome: 0 }
  tour = drawing.model().tour(goal.start)
  var rows = List<Text>()
  for place, cost in tour.costs {
    if place < drawing.outcome_count and cost.is_zero() { continue }
    rows.push(
      "{drawing.name(place)} {written(tour.arrivals[place])} {cost.exact_text()} "
        + written(tour.cost_at(place))
    )
  }

  expect rows_below("At", solution(drawing.funnel(), goal, :exact)) == rows
}

test "a stage is flagged exactly if it has no exits or its leads return forever" (
  drawing: Drawing,
) {
  lines = warnings(drawing.funnel(), drawing.stage(0))
  plain = drawing.model()
  for place in 0..drawing.size() {
    name = drawing.name(place)
    is_dead_end = place >= drawing.outcome_count and plain.rates[place].all(rate => rate.is_zero())
    expect lines.has("Warning: {name} has no recorded exits, so its leads count as stuck.")
      == is_dead_end
    expect lines.any(line => line.contains("circle forever") and line.contains(name))
      == (plain.tour(place).arrivals[place] is :endless)
  }
}

test "the last warning names the stages that no other stage has a move to" (
  network: Network,
  start: Pick,
) {
  read = notation.parse(network.text())
  printed = warnings(read, read.find(network.stage(start)) else panic("it's in a move"))
  expected = network.warning(network.stage(start))
  expect printed.count(line => line.contains("no move leads"))
    == if expected is none { 0 } else { 1 }
  expect expected is none or printed.last() == expected
}

test "steps has the model's figures, best first, with ties in the file's order" (
  drawing: Drawing,
  start: Pick,
  wanted: Pick,
  points: Points,
) {
  goal = Goal { start: drawing.stage(start), outcome: drawing.outcome(wanted) }
  plain = drawing.model()
  today = plain.tour(goal.start).share(goal.outcome)
  var listed = List<Step>()
  for (from, to, _) in drawing.listed_moves() { listed.push_unique(Step { from, to }) }

  var rows = List<Text>(), shares = List<Fraction>()
  for step in listed {
    rate = plain.rates[step.from][step.to]
    var new_rate = rate.add(fraction.ratio(points, 100))
    if not new_rate.is_from_zero_to_one() { new_rate = fraction.one() }
    if plain.share_at(goal, step, new_rate).compare(today) < 0 {
      new_rate = rate.sub(fraction.ratio(points, 100))
      if not new_rate.is_from_zero_to_one() { new_rate = fraction.zero() }
    }

    tour = plain.with_rate(step.from, step.to, new_rate).tour(goal.start)
    share = tour.share(goal.outcome)
    expect share.compare(today) >= 0
    cells = [
      rate.exact_text(),
      new_rate.exact_text(),
      share.exact_text(),
      (if share.compare(today) > 0 { "+" } else { "" }) + share.sub(today).exact_text(),
      written(tour.cost_per(goal.outcome)),
      plain.share_at(goal, step, fraction.zero()).exact_text(),
      plain.share_at(goal, step, fraction.one()).exact_text(),
    ]

    rank = shares.count(earlier => earlier.compare(share) >= 0)
    rows.insert(rank, "{drawing.name(step.from)} -> {drawing.name(step.to)} {cells.join(" ")}")
    shares.push(share)
  }

  answer = steps(drawing.funnel(), goal, percent_of("{points}%"), :exact, Layout.text.gain_unit)
  expect rows_below("Step", answer) == rows
}

// Returns the name and the figures that the model gives each row of a forecast.
fn Drawing.forecast_rows(self) -> List<(Text, Tally)> {
  plain = @model()
  stocked = @stages().filter(stage => @leads_in(stage) is some(count) and not count.is_zero())
  stocked.map(stage => (@name(stage), @tally(plain, [stage])))
    + [("Total", @tally(plain, @stages()))]
}

fn Tally.money(self) -> Text {
  "{@revenue.exact_text()} {written(@cost)} {@profit()?.exact_text() else "endless loss"}"
}

test "each row of a forecast has the model's figures" (drawing: Drawing) {
  has_value = drawing.text().contains("value ")
  rows = drawing.forecast_rows().map(((name, tally)) => {
    "{name} {tally.leads} {tally.ended.map(count => count.exact_text()).join(" ")} "
      + if has_value { tally.money() } else { written(tally.cost) }
  })

  expect rows_below("From", pipeline(drawing.funnel(), :exact)) == rows
}

test "a forecast's printed numbers add up to its leads, by largest remainder" (
  drawing: Drawing,
  places: Places,
) {
  lines = rows_below("From", pipeline(drawing.funnel(), :rounded(places)))
  digit = fraction.ratio(1, 10.pow(places))
  for at, (_, tally) in drawing.forecast_rows() {
    cells = lines[at].words().list()
    var left = fraction.parse_decimal(cells[1]) else panic("the leads are a number")
    var raised = List<(Int, Fraction)>(), kept = List<(Int, Fraction)>()
    for end, exact in tally.ended {
      printed = fraction.parse_decimal(cells[2 + end]) else panic("it's a number with no sign")
      left = left.sub(printed)
      expect printed.sub(digit).compare(exact) < 0 and printed.add(digit).compare(exact) > 0
      if printed.compare(exact) > 0 {
        raised.push((end, exact.sub(printed).add(digit)))
      } else {
        kept.push((end, exact.sub(printed)))
      }
    }

    expect left.is_zero()
    for (up, larger) in raised {
      for (down, smaller) in kept {
        expect larger.compare(smaller) > 0 or (larger.compare(smaller) == 0 and up < down)
      }
    }
  }
}

// Returns the model's new rate for a step, and what all the leads then come to.
fn Drawing.paying_rate(self, step: Step, points: Fraction) -> (Fraction, Tally) {
  plain = @model()
  var higher = plain.rates[step.from][step.to].add(points)
  var lower = plain.rates[step.from][step.to].sub(points)
  if not higher.is_from_zero_to_one() { higher = fraction.one() }
  if not lower.is_from_zero_to_one() { lower = fraction.zero() }

  raised = @tally(plain.with_rate(step.from, step.to, higher), @stages())
  lowered = @tally(plain.with_rate(step.from, step.to, lower), @stages())
  if_lowered = lowered.profit() else return (higher, raised)
  if_raised = raised.profit() else return (lower, lowered)
  if if_raised.compare(if_lowered) >= 0 { (higher, raised) } else { (lower, lowered) }
}

test "steps by profit has the model's figures, best first, and none is below today's" (
  drawing: Drawing,
  points: Points,
) {
  answer = profit_steps(drawing.funnel(), percent_of("{points}%"), :exact)
  text = stdout_of(answer)
  plain = drawing.model()
  today = drawing.tally(plain, drawing.stages()).profit() else {
    expect text == "Today, your leads have an endless cost, so no step can be ranked.\n"
    return
  }

  var listed = List<Step>()
  for (from, to, _) in drawing.listed_moves() { listed.push_unique(Step { from, to }) }

  var rows = List<Text>(), profits = List<Fraction>()
  for step in listed {
    (new_rate, tally) = drawing.paying_rate(step, fraction.ratio(points, 100))
    profit = tally.profit() else panic("no row has an endless loss")
    expect profit.compare(today) >= 0
    cells = [
      plain.rates[step.from][step.to].exact_text(),
      new_rate.exact_text(),
      tally.money(),
      (if profit.compare(today) > 0 { "+" } else { "" }) + profit.sub(today).exact_text(),
    ]

    rank = profits.count(earlier => earlier.compare(profit) >= 0)
    rows.insert(rank, "{drawing.name(step.from)} -> {drawing.name(step.to)} {cells.join(" ")}")
    profits.push(profit)
  }

  expect text.starts_with("Today, your leads bring a profit of {today.exact_text()}.\n")
  expect rows_below("Step", answer) == rows
}
