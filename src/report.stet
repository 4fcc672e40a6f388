// Lays out the answers as text.
import unicode
import ./fixes
import ./forecast { Forecast, Money }
import ./funnel { Funnel }
import ./outlook { Outlook }
import ./payoffs
import ./percent { Percent }
import ./scores { Goal, Score }
import ./sheet
import ./strays
import ./stuck
import ./style { Style }

// With :csv, a report is just its first table, with no sentences.
pub type Layout = text | csv

// There's no table to give as CSV, and `reason` is the sentence that says why.
pub data NoTable { reason: Text }

// Every report begins with these, since they affect all of its figures.
pub fn warnings(funnel: Funnel, start: Size?) -> Text {
  snags = stuck.find_snags(funnel)
  var text = ""
  for stage in snags.dead_ends {
    text.add("Warning: {funnel.name(stage)} has no recorded exits, so its leads count as stuck.\n")
  }

  for trap in snags.traps {
    names = trap.map(stage => "{funnel.name(stage)}").join(", ")
    text.add("Warning: leads circle forever in {names}, so they count as stuck.\n")
  }

  stray_names = strays.find(funnel, start).map(stage => "{funnel.name(stage)}")
  if not stray_names.is_empty() {
    text.add("Warning: no move leads to {stray_names.join(", ")}, ")
    text.add("so check the spelling unless leads start there.\n")
  }

  if text.is_empty() { text } else { text + "\n" }
}

// Shows what becomes of a lead from each stage, and then the visits of one from the goal's start.
pub fn solution(funnel: Funnel, goal: Goal, style: Style, layout: Layout = :text) -> Text {
  stages = List.filled_by(funnel.places.size - funnel.outcome_count, at => {
    Size(funnel.outcome_count + at)
  })

  outlooks = outlook.outlooks(funnel, stages)
  var header: List<Text> = ["From"]
  header.extend(funnel.places[..funnel.outcome_count].map(outcome => outcome.name))
  header.extend(["(stuck)", "Visits", "Cost", "Cost per {funnel.name(goal.outcome)}"])

  var rows: List<List<Text>> = [header]
  for at, found in outlooks {
    var row: List<Text> = [funnel.name(stages[at])]
    row.extend(style.shares(found.shares))
    row.push(style.amount(found.visits(funnel)))
    row.push(style.amount(found.cost(funnel)))
    row.push(style.amount(found.cost_per(funnel, goal.outcome)))
    rows.push(row)
  }

  if layout is :csv { return sheet.write(rows) }
  "Where a lead ends up, and its average visits and cost on the way:\n\n{table(rows)}\n"
    + "The average lead that starts at {funnel.name(goal.start)}:\n\n"
    + visits_table(funnel, outlooks[goal.start - funnel.outcome_count], style)
}

// An outcome is listed only if it has a cost, so that the costs here make up the lead's total.
fn visits_table(funnel: Funnel, found: Outlook, style: Style) -> Text {
  var rows: List<List<Text>> = [["At", "Visits", "Cost per visit", "Cost"]]
  for at, place in funnel.places {
    if funnel.is_outcome(at) and place.cost.is_zero() { continue }
    rows.push([
      place.name,
      style.amount(found.visits_to(at)),
      style.number(place.cost),
      style.amount(found.cost_at(funnel, at)),
    ])
  }

  table(rows)
}

// Shows what becomes of the leads in each stage that has some, and then of them all.
pub fn pipeline(funnel: Funnel, style: Style, layout: Layout = :text) -> Text {
  var header: List<Text> = ["From", "Leads"]
  header.extend(funnel.places[..funnel.outcome_count].map(outcome => outcome.name))
  header.push("(stuck)")
  if funnel.has_values() {
    header.extend(["Revenue", "Cost", "Profit"])
  } else {
    header.push("Cost")
  }

  stages = forecast.stages_with_leads(funnel)
  var rows: List<List<Text>> = [header]
  for at, expected in forecast.by_stage(funnel, stages) {
    rows.push(forecast_row(funnel, funnel.name(stages[at]), expected, style))
  }

  rows.push(forecast_row(funnel, "Total", forecast.total(funnel), style))
  if layout is :csv { return sheet.write(rows) }
  "What becomes of the leads that you have now:\n\n{table(rows)}"
}

fn forecast_row(funnel: Funnel, name: Str, expected: Forecast, style: Style) -> List<Text> {
  var row: List<Text> = [name, "{expected.leads}"]
  row.extend(style.expected(expected.shares, expected.leads))
  row
    + if funnel.has_values() {
      money_cells(expected.money, style)
    } else {
      [style.amount(expected.money.cost)]
    }
}

// Returns the cells under Revenue, Cost and Profit.
fn money_cells(money: Money, style: Style) -> List<Text> {
  [style.number(money.revenue), style.amount(money.cost), style.profit(money.profit())]
}

// Shows what each step would be worth if its rate alone moved by `points` the way that helps.
pub fn steps(
  funnel: Funnel,
  goal: Goal,
  points: Percent,
  style: Style,
  layout: Layout = :text,
) -> Text {
  today = scores.score(funnel, goal)
  wanted = funnel.name(goal.outcome)
  gain_unit = if layout is :csv { "%" } else { " pt" }  // A spreadsheet reads "1 pt" as text.
  var rows: List<List<Text>> = [
    [
      "Step",
      "Rate",
      "New rate",
      wanted,
      "Gain",
      "Cost per {wanted}",
      "{wanted} at 0%",
      "{wanted} at 100%",
    ],
  ]

  for fix in fixes.ranked(funnel, goal, points.share) {
    rows.push([
      funnel.step_name(fix.step),
      style.percent(fix.rate),
      style.percent(fix.new_rate),
      style.percent(fix.moved.share),
      style.change(fix.moved.share.sub(today.share), gain_unit),
      style.amount(fix.moved.unit_cost),
      style.percent(fix.share_if_never),
      style.percent(fix.share_if_always),
    ])
  }

  if layout is :csv { return sheet.write(rows) }
  "{baseline(funnel, goal, today, style)}\n"
    + "With one rate moved by {points} the way that helps, best first:\n\n{table(rows)}"
}

// The sentence that says what `steps` ranks. Its table doesn't name the start.
pub fn baseline(funnel: Funnel, goal: Goal, today: Score, style: Style) -> Text {
  "Today, {describe(funnel, goal, today, style, :half_up)}."
}

// Shows the profit of all the leads if each rate alone moved by `points` the way that pays.
pub fn profit_steps(funnel: Funnel, points: Percent, style: Style, layout: Layout = :text) -> Text {
  ranking = payoffs.ranked(funnel, points.share) else {
    reason = "Today, your leads have an endless cost, so no step can be ranked."
    if layout is :csv { fail NoTable { reason } }
    return "{reason}\n"
  }

  var rows: List<List<Text>> = [["Step", "Rate", "New rate", "Revenue", "Cost", "Profit", "Gain"]]
  for payoff in ranking.payoffs {
    var row: List<Text> = [
      funnel.step_name(payoff.step),
      style.percent(payoff.rate),
      style.percent(payoff.new_rate),
    ]

    row.extend(money_cells(payoff.moved, style))
    row.push(style.gain(payoff.profit.sub(ranking.today)))
    rows.push(row)
  }

  if layout is :csv { return sheet.write(rows) }
  "Today, your leads bring a profit of {style.number(ranking.today)}.\n"
    + "With one rate moved by {points} the way that pays, best first:\n\n{table(rows)}"
}

// Puts a score in words, for the middle of a sentence.
pub fn describe(funnel: Funnel, goal: Goal, score: Score, style: Style, rounding: Round) -> Text {
  cost = match score.unit_cost {
    some(:finite(cost)) => ", at a cost of {style.number(cost)} each"
    some(:endless) => ", at an endless cost"
    none => ""
  }

  "{style.percent(score.share, rounding)} of leads from {funnel.name(goal.start)} "
    + "end in {funnel.name(goal.outcome)}{cost}"
}

// The first column has names, and the rest have figures.
fn table(rows: [List<Text>]) -> Text {
  alignments =
    List<unicode.Align>.filled_by(rows[0].size, at => if at == 0 { :left } else { :right })
  unicode.format_table(rows, alignments)
}
