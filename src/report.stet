// Puts the answers in tables and sentences, which ./layout then arranges.
import ./fixes
import ./forecast { Forecast, Money }
import ./funnel { Funnel }
import ./layout { Answer, Report, Table }
import ./outlook { Outlook }
import ./payoffs
import ./percent { Percent }
import ./scores { Goal, Score }
import ./strays
import ./stuck
import ./style { Style }

// Returns a line for each thing about the funnel that the user should check.
pub fn warnings(funnel: Funnel, start: Size?) -> List<Text> {
  snags = stuck.find_snags(funnel)
  var lines = List<Text>()
  for stage in snags.dead_ends {
    lines.push("Warning: {funnel.name(stage)} has no recorded exits, so its leads count as stuck.")
  }

  for trap in snags.traps {
    names = trap.map(stage => "{funnel.name(stage)}").join(", ")
    lines.push("Warning: leads circle forever in {names}, so they count as stuck.")
  }

  stray_stages = strays.find(funnel, start)
  if not stray_stages.is_empty() {
    names = stray_stages.map(stage => "{funnel.name(stage)}").join(", ")
    lines.push("Warning: no move leads to {names}, so check the spelling unless leads start there.")
  }

  lines
}

// Shows what becomes of a lead from each stage, and then the visits of one from the goal's start.
pub fn solution(funnel: Funnel, goal: Goal, style: Style) -> Answer {
  stages = List.filled_by(funnel.places.size - funnel.outcome_count, at => {
    Size(funnel.outcome_count + at)
  })

  outlooks = outlook.outlooks(funnel, stages)
  var header: List<Text> = ["From"]
  header.extend(funnel.places[..funnel.outcome_count].map(outcome => outcome.name))
  header.extend(["(stuck)", "Visits", "Cost", "Cost per {funnel.name(goal.outcome)}"])

  var rows: List<List<Text>> = [header]
  for at, found in outlooks {
    var row: List<Text> = [funnel.name(stages[at])]
    row.extend(style.shares(found.shares))
    row.push(style.amount(found.visits(funnel)))
    row.push(style.amount(found.cost(funnel)))
    row.push(style.amount(found.cost_per(funnel, goal.outcome)))
    rows.push(row)
  }

  :report(Report {
    main: Table("Where a lead ends up, and its average visits and cost on the way:", rows),
    details: visits_table(funnel, goal.start, outlooks[goal.start - funnel.outcome_count], style),
  })
}

// An outcome is listed only if it has a cost, so that the costs here make up the lead's total.
fn visits_table(funnel: Funnel, start: Size, found: Outlook, style: Style) -> Table {
  var rows: List<List<Text>> = [["At", "Visits", "Cost per visit", "Cost"]]
  for at, place in funnel.places {
    if funnel.is_outcome(at) and place.cost.is_zero() { continue }
    rows.push([
      place.name,
      style.amount(found.visits_to(at)),
      style.number(place.cost),
      style.amount(found.cost_at(funnel, at)),
    ])
  }

  Table("The average lead that starts at {funnel.name(start)}:", rows)
}

// Shows what becomes of the leads in each stage that has some, and then of them all.
pub fn pipeline(funnel: Funnel, style: Style) -> Answer {
  var header: List<Text> = ["From", "Leads"]
  header.extend(funnel.places[..funnel.outcome_count].map(outcome => outcome.name))
  header.push("(stuck)")
  if funnel.has_values() {
    header.extend(["Revenue", "Cost", "Profit"])
  } else {
    header.push("Cost")
  }

  stages = forecast.stages_with_leads(funnel)
  var rows: List<List<Text>> = [header]
  for at, expected in forecast.by_stage(funnel, stages) {
    rows.push(forecast_row(funnel, funnel.name(stages[at]), expected, style))
  }

  rows.push(forecast_row(funnel, "Total", forecast.total(funnel), style))
  :report(Report { main: Table("What becomes of the leads that you have now:", rows) })
}

fn forecast_row(funnel: Funnel, name: Str, expected: Forecast, style: Style) -> List<Text> {
  var row: List<Text> = [name, "{expected.leads}"]
  row.extend(style.expected(expected.shares, expected.leads))
  row
    + if funnel.has_values() {
      money_cells(expected.money, style)
    } else {
      [style.amount(expected.money.cost)]
    }
}

// Returns the cells under Revenue, Cost and Profit.
fn money_cells(money: Money, style: Style) -> List<Text> {
  [style.number(money.revenue), style.amount(money.cost), style.profit(money.profit())]
}

// Shows what each step would be worth if its rate alone moved by `points` the way that helps.
pub fn steps(funnel: Funnel, goal: Goal, points: Percent, style: Style, gain_unit: Str) -> Answer {
  today = scores.score(funnel, goal)
  wanted = funnel.name(goal.outcome)
  var rows: List<List<Text>> = [
    [
      "Step",
      "Rate",
      "New rate",
      wanted,
      "Gain",
      "Cost per {wanted}",
      "{wanted} at 0%",
      "{wanted} at 100%",
    ],
  ]

  for fix in fixes.ranked(funnel, goal, points.share) {
    rows.push([
      funnel.step_name(fix.step),
      style.percent(fix.rate),
      style.percent(fix.new_rate),
      style.percent(fix.moved.share),
      style.change(fix.moved.share.sub(today.share), gain_unit),
      style.amount(fix.moved.unit_cost),
      style.percent(fix.share_if_never),
      style.percent(fix.share_if_always),
    ])
  }

  :report(Report {
    subject: "Today, {describe(funnel, goal, today, style, :half_up)}.",
    main: Table("With one rate moved by {points} the way that helps, best first:", rows),
  })
}

// Shows the profit of all the leads if each rate alone moved by `points` the way that pays.
pub fn profit_steps(funnel: Funnel, points: Percent, style: Style) -> Answer {
  ranking = payoffs.ranked(funnel, points.share)
    else return :no_table("Today, your leads have an endless cost, so no step can be ranked.")

  var rows: List<List<Text>> = [["Step", "Rate", "New rate", "Revenue", "Cost", "Profit", "Gain"]]
  for payoff in ranking.payoffs {
    var row: List<Text> = [
      funnel.step_name(payoff.step),
      style.percent(payoff.rate),
      style.percent(payoff.new_rate),
    ]

    row.extend(money_cells(payoff.moved, style))
    row.push(style.gain(payoff.profit.sub(ranking.today)))
    rows.push(row)
  }

  caption = "Today, your leads bring a profit of {style.number(ranking.today)}.\n"
    + "With one rate moved by {points} the way that pays, best first:"
  :report(Report { main: Table(caption, rows) })
}

// Puts a score in words, for the middle of a sentence.
pub fn describe(funnel: Funnel, goal: Goal, score: Score, style: Style, rounding: Round) -> Text {
  cost = match score.unit_cost {
    some(:finite(cost)) => ", at a cost of {style.number(cost)} each"
    some(:endless) => ", at an endless cost"
    none => ""
  }

  "{style.percent(score.share, rounding)} of leads from {funnel.name(goal.start)} "
    + "end in {funnel.name(goal.outcome)}{cost}"
}
