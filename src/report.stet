// Lays out the answers as text.
import unicode
import ./fixes
import ./forecast { Forecast, Money }
import ./fraction { Fraction }
import ./funnel { Funnel, Step }
import ./outlook { Outlook }
import ./payoffs
import ./percent { Percent }
import ./rates
import ./scores { Goal, Score }
import ./sheet
import ./strays
import ./stuck
import ./style { Style }
import ./target { Shortfall }

part proofs/report

// With :csv, a report is just its first table, with no sentences.
pub type Layout = text | csv

// There's no table to give as CSV, and `reason` is the sentence that says why.
pub data NoTable { reason: Text }

// Every report begins with these, since they affect all of its figures.
pub fn warnings(funnel: Funnel, start: Size?) -> Text {
  snags = stuck.find_snags(funnel)
  var text = ""
  for stage in snags.dead_ends {
    text.add("Warning: {funnel.name(stage)} has no recorded exits, so its leads count as stuck.\n")
  }

  for trap in snags.traps {
    names = trap.map(stage => "{funnel.name(stage)}").join(", ")
    text.add("Warning: leads circle forever in {names}, so they count as stuck.\n")
  }

  stray_names = strays.find(funnel, start).map(stage => "{funnel.name(stage)}")
  if not stray_names.is_empty() {
    text.add("Warning: no move leads to {stray_names.join(", ")}, ")
    text.add("so check the spelling unless leads start there.\n")
  }

  if text.is_empty() { text } else { text + "\n" }
}

// Shows what becomes of a lead from each stage, and then the visits of one from the goal's start.
pub fn solution(funnel: Funnel, goal: Goal, style: Style, layout: Layout = :text) -> Text {
  stages = List.filled_by(funnel.places.size - funnel.outcome_count, at => {
    Size(funnel.outcome_count + at)
  })

  outlooks = outlook.outlooks(funnel, stages)
  var header: List<Text> = ["From"]
  header.extend(funnel.places[..funnel.outcome_count].map(outcome => outcome.name))
  header.extend(["(stuck)", "Visits", "Cost", "Cost per {funnel.name(goal.outcome)}"])

  var rows: List<List<Text>> = [header]
  for at, found in outlooks {
    var row: List<Text> = [funnel.name(stages[at])]
    row.extend(style.shares(found.shares))
    row.push(style.amount(found.visits(funnel)))
    row.push(style.amount(found.cost(funnel)))
    row.push(style.amount(found.cost_per(funnel, goal.outcome)))
    rows.push(row)
  }

  if layout is :csv { return sheet.write(rows) }
  "Where a lead ends up, and its average visits and cost on the way:\n\n{table(rows)}\n"
    + "The average lead that starts at {funnel.name(goal.start)}:\n\n"
    + visits_table(funnel, outlooks[goal.start - funnel.outcome_count], style)
}

// An outcome is listed only if it has a cost, so that the costs here make up the lead's total.
fn visits_table(funnel: Funnel, found: Outlook, style: Style) -> Text {
  var rows: List<List<Text>> = [["At", "Visits", "Cost per visit", "Cost"]]
  for at, place in funnel.places {
    if funnel.is_outcome(at) and place.cost.is_zero() { continue }
    rows.push([
      place.name,
      style.amount(found.visits_to(at)),
      style.number(place.cost),
      style.amount(found.cost_at(funnel, at)),
    ])
  }

  table(rows)
}

// Shows what becomes of the leads in each stage that has some, and then of them all.
pub fn pipeline(funnel: Funnel, style: Style, layout: Layout = :text) -> Text {
  var header: List<Text> = ["From", "Leads"]
  header.extend(funnel.places[..funnel.outcome_count].map(outcome => outcome.name))
  header.push("(stuck)")
  if funnel.has_values() {
    header.extend(["Revenue", "Cost", "Profit"])
  } else {
    header.push("Cost")
  }

  stages = forecast.stages_with_leads(funnel)
  var rows: List<List<Text>> = [header]
  for at, expected in forecast.by_stage(funnel, stages) {
    rows.push(forecast_row(funnel, funnel.name(stages[at]), expected, style))
  }

  rows.push(forecast_row(funnel, "Total", forecast.total(funnel), style))
  if layout is :csv { return sheet.write(rows) }
  "What becomes of the leads that you have now:\n\n{table(rows)}"
}

fn forecast_row(funnel: Funnel, name: Str, expected: Forecast, style: Style) -> List<Text> {
  var row: List<Text> = [name, "{expected.leads}"]
  row.extend(style.expected(expected.shares, expected.leads))
  row
    + if funnel.has_values() {
      money_cells(expected.money, style)
    } else {
      [style.amount(expected.money.cost)]
    }
}

// Returns the cells under Revenue, Cost and Profit.
fn money_cells(money: Money, style: Style) -> List<Text> {
  [style.number(money.revenue), style.amount(money.cost), style.profit(money.profit())]
}

// Shows what each step would be worth if its rate alone moved by `points` the way that helps.
pub fn steps(
  funnel: Funnel,
  goal: Goal,
  points: Percent,
  style: Style,
  layout: Layout = :text,
) -> Text {
  today = scores.score(funnel, goal)
  wanted = funnel.name(goal.outcome)
  gain_unit = if layout is :csv { "%" } else { " pt" }  // A spreadsheet reads "1 pt" as text.
  var rows: List<List<Text>> = [
    [
      "Step",
      "Rate",
      "New rate",
      wanted,
      "Gain",
      "Cost per {wanted}",
      "{wanted} at 0%",
      "{wanted} at 100%",
    ],
  ]

  for fix in fixes.ranked(funnel, goal, points.share) {
    rows.push([
      step_name(funnel, fix.step),
      style.percent(fix.rate),
      style.percent(fix.new_rate),
      style.percent(fix.moved.share),
      style.change(fix.moved.share.sub(today.share), gain_unit),
      style.amount(fix.moved.unit_cost),
      style.percent(fix.share_if_never),
      style.percent(fix.share_if_always),
    ])
  }

  if layout is :csv { return sheet.write(rows) }
  "{baseline(funnel, goal, today, style)}\n"
    + "With one rate moved by {points} the way that helps, best first:\n\n{table(rows)}"
}

// The sentence that says what `steps` ranks. Its table doesn't name the start.
pub fn baseline(funnel: Funnel, goal: Goal, today: Score, style: Style) -> Text {
  "Today, {describe(funnel, goal, today, style, :half_up)}."
}

// Shows the profit of all the leads if each rate alone moved by `points` the way that pays.
pub fn profit_steps(funnel: Funnel, points: Percent, style: Style, layout: Layout = :text) -> Text {
  ranking = payoffs.ranked(funnel, points.share) else {
    reason = "Today, your leads have an endless cost, so no step can be ranked."
    if layout is :csv { fail NoTable { reason } }
    return "{reason}\n"
  }

  var rows: List<List<Text>> = [["Step", "Rate", "New rate", "Revenue", "Cost", "Profit", "Gain"]]
  for payoff in ranking.payoffs {
    var row: List<Text> = [
      step_name(funnel, payoff.step),
      style.percent(payoff.rate),
      style.percent(payoff.new_rate),
    ]

    row.extend(money_cells(payoff.moved, style))
    row.push(style.gain(payoff.profit.sub(ranking.today)))
    rows.push(row)
  }

  if layout is :csv { return sheet.write(rows) }
  "Today, your leads bring a profit of {style.number(ranking.today)}.\n"
    + "With one rate moved by {points} the way that pays, best first:\n\n{table(rows)}"
}

// Says what one step's rate has to be for the goal's share to reach `wanted`.
pub fn verdict(funnel: Funnel, goal: Goal, step: Step, wanted: Percent, style: Style) -> Text {
  // The rates that the user is told are from 0% to 100%, and are printed with no more rounding.
  claim before movement(from, told, shown) {
    0 <= from.top() <= from.bottom()
      and shown.can_print(from)
      and 0 <= told.top() <= told.bottom()
      and shown.can_print(told)
  }

  // Bringing the step to the second one meets the target.
  claim before movement(_, told, _) {
    if scores.score_at(funnel, goal, step, told) returns tried { wanted.share.at_most(tried.share) }
  }

  // It also gives the share and the cost that are described next.
  claim if succeeds {
    after movement(_, told, _) returned _ {
      describe(score: scores.score_at(funnel, goal, step, told)) called
    }
  }

  // Today's share, the one after "Then" and the one that any rise gives all read as meeting the
  // target exactly if they do.
  claim before describe(_, _, scored, shown, rounding) {
    keeps_side(scored.share, wanted.share, shown, rounding)
  }

  claim before way_out(_, share, shown, rounding) {
    keeps_side(share, wanted.share, shown, rounding)
  }

  // The best share never reads as meeting the target, or as less than today's.
  claim before shortfall(_, short, shown, rounding) {
    if shown.as_printed(short.best_share, rounding) returns best { not wanted.share.at_most(best) }
  }

  claim every shortfall(_, short, shown, best_rounding) returned _ {
    every describe(_, _, scored, _, rounding) returned _ {
      if shown.as_printed(short.best_share, best_rounding) returns best {
        if shown.as_printed(scored.share, rounding) returns now { now.at_most(best) }
      }
    }
  }

  name = step_name(funnel, step)
  rate = rates.rate_of(funnel, step)
  today = scores.score(funnel, goal)
  answer = match target.solve(funnel, goal, step, wanted.share) {
    :already_met => "already met.\n{name} can stay at {rate_to_keep(rate, style)}."
    :reachable(needed) => {
      from = round_away(rate, needed, style)
      told = round_away(needed, rate, style)
      reached = scores.score_at(funnel, goal, step, told)
      rounding = rounding_for(reached.share, wanted.share, style)
      "reachable.\n{name} has to {movement(from, told, style)}.\n"
        + "Then {describe(funnel, goal, reached, style, rounding)}."
    }
    :any_rise(share) =>
      "reachable.\n{way_out(name, share, style, rounding_for(share, wanted.share, style))}"
    :out_of_reach(short) if short.best_share.compare(today.share) == 0 =>
      "not reachable by this step alone.\nNo rate of {name} does better than today's."
    :out_of_reach(short) => {
      proof misses_keep_their_order(today.share, short.best_share, wanted.share, style)
      rounding = rounding_for(short.best_share, wanted.share, style)
      "not reachable by this step alone.\n{shortfall(name, short, style, rounding)}"
    }
  }

  rounding = rounding_for(today.share, wanted.share, style)
  "Today, {describe(funnel, goal, today, style, rounding)}.\n"
    + "The target of {wanted} is {answer}\n"
}

// As it's printed with this rounding, the share meets `wanted` exactly if the true one does.
spec fn keeps_side(share: Fraction, wanted: Fraction, style: Style, rounding: Round) -> Bool {
  if style.as_printed(share, rounding) returns printed {
    wanted.at_most(printed) == wanted.at_most(share)
  }
}

// A share is rounded half up, unless that would put it on the wrong side of `wanted`.
fn rounding_for(share: Fraction, wanted: Fraction, style: Style) -> Round {
  claim keeps_side(share, wanted, style, result)
  claim if keeps_side(share, wanted, style, :half_up) { result is :half_up }
  claim if 0 <= share.top() and not wanted.at_most(share) {
    if style.as_printed(share, result) returns printed { shows_miss(printed, share, wanted, style) }
  }

  is_met = share.compare(wanted) >= 0
  looks_met = style.as_printed(share, :half_up).compare(wanted) >= 0
  if looks_met == is_met { :half_up } else if is_met { :ceiling } else { :floor }
}

// It's today's rate that meets the target, and the rounded one may just miss it.
fn rate_to_keep(today: Fraction, style: Style) -> Text {
  is_exact = style.as_printed(today, :half_up).compare(today) == 0
  if is_exact { style.percent(today) } else { "today's rate of about {style.percent(today)}" }
}

// Today's rate and the required one are each rounded away from the other. So the required one is
// enough as it's printed, and so is the change between them.
fn round_away(rate: Fraction, other: Fraction, style: Style) -> Fraction {
  claim if rate.at_most(other) { result.at_most(rate) } else { rate.at_most(result) }
  claim if 0 <= rate.top() <= rate.bottom() { 0 <= result.top() <= result.bottom() }
  claim style.can_print(result)

  style.as_printed(rate, if rate.compare(other) > 0 { :ceiling } else { :floor })
}

fn movement(from: Fraction, to: Fraction, style: Style) -> Text {
  "{if to.compare(from) > 0 { "rise" } else { "fall" }} from {style.percent(from)} "
    + "to {style.percent(to)} ({style.change(to.sub(from))})"
}

fn way_out(name: Str, share: Fraction, style: Style, rounding: Round) -> Text {
  "{name} only has to rise above 0%, since it frees trapped leads. "
    + "Any such rate gives {style.percent(share, rounding)}."
}

// An impossible rate is rounded outward, so that it doesn't look possible.
fn shortfall(name: Str, short: Shortfall, style: Style, rounding: Round) -> Text {
  reason = if short.needed is some(rate) {
    "{name} would need a rate of {style.percent(rate, :up)}."
  } else {
    "No rate of {name} would meet it."
  }

  "{reason}\nThe best that it can give is {style.percent(short.best_share, rounding)}, "
    + "at a rate of {style.percent(short.best_rate)}."
}

fn describe(funnel: Funnel, goal: Goal, score: Score, style: Style, rounding: Round) -> Text {
  cost = match score.unit_cost {
    some(:finite(cost)) => ", at a cost of {style.number(cost)} each"
    some(:endless) => ", at an endless cost"
    none => ""
  }

  "{style.percent(score.share, rounding)} of leads from {funnel.name(goal.start)} "
    + "end in {funnel.name(goal.outcome)}{cost}"
}

fn step_name(funnel: Funnel, step: Step) -> Text {
  "{funnel.name(step.from)} -> {funnel.name(step.to)}"
}

// The first column has names, and the rest have figures.
fn table(rows: [List<Text>]) -> Text {
  alignments =
    List<unicode.Align>.filled_by(rows[0].size, at => if at == 0 { :left } else { :right })
  unicode.format_table(rows, alignments)
}
