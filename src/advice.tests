// These tests read the advice for generated funnels, and try it on the exact model.
import ./helpers { Places, Points, percent_of }
import ./model { Drawing, Model, Pick, Tour }

// Returns the percentage that's printed right after the first `phrase`.
fn percent_after(phrase: Str, text: Str) -> Fraction {
  (_, some(rest)) = text.cut_text(phrase) else panic("it says {phrase}")
  percent_of("{rest.cut('%').0}%").share
}

// Checks what `target` prints against the model, as a user who followed the advice would.
fn expect_sound_advice(drawing: Drawing, goal: Goal, step: Step, aim: Percent, places: Places) {
  text = verdict(drawing.funnel(), goal, step, aim, :rounded(places))
  plain = drawing.model()
  rate = plain.rates[step.from][step.to]
  is_met = plain.tour(goal.start).share(goal.outcome).compare(aim.share) >= 0
  expect text.contains("is already met") == is_met
  if is_met {
    expect text.contains("today's rate of about")
      or percent_after("stay at ", text).compare(rate) == 0
    return
  }

  tiny = fraction.ratio(1, Int.max_value())
  above_zero: List<Fraction> = [
    tiny,
    fraction.ratio(1, 3),
    fraction.one().sub(tiny),
    fraction.one(),
  ]
  if text.contains("is not reachable") {
    for tried in above_zero + [fraction.zero()] {
      expect plain.share_at(goal, step, tried).compare(aim.share) < 0
    }
  } else if text.contains("only has to rise above 0%") {
    expect rate.is_zero()
    for tried in above_zero {
      expect plain.share_at(goal, step, tried).compare(aim.share) >= 0
    }
  } else {
    told = percent_after("% to ", text)
    expect plain.share_at(goal, step, told).compare(aim.share) >= 0
    is_rise = told.compare(rate) > 0
    expect text.contains(if is_rise { "has to rise" } else { "has to fall" })

    // Changing today's rate by the printed number of points is enough too.
    points = percent_after(if is_rise { "(+" } else { "(-" }, text.replace(" pt", "%"))
    changed = if is_rise { rate.add(points) } else { rate.sub(points) }
    if changed.is_from_zero_to_one() {
      expect plain.share_at(goal, step, changed).compare(aim.share) >= 0
    }

    // It asks for no more than it has to: one less in the last digit isn't enough.
    digit = fraction.ratio(1, 100 * 10.pow(places))
    nearer = if is_rise { told.sub(digit) } else { told.add(digit) }
    expect plain.share_at(goal, step, nearer).compare(aim.share) < 0

    // The rate that's given as today's is right to its last digit, and the change leads from it
    // to the required one.
    from = percent_after(if is_rise { "rise from " } else { "fall from " }, text)
    expect from.sub(digit).compare(rate) < 0 and from.add(digit).compare(rate) > 0
    expect (if is_rise { from.add(points) } else { from.sub(points) }).compare(told) == 0
  }
}

// Few drawn targets would be in a step's range, so each of these is next to what some rate gives.
test "the printed advice meets a target for any outcome" (
  drawing: Drawing,
  start: Pick,
  wanted: Pick,
  from: Pick,
  points: Points,
  places: Places,
  rounding: Round,
) {
  goal = Goal { start: drawing.stage(start), outcome: drawing.outcome(wanted) }
  for to in 0..drawing.size() {
    step = Step { from: drawing.stage(from), to }
    near = drawing.model().share_at(goal, step, fraction.ratio(points, 100))
    aim = percent_of(Style.rounded(4).percent(near, rounding))
    expect_sound_advice(drawing, goal, step, aim, places)
  }
}

// Returns the exact figure, such as -3/2, that's printed right after the first `phrase`.
fn fraction_after(phrase: Str, text: Str) -> Fraction {
  (_, some(rest)) = text.cut_text(phrase) else panic("it says {phrase}")
  word = rest.words().first() else panic("a figure follows {phrase}")
  (top, bottom) = word.trim_chars(ascii_set(".,-")).cut('/')
  size = fraction.parse_decimal(top)
      ?.over(fraction.parse_decimal(bottom else "1") else panic("it's whole"))
    else panic("{word} is a fraction")
  if word.starts_with("-") { fraction.zero().sub(size) } else { size }
}

fn Drawing.sentence(self, goal: Goal, tour: Tour) -> Text {
  cost = match tour.cost_per(goal.outcome) {
    some(:finite(price)) => ", at a cost of {price.exact_text()} each"
    some(:endless) => ", at an endless cost"
    none => ""
  }

  "{tour.share(goal.outcome).exact_text()} of leads from {@name(goal.start)} "
    + "end in {@name(goal.outcome)}{cost}."
}

// The model can't run at an impossible rate. But the share is one linear function of the rate over
// another, so four rates have the same cross-ratio as their shares.
fn Model.extends_to(self, goal: Goal, step: Step, rate: Fraction, share: Fraction) -> Bool {
  rates = [1, 2, 3].map(quarters => fraction.ratio(quarters, 4))
  shares = rates.map(known => @share_at(goal, step, known))
  toward = share.sub(shares[0]).mul(shares[2].sub(shares[1])).mul(rates[2].sub(rate))
  beyond = shares[2].sub(share).mul(shares[1].sub(shares[0])).mul(rate.sub(rates[0]))
  shares[0].compare(shares[2]) != 0 and toward.compare(beyond) == 0
}

fn expect_true_figures(drawing: Drawing, goal: Goal, step: Step, aim: Percent) {
  text = verdict(drawing.funnel(), goal, step, aim, :exact)
  plain = drawing.model()
  today = plain.tour(goal.start)
  expect text.starts_with("Today, {drawing.sentence(goal, today)}\n")

  if text.contains(" has to rise from ") or text.contains(" has to fall from ") {
    (_, some(advice)) = text.cut_text(" has to ") else panic("it says so")
    then = plain.with_rate(step.from, step.to, fraction_after(" to ", advice)).tour(goal.start)
    expect then.share(goal.outcome).compare(aim.share) == 0
    expect text.ends_with("Then {drawing.sentence(goal, then)}")
  }

  never_taken = plain.share_at(goal, step, fraction.zero())
  always_taken = plain.share_at(goal, step, fraction.one())
  best = if always_taken.compare(never_taken) > 0 { always_taken } else { never_taken }
  if text.contains("Any such rate gives ") {
    expect fraction_after("Any such rate gives ", text).compare(always_taken) == 0
  }

  if not text.contains("is not reachable") { return }
  is_best_today = best.compare(today.share(goal.outcome)) == 0
  expect text.contains("does better than today's") == is_best_today
  if is_best_today { return }

  best_rate = fraction_after("at a rate of ", text)
  expect fraction_after("it can give is ", text).compare(best) == 0
  expect plain.share_at(goal, step, best_rate).compare(best) == 0
  if text.contains("would need a rate of ") {
    needed = fraction_after("would need a rate of ", text)
    expect plain.extends_to(goal, step, needed, aim.share)
    expect needed.compare(best_rate) == if best_rate.is_zero() { -1 } else { 1 }
  }
}

test "the figures around a target's advice are the model's" (
  drawing: Drawing,
  start: Pick,
  wanted: Pick,
  from: Pick,
  points: Points,
) {
  goal = Goal { start: drawing.stage(start), outcome: drawing.outcome(wanted) }
  for to in 0..drawing.size() {
    step = Step { from: drawing.stage(from), to }
    expect_true_figures(drawing, goal, step, percent_of("{points}%"))
  }
}

// The printed share is on the true one's side of the target, and is the nearest figure that is.
fn expect_same_side(printed: Fraction, share: Fraction, aim: Percent, places: Places) {
  is_met = share.compare(aim.share) >= 0
  expect (printed.compare(aim.share) >= 0) == is_met

  digit = fraction.ratio(1, 100 * 10.pow(places))
  expect printed.sub(digit).compare(share) < 0 and printed.add(digit).compare(share) > 0

  nearest = Style.rounded(places).as_printed(share, :half_up)
  if (nearest.compare(aim.share) >= 0) == is_met { expect printed.compare(nearest) == 0 }
}

fn expect_shares_agree(drawing: Drawing, goal: Goal, step: Step, aim: Percent, places: Places) {
  text = verdict(drawing.funnel(), goal, step, aim, :rounded(places))
  today = drawing.model().tour(goal.start).share(goal.outcome)
  expect_same_side(percent_after("Today, ", text), today, aim, places)

  // A user who brings the step to the printed rate gets the share and the cost after "Then".
  if text.contains("Then ") {
    told = percent_after("% to ", text)
    then = drawing.model().with_rate(step.from, step.to, told).tour(goal.start)
    expect percent_after("Then ", text).compare(aim.share) >= 0
    expect_same_side(percent_after("Then ", text), then.share(goal.outcome), aim, places)
    expect text.ends_with(match then.cost_per(goal.outcome) {
      some(:finite(price)) => ", at a cost of {Style.rounded(places).number(price)} each."
      else => ", at an endless cost."
    })
  }

  if text.contains("Any such rate gives ") {
    freed = drawing.model().share_at(goal, step, fraction.one())
    expect_same_side(percent_after("Any such rate gives ", text), freed, aim, places)
  }

  if text.contains("it can give is ") {
    best = percent_after("it can give is ", text)
    expect best.compare(percent_after("Today, ", text)) >= 0 and best.compare(aim.share) < 0

    at_best = drawing.model().share_at(goal, step, percent_after("at a rate of ", text))
    expect_same_side(best, at_best, aim, places)
  }
}

// Rounding only crosses a target that's close, so each of these is next to a share that's printed.
test "a printed share meets the target exactly if the true one does" (
  drawing: Drawing,
  start: Pick,
  wanted: Pick,
  from: Pick,
  to: Pick,
  points: Points,
  places: Places,
  aim_places: Places,
) {
  goal = Goal { start: drawing.stage(start), outcome: drawing.outcome(wanted) }
  step = Step { from: drawing.stage(from), to: drawing.place(to) }
  plain = drawing.model()
  for rate in [plain.rates[step.from][step.to], fraction.ratio(points, 100), fraction.one()] {
    near = plain.share_at(goal, step, rate)
    for rounding in [Round.floor, Round.ceiling] {
      aim = percent_of(Style.rounded(aim_places).percent(near, rounding))
      expect_shares_agree(drawing, goal, step, aim, places)
    }
  }
}

// These targets are often far out of reach, where they don't decide how the best share is rounded.
test "the best share is rounded like today's, and is never printed below it" (
  drawing: Drawing,
  start: Pick,
  wanted: Pick,
  from: Pick,
  points: Points,
  places: Places,
) {
  goal = Goal { start: drawing.stage(start), outcome: drawing.outcome(wanted) }
  for to in 0..drawing.size() {
    step = Step { from: drawing.stage(from), to }
    for aim in ["{points}%", "100%"] {
      expect_shares_agree(drawing, goal, step, percent_of(aim), places)
    }
  }
}
