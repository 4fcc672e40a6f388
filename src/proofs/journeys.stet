// Restates a checked journey, in today's funnel or in a changed one, as a flow.
import big { Integer }
import ../flow { moving_in, moving_out }
import ../fraction { Fraction }
import ../funnel { Funnel, Move, Step, count_among, exits_among }
import ../outlook { Outlook }
import ../rates { is_rate_of, other_exits }
import ./flows { Flow, Question }

spec fn scale_at(scales: [Integer], place: Int) -> Int {
  if 0 <= place < scales.size { scales[place].value() } else { 0 }
}

spec fn are_within(moves: [Move], size: Int) -> Bool {
  every move in moves { move.step.from < size and move.step.to < size }
}

proof fn inflow_by_place(moves: [Move], scales: [Integer], size: Int, to: Int) {
  require are_within(moves, size)
  claim moving_in(moves, scales, to)
    == range_list(0, size).sum(from => scale_at(scales, from) * count_among(moves, from, to))

  if moves.last() is some(last) {
    before = moves[..moves.size - 1]
    inflow_by_place(before, scales, size, to)

    sum_differs_at(
      range_list(0, size),
      last.step.from,
      from => scale_at(scales, from) * count_among(moves, from, to),
      from => scale_at(scales, from) * count_among(before, from, to),
    )
  }
}

proof fn exits_by_place(moves: [Move], size: Int, from: Int) {
  require are_within(moves, size)
  claim exits_among(moves, from) == range_list(0, size).sum(to => count_among(moves, from, to))

  if moves.last() is some(last) {
    before = moves[..moves.size - 1]
    exits_by_place(before, size, from)

    sum_differs_at(
      range_list(0, size),
      last.step.to,
      to => count_among(moves, from, to),
      to => count_among(before, from, to),
    )
  }
}

proof fn outflow_by_exits(moves: [Move], scales: [Integer], from: Int) {
  claim moving_out(moves, scales, from) == scale_at(scales, from) * exits_among(moves, from)
}

proof fn count_needs_a_move(moves: [Move], from: Int, to: Int) {
  claim count_among(moves, from, to) == 0 or any move in moves {
    move.step.from == from and move.step.to == to and move.count.value() != 0
  }
}

// `changed` is the question's funnel, with the step's count set to `count`, and the stage's other
// exits multiplied by `factor`.
spec fn is_version(question: Question, changed: Funnel, count: Int, factor: Int) -> Bool {
  stage = question.step.from
  question.is_valid()
    and changed.outcome_count == question.funnel.outcome_count
    and question.funnel.places.size <= changed.places.size <= question.size()
    and count >= 0
    and factor >= 0
    and changed.exits(stage) == count + factor * question.others()
    and every from in 0..question.size() {
      every to in 0..question.size() {
        changed.count(from, to)
          == if from != stage {
            question.weight(from, to)
          } else if to == question.step.to {
            count
          } else {
            factor * question.weight(from, to)
          }
      }
    }
}

spec fn as_flow(question: Question, found: Outlook, count: Int, factor: Int) -> Flow {
  journey = found.journey
  stage = question.step.from
  Flow {
    leads: journey.leads.value(),
    won: scale_at(journey.arrivals, question.outcome),
    taken: scale_at(journey.scales, stage) * count,
    passed: scale_at(journey.scales, stage) * factor * question.others(),
    scales: range_list(0, question.size())
      .map(place => scale_at(journey.scales, place) * if place == stage { factor } else { 1 }),
    lost: range_list(0, journey.ends.size)
      .map(place => journey.ends[place] and place != question.outcome),
  }
}

proof fn totals_agree(
  question: Question,
  changed: Funnel,
  count: Int,
  factor: Int,
  found: Outlook,
  place: Int,
) {
  require is_version(question, changed, count, factor), 0 <= place < question.size()

  spec flow = as_flow(question, found, count, factor)
  spec scales = found.journey.scales
  claim flow.leaving(question, place) == moving_out(changed.moves, scales, place)
  claim flow.arriving(question, place)
    == moving_in(changed.moves, scales, place)
      + if place == question.start { flow.leads } else { 0 }

  places = range_list(0, question.size())
  prove question.weight(question.step.from, question.step.to) == 0

  prove every from in 0..question.size() {
    every to in 0..question.size() {
      flow.moved(question, from, to) == scale_at(scales, from) * changed.count(from, to)
    }
  }

  inflow_by_place(changed.moves, scales, question.size(), place)
  sum_same(
    places,
    from => flow.moved(question, from, place),
    from => scale_at(scales, from) * count_among(changed.moves, from, place),
  )
  exits_by_place(changed.moves, question.size(), place)
  outflow_by_exits(changed.moves, scales, place)
  sum_scaled(
    places,
    scale_at(scales, place),
    to => count_among(changed.moves, place, to),
    to => flow.moved(question, place, to),
  )
}

proof fn flow_is_balanced(
  question: Question,
  changed: Funnel,
  count: Int,
  factor: Int,
  found: Outlook,
) {
  require is_version(question, changed, count, factor),
    found.journey.solves(changed, question.start)

  spec flow = as_flow(question, found, count, factor)
  claim flow.is_balanced(question)

  totals_agree(question, changed, count, factor, found, question.outcome)
  prove every place in 0..question.size() {
    flow.is_lost(place)
      or place == question.outcome
      or flow.leaving(question, place) == flow.arriving(question, place)
  } by {
    totals_agree(question, changed, count, factor, found, place)
  }
}

proof fn flow_is_sealed(
  question: Question,
  changed: Funnel,
  count: Int,
  factor: Int,
  found: Outlook,
  rate: Fraction,
) {
  require is_version(question, changed, count, factor),
    outlook.are_ends(changed, found.journey.ends)
  require is_rate_of(changed, question.step, rate), 0 <= rate.top() <= rate.bottom()
  require count + factor > 0
    or (other_exits(question.funnel, question.step) <= 0 and changed.places.size < question.size())

  spec flow = as_flow(question, found, count, factor)
  claim flow.is_sealed(question, rate)

  stage = question.step.from
  prove changed.count(stage, question.step.to) == count
  prove rate.top() == 0 or count > 0
  prove if rate.top() < rate.bottom() and count > 0 { factor > 0 }
  prove every from in 0..question.size() {
    every to in 0..question.size() {
      if changed.count(from, to) > 0 and flow.is_lost(from) { flow.is_lost(to) }
    }
  }
}

proof fn flow_divides(
  question: Question,
  changed: Funnel,
  count: Int,
  factor: Int,
  found: Outlook,
  rate: Fraction,
) {
  require is_version(question, changed, count, factor),
    found.journey.solves(changed, question.start)
  require is_rate_of(changed, question.step, rate), 0 <= rate.top() <= rate.bottom()

  spec flow = as_flow(question, found, count, factor)
  claim flow.divides_at(question, rate)
  claim flow.passed == flow.scale(question.step.from) * question.others()

  stage = question.step.from
  scale = scale_at(found.journey.scales, stage)
  rest = factor * question.others()
  outflow_by_exits(changed.moves, found.journey.scales, stage)
  prove scale * (count + rest) >= 0 and if flow.is_lost(stage) { scale * (count + rest) == 0 }
  prove count + rest == 0 or scale >= 0
  prove count * (rate.bottom() - rate.top()) == rest * rate.top()
}

spec fn has_share(found: Outlook, outcome: Int, share: Fraction) -> Bool {
  share.equals(scale_at(found.journey.arrivals, outcome), found.journey.leads.value())
}

proof fn version_allows(
  question: Question,
  changed: Funnel,
  count: Int,
  factor: Int,
  found: Outlook,
  rate: Fraction,
  share: Fraction,
) {
  require is_version(question, changed, count, factor), found.describes(changed, question.start)
  require is_rate_of(changed, question.step, rate), 0 <= rate.top() <= rate.bottom()
  require count + factor > 0
    or (other_exits(question.funnel, question.step) <= 0 and changed.places.size < question.size())
  require has_share(found, question.outcome, share)
  claim question.allows(rate, share)

  flow_is_balanced(question, changed, count, factor, found)
  flow_is_sealed(question, changed, count, factor, found, rate)
  flow_divides(question, changed, count, factor, found, rate)
}

proof fn count_within_other_exits(moves: [Move], step: Step, to: Int) {
  claim exits_among(moves, step.from) - count_among(moves, step.from, step.to)
    >= if to == step.to { 0 } else { count_among(moves, step.from, to) }
}

// Today's share is allowed at today's rate.
pub proof fn today_is_allowed(question: Question, rate: Fraction, found: Outlook, share: Fraction) {
  require question.is_valid(), found.describes(question.funnel, question.start)
  require is_rate_of(question.funnel, question.step, rate), 0 <= rate.top() <= rate.bottom()
  require has_share(found, question.outcome, share)
  claim question.allows(rate, share)

  funnel = question.funnel
  step = question.step
  factor = if other_exits(funnel, step) > 0 { 1 } else { 0 }

  version_allows(question, funnel, funnel.count(step.from, step.to), factor, found, rate, share)
}

// So is the share of the funnel that `with_rate` makes, at its rate.
pub proof fn change_is_allowed(
  question: Question,
  rate: Fraction,
  changed: Funnel,
  found: Outlook,
  share: Fraction,
) {
  require question.is_valid(),
    found.describes(changed, question.start),
    0 <= rate.top() <= rate.bottom()
  require rates.with_rate(question.funnel, question.step, rate) returns _
  require changed == rates.with_rate(question.funnel, question.step, rate)
  require has_share(found, question.outcome, share)
  claim question.allows(rate, share)

  funnel = question.funnel
  step = question.step
  factor = rate.bottom() - rate.top()
  count_needs_a_move(changed.moves, step.from, funnel.places.size)
  prove every to in 0..question.size() {
    to == step.to or changed.count(step.from, to) == factor * question.weight(step.from, to)
  } by {
    count_within_other_exits(funnel.moves, step, to)
  }

  version_allows(question, changed, changed.count(step.from, step.to), factor, found, rate, share)
}
