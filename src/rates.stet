// A step's rate, and the funnel that results from changing it.
import big { Integer }
import ./fraction { Fraction }
import ./funnel { Funnel, Move, Place, Step, count_among, exits_among }

part proofs/rates

pub spec fn is_rate_of(funnel: Funnel, step: Step, rate: Fraction) -> Bool {
  exits = funnel.exits(step.from)
  if exits == 0 {
    rate.top() == 0
  } else {
    rate.top() * exits == funnel.count(step.from, step.to) * rate.bottom()
  }
}

// How often a lead left the step's stage by any other move.
pub spec fn other_exits(funnel: Funnel, step: Step) -> Int {
  funnel.exits(step.from) - funnel.count(step.from, step.to)
}

// Returns the share of a stage's exits that take this step, which is 0 if it has no exits.
pub fn rate_of(funnel: Funnel, step: Step) -> Fraction {
  claim is_rate_of(funnel, step, result) and 0 <= result.top() <= result.bottom()

  exits = total_count(funnel, other => other.from == step.from)
  if exits.is_zero() { return fraction.zero() }
  Fraction(total_count(funnel, other => other == step), exits)
}

// The rate goes up by `points`, or else to 1.
pub fn raise(rate: Fraction, points: Fraction) -> Fraction {
  claim {
    top = rate.top() * points.bottom() + points.top() * rate.bottom()
    bottom = rate.bottom() * points.bottom()
    result.equals(min(top, bottom), bottom)
  }

  claim if rate.top() <= rate.bottom() and points.top() >= 0 { rate.at_most(result) }

  wanted = rate.add(points)
  if wanted.compare(fraction.one()) > 0 { fraction.one() } else { wanted }
}

// The rate goes down by `points`, or else to 0.
pub fn lower(rate: Fraction, points: Fraction) -> Fraction {
  claim {
    top = rate.top() * points.bottom() - points.top() * rate.bottom()
    result.equals(max(top, 0), rate.bottom() * points.bottom())
  }

  claim if rate.top() >= 0 and points.top() >= 0 { result.at_most(rate) }

  wanted = rate.sub(points)
  if wanted.compare(fraction.zero()) < 0 { fraction.zero() } else { wanted }
}

// The stage's other exits share what's left, in proportion to their counts. If it has none, what's
// left goes to a dead end that's added after the other places.
pub fn with_rate(funnel: Funnel, step: Step, rate: Fraction) -> Funnel {
  require rate.is_from_zero_to_one()
  require funnel.outcome_count <= step.from < funnel.places.size, step.to < funnel.places.size

  // The step gets the rate that was asked for.
  claim result.exits(step.from) > 0 and is_rate_of(result, step, rate)

  // The stage's other exits keep their proportions, since they're all multiplied by one number.
  claim every to in 0..funnel.places.size {
    if to != step.to {
      result.count(step.from, to) == funnel.count(step.from, to) * (rate.bottom() - rate.top())
    }
  }

  claim other_exits(result, step)
    == max(other_exits(funnel, step), 1) * (rate.bottom() - rate.top())

  // Other stages are left alone, and no move leaves the added dead end.
  claim every from in 0..=funnel.places.size {
    every to in 0..=funnel.places.size {
      if from != step.from { result.count(from, to) == funnel.count(from, to) }
    }
  }

  // So are the outcomes, names and costs. A free place is added only if there's no other exit.
  claim result.outcome_count == funnel.outcome_count and funnel.places.is_prefix_of(result.places)
  claim if other_exits(funnel, step) > 0 {
    result.places.size == funnel.places.size
  } else {
    result.places.size == funnel.places.size + 1
      and result.places[funnel.places.size].cost.top() == 0
      and result.count(step.from, funnel.places.size) == rate.bottom() - rate.top()
  }

  var places = copy funnel.places, moves = all_but(funnel.moves, step)
  var others = total_count(funnel, other => other.from == step.from and other != step)
  prove others.value() == other_exits(funnel, step) and funnel.count(step.from, places.size) == 0
  if others.is_zero() {
    others = Integer.from_int(1)
    add_move(edit moves, Step { from: step.from, to: places.size }, others)
    places.push(Place { name: "(stuck)", cost: fraction.zero() })
  }

  scale_exits(edit moves, step.from, rate.denominator.sub(rate.numerator))
  add_move(edit moves, step, others.mul(rate.numerator))
  prove exits_among(moves, step.from) == others.value() * rate.bottom()
  prove count_among(moves, step.from, step.to) == others.value() * rate.top()
  Funnel { places, outcome_count: funnel.outcome_count, moves }
}

fn all_but(moves: [Move], step: Step) -> List<Move> {
  claim exits_among(result, step.from)
    == exits_among(moves, step.from) - count_among(moves, step.from, step.to)
  claim every from: Int {
    every to: Int {
      count_among(result, from, to)
        == if from == step.from and to == step.to { 0 } else { count_among(moves, from, to) }
    }
  }

  moves.filter(move => move.step != step)
}

fn add_move(edit moves: List<Move>, step: Step, count: Integer) {
  claim exits_among(moves, step.from) == exits_among(old moves, step.from) + count.value()
  claim every from: Int {
    every to: Int {
      count_among(moves, from, to)
        == count_among(old moves, from, to)
          + if from == step.from and to == step.to { count.value() } else { 0 }
    }
  }

  moves.push(Move { step, count })
}

fn scale_exits(edit moves: List<Move>, stage: Size, factor: Integer) {
  require not factor.negative
  claim exits_among(moves, stage) == exits_among(old moves, stage) * factor.value()
  claim every from: Int {
    every to: Int {
      count_among(moves, from, to)
        == count_among(old moves, from, to) * if from == stage { factor.value() } else { 1 }
    }
  }

  for edit move in moves {
    if move.step.from == stage { move.count = move.count.mul(factor) }
  }

  prove every from: Int {
    every to: Int {
      count_among(moves, from, to)
        == count_among(old moves, from, to) * if from == stage { factor.value() } else { 1 }
    }
  } by {
    sums_scale(moves, old moves, stage, factor.value(), from, to)
  }

  proof sums_scale(moves, old moves, stage, factor.value(), 0, 0)
}

fn total_count(funnel: Funnel, is_counted: fn(Step) -> Bool) -> Integer {
  claim result.value()
    == funnel.moves.sum(move => if is_counted(move.step) { move.count.value() } else { 0 })

  var total = Integer.from_int(0)
  for move in funnel.moves {
    if is_counted(move.step) { total = total.add(move.count) }
  }

  total
}
