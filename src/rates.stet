// A step's rate, and the funnel that results from changing it.
import big { Integer }
import ./fraction { Fraction }
import ./funnel { Funnel, Move, Place, Step }

// Returns the share of a stage's exits that take this step, which is 0 if it has no exits.
pub fn rate_of(funnel: Funnel, step: Step) -> Fraction {
  exits = total_count(funnel, other => other.from == step.from)
  if exits.is_zero() { return fraction.zero() }
  Fraction(total_count(funnel, other => other == step), exits)
}

// The stage's other exits share what's left, in proportion to their counts. If it has none, what's
// left goes to a dead end that's added after the other places.
pub fn with_rate(funnel: Funnel, step: Step, rate: Fraction) -> Funnel {
  require rate.is_from_zero_to_one()

  var places = copy funnel.places, moves = funnel.moves.filter(move => move.step != step)
  var others = total_count(funnel, other => other.from == step.from and other != step)
  if others.is_zero() {
    others = Integer.from_int(1)
    moves.push(Move { step: Step { from: step.from, to: places.size }, count: others })
    places.push(Place { name: "(stuck)", cost: fraction.zero() })
  }

  rest = rate.denominator.sub(rate.numerator)
  for edit move in moves {
    if move.step.from == step.from { move.count = move.count.mul(rest) }
  }

  moves.push(Move { step, count: others.mul(rate.numerator) })
  Funnel { places, outcome_count: funnel.outcome_count, moves }
}

fn total_count(funnel: Funnel, is_counted: fn(Step) -> Bool) -> Integer {
  var total = Integer.from_int(0)
  for move in funnel.moves {
    if is_counted(move.step) { total = total.add(move.count) }
  }

  total
}
