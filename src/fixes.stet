// The value of fixing any one step. Each figure comes from solving the changed funnel afresh, so
// it's exact even where the change opens or closes a trap.
import ./fraction { Fraction }
import ./funnel { Funnel, Step }
import ./proofs/journeys
import ./proofs/shape { Point }
import ./rates { lower, raise }
import ./scores { Goal, Score, score, score_at }
import ./trials { can_be_compared, is_best_first }

pub data Fix {
  step: Step,
  rate: Fraction,
  new_rate: Fraction,
  moved: Score,
  share_if_never: Fraction,
  share_if_always: Fraction,
}

// Moves each step's rate in turn by `points`, the way that helps. The best comes first, and ties
// stay in the funnel's order.
pub fn ranked(funnel: Funnel, goal: Goal, points: Fraction) -> List<Fix> {
  claim if can_be_compared(result, fix => fix.moved.share) {
    is_best_first(result, fix => fix.moved.share)
  }

  // No fix leaves the share lower than it is today.
  claim every fix in result { score(funnel, goal).share.at_most(fix.moved.share) }

  // There's a fix for every move and no other, with that move's own figures.
  claim result.size == funnel.moves.size
  claim every move in funnel.moves {
    any fix in result { fix.step == move.step }
  }

  claim every fix in result {
    any move in funnel.moves { fix.step == move.step }
  }

  claim every fix in result {
    fix == try_moving(funnel, goal, fix.step, points, score(funnel, goal))
  }

  today = score(funnel, goal)
  trials.best_first(
    funnel,
    step => try_moving(funnel, goal, step, points, today),
    fix => fix.moved.share,
  )
}

// `today` is the goal's score with no rate moved.
fn try_moving(funnel: Funnel, goal: Goal, step: Step, points: Fraction, today: Score) -> Fix {
  require points.is_from_zero_to_one()
  claim result.step == step and rates.is_rate_of(funnel, step, result.rate)
  claim if today.is_for(funnel, goal) { today.share.at_most(result.moved.share) }

  // The rate goes up, unless that would lower the share.
  claim {
    higher = raise(result.rate, points)
    is_harmless = today.share.at_most(score_at(funnel, goal, step, higher).share)
    result.new_rate == if is_harmless { higher } else { lower(result.rate, points) }
  }

  claim result.moved == score_at(funnel, goal, step, result.new_rate)
  claim result.share_if_never == score_at(funnel, goal, step, fraction.zero()).share
  claim result.share_if_always == score_at(funnel, goal, step, fraction.one()).share

  rate = rates.rate_of(funnel, step)
  var new_rate = raise(rate, points)
  var moved = score_at(funnel, goal, step, new_rate)
  if moved.share.compare(today.share) < 0 {
    spec higher = Point { rate: new_rate, share: moved.share }
    new_rate = lower(rate, points)
    moved = score_at(funnel, goal, step, new_rate)

    // Today's rate can't beat both a higher one and a lower one.
    prove if today.is_for(funnel, goal) { today.share.at_most(moved.share) } by {
      question = goal.question(funnel, step)
      now = Point { rate, share: today.share }
      journeys.today_is_allowed(question, rate, today.basis, today.share)
      shape.has_no_peak(question, Point { rate: new_rate, share: moved.share }, now, higher)
    }
  }

  Fix {
    step,
    rate,
    new_rate,
    moved,
    share_if_never: score_at(funnel, goal, step, fraction.zero()).share,
    share_if_always: score_at(funnel, goal, step, fraction.one()).share,
  }
}
