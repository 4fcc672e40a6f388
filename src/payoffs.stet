// What moving any one step's rate does to the profit of all the leads. As in ./fixes, each figure
// comes from solving the changed funnel afresh.
import ./forecast { Money }
import ./fraction { Fraction }
import ./funnel { Funnel, Step }
import ./rates { lower, raise }
import ./trials { can_be_compared, is_best_first }

// `moved` is the money of all the leads, at the new rate. `profit` is `moved.profit()`, kept
// because it's known not to be an endless loss, and so that sorting doesn't work it out at each
// comparison.
pub data Payoff { step: Step, rate: Fraction, new_rate: Fraction, moved: Money, profit: Fraction }

// `today` is the profit with no rate moved.
pub data Ranking { today: Fraction, payoffs: List<Payoff> }

// Moves each step's rate in turn by `points`, the way that pays. The best comes first, and ties
// stay in the funnel's order. Returns none if today's cost is endless.
pub fn ranked(funnel: Funnel, points: Fraction) -> Ranking? {
  claim (result is none) == (forecast.total(funnel).money.cost is :endless)
  claim if result is some(ranking) {
    forecast.total(funnel).money.profit() is :finite(today) and ranking.today == today
  }

  // No payoff has less profit than today.
  claim if result is some(ranking) {
    every payoff in ranking.payoffs { ranking.today.at_most(payoff.profit) }
  }

  claim if result is some(ranking) and can_be_compared(ranking.payoffs, payoff => payoff.profit) {
    is_best_first(ranking.payoffs, payoff => payoff.profit)
  }

  // There's a payoff for every move and no other, with that move's own figures.
  claim if result is some(ranking) {
    ranking.payoffs.size == funnel.moves.size
      and (every move in funnel.moves {
        any payoff in ranking.payoffs { payoff.step == move.step }
      })
      and (every payoff in ranking.payoffs {
        any move in funnel.moves { payoff.step == move.step }
      })
  }

  claim if result is some(ranking) {
    every payoff in ranking.payoffs {
      payoff == try_moving(funnel, payoff.step, points, ranking.today)
    }
  }

  :finite(today) = forecast.total(funnel).money.profit() else return none
  payoffs = trials.best_first(
    funnel,
    step => try_moving(funnel, step, points, today),
    payoff => payoff.profit,
  )
  Ranking { today, payoffs }
}

fn try_moving(funnel: Funnel, step: Step, points: Fraction, today: Fraction) -> Payoff {
  require points.is_from_zero_to_one()
  claim result.step == step and rates.is_rate_of(funnel, step, result.rate)
  claim today.at_most(result.profit)
  claim (result.new_rate, result.moved) == way_that_pays(funnel, step, result.rate, points)
  claim result.moved.profit() is :finite(profit) and result.profit == profit

  rate = rates.rate_of(funnel, step)
  (new_rate, moved) = way_that_pays(funnel, step, rate, points)

  // Between 0 and 1, the profit only rises or only falls with the rate. It may jump at 0 or 1, if
  // that closes a trap. But if that trap costs nothing, the profit is level at every other rate,
  // and if it charges, the profit falls toward it. Both ends close one only if today's rate does.
  :finite(profit) = moved.profit() else panic("one of the two rates has a finite cost")
  if profit.compare(today) < 0 { panic("one of the two rates pays as well as today's") }

  Payoff { step, rate, new_rate, moved, profit }
}

// Returns the new rate, and the money at that rate.
fn way_that_pays(
  funnel: Funnel,
  step: Step,
  rate: Fraction,
  points: Fraction,
) -> (Fraction, Money) {
  claim result.1 == money_at(funnel, step, result.0)

  // The rate goes up, unless lowering it pays more.
  claim {
    up = raise(rate, points)
    down = lower(rate, points)
    is_cut = money_at(funnel, step, down).profit().beats(money_at(funnel, step, up).profit())
    result.0 == if is_cut { down } else { up }
  }

  raised = money_at(funnel, step, raise(rate, points))
  lowered = money_at(funnel, step, lower(rate, points))
  if lowered.profit().beats(raised.profit()) { return (lower(rate, points), lowered) }
  (raise(rate, points), raised)
}

fn money_at(funnel: Funnel, step: Step, rate: Fraction) -> Money {
  claim result == forecast.total(rates.with_rate(funnel, step, rate)).money

  forecast.total(rates.with_rate(funnel, step, rate)).money
}
