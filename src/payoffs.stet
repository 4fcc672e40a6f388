// What moving any one step's rate does to the profit of all the leads. As in ./fixes, each figure
// comes from solving the changed funnel afresh.
import cores
import ./fixes { lower, raise }
import ./forecast { Forecast }
import ./fraction { Fraction }
import ./funnel { Funnel, Step }
import ./rates

// `moved` is the forecast at the new rate, and `profit` is its profit.
pub data Payoff {
  step: Step,
  rate: Fraction,
  new_rate: Fraction,
  moved: Forecast,
  profit: Fraction,
}

// `today` is the profit with no rate moved.
pub data Ranking { today: Fraction, payoffs: List<Payoff> }

// Moves each step's rate in turn by `points`, the way that pays. The best comes first, and ties
// stay in the funnel's order. Returns none if today's cost is endless.
pub fn ranked(funnel: Funnel, points: Fraction) -> Ranking? {
  :finite(today) = forecast.total(funnel).profit() else return none
  var payoffs = cores.map(funnel.moves, move => try_moving(funnel, move.step, points, today))
  payoffs.sort_with((a, b) => a.profit.compare(b.profit) > 0)
  Ranking { today, payoffs }
}

fn try_moving(funnel: Funnel, step: Step, points: Fraction, today: Fraction) -> Payoff {
  require points.is_from_zero_to_one()

  rate = rates.rate_of(funnel, step)
  raised = total_at(funnel, step, raise(rate, points))
  lowered = total_at(funnel, step, lower(rate, points))
  (new_rate, moved) = if lowered.profit().beats(raised.profit()) {
    (lower(rate, points), lowered)
  } else {
    (raise(rate, points), raised)
  }

  // Between 0 and 1, the profit only rises or only falls with the rate. It may jump at 0 or 1, if
  // that closes a trap. But if that trap costs nothing, the profit is level at every other rate,
  // and if it charges, the profit falls toward it. Both ends close one only if today's rate does.
  :finite(profit) = moved.profit() else panic("one of the two rates has a finite cost")
  if profit.compare(today) < 0 { panic("one of the two rates pays as well as today's") }

  Payoff { step, rate, new_rate, moved, profit }
}

fn total_at(funnel: Funnel, step: Step, rate: Fraction) -> Forecast {
  forecast.total(rates.with_rate(funnel, step, rate))
}
