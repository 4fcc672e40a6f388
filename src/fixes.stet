// The value of fixing any one step. Each figure comes from solving the changed funnel afresh, so
// it's exact even where the change opens or closes a trap.
import cores
import ./fraction { Fraction }
import ./funnel { Funnel, Step }
import ./outlook { Amount, Outlook }
import ./rates

// What the user wants more of: leads from the stage `start` that end in `outcome`.
pub data Goal { start: Size, outcome: Size }

// How a funnel does at the goal. `unit_cost` is for each lead that reaches the outcome.
pub data Score { share: Fraction, unit_cost: Amount? }

pub fn score(funnel: Funnel, goal: Goal) -> Score {
  found = Outlook.from_stage(funnel, goal.start)
  Score { share: found.shares.get(goal.outcome), unit_cost: found.cost_per(funnel, goal.outcome) }
}

pub fn score_at(funnel: Funnel, goal: Goal, step: Step, rate: Fraction) -> Score {
  score(rates.with_rate(funnel, step, rate), goal)
}

pub data Fix {
  step: Step,
  rate: Fraction,
  raised_rate: Fraction,
  raised: Score,
  share_if_never: Fraction,
  share_if_always: Fraction,
}

// Raises each step's rate in turn by `rise`, as far as 1. The best comes first, and ties stay in
// the funnel's order.
pub fn ranked(funnel: Funnel, goal: Goal, rise: Fraction) -> List<Fix> {
  var fixes = cores.map(funnel.moves, move => try_raising(funnel, goal, move.step, rise))
  fixes.sort_with((a, b) => a.raised.share.compare(b.raised.share) > 0)
  fixes
}

fn try_raising(funnel: Funnel, goal: Goal, step: Step, rise: Fraction) -> Fix {
  rate = rates.rate_of(funnel, step)
  wanted = rate.add(rise)
  raised_rate = if wanted.compare(fraction.one()) > 0 { fraction.one() } else { wanted }
  Fix {
    step,
    rate,
    raised_rate,
    raised: score_at(funnel, goal, step, raised_rate),
    share_if_never: score_at(funnel, goal, step, fraction.zero()).share,
    share_if_always: score_at(funnel, goal, step, fraction.one()).share,
  }
}
