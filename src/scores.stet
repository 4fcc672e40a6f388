// How a funnel does at the user's goal, today or with one step at another rate.
import ./fraction { Fraction }
import ./funnel { Funnel, Step }
import ./outlook { Amount, Outlook }
import ./proofs/flows { Question }
import ./proofs/journeys
import ./proofs/shape { Point }
import ./rates

// What the user wants more of: leads from the stage `start` that end in `outcome`.
pub data Goal { start: Size, outcome: Size }

pub spec fn Goal.question(self, funnel: Funnel, step: Step) -> Question {
  Question { funnel, step, start: @start, outcome: @outcome }
}

// How a funnel does at the goal. `unit_cost` is for each lead that reaches the outcome.
pub data Score { share: Fraction, unit_cost: Amount?, basis: ProofOnly<Outlook> }

// The share is that of the goal's own start and outcome, in this funnel.
pub spec fn Score.is_for(self, funnel: Funnel, goal: Goal) -> Bool {
  goal.outcome < funnel.outcome_count
    and @basis.describes(funnel, goal.start)
    and @share.top() == @basis.journey.arrivals[goal.outcome].value()
    and @share.bottom() == @basis.journey.leads.value()
}

pub fn score(funnel: Funnel, goal: Goal) -> Score {
  require goal.outcome < funnel.outcome_count
  claim result.is_for(funnel, goal)
  claim result.unit_cost == result.basis.cost_per(funnel, goal.outcome)

  found = Outlook.from_stage(funnel, goal.start)
  Score {
    share: found.shares.get(goal.outcome),
    unit_cost: found.cost_per(funnel, goal.outcome),
    basis: proof_only(found),
  }
}

// The flow equations allow only one share, however they're solved and wherever leads are stopped.
pub proof fn share_is_unique(funnel: Funnel, goal: Goal, a: Score, b: Score) {
  require goal.start >= funnel.outcome_count, a.is_for(funnel, goal), b.is_for(funnel, goal)

  spec step = Step { from: goal.start, to: goal.start }

  require rates.rate_of(funnel, step) returns _

  claim a.share.is_same_as(b.share)

  question = goal.question(funnel, step)
  first = Point { rate: rates.rate_of(funnel, step), share: a.share }
  second = Point { ..first, share: b.share }
  journeys.today_is_allowed(question, first.rate, a.basis, a.share)
  journeys.today_is_allowed(question, first.rate, b.basis, b.share)

  // Each is at a rate that's neither below nor above the other's, so neither is larger.
  shape.has_no_peak(question, first, second, first)
  shape.has_no_peak(question, second, first, second)  // the other way around
}

pub fn score_at(funnel: Funnel, goal: Goal, step: Step, rate: Fraction) -> Score {
  require goal.start < funnel.places.size
  claim result.is_for(rates.with_rate(funnel, step, rate), goal)
  claim result.unit_cost == result.basis.cost_per(rates.with_rate(funnel, step, rate), goal.outcome)
  claim goal.question(funnel, step).allows(rate, result.share)

  changed = rates.with_rate(funnel, step, rate)
  scored = score(changed, goal)
  proof journeys.change_is_allowed(
    goal.question(funnel, step),
    rate,
    changed,
    scored.basis,
    scored.share,
  )
  scored
}
