// Solves for the rate that one step needs in order to meet a target.
import ./fraction { Fraction }
import ./funnel { Funnel, Step }
import ./proofs/journeys
import ./proofs/shape { Point, is_past }
import ./rates
import ./scores { Goal, score, score_at }

pub type Verdict =
  | already_met
  | reachable(rate: Fraction)
  // The step is a trap's first way out, so all the rates above 0 give the same share.
  | any_rise(share: Fraction)
  | out_of_reach(Shortfall)

// `needed` is the rate, below 0 or above 1, that the equations ask for, if there's one at all.
pub data Shortfall { needed: Fraction?, best_rate: Fraction, best_share: Fraction }

// Decides whether changing only this step's rate can bring the goal's share up to `target`.
pub fn solve(funnel: Funnel, goal: Goal, step: Step, target: Fraction) -> Verdict {
  claim (result is :already_met) == target.at_most(score(funnel, goal).share)

  // A target is reachable only if the required rate lies between zero and one.
  claim if result is :reachable(rate) { 0 <= rate.top() <= rate.bottom() }

  // That rate meets the target exactly.
  claim if result is :reachable(rate) {
    reached = score_at(funnel, goal, step, rate).share
    target.at_most(reached) and reached.at_most(target)
  }

  // So does every rate that's further from today's in the same direction, as a rounded one is.
  claim if result is :reachable(needed) {
    every rate: Fraction {
      if is_past(rate, needed, from: rates.rate_of(funnel, step)) {
        if score_at(funnel, goal, step, rate) returns tried { target.at_most(tried.share) }
      }
    }
  }

  // If any rise will do, the rate is 0 today, and every rate above 0 gives a share that's enough.
  claim if result is :any_rise(share) {
    target.at_most(share) and rates.rate_of(funnel, step).top() == 0 and every rate: Fraction {
      if rate.top() > 0 {
        if score_at(funnel, goal, step, rate) returns tried { tried.share.is_same_as(share) }
      }
    }
  }

  // Nobody is told to give up on a target that any rate from 0 to 1 would meet, and no such rate
  // beats the share that's called the best.
  claim if result is :out_of_reach(short) {
    short.best_share == score_at(funnel, goal, step, short.best_rate).share
      and not target.at_most(short.best_share)
      and every rate: Fraction {
        if score_at(funnel, goal, step, rate) returns tried {
          tried.share.at_most(short.best_share) and not target.at_most(tried.share)
        }
      }
  }

  // Today's share doesn't beat it either.
  claim if result is :out_of_reach(short) and rates.rate_of(funnel, step) returns _ {
    score(funnel, goal).share.at_most(short.best_share)
  }

  // The rate that it would need is an impossible one.
  claim if result is :out_of_reach(short) and short.needed is some(rate) {
    rate.top() < 0 or rate.top() > rate.bottom()
  }

  today = score(funnel, goal)
  if today.share.compare(target) >= 0 { return :already_met }

  curve = Curve {
    at_zero: score_at(funnel, goal, step, fraction.zero()).share,
    at_half: score_at(funnel, goal, step, fraction.ratio(1, 2)).share,
    at_one: score_at(funnel, goal, step, fraction.one()).share,
  }

  spec question = goal.question(funnel, step)
  spec now = Point { rate: rates.rate_of(funnel, step), share: today.share }
  proof journeys.today_is_allowed(question, now.rate, today.basis, now.share)
  spec at_zero = Point { rate: fraction.zero(), share: curve.at_zero }
  spec at_one = Point { rate: fraction.one(), share: curve.at_one }

  if curve.at_half.compare(curve.at_one) == 0 and curve.at_one.compare(target) >= 0 {
    proof shape.level_stays_level(
      question,
      Point { rate: fraction.ratio(1, 2), share: curve.at_half },
      at_one,
    )
    proof fraction.order_is_transitive(target, curve.at_one, now.share)
    return :any_rise(curve.at_one)
  }

  needed = curve.rate_for(target)
  if needed is some(rate) and rate.is_from_zero_to_one() {
    reached = score_at(funnel, goal, step, rate)
    if reached.share.compare(target) != 0 { panic("the required rate meets the target") }
    proof shape.going_further_is_enough(question, now, Point { rate, share: reached.share }, target)
    return :reachable(rate)
  }

  if curve.at_zero.compare(target) >= 0 or curve.at_one.compare(target) >= 0 {
    panic("a target with no rate from 0 to 1 is above both ends of the curve")
  }

  short = if curve.at_one.compare(curve.at_zero) >= 0 {
    Shortfall { needed, best_rate: fraction.one(), best_share: curve.at_one }
  } else {
    Shortfall { needed, best_rate: fraction.zero(), best_share: curve.at_zero }
  }

  proof shape.ends_are_best(question, at_zero, at_one, short.best_share, target)
  :out_of_reach(short)
}

// The goal's share at three rates of a step.
//
// Each visit to the step's stage settles the lead's fate or leads to another visit, with chances
// that are linear in the rate r. So the share is (a + b r) / (c + d r). Such a curve only rises or
// only falls, and three points fix it.
data Curve { at_zero: Fraction, at_half: Fraction, at_one: Fraction }

// The curve keeps cross-ratios, which gives r / (1 - r) = take_step / go_elsewhere. Returns none if
// the curve levels off before the target.
fn Curve.rate_for(self, target: Fraction) -> Fraction? {
  take_step = target.sub(@at_zero).mul(@at_one.sub(@at_half))
  go_elsewhere = @at_one.sub(target).mul(@at_half.sub(@at_zero))
  take_step.over(take_step.add(go_elsewhere))?.in_lowest_terms()
}
