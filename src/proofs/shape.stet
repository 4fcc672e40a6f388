// How the share of an outcome depends on one step's rate. These lemmas are why solving at three
// rates is enough to speak for all of them. They hold even where a rate opens or closes a trap.
import ../fraction { Fraction }
import ./flows { Flow, Question }
import ./mixing { Part, are_opposed, mix_wins_nothing, multiple, multiple_fits }

// No rate does better than both a lower one and a higher one.
pub proof fn has_no_peak(question: Question, low: Point, middle: Point, high: Point) {
  require low.is_on(question), middle.is_on(question), high.is_on(question)
  require low.rate.at_most(middle.rate), middle.rate.at_most(high.rate)
  claim middle.share.at_most(low.share) or middle.share.at_most(high.share)

  prove every a: Flow {
    every b: Flow {
      every c: Flow {
        if low.is_given_by(question, a)
            and middle.is_given_by(question, b)
            and high.is_given_by(question, c) {
          middle.share.at_most(low.share) or middle.share.at_most(high.share)
        }
      }
    }
  } by {
    leads = a.leads * b.leads * c.leads
    lower = resized(question, low, a, b.leads, c.leads)
    between = resized(question, middle, b, a.leads, c.leads)
    higher = resized(question, high, c, a.leads, b.leads)
    flows_have_no_peak(question, lower, low.rate, between, middle.rate, higher, high.rate)
    shares_follow_wins(middle.share, between.won, low.share, lower.won, leads)
    shares_follow_wins(middle.share, between.won, high.share, higher.won, leads)
  }
}

// So if rates of 0 and 1 both miss a target, every rate does.
pub proof fn ends_are_best(
  question: Question,
  lowest: Point,
  highest: Point,
  best: Fraction,
  target: Fraction,
) {
  require lowest.is_on(question), lowest.rate.top() == 0, lowest.share.at_most(best)
  require highest.is_on(question),
    highest.rate.top() == highest.rate.bottom(),
    highest.share.at_most(best)
  require not target.at_most(best)
  claim every rate: Fraction {
    every share: Fraction {
      if question.allows(rate, share) { share.at_most(best) and not target.at_most(share) }
    }
  } by {
    prove 0 <= rate.top() <= rate.bottom()
    has_no_peak(question, lowest, Point { rate, share }, highest)
    fraction.order_is_transitive(share, lowest.share, best)
    fraction.order_is_transitive(share, highest.share, best)  // if it's that end that's as good
  }
}

// Going from `from` to `rate` gets at least as far as `needed`.
pub spec fn is_past(rate: Fraction, needed: Fraction, from: Fraction) -> Bool {
  if needed.at_most(from) { rate.at_most(needed) } else { needed.at_most(rate) }
}

// If today's rate misses a target and another meets it, then so do all the rates past that one.
pub proof fn going_further_is_enough(
  question: Question,
  today: Point,
  needed: Point,
  target: Fraction,
) {
  require today.is_on(question), not target.at_most(today.share)
  require needed.is_on(question), target.at_most(needed.share)
  claim every rate: Fraction {
    every share: Fraction {
      if question.allows(rate, share) and is_past(rate, needed.rate, today.rate) {
        target.at_most(share)
      }
    }
  } by {
    if needed.rate.at_most(today.rate) {
      has_no_peak(question, Point { rate, share }, needed, today)
    } else {
      has_no_peak(question, today, needed, Point { rate, share })
    }

    // Today's share is below the needed rate's, so it's the further rate that does as well.
    fraction.order_is_transitive(target, needed.share, today.share)
    fraction.order_is_transitive(target, needed.share, share)  // and so meets the target
  }
}

// If a rate between 0 and 1 gives the same share as a rate of 1, then so does every rate above 0.
pub proof fn level_stays_level(question: Question, inner: Point, highest: Point) {
  require inner.is_on(question), 0 < inner.rate.top() < inner.rate.bottom()
  require highest.is_on(question), highest.rate.top() == highest.rate.bottom()
  require inner.share.is_same_as(highest.share)
  claim every rate: Fraction {
    every share: Fraction {
      if question.allows(rate, share) and rate.top() > 0 { share.is_same_as(highest.share) }
    }
  } by {
    other = Point { rate, share }
    prove every a: Flow {
      every b: Flow {
        every c: Flow {
          if other.is_given_by(question, a)
              and inner.is_given_by(question, b)
              and highest.is_given_by(question, c) {
            share.is_same_as(highest.share)
          }
        }
      }
    } by {
      leads = a.leads * b.leads * c.leads
      tried = resized(question, other, a, b.leads, c.leads)
      between = resized(question, inner, b, a.leads, c.leads)
      always = resized(question, highest, c, a.leads, b.leads)
      shares_follow_wins(inner.share, between.won, highest.share, always.won, leads)
      shares_follow_wins(highest.share, always.won, inner.share, between.won, leads)
      flows_stay_level(question, tried, rate, between, inner.rate, always, highest.rate)

      // They win equally many leads, so neither share is larger.
      shares_follow_wins(share, tried.won, highest.share, always.won, leads)
      shares_follow_wins(highest.share, always.won, share, tried.won, leads)  // nor smaller
    }
  }
}

pub spec data Point { rate: Fraction, share: Fraction }

pub spec fn Point.is_on(self, question: Question) -> Bool { question.allows(@rate, @share) }

spec fn Point.is_given_by(self, question: Question, flow: Flow) -> Bool {
  flow.fits(question, @rate) and @share.equals(flow.won, flow.leads)
}

// Flows are easier to compare if they have the same number of leads.
spec fn resized(question: Question, point: Point, flow: Flow, a: Int, b: Int) -> Flow {
  opaque

  claim if point.is_given_by(question, flow) and a > 0 and b > 0 {
    point.is_given_by(question, result) and result.leads == flow.leads * a * b
  } by {
    multiple_fits(question, flow, point.rate, a * b)
    multiply_both_sides(point.share.top() * flow.leads, flow.won * point.share.bottom(), a * b)
  }

  multiple(question, flow, point.rate, a * b)
}

proof fn shares_follow_wins(a: Fraction, won_a: Int, b: Fraction, won_b: Int, leads: Int) {
  require leads > 0, a.equals(won_a, leads), b.equals(won_b, leads)
  claim a.at_most(b) == (won_a <= won_b)
}

// This is positive if the flow takes the step more often than this rate would, and negative if
// less.
spec fn lean(taken: Int, passed: Int, rate: Fraction) -> Int {
  taken * (rate.bottom() - rate.top()) - passed * rate.top()
}

proof fn leans_by_rate(taken: Int, passed: Int, own: Fraction, other: Fraction) {
  require taken >= 0, passed >= 0, lean(taken, passed, own) == 0
  claim if own.at_most(other) { lean(taken, passed, other) <= 0 }
  claim if other.at_most(own) { lean(taken, passed, other) >= 0 }

  multiply_both_sides(taken * own.bottom(), (taken + passed) * own.top(), other.bottom())
}

// What a lean says about the signs of its two numbers.
proof fn signs_follow_lean(taken: Int, passed: Int, rate: Fraction) {
  require 0 <= rate.top() <= rate.bottom()
  claim if lean(taken, passed, rate) == 0 { not are_opposed(taken, passed) }
  claim if lean(taken, passed, rate) >= 0 and rate.top() < rate.bottom() and passed >= 0 {
    taken >= 0
  }

  claim if lean(taken, passed, rate) <= 0 and rate.top() > 0 and taken >= 0 { passed >= 0 }
}

proof fn flows_have_no_peak(
  question: Question,
  low: Flow,
  low_rate: Fraction,
  middle: Flow,
  rate: Fraction,
  high: Flow,
  high_rate: Fraction,
) {
  require low.fits(question, low_rate), middle.fits(question, rate), high.fits(question, high_rate)
  require low.leads == middle.leads, high.leads == middle.leads
  require low_rate.at_most(rate), rate.at_most(high_rate)
  claim middle.won <= low.won or middle.won <= high.won

  stage = question.step.from
  under = -lean(low.taken, low.passed, rate)
  over = lean(high.taken, high.passed, rate)
  leans_by_rate(low.taken, low.passed, low_rate, rate)
  leans_by_rate(high.taken, high.passed, high_rate, rate)
  signs_follow_lean(middle.taken - low.taken, middle.passed - low.passed, rate)
  signs_follow_lean(middle.taken - high.taken, middle.passed - high.passed, rate)
  prove lean(middle.taken - high.taken, middle.passed - high.passed, rate) == -over
  prove if middle.taken > 0 { rate.top() > 0 and high_rate.top() > 0 }
  prove if middle.passed > 0 {
    rate.top() < rate.bottom() and low_rate.top() < low_rate.bottom()
  }

  plus_middle = Part { times: 1, flow: middle, rate }
  minus_low = Part { times: -1, flow: low, rate: low_rate }
  minus_high = Part { times: -1, flow: high, rate: high_rate }
  no_low = Part { ..minus_low, times: 0 }
  no_high = Part { ..minus_high, times: 0 }
  if middle.is_lost(stage) or high.is_lost(stage) {
    // The step only loses leads, so the lower rate does at least as well.
    is_blocked = low.is_lost(stage) or middle.passed <= low.passed
    mix_wins_nothing(question, plus_middle, minus_low, if is_blocked { no_high } else { no_low })
  } else if low.is_lost(stage) {
    // The other exits only lose leads, so the higher rate does.
    is_blocked = middle.taken <= high.taken
    mix_wins_nothing(question, plus_middle, minus_high, if is_blocked { no_low } else { no_high })
  } else if under == 0 {
    mix_wins_nothing(question, plus_middle, minus_low, no_low)
  } else {
    // This average of the outer flows has the middle one's rate, and so wins at least as many.
    taken = (over + under) * middle.taken - over * low.taken - under * high.taken
    passed = (over + under) * middle.passed - over * low.passed - under * high.passed
    prove lean(taken, passed, rate) == (over + under) * lean(middle.taken, middle.passed, rate)
    mix_wins_nothing(
      question,
      Part { ..plus_middle, times: over + under },
      Part { ..minus_low, times: -over },
      Part { ..minus_high, times: -under },
    )
  }
}

proof fn flows_stay_level(
  question: Question,
  tried: Flow,
  rate: Fraction,
  inner: Flow,
  inner_rate: Fraction,
  highest: Flow,
  one: Fraction,
) {
  require tried.fits(question, rate), inner.fits(question, inner_rate), highest.fits(question, one)
  require tried.leads == inner.leads, highest.leads == inner.leads
  require rate.top() > 0, 0 < inner_rate.top() < inner_rate.bottom(), one.top() == one.bottom()
  require inner.won == highest.won
  claim tried.won == highest.won

  a = Part { times: 0, flow: tried, rate }
  b = Part { times: 0, flow: inner, rate: inner_rate }
  c = Part { times: 0, flow: highest, rate: one }
  if inner.passed == 0 {
    // No lead gets to the stage, so its rate makes no difference.
    prove inner.taken == 0
    mix_wins_nothing(question, Part { ..a, times: 1 }, Part { ..b, times: -1 }, b)
    mix_wins_nothing(question, Part { ..a, times: -1 }, Part { ..b, times: 1 }, b)
  } else {
    // In this mix, and in its opposite, the stage's other exits cancel out.
    prove highest.passed == 0
    rest = tried.passed - inner.passed
    mix_wins_nothing(
      question,
      Part { ..a, times: inner.passed },
      Part { ..b, times: -tried.passed },
      Part { ..c, times: rest },
    )
    mix_wins_nothing(
      question,
      Part { ..a, times: -inner.passed },
      Part { ..b, times: tried.passed },
      Part { ..c, times: -rest },
    )
  }
}
