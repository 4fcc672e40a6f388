// What `target` tells the user. Once ./target has the exact answer, this chooses the rate to tell,
// solves the funnel again at it, and rounds each figure so that the advice is true as it's printed.
import ./fraction { Fraction }
import ./funnel { Funnel, Step }
import ./percent { Percent }
import ./rates
import ./report { describe }
import ./scores { Goal }
import ./style { Style }
import ./target { Shortfall }

part proofs/advice

// Says what one step's rate has to be for the goal's share to reach `wanted`.
pub fn verdict(funnel: Funnel, goal: Goal, step: Step, wanted: Percent, style: Style) -> Text {
  // The rates that the user is told are from 0% to 100%, and are printed with no more rounding.
  claim before movement(from, told, shown) {
    0 <= from.top() <= from.bottom()
      and shown.can_print(from)
      and 0 <= told.top() <= told.bottom()
      and shown.can_print(told)
  }

  // Bringing the step to the second one meets the target.
  claim before movement(_, told, _) {
    if scores.score_at(funnel, goal, step, told) returns tried { wanted.share.at_most(tried.share) }
  }

  // It also gives the share and the cost that are described next.
  claim if succeeds {
    after movement(_, told, _) returned _ {
      describe(score: scores.score_at(funnel, goal, step, told)) called
    }
  }

  // Today's share, the one after "Then" and the one that any rise gives all read as meeting the
  // target exactly if they do.
  claim before describe(_, _, scored, shown, rounding) {
    keeps_side(scored.share, wanted.share, shown, rounding)
  }

  claim before way_out(_, share, shown, rounding) {
    keeps_side(share, wanted.share, shown, rounding)
  }

  // The best share never reads as meeting the target, or as less than today's.
  claim before shortfall(_, short, shown, rounding) {
    if shown.as_printed(short.best_share, rounding) returns best { not wanted.share.at_most(best) }
  }

  claim every shortfall(_, short, shown, best_rounding) returned _ {
    every describe(_, _, scored, _, rounding) returned _ {
      if shown.as_printed(short.best_share, best_rounding) returns best {
        if shown.as_printed(scored.share, rounding) returns now { now.at_most(best) }
      }
    }
  }

  name = funnel.step_name(step)
  rate = rates.rate_of(funnel, step)
  today = scores.score(funnel, goal)
  answer = match target.solve(funnel, goal, step, wanted.share) {
    :already_met => "already met.\n{name} can stay at {rate_to_keep(rate, style)}."
    :reachable(needed) => {
      from = round_away(rate, needed, style)
      told = round_away(needed, rate, style)
      reached = scores.score_at(funnel, goal, step, told)
      rounding = rounding_for(reached.share, wanted.share, style)
      "reachable.\n{name} has to {movement(from, told, style)}.\n"
        + "Then {describe(funnel, goal, reached, style, rounding)}."
    }
    :any_rise(share) =>
      "reachable.\n{way_out(name, share, style, rounding_for(share, wanted.share, style))}"
    :out_of_reach(short) if short.best_share.compare(today.share) == 0 =>
      "not reachable by this step alone.\nNo rate of {name} does better than today's."
    :out_of_reach(short) => {
      proof misses_keep_their_order(today.share, short.best_share, wanted.share, style)
      rounding = rounding_for(short.best_share, wanted.share, style)
      "not reachable by this step alone.\n{shortfall(name, short, style, rounding)}"
    }
  }

  rounding = rounding_for(today.share, wanted.share, style)
  "Today, {describe(funnel, goal, today, style, rounding)}.\n"
    + "The target of {wanted} is {answer}"
}

// As it's printed with this rounding, the share meets `wanted` exactly if the true one does.
spec fn keeps_side(share: Fraction, wanted: Fraction, style: Style, rounding: Round) -> Bool {
  if style.as_printed(share, rounding) returns printed {
    wanted.at_most(printed) == wanted.at_most(share)
  }
}

// A share is rounded half up, unless that would put it on the wrong side of `wanted`.
fn rounding_for(share: Fraction, wanted: Fraction, style: Style) -> Round {
  claim keeps_side(share, wanted, style, result)
  claim if keeps_side(share, wanted, style, :half_up) { result is :half_up }
  claim if 0 <= share.top() and not wanted.at_most(share) {
    if style.as_printed(share, result) returns printed { shows_miss(printed, share, wanted, style) }
  }

  is_met = share.compare(wanted) >= 0
  looks_met = style.as_printed(share, :half_up).compare(wanted) >= 0
  if looks_met == is_met { :half_up } else if is_met { :ceiling } else { :floor }
}

// It's today's rate that meets the target, and the rounded one may just miss it.
fn rate_to_keep(today: Fraction, style: Style) -> Text {
  is_exact = style.as_printed(today, :half_up).compare(today) == 0
  if is_exact { style.percent(today) } else { "today's rate of about {style.percent(today)}" }
}

// Today's rate and the required one are each rounded away from the other. So the required one is
// enough as it's printed, and so is the change between them.
fn round_away(rate: Fraction, other: Fraction, style: Style) -> Fraction {
  claim if rate.at_most(other) { result.at_most(rate) } else { rate.at_most(result) }
  claim if 0 <= rate.top() <= rate.bottom() { 0 <= result.top() <= result.bottom() }
  claim style.can_print(result)

  style.as_printed(rate, if rate.compare(other) > 0 { :ceiling } else { :floor })
}

fn movement(from: Fraction, to: Fraction, style: Style) -> Text {
  "{if to.compare(from) > 0 { "rise" } else { "fall" }} from {style.percent(from)} "
    + "to {style.percent(to)} ({style.change(to.sub(from))})"
}

fn way_out(name: Str, share: Fraction, style: Style, rounding: Round) -> Text {
  "{name} only has to rise above 0%, since it frees trapped leads. "
    + "Any such rate gives {style.percent(share, rounding)}."
}

// An impossible rate is rounded outward, so that it doesn't look possible.
fn shortfall(name: Str, short: Shortfall, style: Style, rounding: Round) -> Text {
  reason = if short.needed is some(rate) {
    "{name} would need a rate of {style.percent(rate, :up)}."
  } else {
    "No rate of {name} would meet it."
  }

  "{reason}\nThe best that it can give is {style.percent(short.best_share, rounding)}, "
    + "at a rate of {style.percent(short.best_rate)}."
}
