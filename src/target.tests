import ./fraction { ratio }
import ./helpers { funnel_of }
import ./rates
import ./sketches { Sketch, Spot, Stage, arrivals_within, is_close }

// Asks what the step needs for this share of the leads from A to be won.
fn verdict(lines: Str, from: Str, to: Str, target: Fraction) -> Text {
  read = funnel_of(lines)
  step = Step {
    from: read.find(from) else panic("it's in the funnel"),
    to: read.find(to) else panic("it's in the funnel"),
  }

  match solve(read, Goal { start: 1, outcome: 0 }, step, target) {
    :already_met => "met"
    :reachable(rate) => "rate {rate.exact_text()}"
    :any_rise(share) => "any rise gives {share.exact_text()}"
    :out_of_reach(short) => "needs {short.needed?.exact_text() else "none"}, "
      + "best {short.best_share.exact_text()} at {short.best_rate.exact_text()}"
  }
}

// If B -> Won has the rate r, then r / (1 + r) of the leads are won.
const looping = "A -> B: 1; A -> Gone: 1; B -> Won: 1; B -> A: 1"

expect verdict(looping, "B", "Won", each(ratio(0, 1), ratio(1, 3))) == "met"
expect verdict(looping, "B", "Won", ratio(2, 5)) == "rate 2/3"
expect verdict(looping, "B", "Won", ratio(1, 2)) == "rate 1"
expect verdict(looping, "B", "Won", ratio(3, 5)) == "needs 3/2, best 1/2 at 1"
expect verdict(looping, "B", "Won", ratio(1, 1)) == "needs none, best 1/2 at 1"

test "a step that does harm has to fall" {
  expect verdict(looping, "B", "A", ratio(2, 5)) == "rate 1/3"
  expect verdict(looping, "B", "A", ratio(1, 2)) == "rate 0"
  expect verdict(looping, "B", "A", ratio(3, 5)) == "needs -1/2, best 1/2 at 0"
}

test "a step that only delays leads, or that they never reach, can't help" {
  expect verdict("{looping}; A -> A: 5", "A", "A", ratio(2, 5)) == "needs none, best 1/3 at 0"
  expect verdict("{looping}; C -> A: 5", "C", "Won", ratio(2, 5)) == "needs none, best 1/3 at 1"
}

test "a step that all of a stage's leads take can't rise" {
  expect verdict("A -> B: 1; A -> Gone: 1; B -> Won: 9", "B", "Won", ratio(3, 4))
    == "needs 3/2, best 1/2 at 1"
}

test "a dead end or a trap can be given a way out" {
  expect verdict("A -> Won: 1; A -> B: 1", "B", "A", ratio(2, 3)) == "rate 1/2"

  trap = "A -> Won: 1; A -> B: 1; A -> Gone: 2; B -> B: 1"
  expect verdict(trap, "B", "Won", each(ratio(1, 3), ratio(1, 2))) == "any rise gives 1/2"
  expect verdict(trap, "B", "Won", ratio(2, 3)) == "needs none, best 1/2 at 1"
}

type Sixteenths = Int where 0 <= it <= 16

test "the model agrees with every verdict" (
  sketch: Sketch,
  start: Stage,
  from: Stage,
  to: Spot,
  sixteenths: Sixteenths,
) {
  target = ratio(sixteenths, 16)
  wanted = F64(sixteenths) / 16.0
  tried = List.filled_by(11, tenths => {
    arrivals_within(sketch.rates_with(from, to, F64(tenths) / 10.0), start, 24)[0]
  })

  match solve(sketch.funnel(), Goal { start, outcome: 0 }, Step { from, to }, target) {
    :already_met => {
      expect arrivals_within(sketch.rates(), start, 24)[0] > wanted - 1e-9
    }
    :reachable(rate) => {
      estimate = rate.numerator.divide_to_float(rate.denominator) else panic("it's from 0 to 1")
      expect is_close(target, arrivals_within(sketch.rates_with(from, to, estimate), start, 24)[0])
    }
    :any_rise(share) => {
      expect rates.rate_of(sketch.funnel(), Step { from, to }).is_zero()
      expect share.compare(target) >= 0 and tried[1..].all(won => is_close(share, won))
    }
    :out_of_reach(short) => {
      expect tried.all(won => won < wanted)
      expect is_close(short.best_share, tried.max_by(won => won) else panic("there are 11"))
    }
  }
}

test "a share that some rate gives is never out of reach" (
  sketch: Sketch,
  start: Stage,
  from: Stage,
  to: Spot,
  sixteenths: Sixteenths,
) {
  goal = Goal { start, outcome: 0 }
  step = Step { from, to }
  target = score_at(sketch.funnel(), goal, step, ratio(sixteenths, 16)).share
  expect solve(sketch.funnel(), goal, step, target) is not :out_of_reach(_)
}
