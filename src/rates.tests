import ./fraction { ratio }
import ./helpers { funnel_of }
import ./outlook { Outlook }
import ./sketches { Sketch, Spot, Stage, arrivals_within, is_close }

type Tenths = Int where 0 <= it <= 10

test "the other exits give way in proportion" {
  before = funnel_of("A -> Won: 2; A -> A: 6; A -> B: 2; B -> A: 1")
  expect rate_of(before, Step { from: 1, to: 0 }).exact_text() == "1/5"

  after = with_rate(before, Step { from: 1, to: 0 }, ratio(1, 2))
  expect [0, 1, 2].map(to => rate_of(after, Step { from: 1, to }).exact_text())
    == ["1/2", "3/8", "1/8"]
}

test "with no other exit, the leads that don't take the step are stuck" {
  before = funnel_of("A -> Won: {each(0, 5)}")
  after = with_rate(before, Step { from: 1, to: 0 }, ratio(1, 4))
  expect Outlook.from_stage(after, 1).shares.get(1).exact_text() == "3/4"
}

test "a changed funnel matches the model" (
  sketch: Sketch,
  start: Stage,
  from: Stage,
  to: Spot,
  tenths: Tenths,
) {
  step = Step { from, to }
  expect is_close(rate_of(sketch.funnel(), step), sketch.rates()[from][to])

  changed = with_rate(sketch.funnel(), step, ratio(tenths, 10))
  expect rate_of(changed, step).compare(ratio(tenths, 10)) == 0

  shares = Outlook.from_stage(changed, start).shares
  model = arrivals_within(sketch.rates_with(from, to, F64(tenths) / 10.0), start, 24)
  expect is_close(shares.get(0), model[0]) and is_close(shares.get(1), model[1])
}
