import ./helpers { funnel_of }
import ./sketches { Sketch, Stage, arrivals_within, is_close }

fn Amount.exact_text(self) -> Text {
  if self is :finite(value) { value.exact_text() } else { "endless" }
}

// Gives the shares of Won and being stuck, the visits, the cost and the cost per Won, from A.
fn summary(lines: Str) -> Text {
  read = funnel_of("A -> Won: 0; {lines}")
  found = Outlook.from_stage(read, 1)
  figures = [
    found.shares.get(0).exact_text(),
    found.shares.get(1).exact_text(),
    found.visits(read).exact_text(),
    found.cost(read).exact_text(),
    found.cost_per(read, 0)?.exact_text() else "none",
  ]

  figures.join(" ")
}

expect summary("A -> A: 3; A -> Won: 1; cost A: 2.5") == "1 0 4 10 10"
expect summary("A -> A: 99999999999999999999; A -> Won: 1") == "1 0 100000000000000000000 0 0"

test "a dead end is visited and paid for once" {
  expect summary("A -> Won: 1; A -> B: 3; cost B: 8") == "1/4 3/4 7/4 6 24"
  expect summary("cost A: 8") == "0 1 1 8 none"
}

test "a trap's cost is endless only if leads reach it and it charges" {
  trap = "A -> Won: 1; cost A: 1; B -> C: 1; C -> B: 1"
  expect summary("{trap}; A -> B: 1; cost C: 1") == "1/2 1/2 endless endless endless"
  expect summary("{trap}; A -> B: 1") == "1/2 1/2 endless 1 2"
  expect summary("{trap}; A -> B: 0; cost C: 1") == "1 0 1 1 1"
}

// In the model, an amount is endless if it's still growing after a hundred thousand moves.
fn agrees(amount: Amount, sooner: F64, later: F64) -> Bool {
  match amount {
    :finite(value) => is_close(value, sooner) and is_close(value, later)
    :endless => later > sooner + 1.0
  }
}

test "matches a model that moves the leads one step at a time" (sketch: Sketch, start: Stage) {
  read = sketch.funnel()
  found = Outlook.from_stage(read, start)
  sooner = arrivals_within(sketch.rates(), start, 17)
  later = arrivals_within(sketch.rates(), start, 24)

  expect is_close(found.shares.get(0), later[0]) and is_close(found.shares.get(1), later[1])
  expect is_close(found.shares.get(2), 1.0 - later[0] - later[1])

  var visits = (0.0, 0.0), cost = (0.0, 0.0)
  for place in 0..6 {
    price = F64(sketch.costs[place])
    expect agrees(found.visits_to(place), sooner[place], later[place])
    expect agrees(found.cost_at(read, place), price * sooner[place], price * later[place])
    cost = (cost.0 + price * sooner[place], cost.1 + price * later[place])
    if place >= 2 { visits = (visits.0 + sooner[place], visits.1 + later[place]) }
  }

  expect agrees(found.visits(read), visits.0, visits.1)
  expect agrees(found.cost(read), cost.0, cost.1)
}
