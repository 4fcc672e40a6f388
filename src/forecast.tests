import ./helpers { funnel_of }
import ./model { Drawing, written }

// Gives the leads, the revenue, the cost and the profit of them all.
fn summary(lines: Str) -> Text {
  all = total(funnel_of("A -> Won: 0; {lines}"))
  profit = if all.money.profit() is :finite(value) { value.exact_text() } else { "endless loss" }
  "{all.leads} {all.money.revenue.exact_text()} {written(all.money.cost)} {profit}"
}

test "a lead pays for the stage that it's in, and for its outcome" {
  expect summary("A -> Won: 1; cost A: 2; cost Won: 1; value Won: 10; leads A: 3") == "3 30 9 21"
}

test "a lead in a dead end pays once and brings nothing" {
  expect summary("cost A: 2; value Won: 10; leads A: 3") == "3 0 6 -6"
}

test "a trap makes the loss endless only if some leads get there" {
  trap = "A -> Won: 1; value Won: 10; leads A: 3; B -> B: 1; cost B: 1"
  expect summary("{trap}; leads B: 1") == "4 30 endless endless loss"
  expect summary("{trap}; leads B: 0") == "3 30 0 30"
}

test "the total is the sum of the stages' forecasts" (drawing: Drawing) {
  read = drawing.funnel()
  var leads = Integer.from_int(0), revenue = fraction.zero(), costs = List<Amount>()
  for row in by_stage(read, stages_with_leads(read)) {
    leads = leads.add(row.leads)
    revenue = revenue.add(row.money.revenue)
    costs.push(row.money.cost)
  }

  all = total(read)
  expect all.leads == leads and all.money.revenue.compare(revenue) == 0
  expect written(all.money.cost) == written(model.total(costs))
}
