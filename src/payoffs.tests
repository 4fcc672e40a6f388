import big { Integer }
import ./fraction { ratio }
import ./helpers { funnel_of }
import ./sketches { Few, Sketch }

// Gives each step with its new rate and its profit, for one lead in A and a win that's worth 10.
fn ranking(lines: Str, points: Fraction) -> List<Text> {
  read = funnel_of("value Won: 10; leads A: 1; {lines}")
  found = ranked(read, points) else return ["endless"]
  found.payoffs.map(payoff => {
    "{read.name(payoff.step.from)}>{read.name(payoff.step.to)} "
      + "{payoff.new_rate.exact_text()} {payoff.profit.exact_text()}"
  })
}

test "the best comes first, and a rate stops at 0 or 1" {
  expect ranking("A -> B: 2; A -> C: 1; A -> Won: 1", ratio(1, 2))
    == ["A>Won 3/4 15/2", "A>B 0 5", "A>C 0 10/3"]
  expect ranking("A -> B: 1; A -> Won: 3", ratio(1, 2)) == ["A>B 0 10", "A>Won 1 10"]
}

test "wins are cut if they cost more than they bring" {
  expect ranking("A -> Won: 1; A -> B: 1; cost Won: 14", ratio(1, 4))
    == ["A>Won 1/4 -1", "A>B 3/4 -1"]
}

test "a free delay is raised, unless that would close a trap" {
  expect ranking("A -> A: 3; A -> Won: 1", ratio(1, 8))[0] == "A>A 7/8 10"
  expect ranking("A -> A: 3; A -> Won: 1", ratio(1, 4))[0] == "A>A 1/2 10"
}

test "a free trap beats a win that loses money" {
  expect ranking("A -> A: 3; A -> Won: 1; cost Won: 14", ratio(1, 4)) == ["A>A 1 0", "A>Won 0 0"]
}

test "an endless loss is worse than any other" {
  expect ranking("A -> A: 3; A -> Won: 1; cost A: 1000", ratio(1, 4))
    == ["A>A 1/2 -1990", "A>Won 1/2 -1990"]
}

expect ranking("A -> A: 1; A -> Won: 0; cost A: 1", ratio(1, 2)) == ["endless"]

// Small counts and large moves often bring a rate to 0 or 1, where the profit can jump. Few stages
// charge, so that many of the traps are free.
test "no payoff is below today's, even where a rate opens or closes a trap" (
  sketch: Sketch,
  is_free: [Bool; 6],
  value: Few,
  leads: [Few; 4],
) {
  var read = sketch.funnel()
  read.places[0].value = ratio(value, 1)
  for at, edit place in read.places {
    if is_free[at] { place.cost = fraction.zero() }
    if at >= 2 { place.leads = Integer.from_int(leads[at - 2]) }
  }

  for quarters in 0..=4 {
    found = ranked(read, ratio(quarters, 4)) else return
    expect found.payoffs.all(payoff => payoff.profit.compare(found.today) >= 0)
  }
}
