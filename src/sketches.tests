// Small generated funnels, and a model that pushes leads around one a move at a time.
//
// This model does just what a lead does, in floats, so it shares no arithmetic with the program.
// But it's only close, and only for small counts. ./model is a second one, which is exact. Keep the
// two apart, so that one slip can't change both.
import ./fraction { Fraction }
import ./funnel { Funnel }
import ./notation

// The places are numbered as they're listed here.
pub const names: List<Text> = ["Won", "Lost", "A", "B", "C", "D"]

pub type Stage = Int where 2 <= it <= 5
pub type Spot = Int where 0 <= it <= 5
pub type Few = Int where 0 <= it <= 3

// With so few moves and such small counts, dead ends and traps are common.
pub data Sketch { moves: [(Stage, Spot, Few); 9], costs: [Few; 6] }

pub fn Sketch.funnel(self) -> Funnel {
  var text = "outcome Won\noutcome Lost\nA -> Won: 0\nB -> Lost: 0\nC -> D: 0\n"
  for (from, to, count) in @moves { text.add("{names[from]} -> {names[to]}: {count}\n") }
  for place, cost in @costs { text.add("cost {names[place]}: {cost}\n") }
  notation.parse(text)
}

// Returns the chance of each move, by where it's from and then where it's to.
pub fn Sketch.rates(self) -> List<List<F64>> {
  List.filled_by(6, from => {
    exits = @moves.filter(move => move.0 == from)
    total = exits.sum(move => Int(move.2))
    List.filled_by(6, to => {
      count = exits.filter(move => move.1 == to).sum(move => Int(move.2))
      if count == 0 { 0.0 } else { F64(count) / F64(total) }
    })
  })
}

// Returns the chances after one of them is set, and the stage's others are scaled to fill the rest.
pub fn Sketch.rates_with(self, from: Int, to: Int, rate: F64) -> List<List<F64>> {
  var rates = @rates()
  rates[from][to] = 0.0
  var others = 0.0
  for other in rates[from] { others += other }
  for edit other in rates[from] {
    if other > 0.0 { other *= (1.0 - rate) / others }
  }

  rates[from][to] = rate
  rates
}

// Returns how often a lead is at each place, in its first 2^doublings moves.
pub fn arrivals_within(rates: [List<F64>], start: Int, doublings: Int) -> List<F64> {
  var arrivals = List.filled_by(6, place => if place == start { 1.0 } else { 0.0 })
  var leap = copy rates
  for _ in 0..doublings {
    later = push(arrivals, leap)
    for place in 0..6 { arrivals[place] += later[place] }
    leap = leap.map(row => push(row, leap))
  }

  arrivals
}

fn push(leads: [F64], rates: [List<F64>]) -> List<F64> {
  var moved = List.filled(6, 0.0)
  for from in 0..6 {
    for to in 0..6 { moved[to] += leads[from] * rates[from][to] }
  }

  moved
}

pub fn is_close(exact: Fraction, estimate: F64) -> Bool {
  value = exact.numerator.divide_to_float(exact.denominator) else return false
  (value - estimate).abs() <= 1e-9 * (1.0 + value.abs())
}
