// Sets up the flow equations, and checks the solver's answers against them.
//
// A lead's journey ends at an outcome, or where it first gets stuck. The equations say that the
// leads who arrive at a place are those who start there and those who move there, and that all of
// them move on unless the journey ends there.
import big { Integer }
import ./fraction
import ./funnel { Funnel, Move }
import ./linear
import ./proofs/sums { only_term }

// What happens to `leads` leads who all start at one place. That number is chosen so that every
// count here is whole. A lead who comes back to a place arrives again.
pub type Journey {
  pub readonly leads: Integer,
  pub readonly arrivals: List<Integer>,
  pub readonly ends: List<Bool>,
  pub readonly scales: ProofOnly<List<Integer>>,  // see `equations`
}
  claim @leads.value() > 0 and @ends.size == @arrivals.size
  claim every count in @arrivals { count.value() >= 0 }
  // Every lead ends up somewhere, exactly once.
  claim range_list(0, @ends.size).sum(place => ended_at(@arrivals, @ends, place)) == @leads.value()

pub spec fn ended_at(arrivals: [Integer], ends: [Bool], place: Int) -> Int {
  if 0 <= place < ends.size and place < arrivals.size and ends[place] {
    arrivals[place].value()
  } else {
    0
  }
}

// These are the flow equations of this funnel, for leads who start at `start`.
pub spec fn Journey.solves(self, funnel: Funnel, start: Int) -> Bool {
  0 <= start < funnel.places.size
    and @arrivals.size == funnel.places.size
    and @scales.size == funnel.places.size
    and every place, count in @arrivals {
      starting = if place == start { @leads.value() } else { 0 }
      count.value() == starting + moving_in(funnel.moves, @scales, place)
        and moving_out(funnel.moves, @scales, place) == if @ends[place] { 0 } else { count.value() }
    }
}

// Returns a journey for each of `starts`. `ends` has to flag every outcome and every stuck stage.
pub fn journeys(funnel: Funnel, ends: [Bool], starts: [Size]) -> List<Journey> {
  require ends.size == funnel.places.size
  claim result.size == starts.size
  claim every at, journey in result { journey.ends == ends and journey.solves(funnel, starts[at]) }

  entering = starts.map(start => List.filled_by(ends.size, place => {
    Integer.from_int(if place == start and not ends[place] { 1 } else { 0 })
  }))

  solved = linear.solve(equations(funnel, ends), entering)
  var checked = List<Journey>()
  for at, start in starts {
    journey = check(funnel, ends, start, solved.denominator, solved.numerators[at])
      else panic("the solver's answer satisfies the flow equations")
    checked.push(journey)
  }

  checked
}

// Each place's unknown is its *scale*: the number of leads that take one of its moves is the
// move's count times the scale. That keeps rates, and so fractions, out of the equations. Where
// journeys end, the scale is 0.
fn equations(funnel: Funnel, ends: [Bool]) -> List<List<Integer>> {
  var rows = List.filled(ends.size, List.filled(ends.size, Integer.from_int(0)))
  for place, is_end in ends {
    if is_end { rows[place][place] = Integer.from_int(1) }
  }

  for move in funnel.moves {
    from = move.step.from
    to = move.step.to
    if ends[from] { continue }
    rows[from][from] = rows[from][from].add(move.count)
    if not ends[to] { rows[to][from] = rows[to][from].sub(move.count) }
  }

  rows
}

pub spec fn carried(move: Move, scales: [Integer]) -> Int {
  if move.step.from < scales.size { scales[move.step.from].value() * move.count.value() } else { 0 }
}

pub spec fn moving_in(moves: [Move], scales: [Integer], place: Int) -> Int {
  moves.sum(move => if move.step.to == place { carried(move, scales) } else { 0 })
}

pub spec fn moving_out(moves: [Move], scales: [Integer], place: Int) -> Int {
  moves.sum(move => if move.step.from == place { carried(move, scales) } else { 0 })
}

// Returns none unless these scales satisfy the flow equations. It doesn't add up the ends of the
// journey, since it's proved that the equations leave no lead unaccounted for.
fn check(funnel: Funnel, ends: [Bool], start: Size, leads: Integer, scales: [Integer]) -> Journey? {
  require ends.size == funnel.places.size, start < ends.size, scales.size == ends.size
  claim if result is some(journey) {
    journey.ends == ends and journey.leads == leads and journey.solves(funnel, start)
  }

  var arrivals = List.filled(ends.size, Integer.from_int(0))
  var departures = List.filled(ends.size, Integer.from_int(0))
  arrivals[start] = leads
  for at, move in funnel.moves {
    invariant arrivals.size == ends.size and departures.size == ends.size
    invariant every place in 0..ends.size {
      starting = if place == start { leads.value() } else { 0 }
      arrivals[place].value() == starting + moving_in(funnel.moves[..at], scales, place)
    }

    invariant every place in 0..ends.size {
      departures[place].value() == moving_out(funnel.moves[..at], scales, place)
    }

    moved = scales[move.step.from].mul(move.count)
    arrivals[move.step.to] = arrivals[move.step.to].add(moved)
    departures[move.step.from] = departures[move.step.from].add(moved)
  }

  if not fraction.is_positive(leads) or arrivals.any(count => count.negative) { return none }
  for place, departed in departures {
    is_balanced = if ends[place] { departed.is_zero() } else { departed == arrivals[place] }
    if not is_balanced { return none }
  }

  proof no_lead_is_lost(funnel.moves, scales, arrivals, ends, start, leads.value())
  Journey { leads, arrivals, ends, scales: proof_only(scales) }
}

// Each move takes as many leads out of one place as it brings into another.
proof fn moves_balance(moves: [Move], scales: [Integer], size: Int) {
  require every move in moves { move.step.from < size and move.step.to < size }
  claim range_list(0, size).sum(place => moving_in(moves, scales, place))
    == range_list(0, size).sum(place => moving_out(moves, scales, place))

  prove every move in moves {
    range_list(0, size).sum(place => if move.step.to == place { carried(move, scales) } else { 0 })
      == carried(move, scales)
  } by {
    only_term(size, move.step.to, carried(move, scales))
  }

  prove every move in moves {
    range_list(0, size)
        .sum(place => if move.step.from == place { carried(move, scales) } else { 0 })
      == carried(move, scales)
  } by {
    only_term(size, move.step.from, carried(move, scales))
  }

  sum_by_rows_or_columns(
    moves,
    range_list(0, size),
    (move, place) => if move.step.to == place { carried(move, scales) } else { 0 },
    move => carried(move, scales),
    place => moving_in(moves, scales, place),
  )
  sum_by_rows_or_columns(
    moves,
    range_list(0, size),
    (move, place) => if move.step.from == place { carried(move, scales) } else { 0 },
    move => carried(move, scales),
    place => moving_out(moves, scales, place),
  )
}

// Adding up the equations of all the places cancels every move, and leaves the start and the ends.
proof fn no_lead_is_lost(
  moves: [Move],
  scales: [Integer],
  arrivals: [Integer],
  ends: [Bool],
  start: Int,
  leads: Int,
) {
  require 0 <= start < ends.size
  require every move in moves { move.step.from < ends.size and move.step.to < ends.size }
  require every place in 0..ends.size {
    ended_at(arrivals, ends, place) + moving_out(moves, scales, place)
      == (if start == place { leads } else { 0 }) + moving_in(moves, scales, place)
  }

  claim range_list(0, ends.size).sum(place => ended_at(arrivals, ends, place)) == leads

  moves_balance(moves, scales, ends.size)
  only_term(ends.size, start, leads)
}
