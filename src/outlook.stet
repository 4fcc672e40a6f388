// What becomes of a lead that starts at a given stage: its outcomes, visits and cost.
import ./flow { Journey }
import ./fraction { Fraction }
import ./funnel { Funnel }
import ./proofs/sums
import ./shares { Shares }
import ./stuck { has_recorded_exit }

// An average for each lead. It's endless if some leads run it up forever in a trap.
pub type Amount = finite(Fraction) | endless

pub type Outlook {
  pub readonly shares: Shares,
  pub readonly journey: Journey,
  circled: List<Int>,  // the stages of the traps that some of the leads fall into
}

// The figures are those of leads who start at `start` in this funnel.
pub spec fn Outlook.describes(self, funnel: Funnel, start: Int) -> Bool {
  @journey.solves(funnel, start)
    and are_ends(funnel, @journey.ends)
    and @shares.are_of(@journey, funnel.outcome_count)
}

// Journeys end at every outcome and dead end. If they end at a stage that has exits, each of those
// leads to another such stage, so nobody is stopped short of an outcome.
pub spec fn are_ends(funnel: Funnel, ends: [Bool]) -> Bool {
  ends.size == funnel.places.size
    and (every place, is_end in ends { is_end or has_recorded_exit(funnel, place) })
    and every move in funnel.moves {
      if move.count.value() != 0 and ends[move.step.from] {
        ends[move.step.to] and move.step.to >= funnel.outcome_count
      }
    }
}

pub fn outlooks(funnel: Funnel, starts: [Size]) -> List<Outlook> {
  claim result.size == starts.size
  claim every at, found in result { found.describes(funnel, starts[at]) }

  snags = stuck.find_snags(funnel)
  is_stuck = snags.flags(funnel.places.size)
  ends = List.filled_by(is_stuck.size, place => funnel.is_outcome(place) or is_stuck[place])

  prove are_ends(funnel, ends)

  var found = List<Outlook>()
  for at, journey in take flow.journeys(funnel, ends, starts) {
    invariant found.size == at
      and every done, earlier in found { earlier.describes(funnel, starts[done]) }

    entered = snags.traps.filter(trap => trap.any(stage => not journey.arrivals[stage].is_zero()))
    shares = Shares.of(journey, funnel.outcome_count)
    found.push(Outlook { shares, journey, circled: entered.flat_map(trap => trap) })
  }

  found
}

pub fn Outlook.from_stage(funnel: Funnel, start: Size) -> Outlook {
  claim result.describes(funnel, start)

  outlooks(funnel, [start])[0]
}

// All of the leads who arrive at a dead end are in the stuck share, and none of them moves on.
pub proof fn dead_ends_count_as_stuck(found: Outlook, funnel: Funnel, start: Size, stage: Size) {
  require found.describes(funnel, start)
  require funnel.outcome_count <= stage < funnel.places.size, not has_recorded_exit(funnel, stage)
  claim found.shares.parts[funnel.outcome_count].value() >= found.journey.arrivals[stage].value()
  claim flow.moving_out(funnel.moves, found.journey.scales, stage) == 0

  journey = found.journey
  sums.term_is_at_most_sum(
    funnel.outcome_count,
    funnel.places.size,
    stage,
    place => flow.ended_at(journey.arrivals, journey.ends, place),
  )
}

// Starting at a stage counts as a visit to it.
pub fn Outlook.visits_to(self, place: Size) -> Amount {
  if @circled.has(place) { return :endless }
  :finite(Fraction(@journey.arrivals[place], @journey.leads))
}

// Counts the visits to all stages. Reaching an outcome isn't one.
pub fn Outlook.visits(self, funnel: Funnel) -> Amount {
  @total(place => if funnel.is_outcome(place) { fraction.zero() } else { fraction.one() })
}

pub fn Outlook.cost_at(self, funnel: Funnel, only: Size) -> Amount {
  @total(place => if place == only { funnel.places[place].cost } else { fraction.zero() })
}

pub fn Outlook.cost(self, funnel: Funnel) -> Amount { @total(place => funnel.places[place].cost) }

// Returns the cost of all the leads, divided among those that reach the outcome, or none if no
// lead does.
pub fn Outlook.cost_per(self, funnel: Funnel, outcome: Size) -> Amount? {
  leads_needed = try fraction.one().over(@shares.get(outcome))
  match @cost(funnel) {
    :finite(cost) => :finite(cost.mul(leads_needed))
    :endless => :endless
  }
}

// Adds up what a lead is charged for each of its arrivals. Circling in a trap is free if none of
// its stages charges.
fn Outlook.total(self, charge_at: fn(Int) -> Fraction) -> Amount {
  if @circled.any(stage => not charge_at(stage).is_zero()) { return :endless }

  var total = fraction.zero()
  for place, count in @journey.arrivals {
    charge = charge_at(place)
    if not charge.is_zero() { total = total.add(charge.mul(fraction.whole(count))) }
  }

  :finite(Fraction(total.numerator, total.denominator.mul(@journey.leads)))
}
