// What becomes of a lead that starts at a given stage: its outcomes, visits and cost.
import ./flow { Journey }
import ./fraction { Fraction }
import ./funnel { Funnel }
import ./shares { Shares }
import ./stuck

// An average for each lead. It's endless if some leads run it up forever in a trap.
pub type Amount = finite(Fraction) | endless

pub type Outlook {
  pub readonly shares: Shares,
  journey: Journey,
  circled: List<Int>,  // the stages of the traps that some of the leads fall into
}

pub fn outlooks(funnel: Funnel, starts: [Size]) -> List<Outlook> {
  snags = stuck.find_snags(funnel)
  is_stuck = snags.flags(funnel.places.size)
  ends = List.filled_by(is_stuck.size, place => funnel.is_outcome(place) or is_stuck[place])

  var found = List<Outlook>()
  for journey in take flow.journeys(funnel, ends, starts) {
    entered = snags.traps.filter(trap => trap.any(stage => not journey.arrivals[stage].is_zero()))
    shares = Shares.of(journey, funnel.outcome_count)
    found.push(Outlook { shares, journey, circled: entered.flat_map(trap => trap) })
  }

  found
}

pub fn Outlook.from_stage(funnel: Funnel, start: Size) -> Outlook { outlooks(funnel, [start])[0] }

// Starting at a stage counts as a visit to it.
pub fn Outlook.visits_to(self, place: Size) -> Amount {
  if @circled.has(place) { return :endless }
  :finite(Fraction(@journey.arrivals[place], @journey.leads))
}

// Counts the visits to all stages. Reaching an outcome isn't one.
pub fn Outlook.visits(self, funnel: Funnel) -> Amount {
  @total(place => if funnel.is_outcome(place) { fraction.zero() } else { fraction.one() })
}

pub fn Outlook.cost_at(self, funnel: Funnel, only: Size) -> Amount {
  @total(place => if place == only { funnel.places[place].cost } else { fraction.zero() })
}

pub fn Outlook.cost(self, funnel: Funnel) -> Amount { @total(place => funnel.places[place].cost) }

// Returns the cost of all the leads, divided among those that reach the outcome, or none if no
// lead does.
pub fn Outlook.cost_per(self, funnel: Funnel, outcome: Size) -> Amount? {
  leads_needed = try fraction.one().over(@shares.get(outcome))
  match @cost(funnel) {
    :finite(cost) => :finite(cost.mul(leads_needed))
    :endless => :endless
  }
}

// Adds up what a lead is charged for each of its arrivals. Circling in a trap is free if none of
// its stages charges.
fn Outlook.total(self, charge_at: fn(Int) -> Fraction) -> Amount {
  if @circled.any(stage => not charge_at(stage).is_zero()) { return :endless }

  var total = fraction.zero()
  for place, count in @journey.arrivals {
    charge = charge_at(place)
    if not charge.is_zero() { total = total.add(charge.mul(fraction.whole(count))) }
  }

  :finite(Fraction(total.numerator, total.denominator.mul(@journey.leads)))
}
