// What becomes of a lead that starts at a given stage: its outcomes, visits and cost.
import big { Integer }
import ./flow { Journey }
import ./fraction { Fraction }
import ./funnel { Funnel, Place }
import ./proofs/sums
import ./shares { Shares }
import ./stuck { has_recorded_exit }

// An average for each lead. It's endless if some leads run it up forever in a trap.
pub type Amount = finite(Fraction) | endless

pub type Outlook {
  pub readonly shares: Shares,
  pub readonly journey: Journey,
  pub readonly circled: List<Int>,  // the stages of the traps that some of the leads fall into
}

// The figures are those of leads who start at `start` in this funnel.
pub spec fn Outlook.describes(self, funnel: Funnel, start: Int) -> Bool {
  @journey.solves(funnel, start)
    and are_ends(funnel, @journey.ends)
    and @shares.are_of(@journey, funnel.outcome_count)
    and are_circled(funnel, @journey, @circled)
}

// These stages are a closed group with exits, where journeys end. They include every such stage
// that a lead arrives at, and there are none unless a lead arrives at one of them.
pub spec fn are_circled(funnel: Funnel, journey: Journey, circled: [Int]) -> Bool {
  stuck.is_trap(funnel, circled)
    and (every stage in circled { 0 <= stage < journey.ends.size and journey.ends[stage] })
    and (every stage, count in journey.arrivals {
      if count.value() > 0 and journey.ends[stage] and has_recorded_exit(funnel, stage) {
        circled.has(stage)
      }
    })
    and (circled.is_empty() or any stage in circled { journey.arrivals[stage].value() > 0 })
}

// Journeys end at every outcome and dead end. If they end at a stage that has exits, each of those
// leads to another such stage, so nobody is stopped short of an outcome.
pub spec fn are_ends(funnel: Funnel, ends: [Bool]) -> Bool {
  ends.size == funnel.places.size
    and (every place, is_end in ends { is_end or has_recorded_exit(funnel, place) })
    and every move in funnel.moves {
      if move.count.value() != 0 and ends[move.step.from] {
        ends[move.step.to] and move.step.to >= funnel.outcome_count
      }
    }
}

pub fn outlooks(funnel: Funnel, starts: [Size]) -> List<Outlook> {
  claim result.size == starts.size
  claim every at, found in result { found.describes(funnel, starts[at]) }

  snags = stuck.find_snags(funnel)
  is_stuck = snags.flags(funnel.places.size)
  ends = List.filled_by(is_stuck.size, place => funnel.is_outcome(place) or is_stuck[place])

  prove are_ends(funnel, ends)
  prove are_all_traps(funnel, snags.traps, ends)

  var found = List<Outlook>()
  for at, journey in take flow.journeys(funnel, ends, starts) {
    invariant found.size == at
      and every done, earlier in found { earlier.describes(funnel, starts[done]) }

    shares = Shares.of(journey, funnel.outcome_count)
    circled = find_circled(funnel, snags.traps, journey)
    found.push(Outlook { shares, journey, circled })
  }

  found
}

// Returns the stages of the traps that some of the leads fall into.
fn find_circled(funnel: Funnel, traps: [List<Int>], journey: Journey) -> List<Int> {
  proved require journey.ends.size == funnel.places.size
    and are_all_traps(funnel, traps, journey.ends)
  claim are_circled(funnel, journey, result)

  entered = traps.filter(trap => trap.any(stage => not journey.arrivals[stage].is_zero()))
  circled = entered.flat_map(trap => trap)
  prove every stage: Int {
    circled.has(stage) == any trap in traps { trap.has(stage) and is_entered(trap, journey) }
  }

  prove every stage in circled {
    has_recorded_exit(funnel, stage) and 0 <= stage < journey.ends.size and journey.ends[stage]
  }

  circled
}

// Among the stages that have exits, journeys end at just those that are in these traps.
spec fn are_all_traps(funnel: Funnel, traps: [List<Int>], ends: [Bool]) -> Bool {
  (every trap in traps {
    stuck.is_trap(funnel, trap) and every stage in trap { 0 <= stage < ends.size and ends[stage] }
  })
    and every stage, is_end in ends {
      if is_end and has_recorded_exit(funnel, stage) {
        any trap in traps { trap.has(stage) }
      }
    }
}

spec fn is_entered(trap: [Int], journey: Journey) -> Bool {
  any stage in trap {
    0 <= stage < journey.arrivals.size and journey.arrivals[stage].value() > 0
  }
}

pub fn Outlook.from_stage(funnel: Funnel, start: Size) -> Outlook {
  claim result.describes(funnel, start)

  outlooks(funnel, [start])[0]
}

// All of the leads who arrive at a dead end are in the stuck share, and none of them moves on.
pub proof fn dead_ends_count_as_stuck(found: Outlook, funnel: Funnel, start: Size, stage: Size) {
  require found.describes(funnel, start)
  require funnel.outcome_count <= stage < funnel.places.size, not has_recorded_exit(funnel, stage)
  claim found.shares.parts[funnel.outcome_count].value() >= found.journey.arrivals[stage].value()
  claim flow.moving_out(funnel.moves, found.journey.scales, stage) == 0

  journey = found.journey
  sums.term_is_at_most_sum(
    funnel.outcome_count,
    funnel.places.size,
    stage,
    place => flow.ended_at(journey.arrivals, journey.ends, place),
  )
}

// Starting at a stage counts as a visit to it.
pub fn Outlook.visits_to(self, place: Size) -> Amount {
  claim (result is :endless) == @circled.has(place)
  claim if result is :finite(visits) {
    place < @journey.arrivals.size
      and visits.equals(@journey.arrivals[place].value(), @journey.leads.value())
  }

  if @circled.has(place) { return :endless }
  :finite(Fraction(@journey.arrivals[place], @journey.leads))
}

// Counts the visits to all stages. Reaching an outcome isn't one.
pub fn Outlook.visits(self, funnel: Funnel) -> Amount {
  require @journey.arrivals.size == funnel.places.size
  claim (result is :endless) == not @circled.is_empty()
  claim if result is :finite(visits) {
    visits.equals(
      @journey.arrivals[funnel.outcome_count..].sum(count => count.value()),
      @journey.leads.value(),
    )
  }

  if not @circled.is_empty() { return :endless }

  var total = Integer.from_int(0)
  for count in @journey.arrivals[funnel.outcome_count..] { total = total.add(count) }
  :finite(Fraction(total, @journey.leads))
}

// Circling in a trap is free at a stage that doesn't charge.
pub fn Outlook.cost_at(self, funnel: Funnel, place: Size) -> Amount {
  require place < funnel.places.size, @journey.arrivals.size == funnel.places.size
  spec price = funnel.places[place].cost
  claim (result is :endless) == (@circled.has(place) and price.top() != 0)
  claim if result is :finite(cost) {
    cost.equals(
      price.top() * @journey.arrivals[place].value(),
      price.bottom() * @journey.leads.value(),
    )
  }

  charge = funnel.places[place].cost
  if @circled.has(place) and not charge.is_zero() { return :endless }
  :finite(charge.mul(Fraction(@journey.arrivals[place], @journey.leads)))
}

// A sum of money, as a fraction of any size.
pub spec data Bill { top: Int, bottom: Int }

// Adds up each of the first `size` places' costs, times its arrivals.
pub spec fn bill(places: [Place], arrivals: [Integer], size: Int) -> Bill {
  claim result.bottom > 0

  if size <= 0 or size > places.size or size > arrivals.size { return Bill { top: 0, bottom: 1 } }
  before = bill(places, arrivals, size - 1)
  price = places[size - 1].cost
  Bill {
    top: before.top * price.bottom() + price.top() * arrivals[size - 1].value() * before.bottom,
    bottom: before.bottom * price.bottom(),
  }
}

pub fn Outlook.cost(self, funnel: Funnel) -> Amount {
  require @journey.arrivals.size == funnel.places.size
  claim (result is :endless) == any stage in @circled {
    0 <= stage < funnel.places.size and funnel.places[stage].cost.top() != 0
  }

  claim if result is :finite(cost) {
    owed = bill(funnel.places, @journey.arrivals, funnel.places.size)
    cost.equals(owed.top, owed.bottom * @journey.leads.value())
  }

  if @circled.any(stage => not funnel.places[stage].cost.is_zero()) { return :endless }

  var total = fraction.zero()
  for at, place in funnel.places {
    spec owed = bill(funnel.places, @journey.arrivals, at)

    invariant total.equals(owed.top, owed.bottom)

    if place.cost.is_zero() { continue }
    total = total.add(place.cost.mul(fraction.whole(@journey.arrivals[at])))
  }

  :finite(Fraction(total.numerator, total.denominator.mul(@journey.leads)))
}

// Adds up each of the first `size` places' values, times its arrivals.
pub spec fn takings(places: [Place], arrivals: [Integer], size: Int) -> Bill {
  claim result.bottom > 0

  if size <= 0 or size > places.size or size > arrivals.size { return Bill { top: 0, bottom: 1 } }
  before = takings(places, arrivals, size - 1)
  value = places[size - 1].value else return before
  Bill {
    top: before.top * value.bottom() + value.top() * arrivals[size - 1].value() * before.bottom,
    bottom: before.bottom * value.bottom(),
  }
}

// What the average lead brings. Stuck leads bring nothing, and nor does an outcome with no value.
pub fn Outlook.revenue(self, funnel: Funnel) -> Fraction {
  require @journey.arrivals.size == funnel.places.size
  claim {
    earned = takings(funnel.places, @journey.arrivals, funnel.outcome_count)
    result.equals(earned.top, earned.bottom * @journey.leads.value())
  }

  var total = fraction.zero()
  for outcome in 0..funnel.outcome_count {
    spec earned = takings(funnel.places, @journey.arrivals, outcome)

    invariant total.equals(earned.top, earned.bottom)

    value = funnel.places[outcome].value else continue
    total = total.add(value.mul(fraction.whole(@journey.arrivals[outcome])))
  }

  Fraction(total.numerator, total.denominator.mul(@journey.leads))
}

// Returns the cost of all the leads, divided among those that reach the outcome, or none if no
// lead does.
pub fn Outlook.cost_per(self, funnel: Funnel, outcome: Size) -> Amount? {
  require outcome < @shares.parts.size, @journey.arrivals.size == funnel.places.size
  claim (result is none) == (@shares.parts[outcome].value() == 0)

  // If each lead who reaches the outcome paid this, that would cover the cost of all leads exactly.
  claim if result is some(unit_cost) {
    match @cost(funnel) {
      :finite(cost) => unit_cost is :finite(price)
        and cost.equals(
          price.top() * @shares.parts[outcome].value(),
          price.bottom() * @shares.whole.value(),
        )
      :endless => unit_cost is :endless
    }
  }

  leads_needed = try fraction.one().over(@shares.get(outcome))
  match @cost(funnel) {
    :finite(cost) => :finite(cost.mul(leads_needed))
    :endless => :endless
  }
}
