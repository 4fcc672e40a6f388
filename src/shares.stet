// How a stage's leads divide among the outcomes and being stuck forever.
import big { Integer }
import ./flow { Journey }
import ./fraction { Fraction }

// Each share is its part over the whole. There's a part for each outcome, and then one for being
// stuck.
pub type Shares { pub readonly parts: List<Integer>, pub readonly whole: Integer }
  claim @whole.value() > 0
  claim every part in @parts { part.value() >= 0 }
  // The shares add up to exactly one.
  claim @parts.sum(part => part.value()) == @whole.value()

// Each outcome's part is the leads who arrive there. The stuck part is added up from the stages
// where journeys end, and isn't just what's left.
pub spec fn Shares.are_of(self, journey: Journey, outcome_count: Int) -> Bool {
  0 <= outcome_count <= journey.arrivals.size
    and @whole == journey.leads
    and @parts.size == outcome_count + 1
    and (every outcome in 0..outcome_count { @parts[outcome] == journey.arrivals[outcome] })
    and @parts[outcome_count].value() == range_list(outcome_count, journey.ends.size)
      .sum(stage => flow.ended_at(journey.arrivals, journey.ends, stage))
}

pub fn Shares.of(journey: Journey, outcome_count: Size) -> Shares {
  require outcome_count <= journey.ends.size
  require every outcome in 0..outcome_count { journey.ends[outcome] }
  claim result.are_of(journey, outcome_count)

  var parts = List<Integer>(), stuck = Integer.from_int(0)
  for place, count in journey.arrivals {
    invariant parts == journey.arrivals[..min(place, outcome_count)] and stuck.value() >= 0
    invariant stuck.value() == range_list(outcome_count, max(place, outcome_count))
      .sum(stage => flow.ended_at(journey.arrivals, journey.ends, stage))
    invariant parts.sum(part => part.value()) + stuck.value()
      == range_list(0, place).sum(done => flow.ended_at(journey.arrivals, journey.ends, done))

    if place < outcome_count {
      parts.push(count)
    } else if journey.ends[place] {
      stuck = stuck.add(count)
    }
  }

  parts.push(stuck)
  Shares { parts, whole: journey.leads }
}

pub fn Shares.get(self, at: Size) -> Fraction {
  claim at < @parts.size
    and result.top() == @parts[at].value()
    and result.bottom() == @whole.value()

  Fraction(@parts[at], @whole)
}
