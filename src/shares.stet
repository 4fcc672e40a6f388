// How a stage's leads divide among the outcomes and being stuck forever.
import big { Integer }
import ./flow { Journey }
import ./fraction { Fraction }

// Each share is its part over the whole. There's a part for each outcome, and then one for being
// stuck.
pub type Shares { pub readonly parts: List<Integer>, pub readonly whole: Integer }
  claim @whole.value() > 0
  claim every part in @parts { part.value() >= 0 }
  // The shares add up to exactly one.
  claim @parts.sum(part => part.value()) == @whole.value()

// The stuck share is added up from the places where leads get stuck. It isn't just what's left.
pub fn Shares.of(journey: Journey, outcome_count: Size) -> Shares {
  require outcome_count <= journey.ends.size
  require every outcome in 0..outcome_count { journey.ends[outcome] }
  claim result.whole == journey.leads and result.parts.size == outcome_count + 1
  claim every outcome in 0..outcome_count { result.parts[outcome] == journey.arrivals[outcome] }

  var parts = List<Integer>(), stuck = Integer.from_int(0)
  for place, count in journey.arrivals {
    invariant parts == journey.arrivals[..min(place, outcome_count)] and stuck.value() >= 0
    invariant parts.sum(part => part.value()) + stuck.value()
      == range_list(0, place).sum(done => flow.ended_at(journey.arrivals, journey.ends, done))

    if place < outcome_count {
      parts.push(count)
    } else if journey.ends[place] {
      stuck = stuck.add(count)
    }
  }

  parts.push(stuck)
  Shares { parts, whole: journey.leads }
}

pub fn Shares.get(self, at: Size) -> Fraction { Fraction(@parts[at], @whole) }
