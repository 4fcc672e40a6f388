// What the leads that are in the funnel now will bring in, and what they'll cost.
import big { Integer }
import ./fraction { Fraction }
import ./funnel { Funnel, Move, Place, Step }
import ./outlook { Amount, Outlook }
import ./shares { Shares }

// The sums of money are for all of the leads together.
pub data Forecast { leads: Integer, shares: Shares, revenue: Fraction, cost: Amount }

pub type Profit = finite(Fraction) | endless_loss

// An endless loss is worse than any other, and ties with itself.
pub fn Profit.beats(self, other: Profit) -> Bool {
  :finite(own) = self else return false
  :finite(others) = other else return true
  own.compare(others) > 0
}

pub fn Forecast.profit(self) -> Profit {
  match @cost {
    :finite(cost) => :finite(@revenue.sub(cost))
    :endless => :endless_loss
  }
}

// `found` is what becomes of each of the leads.
fn Forecast.of(funnel: Funnel, found: Outlook, leads: Integer) -> Forecast {
  count = fraction.whole(leads)
  cost: Amount = match found.cost(funnel) {
    :finite(average) => :finite(average.mul(count))
    :endless => :endless
  }

  Forecast { leads, shares: found.shares, revenue: found.revenue(funnel).mul(count), cost }
}

// Returns the stages that have more than 0 leads, in the funnel's order.
pub fn stages_with_leads(funnel: Funnel) -> List<Size> {
  var stages = List<Size>()
  for stage in funnel.outcome_count..funnel.places.size {
    if fraction.is_positive(funnel.leads_in(stage)) { stages.push(stage) }
  }

  stages
}

// Returns a forecast for the leads in each of these stages.
pub fn by_stage(funnel: Funnel, stages: [Size]) -> List<Forecast> {
  found = outlook.outlooks(funnel, stages)
  List.filled_by(stages.size, at => Forecast.of(funnel, found[at], funnel.leads_in(stages[at])))
}

// This is for all of the leads. It takes one solve, however many stages they're in.
pub fn total(funnel: Funnel) -> Forecast {
  (pooled, leads) = with_source(funnel)
  Forecast.of(pooled, Outlook.from_stage(pooled, funnel.places.size), leads)
}

// Adds a free stage after the others, whose move to each stage has that stage's leads as its count.
// So the average lead from there is the average of all the leads. It also returns their number.
fn with_source(funnel: Funnel) -> (Funnel, Integer) {
  source = funnel.places.size
  var places = copy funnel.places, moves = copy funnel.moves, leads = Integer.from_int(0)
  places.push(Place { name: "(all)", cost: fraction.zero() })
  for stage in funnel.outcome_count..source {
    count = funnel.leads_in(stage)
    moves.push(Move { step: Step { from: source, to: stage }, count })
    leads = leads.add(count)
  }

  (Funnel { places, outcome_count: funnel.outcome_count, moves }, leads)
}
