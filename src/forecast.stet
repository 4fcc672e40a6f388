// What the leads that are in the funnel now will bring in, and what they'll cost.
import big { Integer }
import ./fraction { Fraction }
import ./funnel { Funnel, Move, Place, Step }
import ./outlook { Amount, Outlook }
import ./shares { Shares }

pub data Forecast { leads: Integer, shares: Shares, money: Money, basis: ProofOnly<Outlook> }

// These are for all of a forecast's leads together.
pub data Money { revenue: Fraction, cost: Amount }

// The figures are those of the average lead from `start` in this funnel, times the leads.
pub spec fn Forecast.is_for(self, funnel: Funnel, start: Int) -> Bool {
  @basis.describes(funnel, start) and @follows_basis(funnel)
}

spec fn Forecast.follows_basis(self, funnel: Funnel) -> Bool {
  journey = @basis.journey
  earned = outlook.takings(funnel.places, journey.arrivals, funnel.outcome_count)
  owed = outlook.bill(funnel.places, journey.arrivals, funnel.places.size)
  is_endless = any stage in @basis.circled {
    0 <= stage < funnel.places.size and funnel.places[stage].cost.top() != 0
  }

  @shares == @basis.shares
    and @money.revenue.equals(earned.top * @leads.value(), earned.bottom * journey.leads.value())
    and (@money.cost is :endless) == is_endless
    and if @money.cost is :finite(cost) {
      cost.equals(owed.top * @leads.value(), owed.bottom * journey.leads.value())
    }
}

pub type Profit = finite(Fraction) | endless_loss

// An endless loss is worse than any other, and ties with itself.
pub fn Profit.beats(self, other: Profit) -> Bool {
  claim if self is :endless_loss { not result }
  claim if self is :finite(own) {
    result == if other is :finite(others) { not own.at_most(others) } else { true }
  }

  :finite(own) = self else return false
  :finite(others) = other else return true
  own.compare(others) > 0
}

pub fn Money.profit(self) -> Profit {
  claim (result is :endless_loss) == (@cost is :endless)
  claim if result is :finite(profit) and @cost is :finite(cost) {
    profit.equals(
      @revenue.top() * cost.bottom() - cost.top() * @revenue.bottom(),
      @revenue.bottom() * cost.bottom(),
    )
  }

  match @cost {
    :finite(cost) => :finite(@revenue.sub(cost))
    :endless => :endless_loss
  }
}

// `found` is what becomes of each of the leads.
fn Forecast.of(funnel: Funnel, found: Outlook, leads: Integer) -> Forecast {
  claim result.leads == leads and result.basis == found and result.follows_basis(funnel)

  count = fraction.whole(leads)
  cost: Amount = match found.cost(funnel) {
    :finite(average) => :finite(average.mul(count))
    :endless => :endless
  }

  money = Money { revenue: found.revenue(funnel).mul(count), cost }
  Forecast { leads, shares: found.shares, money, basis: proof_only(found) }
}

// Returns the stages that have more than 0 leads, in the funnel's order.
pub fn stages_with_leads(funnel: Funnel) -> List<Size> {
  claim every stage: Size {
    result.has(stage) == (stage >= funnel.outcome_count and funnel.listed_leads(stage) > 0)
  }

  claim every at in 1..result.size { result[at - 1] < result[at] }

  var stages = List<Size>()
  for stage in funnel.outcome_count..funnel.places.size {
    if fraction.is_positive(funnel.leads_in(stage)) { stages.push(stage) }
  }

  stages
}

// Returns a forecast for the leads in each of these stages.
pub fn by_stage(funnel: Funnel, stages: [Size]) -> List<Forecast> {
  claim result.size == stages.size
  claim every at, row in result {
    row.is_for(funnel, stages[at]) and row.leads.value() == funnel.listed_leads(stages[at])
  }

  found = outlook.outlooks(funnel, stages)
  List.filled_by(stages.size, at => Forecast.of(funnel, found[at], funnel.leads_in(stages[at])))
}

pub spec fn all_leads(funnel: Funnel) -> Int {
  range_list(funnel.outcome_count, funnel.places.size).sum(stage => funnel.listed_leads(stage))
}

// This is for all of the leads. It takes one solve, however many stages they're in.
pub fn total(funnel: Funnel) -> Forecast {
  claim result.leads.value() == all_leads(funnel)
  claim result.is_for(with_source(funnel).0, funnel.places.size)

  (pooled, leads) = with_source(funnel)
  Forecast.of(pooled, Outlook.from_stage(pooled, funnel.places.size), leads)
}

// Adds a free stage after the others, whose move to each stage has that stage's leads as its count.
// So the average lead from there is the average of all the leads. It also returns their number.
fn with_source(funnel: Funnel) -> (Funnel, Integer) {
  spec added = funnel.places.size
  claim result.1.value() == all_leads(funnel)

  // The new stage sends each stage its own leads, and no other move is added or changed.
  claim every from: Int {
    every to: Int {
      is_new = from == added and to >= funnel.outcome_count
      result.0.count(from, to)
        == funnel.count(from, to) + if is_new { funnel.listed_leads(to) } else { 0 }
    }
  }

  // It's free, and the outcomes, costs and values are left alone.
  claim result.0.outcome_count == funnel.outcome_count
    and funnel.places.is_prefix_of(result.0.places)
  claim result.0.places.size == added + 1 and result.0.places[added].cost.top() == 0

  source = funnel.places.size
  var places = copy funnel.places, moves = copy funnel.moves, leads = Integer.from_int(0)
  places.push(Place { name: "(all)", cost: fraction.zero() })
  for stage in funnel.outcome_count..source {
    count = funnel.leads_in(stage)
    moves.push(Move { step: Step { from: source, to: stage }, count })
    leads = leads.add(count)
  }

  (Funnel { places, outcome_count: funnel.outcome_count, moves }, leads)
}
