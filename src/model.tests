// Generated funnels with any number of outcomes up to three and counts of any size, and an exact
// model of them. It adds up the chances of all paths, so it has no equations and looks for no
// traps.
//
// This model is exact, so it can check every printed digit and tie, even with huge counts. But it
// uses the program's own fractions, and its algorithm takes some thought to trust. ./sketches is a
// second model that has neither weakness. Keep the two apart, so that one slip can't change both.
import big { Integer }
import ./fraction { Fraction }
import ./funnel { Funnel, Step }
import ./notation
import ./outlook { Amount }
import ./scores { Goal }

// A choice among a few things, which wraps around if there are fewer.
pub type Pick = Int where 0 <= it <= 6

type Few = Int where 0 <= it <= 3
type OutcomeCount = Int where 1 <= it <= 3
type StageCount = Int where 1 <= it <= 4

// Small counts make dead ends, traps and ties, and huge ones make rates next to 0 and 1.
pub type Count = few(Few) | many(u16) | huge(u64)

fn Count.number(self) -> Integer {
  match self {
    :few(count) => Integer.from_int(count)
    :many(count) => Integer.from_int(count)
    :huge(count) => big.Nat.from_u64(count).to_integer().add_int(1).shl(64).add_int(1)
  }
}

// The outcomes are numbered first, and then the stages.
pub data Drawing {
  outcome_count: OutcomeCount,
  stage_count: StageCount,
  moves: [(Pick, Pick, Count); 9],
  cents: [u16?; 7],
  value_cents: [u16?; 3],
  leads: [Count?; 4],
}

pub fn Drawing.size(self) -> Size { @outcome_count + @stage_count }
pub fn Drawing.outcome(self, pick: Pick) -> Size { pick % @outcome_count }
pub fn Drawing.stage(self, pick: Pick) -> Size { @outcome_count + pick % @stage_count }
pub fn Drawing.place(self, pick: Pick) -> Size { pick % @size() }

pub fn Drawing.name(self, place: Int) -> Text {
  if place < @outcome_count { "End{place}" } else { "Stage{place}" }
}

pub fn Drawing.value_of(self, place: Int) -> Fraction? {
  if place >= @outcome_count { return none }
  fraction.ratio(try @value_cents[place], 100)
}

pub fn Drawing.leads_in(self, place: Int) -> Integer? {
  if place < @outcome_count { return none }
  @leads[place - @outcome_count]?.number()
}

// The first few have a count of 0, and name all of the places in order.
pub fn Drawing.listed_moves(self) -> List<(Size, Size, Integer)> {
  naming = List.filled_by(max(@outcome_count, @stage_count), at => {
    (@stage(at), @outcome(at), Integer.from_int(0))
  })

  naming + @moves.map(((from, to, count)) => (@stage(from), @place(to), count.number()))
}

pub fn Drawing.text(self) -> Text {
  var text = ""
  for outcome in 0..@outcome_count { text.add("outcome {@name(outcome)}\n") }
  for (from, to, count) in @listed_moves() { text.add("{@name(from)} -> {@name(to)}: {count}\n") }
  for place in 0..@size() {
    if @cents[place] is some(cents) { text.add("cost {@name(place)}: {in_units(cents)}\n") }
    if @leads_in(place) is some(count) { text.add("leads {@name(place)}: {count}\n") }
    if place < @outcome_count and @value_cents[place] is some(cents) {
      text.add("value {@name(place)}: {in_units(cents)}\n")
    }
  }

  text
}

fn in_units(cents: Int) -> Text { "{cents / 100}.{(cents % 100).zero_pad(2)}" }

pub fn Drawing.funnel(self) -> Funnel { notation.parse(@text()) }

// `rates` has the chance of each move, by where it's from and then where it's to.
pub data Model { outcome_count: Size, rates: List<List<Fraction>>, costs: List<Fraction> }

pub fn Drawing.model(self) -> Model {
  var counts = List.filled(@size(), List.filled(@size(), fraction.zero()))
  for (from, to, count) in @listed_moves() {
    counts[from][to] = counts[from][to].add(fraction.whole(count))
  }

  Model {
    outcome_count: @outcome_count,
    rates: counts.map(row => scaled_to(row, fraction.one())),
    costs: List.filled_by(@size(), place => fraction.ratio(@cents[place] else 0, 100)),
  }
}

// The stage's other rates are scaled to fill the rest. If it has none, those leads just vanish.
pub fn Model.with_rate(self, from: Size, to: Size, rate: Fraction) -> Model {
  var rates = copy @rates
  rates[from][to] = fraction.zero()
  rates[from] = scaled_to(rates[from], fraction.one().sub(rate))
  rates[from][to] = rate
  Model { ..self, rates }
}

// Keeps the proportions of the parts. If they're all 0, they stay so.
fn scaled_to(parts: [Fraction], wanted: Fraction) -> List<Fraction> {
  var total = fraction.zero()
  for part in parts { total = total.add(part) }
  parts.map(part => part.mul(wanted).over(total)?.in_lowest_terms() else fraction.zero())
}

fn plus(a: Amount, b: Amount) -> Amount {
  if a is :finite(x) and b is :finite(y) { :finite(x.add(y).in_lowest_terms()) } else { :endless }
}

fn is_nothing(amount: Amount) -> Bool { amount is :finite(value) and value.is_zero() }

fn times(a: Amount, b: Amount) -> Amount {
  if is_nothing(a) or is_nothing(b) { return :finite(fraction.zero()) }
  if a is :finite(x) and b is :finite(y) { :finite(x.mul(y)) } else { :endless }
}

// Returns 1 + c + c² + …, for going around a loop any number of times.
fn repeated(chance: Amount) -> Amount {
  :finite(value) = chance else return :endless
  :finite(fraction.one().over(fraction.one().sub(value)) else return :endless)
}

// How often the average lead is at each place.
pub data Tour { arrivals: List<Amount>, outcome_count: Size, costs: List<Fraction> }

// This is Kleene's algorithm, which lets paths go by way of one more place at a time.
pub fn Model.tour(self, start: Size) -> Tour {
  var paths = @rates.map(row => row.map(rate => Amount.finite(rate)))
  for via in @outcome_count..paths.size {
    onward = paths[via].map(chance => times(repeated(paths[via][via]), chance))
    for edit row in paths {
      reaching = copy row[via]
      if is_nothing(reaching) { continue }
      for to, chance in onward { row[to] = plus(row[to], times(reaching, chance)) }
    }
  }

  paths[start][start] = plus(paths[start][start], :finite(fraction.one()))
  Tour { arrivals: paths[start], outcome_count: @outcome_count, costs: @costs }
}

pub fn Model.share_at(self, goal: Goal, step: Step, rate: Fraction) -> Fraction {
  @with_rate(step.from, step.to, rate).tour(goal.start).share(goal.outcome)
}

pub fn Tour.share(self, outcome: Size) -> Fraction {
  :finite(share) = @arrivals[outcome] else panic("a lead reaches an outcome at most once")
  share
}

pub fn Tour.stuck_share(self) -> Fraction {
  var left = fraction.one()
  for outcome in 0..@outcome_count { left = left.sub(@share(outcome)) }
  left
}

pub fn Tour.visits(self) -> Amount { total(@arrivals[@outcome_count..]) }

pub fn Tour.cost_at(self, place: Size) -> Amount { times(@arrivals[place], :finite(@costs[place])) }

pub fn Tour.cost(self) -> Amount { total(List.filled_by(@costs.size, place => @cost_at(place))) }

pub fn Tour.cost_per(self, outcome: Size) -> Amount? {
  times(@cost(), :finite(try fraction.one().over(@share(outcome))))
}

pub fn total(amounts: [Amount]) -> Amount {
  var sum = Amount.finite(fraction.zero())
  for amount in amounts { sum = plus(sum, amount) }
  sum
}

pub fn written(amount: Amount?) -> Text {
  match amount {
    some(:finite(value)) => value.exact_text()
    some(:endless) => "endless"
    none => "-"
  }
}

// What becomes of some leads. `ended` has a number for each outcome, and then those that are stuck.
pub data Tally { leads: Integer, ended: List<Fraction>, revenue: Fraction, cost: Amount }

// Follows the leads of each of these stages in turn, at the model's rates, and adds them up.
pub fn Drawing.tally(self, plain: Model, stages: [Size]) -> Tally {
  var sum = Tally {
    leads: Integer.from_int(0),
    ended: List.filled(@outcome_count + 1, fraction.zero()),
    revenue: fraction.zero(),
    cost: :finite(fraction.zero()),
  }

  for stage in stages {
    leads = @leads_in(stage) else continue
    count = fraction.whole(leads)
    tour = plain.tour(stage)
    sum.leads = sum.leads.add(leads)
    sum.cost = plus(sum.cost, times(tour.cost(), :finite(count)))
    for end, edit ended in sum.ended {
      share = if end < @outcome_count { tour.share(end) } else { tour.stuck_share() }
      ended = ended.add(share.mul(count)).in_lowest_terms()
    }
  }

  for outcome in 0..@outcome_count {
    if @value_of(outcome) is some(value) {
      sum.revenue = sum.revenue.add(value.mul(sum.ended[outcome]))
    }
  }

  sum
}

pub fn Drawing.stages(self) -> List<Size> { List.filled_by(@stage_count, at => @stage(at)) }

// Returns none for an endless loss.
pub fn Tally.profit(self) -> Fraction? {
  if @cost is :finite(cost) { @revenue.sub(cost) } else { none }
}
