// A funnel: its outcomes and stages, and the moves that were counted between them.
import big { Integer }
import ./fraction { Fraction }
import ./spelling

// An outcome or a stage. Its cost is paid on each arrival. The last two fields are none if the file
// has no such line, which isn't always the same as a line that says 0.
pub data Place {
  name: Text,
  cost: Fraction,
  value: Fraction? = none,  // what one lead brings by ending in this outcome
  leads: Integer? = none,   // how many leads are in this stage now
}

// `from` and `to` are positions in the funnel's places.
pub data Step { from: Size, to: Size }
pub data Move { step: Step, count: Integer } where not count.negative

// The outcomes come first among the places, and then the stages. No move leaves an outcome.
pub data Funnel { places: List<Place>, outcome_count: Size, moves: List<Move> }
  where outcome_count <= places.size,
    every move in moves {
      outcome_count <= move.step.from < places.size and move.step.to < places.size
    }

// For claims: how often one move was made, and how often a lead left a place by any move.
pub spec fn Funnel.count(self, from: Int, to: Int) -> Int { count_among(@moves, from, to) }
pub spec fn Funnel.exits(self, from: Int) -> Int { exits_among(@moves, from) }

// For claims: the number on a stage's `leads` line, or else 0.
pub spec fn Funnel.listed_leads(self, stage: Int) -> Int {
  if 0 <= stage < @places.size and @places[stage].leads is some(count) { count.value() } else { 0 }
}

pub spec fn count_among(moves: [Move], from: Int, to: Int) -> Int {
  claim result >= 0

  moves.sum(move => if move.step.from == from and move.step.to == to {
    move.count.value()
  } else {
    0
  })
}

pub spec fn exits_among(moves: [Move], from: Int) -> Int {
  claim result >= 0

  moves.sum(move => if move.step.from == from { move.count.value() } else { 0 })
}

pub fn Funnel.name(self, place: Size) -> Str { @places[place].name }

pub fn Funnel.step_name(self, step: Step) -> Text { "{@name(step.from)} -> {@name(step.to)}" }

pub fn Funnel.is_outcome(self, place: Size) -> Bool { place < @outcome_count }

// A value of 0 counts.
pub fn Funnel.has_values(self) -> Bool { @places.any(place => place.value is not none) }

pub fn Funnel.leads_in(self, stage: Size) -> Integer {
  claim result.value() == @listed_leads(stage)

  @places[stage].leads else Integer.from_int(0)
}

// Ignores case, spacing and invisible characters.
pub fn Funnel.find(self, name: Str) -> Size? {
  key = spelling.key(name)
  @places.find_where(place => spelling.key(place.name) == key)
}
