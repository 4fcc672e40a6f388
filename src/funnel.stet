// A funnel: its outcomes and stages, and the moves that were counted between them.
import big { Integer }
import unicode
import ./fraction { Fraction }

// An outcome or a stage. Its cost is paid on each arrival.
pub data Place { name: Text, cost: Fraction }

// `from` and `to` are positions in the funnel's places.
pub data Step { from: Size, to: Size }
pub data Move { step: Step, count: Integer } where not count.negative

// The outcomes come first among the places, and then the stages. No move leaves an outcome.
pub data Funnel { places: List<Place>, outcome_count: Size, moves: List<Move> }
  where outcome_count <= places.size,
    every move in moves {
      outcome_count <= move.step.from < places.size and move.step.to < places.size
    }

pub fn Funnel.name(self, place: Size) -> Str { @places[place].name }

pub fn Funnel.is_outcome(self, place: Size) -> Bool { place < @outcome_count }

// Ignores case, and spaces around the name.
pub fn Funnel.find(self, name: Str) -> Size? {
  key = unicode.name_key(name)
  @places.find_where(place => unicode.name_key(place.name) == key)
}
