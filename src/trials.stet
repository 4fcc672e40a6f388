// Tries every step of a funnel, and puts the best first. What a trial is, and the figure that it's
// judged by, are up to the caller.
import cores
import ./fraction { Fraction }
import ./funnel { Funnel, Step }

// Returns a trial of each move's step, with the largest `figure` first. Ties stay in the funnel's
// order.
pub fn best_first<T: Copy + Owned>(
  funnel: Funnel,
  try_step: concurrent fn(Step) -> T,
  figure: fn(T) -> read Fraction,
) -> List<T> {
  claim if can_be_compared(result, figure) { is_best_first(result, figure) }

  // There's a trial for every move and no other.
  claim result.size == funnel.moves.size
  claim every move in funnel.moves {
    any trial in result { identical(trial, try_step(move.step)) }
  }

  claim every trial in result {
    any move in funnel.moves { identical(trial, try_step(move.step)) }
  }

  var trials = cores.map(funnel.moves, move => try_step(move.step))
  sort_best_first(edit trials, figure)
  trials
}

// This only leaves out figures whose products would have too many digits to fit in memory.
pub spec fn can_be_compared<T>(trials: [T], figure: fn(T) -> read Fraction) -> Bool {
  every a in trials {
    every b in trials { figure(a).compare(figure(b)) returns _ }
  }
}

pub spec fn is_best_first<T>(trials: [T], figure: fn(T) -> read Fraction) -> Bool {
  every later in 0..trials.size {
    every earlier in 0..later { figure(trials[later]).at_most(figure(trials[earlier])) }
  }
}

fn sort_best_first<T: Copy>(edit trials: List<T>, figure: fn(T) -> read Fraction) {
  claim is_permutation(trials, old trials)
  claim if can_be_compared(old trials, figure) { is_best_first(trials, figure) }

  prove every a in trials {
    every b in trials {
      every c in trials {
        if figure(a).at_most(figure(b)) and figure(b).at_most(figure(c)) {
          figure(a).at_most(figure(c))
        }
      }
    }
  }

  trials.sort_with((a, b) => figure(a).compare(figure(b)) > 0)
}
