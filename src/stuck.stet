// Finds the stages where leads stay forever.
import graph
import ./funnel { Funnel }

// A dead end is a stage with no recorded exits. A trap is a group of stages that pass leads to
// each other, and never to anywhere else. Both are in the funnel's order.
pub data Snags { dead_ends: List<Int>, traps: List<List<Int>> }

pub spec fn has_recorded_exit(funnel: Funnel, place: Int) -> Bool {
  any move in funnel.moves { move.step.from == place and move.count.value() != 0 }
}

pub fn find_snags(funnel: Funnel) -> Snags {
  // A stage is listed as a dead end exactly if it has no recorded exits.
  claim every stage in funnel.outcome_count..funnel.places.size {
    result.dead_ends.has(stage) == not has_recorded_exit(funnel, stage)
  }

  var dead_ends = List<Int>()
  for stage in funnel.outcome_count..funnel.places.size {
    if not funnel.moves.any(move => move.step.from == stage and not move.count.is_zero()) {
      dead_ends.push(stage)
    }
  }

  Snags { dead_ends, traps: find_traps(funnel) }
}

fn find_traps(funnel: Funnel) -> List<List<Int>> {
  var next = List.filled(funnel.places.size, List<Int>())
  for move in funnel.moves {
    if not move.count.is_zero() { next[move.step.from].push(move.step.to) }
  }

  groups = graph.Graph.of_lists(next).strongly_connected_components()
  traps = groups.to_lists().filter(group => group.all(stage => {
    not next[stage].is_empty() and next[stage].all(to => groups.labels[to] == groups.labels[stage])
  }))

  traps.map(trap => trap.sorted()).sorted()
}

// Returns a flag for each of the funnel's places.
pub fn Snags.flags(self, place_count: Size) -> List<Bool> {
  claim result.size == place_count

  var is_stuck = List.filled(place_count, false)
  for stage in @dead_ends + @traps.flat_map(trap => trap) { is_stuck[stage] = true }
  is_stuck
}
