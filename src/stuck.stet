// Finds the stages where leads stay forever.
import graph
import ./funnel { Funnel, Move }

// A dead end is a stage with no recorded exits. A trap is a group of stages that pass leads to
// each other, and never to anywhere else. Both are in the funnel's order.
pub data Snags { dead_ends: List<Int>, traps: List<List<Int>> }

pub spec fn has_recorded_exit(funnel: Funnel, place: Int) -> Bool {
  any move in funnel.moves { move.step.from == place and move.count.value() != 0 }
}

// Each of these stages has an exit, and none of their exits leaves the group.
pub spec fn is_trap(funnel: Funnel, group: [Int]) -> Bool {
  (every stage in group { has_recorded_exit(funnel, stage) }) and every move in funnel.moves {
    if move.count.value() != 0 and group.has(move.step.from) { group.has(move.step.to) }
  }
}

pub spec fn Snags.has(self, place: Int) -> Bool {
  @dead_ends.has(place) or any trap in @traps { trap.has(place) }
}

// No outcome is stuck, and no recorded move leads from a place that's stuck to one that isn't.
pub spec fn Snags.are_sealed(self, funnel: Funnel) -> Bool {
  (every outcome in 0..funnel.outcome_count { not @has(outcome) }) and every move in funnel.moves {
    if move.count.value() != 0 and @has(move.step.from) { @has(move.step.to) }
  }
}

pub fn find_snags(funnel: Funnel) -> Snags {
  // A stage is listed as a dead end exactly if it has no recorded exits.
  claim every stage in funnel.outcome_count..funnel.places.size {
    result.dead_ends.has(stage) == not has_recorded_exit(funnel, stage)
  }

  claim every trap in result.traps { is_trap(funnel, trap) }

  claim result.are_sealed(funnel)

  var dead_ends = List<Int>()
  for stage in funnel.outcome_count..funnel.places.size {
    if not funnel.moves.any(move => move.step.from == stage and not move.count.is_zero()) {
      dead_ends.push(stage)
    }
  }

  Snags { dead_ends, traps: find_traps(funnel) }
}

// However many moves a lead makes from a place that's counted as stuck, it reaches no outcome.
pub proof fn stuck_leads_reach_no_outcome(funnel: Funnel, snags: Snags, path: [Move]) {
  require snags.are_sealed(funnel), path.size > 0, snags.has(path[0].step.from)
  require every move in path { funnel.moves.has(move) and move.count.value() != 0 }
  require every at in 1..path.size { path[at].step.from == path[at - 1].step.to }
  claim every move in path { move.step.to >= funnel.outcome_count }

  if path.size > 1 { stuck_leads_reach_no_outcome(funnel, snags, path[1..]) }
}

// The library's components aren't proved, so each is tested by its own members' moves.
fn find_traps(funnel: Funnel) -> List<List<Int>> {
  claim every trap in result { is_trap(funnel, trap) }

  next = destinations(funnel)
  groups = graph.Graph.of_lists(next).strongly_connected_components().to_lists()
  traps = groups.map(group => group.sorted()).filter(group => is_closed(next, group))
  traps.sorted()
}

fn is_closed(next: [List<Int>], group: [Int]) -> Bool {
  claim result == every stage in group {
    0 <= stage < next.size and next[stage].size > 0 and every to in next[stage] { group.has(to) }
  }

  group.all(stage => not next[stage].is_empty() and next[stage].all(to => group.has(to)))
}

// Lists where each place's recorded exits go.
fn destinations(funnel: Funnel) -> List<List<Int>> {
  claim result.size == funnel.places.size
  claim every move in funnel.moves {
    if move.count.value() != 0 { result[move.step.from].has(move.step.to) }
  }

  claim every place, listed in result { listed.is_empty() or has_recorded_exit(funnel, place) }

  var next = List.filled(funnel.places.size, List<Int>())
  for move in funnel.moves {
    if not move.count.is_zero() { next[move.step.from].push(move.step.to) }
  }

  next
}

// Returns a flag for each of the funnel's places.
pub fn Snags.flags(self, place_count: Size) -> List<Bool> {
  claim result.size == place_count
  claim every place, is_flagged in result { is_flagged == @has(place) }

  var is_stuck = List.filled(place_count, false)
  for stage in @dead_ends + @traps.flat_map(trap => trap) { is_stuck[stage] = true }
  is_stuck
}
