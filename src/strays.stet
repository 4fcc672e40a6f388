// Finds the stages that no move leads to. Each is a source of leads, or else a misspelled name.
import ./funnel { Funnel }

// A move with a count of 0 counts, but one from the stage to itself doesn't.
spec fn is_led_to(funnel: Funnel, stage: Int) -> Bool {
  any move in funnel.moves { move.step.to == stage and move.step.from != stage }
}

// Returns them in the funnel's order. Leads are expected to start at `start`, at any stage with
// a `leads` line, and at the first stage, which is where the file's first move is from.
pub fn find(funnel: Funnel, start: Size) -> List<Int> {
  claim every stage: Int {
    result.has(stage)
      == (funnel.outcome_count <= stage < funnel.places.size
        and stage != start
        and funnel.places[stage].leads is none
        and not is_led_to(funnel, stage))
  }

  var strays = List<Int>()
  for stage in funnel.outcome_count + 1..funnel.places.size {
    has_way_in = funnel.moves.any(move => move.step.to == stage and move.step.from != stage)
    is_source = stage == start or funnel.places[stage].leads is not none
    if not is_source and not has_way_in { strays.push(stage) }
  }

  strays
}
