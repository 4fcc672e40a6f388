// Finds the stages that no move leads to. Each is a source of leads, or else a misspelled name.
import ./funnel { Funnel }

// A move with a count of 0 counts, but one from the stage to itself doesn't.
spec fn is_led_to(funnel: Funnel, stage: Int) -> Bool {
  any move in funnel.moves { move.step.to == stage and move.step.from != stage }
}

// Returns them in the funnel's order. Leads are expected to start at any stage with a `leads` line,
// and at `start`, if the run has one.
pub fn find(funnel: Funnel, start: Size?) -> List<Int> {
  claim every stage: Int {
    result.has(stage)
      == (funnel.outcome_count <= stage < funnel.places.size
        and start != stage
        and funnel.places[stage].leads is none
        and not is_led_to(funnel, stage))
  }

  var strays = List<Int>()
  for stage in funnel.outcome_count..funnel.places.size {
    has_way_in = funnel.moves.any(move => move.step.to == stage and move.step.from != stage)
    is_source = start == stage or funnel.places[stage].leads is not none
    if not is_source and not has_way_in { strays.push(stage) }
  }

  strays
}
