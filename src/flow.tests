import ./helpers { integers }
import ./notation

// The places are Won, Lost, Lead and Demo.
fn looping() -> Funnel {
  notation.parse("""
    outcome Won
    outcome Lost
    Lead -> Demo: 1
    Lead -> Lost: 1
    Demo -> Won: 1
    Demo -> Lead: 1
    """)
}

const at_outcomes = [true, true, false, false]

test "leads who come back arrive again" {
  found = journeys(looping(), at_outcomes, [2, 3])
  expect found.map(journey => journey.leads) == integers([3, 3])
  expect found.map(journey => journey.arrivals) == [integers([1, 2, 4, 2]), integers([2, 1, 2, 4])]
}

test "a journey that starts at an end goes nowhere" {
  journey = journeys(looping(), [true, true, false, true], [3])[0]
  expect journey.arrivals == integers([0, 0, 0]) + [journey.leads]
}

test "the check accepts only the true answer" {
  scales = [each(0..=1), 0, each(-2..=3), each(-1..=3)]
  leads = each(-3, 0, 3)
  checked = check(looping(), at_outcomes, 2, Integer.from_int(leads), integers(scales))
  expect (checked is not none) == (leads == 3 and scales[2..] == [2, 1])
}
