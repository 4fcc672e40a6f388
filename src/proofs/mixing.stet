// Compares flows by adding up multiples of them, in such a way that no leads start. What's left
// only circulates, so it can't bring anyone to the outcome.
import ../fraction { Fraction }
import ./flows { Flow, Question }
import ./sums

// `moved` may be negative, though not both ways from one place. It's only positive from the places
// that are `sending`, which send no more than they get, or else among the places that are lost.
proof fn circulation_wins_nothing(
  size: Int,
  outcome: Int,
  moved: fn(Int, Int) -> Int,
  is_sending: fn(Int) -> Bool,
  is_lost: fn(Int) -> Bool,
) {
  spec places = range_list(0, size)

  require 0 <= outcome < size, not is_lost(outcome), not is_sending(outcome)
  require every from in 0..size {
    every to in 0..size {
      if is_sending(from) { moved(from, to) >= 0 } else { is_lost(to) or moved(from, to) <= 0 }
    }
  }

  require every place in 0..size {
    if is_sending(place) {
      not is_lost(place)
        and places.sum(to => moved(place, to)) <= places.sum(from => moved(from, place))
    }
  }

  claim places.sum(from => moved(from, outcome)) <= 0

  // Count only what's sent. Every place gets at least as much of that as it sends, and the totals
  // are equal, so no place gets any more. The outcome sends nothing.
  prove every place in 0..size {
    sent(size, moved, is_sending, place) <= received(size, moved, is_sending, place)
      and (is_lost(place)
        or places.sum(from => moved(from, place)) <= received(size, moved, is_sending, place))
  }

  sum_by_rows_or_columns(
    places,
    places,
    (from, to) => if is_sending(from) { moved(from, to) } else { 0 },
    from => sent(size, moved, is_sending, from),
    to => received(size, moved, is_sending, to),
  )
  sums.equal_sums_have_equal_terms(
    size,
    outcome,
    from => sent(size, moved, is_sending, from),
    to => received(size, moved, is_sending, to),
  )
}

spec fn sent(size: Int, moved: fn(Int, Int) -> Int, is_sending: fn(Int) -> Bool, from: Int) -> Int {
  claim result == if is_sending(from) { range_list(0, size).sum(to => moved(from, to)) } else { 0 }

  range_list(0, size).sum(to => if is_sending(from) { moved(from, to) } else { 0 })
}

spec fn received(
  size: Int,
  moved: fn(Int, Int) -> Int,
  is_sending: fn(Int) -> Bool,
  to: Int,
) -> Int {
  range_list(0, size).sum(from => if is_sending(from) { moved(from, to) } else { 0 })
}

// A multiple of a flow, which is at this rate.
pub spec data Part { times: Int, flow: Flow, rate: Fraction }

pub spec fn Part.is_cut_off(self, question: Question) -> Bool { @flow.is_lost(question.step.from) }

// Adds up the three parts. A place is lost if any of them loses it.
spec fn mix(question: Question, a: Part, b: Part, c: Part) -> Flow {
  opaque

  claim result.leads == a.times * a.flow.leads + b.times * b.flow.leads + c.times * c.flow.leads
  claim result.won == a.times * a.flow.won + b.times * b.flow.won + c.times * c.flow.won
  claim result.taken == a.times * a.flow.taken + b.times * b.flow.taken + c.times * c.flow.taken
  claim result.passed == a.times * a.flow.passed + b.times * b.flow.passed + c.times * c.flow.passed
  claim every place in 0..question.size() {
    result.scale(place)
      == a.times * a.flow.scale(place)
        + b.times * b.flow.scale(place)
        + c.times * c.flow.scale(place)
  }

  claim every place in 0..question.size() {
    result.is_lost(place)
      == (a.flow.is_lost(place) or b.flow.is_lost(place) or c.flow.is_lost(place))
  }

  places = range_list(0, question.size())
  Flow {
    leads: a.times * a.flow.leads + b.times * b.flow.leads + c.times * c.flow.leads,
    won: a.times * a.flow.won + b.times * b.flow.won + c.times * c.flow.won,
    taken: a.times * a.flow.taken + b.times * b.flow.taken + c.times * c.flow.taken,
    passed: a.times * a.flow.passed + b.times * b.flow.passed + c.times * c.flow.passed,
    scales: places.map(
      place => a.times * a.flow.scale(place)
        + b.times * b.flow.scale(place)
        + c.times * c.flow.scale(place)
    ),
    lost: places.map(
      place => a.flow.is_lost(place) or b.flow.is_lost(place) or c.flow.is_lost(place)
    ),
  }
}

proof fn totals_mix(question: Question, a: Part, b: Part, c: Part, place: Int) {
  require 0 <= place < question.size()

  spec mixed = mix(question, a, b, c)
  claim mixed.arriving(question, place)
    == a.times * a.flow.arriving(question, place)
      + b.times * b.flow.arriving(question, place)
      + c.times * c.flow.arriving(question, place)
  claim mixed.leaving(question, place)
    == a.times * a.flow.leaving(question, place)
      + b.times * b.flow.leaving(question, place)
      + c.times * c.flow.leaving(question, place)

  sums.sum_of_multiples(
    question.size(),
    from => mixed.moved(question, from, place),
    a.times,
    from => a.flow.moved(question, from, place),
    b.times,
    from => b.flow.moved(question, from, place),
    c.times,
    from => c.flow.moved(question, from, place),
  )

  sums.sum_of_multiples(
    question.size(),
    to => mixed.moved(question, place, to),
    a.times,
    to => a.flow.moved(question, place, to),
    b.times,
    to => b.flow.moved(question, place, to),
    c.times,
    to => c.flow.moved(question, place, to),
  )
}

proof fn mix_is_balanced(question: Question, a: Part, b: Part, c: Part) {
  require question.is_valid()
  require a.flow.is_balanced(question), b.flow.is_balanced(question), c.flow.is_balanced(question)

  spec mixed = mix(question, a, b, c)
  claim mixed.is_balanced(question)

  totals_mix(question, a, b, c, question.outcome)
  prove every place in 0..question.size() {
    mixed.is_lost(place)
      or place == question.outcome
      or mixed.leaving(question, place) == mixed.arriving(question, place)
  } by {
    totals_mix(question, a, b, c, place)
  }
}

// No positive number of leads moves out of the places that are lost.
spec fn keeps_the_lost(question: Question, flow: Flow) -> Bool {
  not flow.is_lost(question.outcome) and every from in 0..question.size() {
    every to in 0..question.size() {
      if flow.is_lost(from) and not flow.is_lost(to) { flow.moved(question, from, to) <= 0 }
    }
  }
}

spec fn is_sending(question: Question, flow: Flow, place: Int) -> Bool {
  not flow.is_lost(place)
    and place != question.outcome
    and (flow.scale(place) > 0 or (place == question.step.from and flow.taken > 0))
}

pub spec fn are_opposed(a: Int, b: Int) -> Bool { (a > 0 and b < 0) or (a < 0 and b > 0) }

proof fn empty_flow_wins_nothing(question: Question, flow: Flow) {
  require question.is_valid(),
    flow.leads == 0,
    flow.is_balanced(question),
    keeps_the_lost(question, flow)
  require flow.is_lost(question.step.from)
    or not are_opposed(flow.taken, flow.scale(question.step.from))
  claim flow.won <= 0

  prove every to in 0..question.size() { question.weight(question.outcome, to) == 0 }

  circulation_wins_nothing(
    question.size(),
    question.outcome,
    (from, to) => flow.moved(question, from, to),
    place => is_sending(question, flow, place),
    place => flow.is_lost(place),
  )
}

// The parts cancel each other's leads. If the step's stage is lost in one of them, then each way
// out of it that the mix takes has to be open in such a part, so that it leads to lost places too.
// Otherwise the mix mustn't take one way forward and the other backward.
pub proof fn mix_wins_nothing(question: Question, a: Part, b: Part, c: Part) {
  require a.flow.fits(question, a.rate),
    b.flow.fits(question, b.rate),
    c.flow.fits(question, c.rate)
  require a.times * a.flow.leads + b.times * b.flow.leads + c.times * c.flow.leads == 0

  spec taken = a.times * a.flow.taken + b.times * b.flow.taken + c.times * c.flow.taken
  spec passed = a.times * a.flow.passed + b.times * b.flow.passed + c.times * c.flow.passed

  require if a.is_cut_off(question) or b.is_cut_off(question) or c.is_cut_off(question) {
    (taken <= 0 or a.loses_step(question) or b.loses_step(question) or c.loses_step(question))
      and (passed <= 0
        or a.loses_others(question)
        or b.loses_others(question)
        or c.loses_others(question))
  } else {
    not are_opposed(taken, passed)
  }

  claim a.times * a.flow.won + b.times * b.flow.won + c.times * c.flow.won <= 0

  mixed = mix(question, a, b, c)
  stage = question.step.from
  mix_is_balanced(question, a, b, c)
  prove passed == mixed.scale(stage) * question.others()
  prove every from in 0..question.size() {
    every to in 0..question.size() {
      if mixed.is_lost(from) and not mixed.is_lost(to) { mixed.moved(question, from, to) <= 0 }
    }
  } by {
    prove from != stage or to != question.step.to or taken <= 0
  }

  empty_flow_wins_nothing(question, mixed)
}

pub spec fn Part.loses_step(self, question: Question) -> Bool {
  @is_cut_off(question) and @rate.top() > 0
}

pub spec fn Part.loses_others(self, question: Question) -> Bool {
  @is_cut_off(question) and @rate.top() < @rate.bottom()
}

// Returns the same flow with `times` as many leads.
pub spec fn multiple(question: Question, flow: Flow, rate: Fraction, times: Int) -> Flow {
  mix(
    question,
    Part { times, flow, rate },
    Part { times: 0, flow, rate },
    Part { times: 0, flow, rate },
  )
}

pub proof fn multiple_fits(question: Question, flow: Flow, rate: Fraction, times: Int) {
  require flow.fits(question, rate), times > 0

  spec larger = multiple(question, flow, rate, times)
  claim larger.fits(question, rate)
    and larger.leads == times * flow.leads
    and larger.won == times * flow.won

  mix_is_balanced(
    question,
    Part { times, flow, rate },
    Part { times: 0, flow, rate },
    Part { times: 0, flow, rate },
  )
  multiply_both_sides(flow.taken * (rate.bottom() - rate.top()), flow.passed * rate.top(), times)
}
