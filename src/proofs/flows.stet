// Describes the flows at all the rates of one step in the same terms, so that they can be compared.
//
// Each rate has a funnel of its own, but they only differ in how the step's stage divides its leads
// between the step and its other exits. So a flow has one number for each of those two.
import ../fraction { Fraction }
import ../funnel { Funnel, Step }
import ../rates { other_exits }

// How does this step's rate affect the share of the leads from `start` that end in `outcome`?
pub spec data Question { funnel: Funnel, step: Step, start: Int, outcome: Int }

// This counts the dead end that `with_rate` may add.
pub spec fn Question.size(self) -> Int { @funnel.places.size + 1 }

pub spec fn Question.is_valid(self) -> Bool {
  0 <= @outcome < @funnel.outcome_count <= @step.from < @funnel.places.size
    and @step.to < @funnel.places.size
    and 0 <= @start < @funnel.places.size
}

// Returns a move's count, leaving out the step.
pub spec fn Question.weight(self, from: Int, to: Int) -> Int {
  opaque

  claim result >= 0

  if from != @step.from { return @funnel.count(from, to) }
  if to == @step.to { return 0 }
  if other_exits(@funnel, @step) > 0 { return @funnel.count(from, to) }
  if to == @funnel.places.size { 1 } else { 0 }
}

// The total weight of the stage's other exits.
pub spec fn Question.others(self) -> Int {
  opaque

  claim result > 0

  max(other_exits(@funnel, @step), 1)
}

// Of `leads` leads, `won` reach the outcome. The step is taken `taken` times, and the stage is left
// in other ways `passed` times. A place is `lost` if its leads aren't followed any further.
pub spec data Flow {
  leads: Int,
  won: Int,
  taken: Int,
  passed: Int,
  scales: List<Int>,
  lost: List<Bool>,
}

pub spec fn Flow.scale(self, place: Int) -> Int { @scales.get(place) else 0 }
pub spec fn Flow.is_lost(self, place: Int) -> Bool { @lost.get(place) else true }

pub spec fn Flow.moved(self, question: Question, from: Int, to: Int) -> Int {
  is_step = from == question.step.from and to == question.step.to
  @scale(from) * question.weight(from, to) + if is_step { @taken } else { 0 }
}

pub spec fn Flow.arriving(self, question: Question, place: Int) -> Int {
  starting = if place == question.start { @leads } else { 0 }
  starting + range_list(0, question.size()).sum(from => @moved(question, from, place))
}

pub spec fn Flow.leaving(self, question: Question, place: Int) -> Int {
  range_list(0, question.size()).sum(to => @moved(question, place, to))
}

// All who arrive at a place move on, unless they're won or lost.
pub spec fn Flow.is_balanced(self, question: Question) -> Bool {
  opaque

  @won == @arriving(question, question.outcome) and every place in 0..question.size() {
    @is_lost(place)
      or place == question.outcome
      or @leaving(question, place) == @arriving(question, place)
  }
}

// At this rate, leads who are lost stay lost.
pub spec fn Flow.is_sealed(self, question: Question, rate: Fraction) -> Bool {
  opaque

  stage = question.step.from
  not @is_lost(question.outcome)
    and (not @is_lost(stage) or rate.top() == 0 or @is_lost(question.step.to))
    and every from in 0..question.size() {
      every to in 0..question.size() {
        is_used = question.weight(from, to) > 0 and (from != stage or rate.top() < rate.bottom())
        if is_used and @is_lost(from) { @is_lost(to) }
      }
    }
}

// The stage divides its leads at this rate.
pub spec fn Flow.divides_at(self, question: Question, rate: Fraction) -> Bool {
  0 <= rate.top() <= rate.bottom()
    and @taken >= 0
    and @passed >= 0
    and @taken * (rate.bottom() - rate.top()) == @passed * rate.top()
    and if @is_lost(question.step.from) { @taken == 0 and @passed == 0 }
}

pub spec fn Flow.fits(self, question: Question, rate: Fraction) -> Bool {
  question.is_valid()
    and @leads > 0
    and @passed == @scale(question.step.from) * question.others()
    and @is_balanced(question)
    and @is_sealed(question, rate)
    and @divides_at(question, rate)
}

// The flow equations allow this share at this rate.
pub spec fn Question.allows(self, rate: Fraction, share: Fraction) -> Bool {
  opaque

  any flow: Flow { flow.fits(self, rate) and share.equals(flow.won, flow.leads) }
}
