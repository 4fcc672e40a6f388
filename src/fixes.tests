import ./fraction { ratio }
import ./helpers { funnel_of }

// Gives each step with its new rate, and the share of Won at that rate, at 0 and at 1.
fn ranking(lines: Str, points: Fraction) -> List<Text> {
  read = funnel_of(lines)
  ranked(read, Goal { start: 1, outcome: 0 }, points).map(fix => {
    figures = [fix.new_rate, fix.moved.share, fix.share_if_never, fix.share_if_always]
    "{read.name(fix.step.from)}>{read.name(fix.step.to)} "
      + figures.map(figure => figure.exact_text()).join(" ")
  })
}

test "the best comes first, and a rate stops at 0 or 1" {
  expect ranking("A -> B: 2; A -> C: 1; A -> Won: 1", ratio(1, 2))
    == ["A>Won 3/4 3/4 0 1", "A>B 0 1/2 1/2 0", "A>C 0 1/3 1/3 0"]
  expect ranking("A -> B: 1; A -> Won: 3", ratio(1, 2)) == ["A>B 0 1 1 0", "A>Won 1 1 0 1"]
}

test "a delay is raised, unless that would close a trap" {
  expect ranking("A -> A: 3; A -> Won: 1", ratio(1, 8))[0] == "A>A 7/8 1 1 0"
  expect ranking("A -> A: 3; A -> Won: 1", ratio(1, 4))[0] == "A>A 1/2 1 1 0"
}

test "the smallest way out of a trap frees all of its leads" {
  expect ranking("A -> B: 1; B -> A: 1; B -> Won: 0", ratio(1, 1000))
    == ["B>Won 1/1000 1 0 1", "A>B 1 0 0 0", "B>A 1 0 0 0"]
}

test "a way back is worth something" {
  expect ranking("A -> Won: 1; A -> B: 1; B -> A: 0", ratio(1, 2))
    == ["A>Won 1 1 0 1", "A>B 0 1 1 0", "B>A 1/2 2/3 1/2 1"]
}
