// What scaling one stage's exits does to the counts of a list of moves.
part of rates

spec fn is_scaled(after: [Move], before: [Move], stage: Int, factor: Int) -> Bool {
  after.size == before.size and every at, move in before {
    after[at].step == move.step
      and after[at].count.value()
        == move.count.value() * if move.step.from == stage { factor } else { 1 }
  }
}

proof fn sums_scale(after: [Move], before: [Move], stage: Int, factor: Int, from: Int, to: Int) {
  require is_scaled(after, before, stage, factor)
  claim exits_among(after, stage) == exits_among(before, stage) * factor
  claim count_among(after, from, to)
    == count_among(before, from, to) * if from == stage { factor } else { 1 }

  if before.size > 0 {
    sums_scale(after[..after.size - 1], before[..before.size - 1], stage, factor, from, to)
  }
}
