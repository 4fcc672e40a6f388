// Facts about sums over a range of places.

pub proof fn only_term(size: Int, at: Int, amount: Int) {
  claim range_list(0, size).sum(place => if at == place { amount } else { 0 })
    == if 0 <= at < size { amount } else { 0 }
}

pub proof fn term_is_at_most_sum(low: Int, high: Int, at: Int, term: fn(Int) -> Int) {
  require low <= at < high, every place in low..high { term(place) >= 0 }
  claim term(at) <= range_list(low, high).sum(term)
}
