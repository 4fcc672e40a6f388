// Facts about sums over a range of places.

pub proof fn only_term(size: Int, at: Int, amount: Int) {
  claim range_list(0, size).sum(place => if at == place { amount } else { 0 })
    == if 0 <= at < size { amount } else { 0 }
}

pub proof fn term_is_at_most_sum(low: Int, high: Int, at: Int, term: fn(Int) -> Int) {
  require low <= at < high, every place in low..high { term(place) >= 0 }
  claim term(at) <= range_list(low, high).sum(term)
}

pub proof fn equal_sums_have_equal_terms(
  size: Int,
  at: Int,
  low: fn(Int) -> Int,
  high: fn(Int) -> Int,
) {
  require 0 <= at < size, every place in 0..size { low(place) <= high(place) }
  require range_list(0, size).sum(low) == range_list(0, size).sum(high)
  claim low(at) == high(at)

  term_is_at_most_sum(0, size, at, place => high(place) - low(place))
}

pub proof fn sum_of_multiples(
  size: Int,
  total: fn(Int) -> Int,
  a: Int,
  f: fn(Int) -> Int,
  b: Int,
  g: fn(Int) -> Int,
  c: Int,
  h: fn(Int) -> Int,
) {
  spec places = range_list(0, size)

  require every place in 0..size { total(place) == a * f(place) + b * g(place) + c * h(place) }

  claim places.sum(total) == a * places.sum(f) + b * places.sum(g) + c * places.sum(h)

  if size > 0 { sum_of_multiples(size - 1, total, a, f, b, g, c, h) }
}
