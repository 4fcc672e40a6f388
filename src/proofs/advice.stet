// Why the best share is never printed below today's.
part of advice

// How far `printed` is above `share`, where `share.bottom()` is one in its last digit.
spec fn overshoot(printed: Fraction, share: Fraction) -> Int {
  printed.top() * share.bottom() - share.top() * printed.bottom()
}

// A share that misses `wanted` is printed as its nearest figure, or else the last one that misses.
spec fn shows_miss(printed: Fraction, share: Fraction, wanted: Fraction, style: Style) -> Bool {
  if style is :exact { return printed == share }
  is_last_miss = wanted.top() * printed.bottom() <= (printed.top() + 1) * wanted.bottom()
  style.can_print(printed)
    and not wanted.at_most(printed)
    and 2 * overshoot(printed, share) <= share.bottom()
    and (-share.bottom() < 2 * overshoot(printed, share) or is_last_miss)
}

proof fn misses_keep_their_order(low: Fraction, high: Fraction, wanted: Fraction, style: Style) {
  require low.at_most(high)
  claim every lower: Fraction {
    every higher: Fraction {
      if shows_miss(lower, low, wanted, style) and shows_miss(higher, high, wanted, style) {
        lower.at_most(higher)
      }
    }
  } by {
    // If `higher` isn't the nearest figure, it's the last one that misses, and `lower` misses too.
    if style is :rounded(_) and -high.bottom() < 2 * overshoot(higher, high) {
      nearest_is_no_lower(low, high, lower, higher)
    }
  }
}

proof fn nearest_is_no_lower(low: Fraction, high: Fraction, lower: Fraction, nearest: Fraction) {
  require low.at_most(high), lower.bottom() == nearest.bottom()
  require 2 * overshoot(lower, low) <= low.bottom(), -high.bottom() < 2 * overshoot(nearest, high)
  claim lower.top() <= nearest.top()

  whole = nearest.bottom()
  both = low.bottom() * high.bottom()

  // This chain leads from `lower` less half a digit, by `low` and `high`, to `nearest` and a half.
  prove (2 * lower.top() - 1) * both <= 2 * low.top() * whole * high.bottom()
  prove low.top() * whole * high.bottom() <= high.top() * whole * low.bottom()  // as low <= high
  prove 2 * high.top() * whole * low.bottom() < (2 * nearest.top() + 1) * both
}
