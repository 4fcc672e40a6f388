// Writes exact figures for people to read. This is the only place where anything is rounded.
import big { Integer }
import ./forecast { Profit }
import ./fraction { Fraction }
import ./outlook { Amount }
import ./shares { Shares }

pub type Style = exact | rounded(places: Size)

// What follows a change that's in percentage points.
pub const points_unit = " pt"

// The sign is the true one, so a small loss is -0.00.
pub fn Style.number(self, value: Fraction, rounding: Round = :half_up) -> Text {
  :rounded(places) = self else return value.exact_text()
  units = value.numerator.mul(power_of_ten(places)).div_rounded(value.denominator, rounding)
    else panic("a denominator isn't zero")
  "{if value.numerator.negative { "-" } else { "" }}{with_point(units.abs(), places)}"
}

pub fn Style.percent(self, share: Fraction, rounding: Round = :half_up) -> Text {
  @in_hundredths(share, rounding, "%")
}

// An exact share is a fraction of one, and not of a hundred, so it has no unit.
fn Style.in_hundredths(self, share: Fraction, rounding: Round, unit: Str) -> Text {
  printed = @as_printed(share, rounding)
  :rounded(places) = self else return printed.exact_text()
  "{with_point(printed.numerator, places)}{unit}"
}

// Returns the share that `percent` writes. If it's rounded, its numerator has the digits.
pub fn Style.as_printed(self, share: Fraction, rounding: Round) -> Fraction {
  claim @can_print(result) and if @can_print(share) { result.equals(share.top(), share.bottom()) }
  claim if rounding is :ceiling { share.at_most(result) }
  claim if rounding is :floor { result.at_most(share) }
  claim if 0 <= share.top() <= share.bottom() { 0 <= result.top() <= result.bottom() }

  // It's off by less than one in its last digit.
  claim -share.bottom()
    < result.top() * share.bottom() - share.top() * result.bottom()
    < share.bottom()

  :rounded(places) = self else return share
  whole = power_of_ten(places + 2)
  units = share.numerator.mul(whole).div_rounded(share.denominator, rounding)
    else panic("a denominator isn't zero")
  Fraction(units, whole)
}

// The share is a whole number of units of the last digit, so it needs no rounding.
pub spec fn Style.can_print(self, share: Fraction) -> Bool {
  if self is :rounded(places) { share.bottom() == big.power(10, places + 2) } else { true }
}

// The sign is the true one, so a small loss is -0.00 and only no change at all has none.
pub fn Style.change(self, difference: Fraction, unit: Str = points_unit) -> Text {
  direction = difference.compare(fraction.zero())
  sign = if direction > 0 { "+" } else if direction < 0 { "-" } else { "" }
  size = Fraction(difference.numerator.abs(), difference.denominator)
  "{sign}{@in_hundredths(size, :half_up, unit)}"
}

pub fn Style.amount(self, amount: Amount?) -> Text {
  match amount {
    some(:finite(value)) => @number(value)
    some(:endless) => "endless"
    none => "-"
  }
}

// A change in a sum of money has a sign unless it's exactly 0.
pub fn Style.gain(self, difference: Fraction) -> Text {
  "{if fraction.is_positive(difference.numerator) { "+" } else { "" }}{@number(difference)}"
}

pub fn Style.profit(self, profit: Profit) -> Text {
  match profit {
    :finite(value) => @number(value)
    :endless_loss => "endless loss"
  }
}

// The percentages add up to exactly 100.
pub fn Style.shares(self, shares: Shares) -> List<Text> {
  claim before apportion(divided, amount, _) { divided == shares and amount.value() == 100 }

  :rounded(places) =
    self else return List.filled_by(shares.parts.size, at => shares.get(at).exact_text())
  apportion(shares, Integer.from_int(100), places).map(units => "{with_point(units, places)}%")
}

// How many of the leads are expected in each share. The numbers add up to exactly `leads`.
pub fn Style.expected(self, shares: Shares, leads: Integer) -> List<Text> {
  claim before apportion(divided, amount, _) { divided == shares and amount == leads }

  :rounded(places) = self else return List.filled_by(shares.parts.size, at => {
    shares.get(at).mul(fraction.whole(leads)).exact_text()
  })

  apportion(shares, leads, places).map(units => with_point(units, places))
}

// Divides the amount by the shares, in units of the last decimal place. Each is rounded down, and
// the units that are left go to the largest remainders.
fn apportion(shares: Shares, amount: Integer, places: Size) -> List<Integer> {
  spec all_units = amount.value() * big.power(10, places)
  claim result.size == shares.parts.size
  claim result.sum(units => units.value()) == all_units

  // Each is less than one unit from its exact share.
  claim every at, units in result {
    error = shares.parts[at].value() * all_units - units.value() * shares.whole.value()
    -shares.whole.value() < error < shares.whole.value()
  }

  total = amount.mul(power_of_ten(places))
  spec whole = shares.whole.value()
  var units = List<Integer>(), remainders = List<Integer>(), left = total
  for done, part in shares.parts {
    // What's left is whatever hasn't been given out.
    invariant left.value() == total.value() - units.sum(count => count.value())
    invariant remainders.sum(rest => rest.value()) + (total.value() - left.value()) * whole
      == shares.parts[..done].sum(earlier => earlier.value()) * total.value()

    // Each share so far is its units, and less than one more.
    invariant every at in 0..done {
      units[at].value() * whole + remainders[at].value() == shares.parts[at].value() * total.value()
        and 0 <= remainders[at].value() < whole
    }

    division = part.mul(total).div_rem_floor(shares.whole) else panic("the whole isn't zero")
    left = left.sub(division.quotient)
    units.push(division.quotient)
    remainders.push(division.remainder)
  }

  // The remainders make up exactly the units that are left.
  prove 0 <= remainders.sum(rest => rest.value()) == left.value() * whole

  while fraction.is_positive(left) {
    invariant units.size == shares.parts.size and remainders.size == units.size
    invariant 0 <= left.value() == total.value() - units.sum(count => count.value())
    invariant remainders.sum(rest => rest.value()) == left.value() * whole
    invariant every at in 0..units.size {
      units[at].value() * whole + remainders[at].value() == shares.parts[at].value() * total.value()
        and -whole < remainders[at].value() < whole
    }

    largest = find_largest(remainders)
    units[largest] = units[largest].add_int(1)
    remainders[largest] = remainders[largest].sub(shares.whole)
    left = left.sub_int(1)
  }

  units
}

// A tie goes to the first.
fn find_largest(numbers: [Integer]) -> Size {
  require not numbers.is_empty()
  claim result < numbers.size
  claim every number in numbers { number.value() <= numbers[result].value() }

  var largest = 0
  for at, number in numbers {
    if number.compare(numbers[largest]) > 0 { largest = at }
  }

  largest
}

fn power_of_ten(exponent: Size) -> Integer { Integer.from_int(10).pow(exponent) }

fn with_point(units: Integer, places: Size) -> Text {
  digits = units.magnitude.decimal().pad_start(places + 1, '0')
  sign = if units.negative { "-" } else { "" }
  point = digits.size - places
  if places == 0 { "{sign}{digits}" } else { "{sign}{digits[..point]}.{digits[point..]}" }
}
