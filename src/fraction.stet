// Exact fractions of any size.
import big { Integer }
import system

// A fraction isn't kept in lowest terms, since reducing costs more than the arithmetic does. So
// compare values with `compare`, and not with `==`.
pub type Fraction { pub readonly numerator: Integer, pub readonly denominator: Integer }
  claim @denominator.value() > 0

// The numerator and the denominator, for claims.
pub spec fn Fraction.top(self) -> Int { @numerator.value() }
pub spec fn Fraction.bottom(self) -> Int { @denominator.value() }

pub spec fn Fraction.at_most(self, other: Fraction) -> Bool {
  @top() * other.bottom() <= other.top() * @bottom()
}

pub spec fn Fraction.is_same_as(self, other: Fraction) -> Bool {
  @at_most(other) and other.at_most(self)
}

pub proof fn order_is_transitive(a: Fraction, b: Fraction, c: Fraction) {
  claim if a.at_most(b) and b.at_most(c) { a.at_most(c) }
}

// Whether this has the value top / bottom, where `bottom` is positive.
pub spec fn Fraction.equals(self, top: Int, bottom: Int) -> Bool {
  @top() * bottom == top * @bottom()
}

pub fn is_positive(number: Integer) -> Bool {
  claim result == (number.value() > 0)

  number.compare(Integer.from_int(0)) > 0
}

pub fn Fraction.new(numerator: Integer, denominator: Integer) -> Fraction {
  require is_positive(denominator)
  claim result.top() == numerator.value() and result.bottom() == denominator.value()

  Fraction { numerator, denominator }
}

pub fn ratio(numerator: Int, denominator: Int) -> Fraction {
  require denominator > 0
  claim result.top() == numerator and result.bottom() == denominator

  Fraction(Integer.from_int(numerator), Integer.from_int(denominator))
}

pub fn whole(number: Integer) -> Fraction {
  claim result.top() == number.value() and result.bottom() == 1

  Fraction(number, Integer.from_int(1))
}

pub fn zero() -> Fraction {
  claim result.top() == 0 and result.bottom() == 1

  ratio(0, 1)
}

pub fn one() -> Fraction {
  claim result.top() == 1 and result.bottom() == 1

  ratio(1, 1)
}

// Reads digits with an optional decimal point, such as 12 or 0.75. There's no sign.
pub fn parse_decimal(text: Str) -> Fraction? {
  (before, after) = text.cut('.')
  decimals = after else ""
  digits = try big.Nat.parse_decimal("{before}{decimals}", system.no_limit)
  Fraction(digits.to_integer(), Integer.from_int(10).pow(decimals.size))
}

pub fn Fraction.add(self, other: Fraction) -> Fraction {
  claim result.top() == @top() * other.bottom() + other.top() * @bottom()
  claim result.bottom() == @bottom() * other.bottom()

  Fraction {
    numerator: @numerator.mul(other.denominator).add(other.numerator.mul(@denominator)),
    denominator: @denominator.mul(other.denominator),
  }
}

pub fn Fraction.sub(self, other: Fraction) -> Fraction {
  claim result.top() == @top() * other.bottom() - other.top() * @bottom()
  claim result.bottom() == @bottom() * other.bottom()

  @add(Fraction { numerator: other.numerator.neg(), denominator: other.denominator })
}

pub fn Fraction.mul(self, other: Fraction) -> Fraction {
  claim result.top() == @top() * other.top() and result.bottom() == @bottom() * other.bottom()

  Fraction {
    numerator: @numerator.mul(other.numerator),
    denominator: @denominator.mul(other.denominator),
  }
}

// Returns none unless the divisor is positive.
pub fn Fraction.over(self, divisor: Fraction) -> Fraction? {
  claim (result is not none) == (divisor.top() > 0)
  claim if result is some(quotient) {
    quotient.top() == @top() * divisor.bottom() and quotient.bottom() == @bottom() * divisor.top()
  }

  if not is_positive(divisor.numerator) { return none }
  @mul(Fraction { numerator: divisor.denominator, denominator: divisor.numerator })
}

// Returns -1, 0 or 1, as this is less than, equal to or greater than `other`.
pub fn Fraction.compare(self, other: Fraction) -> Int {
  claim (result <= 0) == @at_most(other) and (result >= 0) == other.at_most(self)

  @numerator.mul(other.denominator).compare(other.numerator.mul(@denominator))
}

pub fn Fraction.is_zero(self) -> Bool {
  claim result == (@top() == 0)

  @numerator.is_zero()
}

pub fn Fraction.is_from_zero_to_one(self) -> Bool {
  claim result == (0 <= @top() <= @bottom())

  @compare(zero()) >= 0 and @compare(one()) <= 0
}

pub fn Fraction.in_lowest_terms(self) -> Fraction {
  common = @numerator.magnitude.gcd(@denominator.magnitude).to_integer()
  Fraction(divide_exactly(@numerator, common), divide_exactly(@denominator, common))
}

// Writes the fraction in lowest terms, as in 2/3 or 5.
pub fn Fraction.exact_text(self) -> Text {
  lowest = @in_lowest_terms()
  if lowest.denominator == Integer.from_int(1) { return "{lowest.numerator}" }
  "{lowest.numerator}/{lowest.denominator}"
}

// The divisor has to be a factor of the number.
pub fn divide_exactly(number: Integer, divisor: Integer) -> Integer {
  division = number.div_rem_floor(divisor) else panic("a factor isn't zero")
  if not division.remainder.is_zero() { panic("a factor leaves no remainder") }
  division.quotient
}
