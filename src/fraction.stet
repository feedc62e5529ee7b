// Exact fractions, and how they're read and written.
import big { Nat }

// A fraction that's 0 or more. It's only reduced on request, because that's slow for long numbers,
// so compare values with `compare` and not with `==`.
pub data Fraction { numerator: Nat, denominator: Nat } where not denominator.is_zero()

pub fn Fraction.of(numerator: u64, denominator: u64) -> Fraction {
  Fraction { numerator: Nat.from_u64(numerator), denominator: Nat.from_u64(denominator) }
}

pub spec fn Fraction.equals(self, numerator: Int, denominator: Int) -> Bool {
  @numerator.value() * denominator == @denominator.value() * numerator
}

pub proof fn Fraction.equals_too(self, other: Fraction, numerator: Int, denominator: Int) {
  require @equals(other.numerator.value(), other.denominator.value())
    and other.equals(numerator, denominator)
  claim @equals(numerator, denominator)
}

// This fraction less the other, multiplied by both denominators.
pub spec fn Fraction.surplus(self, other: Fraction) -> Int {
  @numerator.value() * other.denominator.value() - other.numerator.value() * @denominator.value()
}

pub fn Fraction.is_zero(self) -> Bool {
  claim result == @equals(0, 1)

  @numerator.is_zero()
}

pub fn Fraction.is_one(self) -> Bool {
  claim result == @equals(1, 1)

  proof @numerator.equals_by_value(@denominator)
  @numerator == @denominator
}

// Returns -1, 0 or 1, as this fraction is less than, equal to or greater than the other.
pub fn Fraction.compare(self, other: Fraction) -> Int {
  claim result == @surplus(other).sign()

  if @denominator == other.denominator { return @numerator.compare(other.numerator) }
  @numerator.mul(other.denominator).compare(other.numerator.mul(@denominator))
}

// Returns the larger fraction less the smaller.
pub fn Fraction.distance(self, other: Fraction) -> Fraction {
  claim result.equals(@surplus(other).abs(), @denominator.value() * other.denominator.value())

  if @denominator == other.denominator {
    return Fraction { numerator: gap(@numerator, other.numerator), denominator: @denominator }
  }

  Fraction {
    numerator: gap(@numerator.mul(other.denominator), other.numerator.mul(@denominator)),
    denominator: @denominator.mul(other.denominator),
  }
}

fn gap(a: Nat, b: Nat) -> Nat {
  claim result.value() == (a.value() - b.value()).abs()

  a.checked_sub(b) else b.checked_sub(a) else panic("one is the larger")
}

pub fn Fraction.reduced(self) -> Fraction {
  claim result.equals(@numerator.value(), @denominator.value())

  common = @numerator.gcd(@denominator)
  Fraction {
    numerator: divide_exactly(@numerator, common),
    denominator: divide_exactly(@denominator, common),
  }
}

// Returns the least number that both divide.
pub fn common_multiple(a: Nat, b: Nat) -> Nat { a.mul(divide_exactly(b, a.gcd(b))) }

// Writes the same fraction over a multiple of its denominator.
pub fn Fraction.over(self, denominator: Nat) -> Fraction {
  Fraction { numerator: @numerator.mul(divide_exactly(denominator, @denominator)), denominator }
}

pub fn Fraction.add(self, other: Fraction) -> Fraction {
  denominator = common_multiple(@denominator, other.denominator)
  numerator = @over(denominator).numerator.add(other.over(denominator).numerator)
  Fraction { numerator, denominator }
}

pub fn divide_exactly(number: Nat, divisor: Nat) -> Nat {
  claim result.value() * divisor.value() == number.value()

  division = number.div_rem(divisor) else panic("the divisor isn't zero")
  if not division.remainder.is_zero() { panic("the division leaves no remainder") }
  division.quotient
}

fn power_of_ten(exponent: Size) -> Nat { Nat.from_u64(10).pow(exponent) }

// Reads a number such as 1, 0.025, 1/40 or 2.5%, and reduces it.
pub fn parse(text: Str) -> Fraction? {
  if text.cut('/') is (above, some(below)) {
    denominator = try Nat.parse_decimal(below)
    if denominator.is_zero() { return none }
    return Fraction { numerator: try Nat.parse_decimal(above), denominator }.reduced()
  }

  (whole, decimals) = text.trim_suffix("%").cut('.')
  if whole.is_empty() or decimals == "" { return none }
  digits = decimals else ""
  places = digits.size + if text.ends_with("%") { 2 } else { 0 }
  numerator = try Nat.parse_decimal("{whole}{digits}")
  Fraction { numerator, denominator: power_of_ten(places) }.reduced()
}

// Writes the fraction as in 1/40, or as a whole number if its denominator is 1.
pub fn Fraction.exact_text(self) -> Text {
  if @denominator == Nat.from_u64(1) { "{@numerator}" } else { "{@numerator}/{@denominator}" }
}

const significant_digits = 4
const max_plain_places = 12  // A percentage that needs more is written with an exponent.

// `exactly` and `about` hold the percentage digits / 10^places.
pub type Percentage =
  | zero
  | hundred
  | nearly_hundred
  | exactly(digits: Int, places: Int)
  | about(digits: Int, places: Int)

// How far digits / 10^places percent is above the chance, in units of its last digit over the
// chance's denominator.
spec fn Fraction.excess(self, digits: Int, places: Int) -> Int {
  digits * @denominator.value() - @numerator.value() * big.power(10, places + 2)
}

pub fn Fraction.percentage(self) -> Percentage {
  require @numerator.compare(@denominator) <= 0

  // Only 0 reads as 0%, and only 1 reads as 100%.
  claim (result is :zero) == @equals(0, 1) and (result is :hundred) == @equals(1, 1)
  claim if result is :exactly(digits, places) | :about(digits, places) {
    places >= 2 and 0 < digits < big.power(10, places + 2)
  }

  // What it says is true, and a rounded one is off by at most half of its fourth digit.
  claim if result is :nearly_hundred { @numerator.value() * 10_000 > @denominator.value() * 9999 }
  claim if result is :exactly(digits, places) { @excess(digits, places) == 0 }
  claim if result is :about(digits, places) {
    digits >= 1000 and 0 < 2 * @excess(digits, places).abs() <= @denominator.value()
  }

  if @is_zero() { return :zero }
  if @is_one() { return :hundred }
  if @compare(Fraction.of(9999, 10_000)) > 0 { return :nearly_hundred }

  // The first guess at the places is never too many, since a bit is more than 0.301 of a digit.
  var places = 2 + max(@denominator.bit_length() - @numerator.bit_length() - 1, 0) * 301 / 1000
  loop {
    invariant places >= 2 and big.power(10, places + 2) >= 10_000

    scaled = @numerator.mul(power_of_ten(places + 2))
    division = scaled.div_rem(@denominator) else panic("a denominator isn't zero")
    digits = Int(division.quotient.to_u64() else panic("there are only a few digits"))
    if digits >= 10.pow(significant_digits - 1) {
      proof leaves_room_to_round_up(
        @numerator.value(),
        @denominator.value(),
        big.power(10, places + 2),
        digits,
      )
      if division.remainder.is_zero() { return :exactly(digits, places) }
      rounds_up = division.remainder.shl(1).compare(@denominator) >= 0
      return :about(digits + Int(rounds_up), places)
    }

    places += 1
  }
}

proof fn leaves_room_to_round_up(numerator: Int, denominator: Int, unit: Int, digits: Int) {
  require denominator > 0 and 0 <= numerator * 10_000 <= denominator * 9999
  require unit >= 10_000 and digits * denominator <= numerator * unit
  claim digits + 1 < unit or (digits + 1 == unit and digits * denominator == numerator * unit)
}

// Writes a chance as a percentage, and says so if that's rounded.
pub fn Fraction.percent_text(self) -> Text {
  match @percentage() {
    :zero => "0%"
    :hundred => "100%"
    :nearly_hundred => "over 99.99%"
    :exactly(digits, places) => "{decimal_text(digits, places)}%"
    :about(digits, places) => "about {decimal_text(digits, places)}%"
  }
}

// Writes digits / 10^places, without trailing zeros.
fn decimal_text(digits: Int, places: Size) -> Text {
  if places > max_plain_places {
    shift = "{digits}".size - 1
    return "{decimal_text(digits, shift)}e-{places - shift}"
  }

  unit = 10.pow(places)
  "{digits / unit}.{(digits % unit).zero_pad(places)}".without_trailing_zeros()
}
