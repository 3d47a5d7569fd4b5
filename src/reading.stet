// One cell of the input: how much of an element was found in a sample.

// The customary stand-in for a reading below the detection limit, as a share of that limit.
pub const substituted_share = 0.65

pub type Amount = F64 where it > 0.0

pub type Reading = measured(Amount) | below_limit(Amount)

spec fn amount_in(text: Str) -> Amount? {
  if text.to_float() is some(number) and number > 0.0 { number } else { none }
}

// Reads "12.5" or "<0.4". Returns none for anything else, including zero, which has no logarithm.
pub fn Reading.parse(cell: Str) -> Reading? {
  claim if result is some(reading) { reading.is_substituted() == cell.starts_with("<") }
  claim match cell.strip_prefix("<") {
    some(limit) => result == amount_in(limit.trim()).map(amount => Reading.below_limit(amount))
    none => result == amount_in(cell).map(amount => Reading.measured(amount))
  }

  if cell.strip_prefix("<") is some(limit) { return :below_limit(try parse_amount(limit.trim())) }
  :measured(try parse_amount(cell))
}

fn parse_amount(text: Str) -> Amount? { Amount.of(try text.to_float()) }

pub fn Reading.is_substituted(self) -> Bool {
  claim result == (self is not :measured(_))

  self is :below_limit(_)
}

// The natural logarithm of the amount, or of its stand-in.
pub fn Reading.log_amount(self) -> F64 {
  match self {
    :measured(amount) => amount.ln()
    :below_limit(limit) => limit.ln() + substituted_share.ln()
  }
}

// In the file's units, with no exponent. A detection limit keeps its "<".
pub fn Reading.written(self) -> Text {
  claim if self is :below_limit(_) { result.starts_with("<") }

  match self {
    :measured(amount) => amount.without_exponent()
    :below_limit(limit) => "<{limit.without_exponent()}"
  }
}

// Orders readings by the amounts that distances use. In a tie, a substituted one is the lower.
fn Reading.rank(self) -> (F64, Bool) {
  match self {
    :measured(amount) => (amount, true)
    :below_limit(limit) => (substituted_share * limit, false)
  }
}

spec fn times_ten(number: Int, times: Int) -> Int {
  if times <= 0 { number } else { 10 * times_ten(number, times - 1) }
}

// Exactly the amount that a reading's decimals stand for, in a unit so small that it's whole.
spec fn amount_used(reading: Reading) -> Int {
  (amount, percent) = match reading {
    :measured(measured) => (measured, 100)
    :below_limit(limit) => (limit, 65)
  }

  (digits, exponent) = amount.decimal_digits() else return 0
  times_ten(digits * percent, exponent + 500)
}

spec fn is_lower(a: Reading, b: Reading) -> Bool {
  amount_used(a) < amount_used(b)
    or (amount_used(a) == amount_used(b) and a is :below_limit(_) and b is :measured(_))
}

pub data Range { lowest: Reading, highest: Reading }

pub fn Range.of(readings: [Reading]) -> Range {
  require readings.size > 0

  claim readings.has(result.lowest) and readings.has(result.highest)
  claim every reading in readings {
    not is_lower(reading, result.lowest) and not is_lower(result.highest, reading)
  }

  lowest = readings.min_by(reading => reading.rank()) else panic("there's a reading")
  highest = readings.max_by(reading => reading.rank()) else panic("there's a reading")
  Range { lowest, highest }
}

expect Reading.parse("12.5") == :measured(12.5)
expect Reading.parse(each("<0.4", "< 0.4", "<4e-1")) == :below_limit(0.4)
expect Reading.parse(each("", "0", "-1", "<", "<0", "<<1", ">5", "n.d.", "nan", "1e999")) is none
expect Reading.below_limit(10.0).log_amount().is_near(F64(6.5).ln(), 1e-12)
