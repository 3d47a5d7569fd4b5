// One cell of the input: how much of an element was found in a sample.
part proofs/reading

// The customary stand-in for a reading below the detection limit, as a share of that limit.
const substituted_percent = 65
pub const substituted_share = F64(substituted_percent) / 100.0

const least_of_19_digits: u64 = 1_000_000_000_000_000_000

pub type Amount = F64 where it > 0.0

pub type Reading = measured(Amount) | below_limit(Amount)

spec fn amount_in(text: Str) -> Amount? {
  if text.to_float() is some(number) and number > 0.0 { number } else { none }
}

// Reads "12.5" or "<0.4". Returns none for anything else, including zero, which has no logarithm.
pub fn Reading.parse(cell: Str) -> Reading? {
  claim if result is some(reading) { reading.is_substituted() == cell.starts_with("<") }
  claim match cell.strip_prefix("<") {
    some(limit) => result == amount_in(limit.trim()).map(amount => Reading.below_limit(amount))
    none => result == amount_in(cell).map(amount => Reading.measured(amount))
  }

  if cell.strip_prefix("<") is some(limit) { return :below_limit(try parse_amount(limit.trim())) }
  :measured(try parse_amount(cell))
}

fn parse_amount(text: Str) -> Amount? { Amount.of(try text.to_float()) }

pub fn Reading.is_substituted(self) -> Bool {
  claim result == (self is not :measured(_))

  self is :below_limit(_)
}

// The natural logarithm of the amount, or of its stand-in.
pub fn Reading.log_amount(self) -> F64 {
  match self {
    :measured(amount) => amount.ln()
    :below_limit(limit) => limit.ln() + substituted_share.ln()
  }
}

// In the file's units, with no exponent. A detection limit keeps its "<".
pub fn Reading.written(self) -> Text {
  claim if self is :below_limit(_) { result.starts_with("<") }

  match self {
    :measured(amount) => amount.without_exponent()
    :below_limit(limit) => "<{limit.without_exponent()}"
  }
}

// Orders readings by the amounts that distances use. As floats, 0.65 times 3 is more than 1.95, so
// this has 19 exact digits, and their power of ten. In a tie, a substituted reading is the lower.
data Rank { exponent: Int, digits: u64, is_measured: Bool }

Rank is Ordered

fn Reading.rank(self) -> Rank {
  claim is_rank_of(result, self)

  (amount, percent) = match self {
    :measured(measured) => (measured, 100)
    :below_limit(limit) => (limit, substituted_percent)
  }

  (written, exponent) = amount.decimal_digits() else panic("a reading is finite")
  if written < 1 { panic("a reading is above zero") }
  var digits = u64(written) * u64(percent), shifts = 0
  while digits < least_of_19_digits {
    invariant 0 <= shifts <= 18 and times_ten(1, shifts) <= digits < 10 * least_of_19_digits
    invariant times_ten(digits, exponent - shifts + 500) == amount_used(self)

    proof moving_a_ten(digits, exponent - shifts + 499)
    digits *= 10
    shifts += 1
  }

  Rank { exponent: exponent - shifts, digits, is_measured: not @is_substituted() }
}

spec fn times_ten(number: Int, times: Int) -> Int {
  if times <= 0 { number } else { 10 * times_ten(number, times - 1) }
}

// Exactly the amount that a reading's decimals stand for. In units of 1e-500, any float is whole.
spec fn amount_used(reading: Reading) -> Int {
  (amount, percent) = match reading {
    :measured(measured) => (measured, 100)
    :below_limit(limit) => (limit, 65)
  }

  (digits, exponent) = amount.decimal_digits() else return 0
  times_ten(digits * percent, exponent + 500)
}

spec fn is_lower(a: Reading, b: Reading) -> Bool {
  amount_used(a) < amount_used(b)
    or (amount_used(a) == amount_used(b) and a is :below_limit(_) and b is :measured(_))
}

pub data Range { lowest: Reading, highest: Reading }

pub fn Range.of(readings: [Reading]) -> Range {
  require readings.size > 0

  claim readings.has(result.lowest) and readings.has(result.highest)
  claim every reading in readings {
    not is_lower(reading, result.lowest) and not is_lower(result.highest, reading)
  }

  ranks = readings.map(reading => reading.rank())
  low = ranks.find_min_by(rank => rank) else panic("there's a reading")
  high = ranks.find_max_by(rank => rank) else panic("there's a reading")
  prove every at, reading in readings {
    not is_lower(reading, readings[low]) and not is_lower(readings[high], reading)
  } by {
    // The same reason holds at each end.
    ranks_follow_amounts(reading, ranks[at], readings[low], ranks[low])
    ranks_follow_amounts(readings[high], ranks[high], reading, ranks[at])
  }

  Range { lowest: readings[low], highest: readings[high] }
}

expect Reading.parse("12.5") == :measured(12.5)
expect Reading.parse(each("<0.4", "< 0.4", "<4e-1")) == :below_limit(0.4)
expect Reading.parse(each("", "0", "-1", "<", "<0", "<<1", ">5", "n.d.", "nan", "1e999")) is none
expect Reading.below_limit(10.0).log_amount().is_near(F64(6.5).ln(), 1e-12)
