// The lemmas behind the claims in reading.stet.
part of reading

proof fn moving_a_ten(number: Int, times: Int) {
  require times >= 0

  claim times_ten(10 * number, times) == times_ten(number, times + 1)

  if times > 0 { moving_a_ten(number, times - 1) }
}

proof fn tens_keep_order(a: Int, b: Int, times: Int) {
  require a < b

  claim times_ten(a, times) < times_ten(b, times)

  if times > 0 { tens_keep_order(a, b, times - 1) }
}

proof fn more_tens_win(a: Int, fewer: Int, b: Int, more: Int) {
  require 0 <= fewer < more, 0 < a < 10 * b

  claim times_ten(a, fewer) < times_ten(b, more)

  if more > fewer + 1 { more_tens_win(a, fewer, 10 * b, more - 1) }
}

spec fn is_rank_of(rank: Rank, reading: Reading) -> Bool {
  rank.exponent >= -500
    and least_of_19_digits <= rank.digits < 10 * least_of_19_digits
    and times_ten(rank.digits, rank.exponent + 500) == amount_used(reading)
    and rank.is_measured == (reading is :measured(_))
}

proof fn ranks_follow_amounts(a: Reading, x: Rank, b: Reading, y: Rank) {
  require is_rank_of(x, a), is_rank_of(y, b)

  claim if is_lower(a, b) { x < y }

  if y.exponent < x.exponent {
    more_tens_win(y.digits, y.exponent + 500, x.digits, x.exponent + 500)
  }

  if y.exponent == x.exponent and y.digits < x.digits {
    tens_keep_order(y.digits, x.digits, x.exponent + 500)
  }
}
