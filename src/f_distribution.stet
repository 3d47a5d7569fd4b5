// Fisher's F distribution, which says how far a member of a group may stray by chance.

// Returns the value that this share of the distribution lies below.
pub fn quantile(share: F64, numerator_freedom: Int, denominator_freedom: Int) -> F64 {
  require 0.0 < share < 1.0, numerator_freedom > 0, denominator_freedom > 0

  // F is a rescaled beta variable, which lies between 0 and 1 and so is easy to bisect.
  a = F64(numerator_freedom) / 2.0
  b = F64(denominator_freedom) / 2.0
  var low = 0.0, high = 1.0
  for _ in 0..60 {
    middle = (low + high) / 2.0
    if beta_share_below(middle, a, b) < share { low = middle } else { high = middle }
  }

  b * low / (a * (1.0 - low))
}

// The regularized incomplete beta function, by its hypergeometric series (DLMF 8.17.8).
fn beta_share_below(x: F64, a: F64, b: F64) -> F64 {
  // The terms only shrink from the start on the low side of the distribution's middle.
  if x * (a + b + 2.0) > a + 1.0 { 1.0 - beta_series(1.0 - x, b, a) } else { beta_series(x, a, b) }
}

fn beta_series(x: F64, a: F64, b: F64) -> F64 {
  var sum = 0.0, term = 1.0, n = 0.0
  while term > sum * F64.epsilon() {
    sum += term
    term *= x * (a + b + n) / (a + 1.0 + n)
    n += 1.0
  }

  log_beta = a.ln_gamma() + b.ln_gamma() - (a + b).ln_gamma()
  (a * x.ln() + b * (1.0 - x).ln() - log_beta).exp() * sum / a
}

test "quantiles match the published tables" {
  expect quantile(0.95, 2, 5).is_near(5.786, 1e-3)
  expect quantile(0.95, 5, 10).is_near(3.326, 1e-3)
  expect quantile(0.95, 10, 20).is_near(2.348, 1e-3)
  expect quantile(0.95, 30, 120).is_near(1.554, 1e-3)
  expect quantile(0.99, 3, 7).is_near(8.451, 1e-3)
  expect quantile(0.95, 10, 1_000_000).is_near(1.831, 1e-3)
}
