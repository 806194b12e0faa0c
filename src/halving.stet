// Searches among whole litres or kilograms, by halving. More of something doesn't always help, so
// a test may change its answer at several amounts. Each search finds just one of those.
import ./supplies { Amount, whole_unit }

// Two amounts, a whole unit apart, for which a test has different answers.
data Edge { below: Amount, above: Amount }

// The test's answer has to be `at_zero` for 0, and the opposite for `top`.
fn find_edge(top: Amount, at_zero: Bool, holds: fn(Amount) -> Bool) -> Edge {
  var low = 0, high = top / whole_unit
  var next = high - 1  // The edge is usually at the top, which saves the search.
  while high - low > 1 {
    if holds(next * whole_unit) == at_zero { low = next } else { high = next }
    next = (low + high) / 2
  }

  Edge { below: low * whole_unit, above: high * whole_unit }
}

// Lowers an amount that's enough: to 0 if that's enough too, or else to where one less wouldn't be.
pub fn just_enough(enough: Amount, is_enough: fn(Amount) -> Bool) -> Amount {
  if is_enough(0) { 0 } else { find_edge(enough, at_zero: false, is_enough).above }
}

// Lowers an amount that doesn't fit, to one that does where one more wouldn't. 0 has to fit.
pub fn just_fitting(too_much: Amount, fits: fn(Amount) -> Bool) -> Amount {
  find_edge(too_much, at_zero: true, fits).below
}
