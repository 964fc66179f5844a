// Finds by halving the least number up to `high` that's enough, or none if `high` isn't. It relies
// on more never being worse.
pub fn least(high: Size, is_enough: fn(Size) -> Bool) -> Size? {
  claim (result is none) == not is_enough(high)
  claim if result is some(n) {
    n <= high and is_enough(n) and (n == 0 or not is_enough(n - 1))
  }

  if not is_enough(high) { return none }
  var low: Size = 0, enough = high
  while low < enough {
    invariant low <= enough <= high and is_enough(enough) and (low == 0 or not is_enough(low - 1))

    middle = low + (enough - low) / 2
    if is_enough(middle) { enough = middle } else { low = middle + 1 }
  }

  enough
}

expect least(100, n => n * n >= 50) == 8
expect least(100, n => n >= 0) == 0
expect least(100, n => n > 100) is none
