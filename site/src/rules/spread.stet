// How the number who show up varies from one rehearsal to another.
const most_bars = 28

// How many rehearsals had from `fewest` to `most` workers.
pub data Bar { fewest: Int, most: Int, rehearsals: Int }

// Eight rehearsals in ten had from `low` to `high` workers.
pub data Spread { bars: List<Bar>, low: Int, high: Int }

// The bars always reach the order, and one of them begins there, so none is part short and part
// filled.
pub fn Spread.of(turnouts: [Int], order: Int) -> Spread {
  require not turnouts.is_empty()

  sorted = turnouts.sorted()
  (fewest, most) = (min(sorted[0], order - 1), max(sorted[sorted.size - 1], order))
  width = (most - fewest + 1).ceil_div(most_bars)
  var bars = List<Bar>(), from = order - (order - fewest).ceil_div(width) * width
  while from <= most {
    rehearsals = sorted.count(workers => from <= workers < from + width)
    bars.push(Bar { fewest: max(from, 0), most: from + width - 1, rehearsals })
    from += width
  }

  Spread { bars, low: sorted[sorted.size / 10], high: sorted[sorted.size - 1 - sorted.size / 10] }
}
