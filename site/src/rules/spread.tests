import ./plan { Workers }

test "each number of workers has a bar, and the worst and best tenths are outside the range" {
  spread = Spread.of([4, 1, 3, 3, 3, 2, 4, 4, 6, 3], 3)
  expect spread.bars.map(bar => (bar.fewest, bar.rehearsals))
    == [(1, 1), (2, 1), (3, 4), (4, 3), (5, 0), (6, 1)]
  expect (spread.low, spread.high) == (2, 4)
}

test "the bars from the order on hold just the rehearsals that filled it" (
  first: u16,
  others: List<u16>,
  order: Workers,
) {
  turnouts = others.map(it => Int(it)) + [Int(first)]
  bars = Spread.of(turnouts, order).bars
  expect bars.sum(bar => bar.rehearsals) == turnouts.size
  expect bars.filter(bar => bar.fewest >= order).sum(bar => bar.rehearsals)
    == turnouts.count(it => it >= order)
}
