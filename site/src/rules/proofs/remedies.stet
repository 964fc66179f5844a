part of remedies

proof fn the_least_share_is_gentlest(
  plan: Plan,
  changed: Plan,
  share: Size,
  outset: Outset,
  decks: [Deck],
) {
  require outset.fits(plan) and decks.size == plan.stages.size + 1
  require share <= max_capacity * whole and only_raises_capacities(plan, changed)
  require only_raises_capacities(changed, raised_by(plan, share))
  require share == 0 or not works(raised_by(plan, share - 1), outset, decks)
  claim is_gentlest(plan, changed, outset, decks)

  prove every other: Plan {
    if only_raises_capacities(plan, other) and works(other, outset, decks) {
      raises_no_further(plan, changed, other)
    }
  } by {
    if only_raises_capacities(plan, other) and works(other, outset, decks) {
      if share > 0 and only_raises_capacities(other, raised_by(plan, share - 1)) {
        higher_limits_never_hurt(other, raised_by(plan, share - 1), outset, decks)
      }

      a_millionth_makes_no_difference(plan, changed, other, share)
    }
  }
}

// If `after` is within a share, and `other` isn't within a millionth less, then it goes as far.
proof fn a_millionth_makes_no_difference(before: Plan, after: Plan, other: Plan, share: Size) {
  require share <= max_capacity * whole
  require only_raises_capacities(before, after) and only_raises_capacities(before, other)
  require only_raises_capacities(after, raised_by(before, share))
  require share == 0 or not only_raises_capacities(other, raised_by(before, share - 1))
  claim raises_no_further(before, after, other)

  prove any largest in 0..before.stages.size { goes_past(before, other, largest, share - 1) }
  prove every largest in 0..before.stages.size {
    every at in 0..before.stages.size {
      if goes_past(before, other, largest, share - 1) {
        limit(after, at) * limit(before, largest) <= limit(other, largest) * limit(before, at)
      }
    }
  } by {
    if goes_past(before, other, largest, share - 1) {
      shares_are_a_millionth_apart(
        limit(before, at),
        limit(after, at),
        limit(before, largest),
        limit(other, largest),
        share,
      )
    }
  }
}

spec fn goes_past(before: Plan, after: Plan, at: Size, share: Int) -> Bool {
  require at < before.stages.size and at < after.stages.size

  (limit(after, at) - limit(before, at)) * whole > limit(before, at) * share
}

proof fn shares_are_a_millionth_apart(
  from: Int,
  to: Int,
  other_from: Int,
  other_to: Int,
  share: Int,
) {
  require 1 <= from <= no_limit and 1 <= other_from <= no_limit
  require (to - from) * whole <= from * share
  require (other_to - other_from) * whole > other_from * (share - 1)
  claim to * other_from <= other_to * from

  // Two shares that differ do so by at least one over this product.
  prove from * other_from <= whole
  prove (to - from) * whole * other_from <= from * share * other_from
}
