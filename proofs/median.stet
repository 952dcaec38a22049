part of median

// What the first `lists` lists say about an item, in their own order.
spec fn says_of(grid: Grid, row: Row, lists: Int) -> [Say] {
  claim every say in result { grid.can_measure(say.position) }

  if lists <= 0 { return [] }
  earlier = says_of(grid, row, lists - 1)
  halves = grid.cell(row, lists - 1) else return earlier
  position = Position { halves, stretch_from: grid.stretch_from[lists - 1] }
  earlier + [Say { position, weight: grid.weights[lists - 1] }]
}

spec fn is_in_order(grid: Grid, says: [Say]) -> Bool {
  every j in 0..says.size {
    every i in 0..j { grid.ticks(says[i].position) <= grid.ticks(says[j].position) }
  }
}

spec fn is_reached_at(says: [Say], n: Int, position: Position) -> Bool {
  any at in 0..says.size {
    says[at].position == position
      and (at == 0 or says[..at].sum(say => say.weight) < n)
      and n <= says[..at + 1].sum(say => say.weight)
  }
}

spec fn said_within(grid: Grid, says: [Say], limit: Int) -> Int {
  says.sum(say => if grid.ticks(say.position) <= limit { say.weight } else { 0 })
}

proof fn says_are_ordered(grid: Grid, says: [Say]) {
  require every say in says { grid.can_measure(say.position) }

  claim every a in says {
    every b in says {
      (a.position.gap(b.position) < 0) == (grid.ticks(a.position) < grid.ticks(b.position))
    }
  } by {
    gap_follows_ticks(grid, a.position, b.position)
  }

  claim is_strict_weak_order(says, (a, b) => a.position.gap(b.position) < 0)
}

proof fn says_have_the_weight(grid: Grid, row: Row, lists: Int, limit: Int) {
  require lists >= 0
  decreases lists

  claim said_within(grid, says_of(grid, row, lists), limit) == grid.weight_within(lists, row, limit)

  if lists > 0 { says_have_the_weight(grid, row, lists - 1, limit) }
}

proof fn nth_is_found(grid: Grid, row: Row, says: [Say], n: Int, position: Position) {
  spec lists = grid.weights.size

  require is_permutation(says, says_of(grid, row, lists)), is_in_order(grid, says)
  require is_reached_at(says, n, position)

  claim grid.can_measure(position) and is_nth(grid, row, n, grid.ticks(position))

  spec ticks = grid.ticks(position)
  says_have_the_weight(grid, row, lists, ticks - 1)
  says_have_the_weight(grid, row, lists, ticks)
  prove every at in 0..says.size {
    if says[at].position == position {
      said_within(grid, says, ticks - 1) <= says[..at].sum(say => say.weight)
        and says[..at + 1].sum(say => say.weight) <= said_within(grid, says, ticks)
    }
  } by {
    prove said_within(grid, says[at..], ticks - 1) == 0
    prove said_within(grid, says[..at], ticks - 1) <= says[..at].sum(say => say.weight)
    prove said_within(grid, says[..at + 1], ticks) == says[..at + 1].sum(say => say.weight)
  }
}

proof fn value_is_halfway(grid: Grid, low: Position, high: Position, value: Fraction) {
  spec top = (low.halves * high.stretch_from + high.halves * low.stretch_from) * grid.stretch_to

  require grid.can_measure(low),
    grid.can_measure(high),
    value.equals(top, 4 * low.stretch_from * high.stretch_from)

  claim value.equals(grid.ticks(low) + grid.ticks(high), 4 * grid.ticks_per_half())

  ticks_are_exact(grid, low)
  ticks_are_exact(grid, high)
  fraction.also_equals(
    value,
    top,
    4 * low.stretch_from * high.stretch_from,
    grid.ticks(low) + grid.ticks(high),
    4 * grid.ticks_per_half(),
  )
}

proof fn part_is_exact(grid: Grid, weight: Int, position: Position, among: Int, given: Fraction) {
  spec top = weight * position.halves * grid.stretch_to

  require grid.can_measure(position), among > 0, given.equals(top, among * position.stretch_from)

  claim given.equals(weight * grid.ticks(position), among * grid.ticks_per_half())

  ticks_are_exact(grid, position)
  fraction.also_equals(
    given,
    top,
    among * position.stretch_from,
    weight * grid.ticks(position),
    among * grid.ticks_per_half(),
  )
}

pub proof fn middle_has_weight(grid: Grid, row: Row, middle: MiddleTicks) {
  require is_middle(grid, row, middle), grid.heard(row) > 0

  claim weight_on(grid, row, middle.low) > 0 and weight_on(grid, row, middle.high) > 0

  weight_steps(grid, row, middle.low)
}

proof fn weight_steps(grid: Grid, row: Row, ticks: Int) {
  spec lists = grid.weights.size

  claim weight_on(grid, row, ticks)
    == grid.weight_within(lists, row, ticks) - grid.weight_within(lists, row, ticks - 1)
}

pub proof fn shares_add_up(
  grid: Grid,
  row: Row,
  middle: MiddleTicks,
  shares: [Fraction],
  total: Fraction,
) {
  require is_middle(grid, row, middle), grid.heard(row) > 0
  require are_shares(grid, row, middle, shares),
    total.equals(middle.low + middle.high, 4 * grid.ticks_per_half())

  claim total.is_sum_of(shares)

  middle_has_weight(grid, row, middle)
  spec at_low = weight_on(grid, row, middle.low)
  spec at_high = weight_on(grid, row, middle.high)
  spec tops =
    range_list(0, shares.size).map(list => share_top(grid, row, list, middle, at_low, at_high))
  tops_add_up(grid, row, middle, at_low, at_high, shares.size)
  fraction.sum_over(shares, tops, 4 * grid.ticks_per_half() * at_low * at_high, total)
}

proof fn tops_add_up(
  grid: Grid,
  row: Row,
  middle: MiddleTicks,
  at_low: Int,
  at_high: Int,
  lists: Int,
) {
  require lists >= 0
  decreases lists

  claim range_list(0, lists).sum(list => share_top(grid, row, list, middle, at_low, at_high))
    == range_list(0, lists).sum(list => weight_given(grid, row, list, middle.low))
        * (middle.low * at_high)
      + range_list(0, lists).sum(list => weight_given(grid, row, list, middle.high))
        * (middle.high * at_low)

  if lists > 0 { tops_add_up(grid, row, middle, at_low, at_high, lists - 1) }
}
