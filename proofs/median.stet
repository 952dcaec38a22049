part of median

pub proof fn middle_has_weight(grid: Grid, row: Row, middle: MiddleTicks) {
  require is_middle(grid, row, middle), grid.heard(row) > 0

  claim weight_on(grid, row, middle.low) > 0 and weight_on(grid, row, middle.high) > 0

  weight_steps(grid, row, middle.low)
}

proof fn weight_steps(grid: Grid, row: Row, position: Int) {
  spec lists = grid.weights.size

  claim weight_on(grid, row, position)
    == grid.weight_within(lists, row, position) - grid.weight_within(lists, row, position - 1)
}

pub proof fn shares_add_up(
  grid: Grid,
  row: Row,
  middle: MiddleTicks,
  shares: [Fraction],
  total: Fraction,
) {
  require is_middle(grid, row, middle), grid.heard(row) > 0
  require are_shares(grid, row, middle, shares), total.equals(middle.low + middle.high, 4)

  claim total.is_sum_of(shares)

  middle_has_weight(grid, row, middle)
  spec at_low = weight_on(grid, row, middle.low)
  spec at_high = weight_on(grid, row, middle.high)
  spec tops =
    range_list(0, shares.size).map(list => share_top(grid, row, list, middle, at_low, at_high))
  tops_add_up(grid, row, middle, at_low, at_high, shares.size)
  fraction.sum_over(shares, tops, 4 * at_low * at_high, total)
}

proof fn tops_add_up(
  grid: Grid,
  row: Row,
  middle: MiddleTicks,
  at_low: Int,
  at_high: Int,
  lists: Int,
) {
  require lists >= 0
  decreases lists

  claim range_list(0, lists).sum(list => share_top(grid, row, list, middle, at_low, at_high))
    == range_list(0, lists).sum(list => weight_given(grid, row, list, middle.low))
        * (middle.low * at_high)
      + range_list(0, lists).sum(list => weight_given(grid, row, list, middle.high))
        * (middle.high * at_low)

  if lists > 0 { tops_add_up(grid, row, middle, at_low, at_high, lists - 1) }
}
