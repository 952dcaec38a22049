part of dispute

proof fn mean_is_spread(
  grid: Grid,
  row: Row,
  middle: MiddleTicks,
  distances: [Fraction],
  total: Fraction,
  scale: Fraction,
  mean: Fraction,
) {
  require is_middle(grid, row, middle), grid.heard(row) > 0, distances.size == grid.weights.size
  require every list, term in distances {
    term.equals(distance(grid, row, list, 2 * middle.low), 2)
  }

  require total.is_sum_of(distances), scale.equals(1, 2 * grid.heard(row))
  require mean.equals(total.top() * scale.top(), total.bottom() * scale.bottom())

  claim is_spread(grid, row, mean)

  spec tops = range_list(0, distances.size).map(list => distance(grid, row, list, 2 * middle.low))
  fraction.sum_over(distances, tops, 2, total)
  fraction.product_equals(mean, total, scale, tops.sum(), 2, 1, 2 * grid.heard(row))
  low_middle_will_do(grid, row, middle)
}

proof fn low_middle_will_do(grid: Grid, row: Row, middle: MiddleTicks) {
  require is_middle(grid, row, middle), grid.heard(row) > 0

  claim total_distance(grid, row, middle.low + middle.high)
    == total_distance(grid, row, 2 * middle.low)

  spec lists = grid.weights.size
  if middle.low != middle.high {
    weight_grows(grid, lists, row, middle.high, middle.low - 1)
    prove 2 * grid.weight_within(lists, row, middle.low) == grid.heard(row)
    center_moves(grid, row, middle.low, middle.high, lists)
  }
}

// If no list is between low and high, moving the center takes it as far from each list on one side
// as it brings it toward each on the other.
proof fn center_moves(grid: Grid, row: Row, low: Int, high: Int, lists: Int) {
  require lists >= 0, low < high
  require grid.weight_within(lists, row, high - 1) == grid.weight_within(lists, row, low)
  decreases lists

  claim range_list(0, lists).sum(list => distance(grid, row, list, low + high))
    == range_list(0, lists).sum(list => distance(grid, row, list, 2 * low)) + (high - low) * (
      2 * grid.weight_within(lists, row, low) - grid.weight_within(lists, row, grid.end())
    )

  if lists > 0 {
    weight_grows(grid, lists - 1, row, low, high - 1)
    center_moves(grid, row, low, high, lists - 1)
    cell_is_in_range(grid, row, lists - 1)
  }
}
