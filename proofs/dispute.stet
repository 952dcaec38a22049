part of dispute

proof fn mean_is_spread(
  grid: Grid,
  row: Row,
  middle: Middle,
  distances: [Fraction],
  total: Fraction,
  scale: Fraction,
  mean: Fraction,
) {
  spec low = middle.low

  require middle.fits(grid), is_middle(grid, row, middle.in_ticks(grid)), grid.heard(row) > 0
  require distances.size == grid.weights.size
  require every list, term in distances { is_gap(grid, row, list, low, term) }
  require total.is_sum_of(distances),
    scale.equals(grid.stretch_to, 2 * grid.heard(row) * low.stretch_from)
  require mean.equals(total.top() * scale.top(), total.bottom() * scale.bottom())

  claim is_spread(grid, row, mean)

  spec center = 2 * grid.ticks(low)
  spec bottom = 2 * grid.stretch_to * grid.ticks_per_half()
  spec tops =
    range_list(0, distances.size).map(list => low.stretch_from * distance(grid, row, list, center))
  prove every list, term in distances { term.equals(tops[list], bottom) } by {
    gap_is_distance(grid, row, list, low, term)
  }

  fraction.sum_over(distances, tops, bottom, total)
  spec sum = total_distance(grid, row, center)
  spec heard = grid.heard(row)
  fraction.product_equals(
    mean,
    total,
    scale,
    low.stretch_from * sum,
    bottom,
    grid.stretch_to,
    2 * heard * low.stretch_from,
  )
  fraction.also_equals(
    mean,
    low.stretch_from * sum * grid.stretch_to,
    bottom * (2 * heard * low.stretch_from),
    sum,
    4 * grid.ticks_per_half() * heard,
  )
  low_middle_will_do(grid, row, middle.in_ticks(grid))
}

// This is what `spread` works out for one list.
spec fn is_gap(grid: Grid, row: Row, list: Int, low: Position, term: Fraction) -> Bool {
  halves = grid.cell(row, list) else return term.top() == 0
  position = Position { halves, stretch_from: grid.stretch_from[list] }
  term.equals(grid.weight(list) * position.gap(low).abs(), position.stretch_from)
}

proof fn gap_is_distance(grid: Grid, row: Row, list: Int, low: Position, term: Fraction) {
  require grid.can_measure(low), is_gap(grid, row, list, low, term)

  spec top = low.stretch_from * distance(grid, row, list, 2 * grid.ticks(low))
  spec bottom = 2 * grid.stretch_to * grid.ticks_per_half()

  claim term.equals(top, bottom)

  if grid.cell(row, list) is some(halves) {
    spec position = Position { halves, stretch_from: grid.stretch_from[list] }
    spec gap = position.gap(low).abs()
    spec ticks = (grid.ticks(position) - grid.ticks(low)).abs()
    gap_follows_ticks(grid, position, low)
    prove ticks * (position.stretch_from * low.stretch_from)
      == gap * (grid.stretch_to * grid.ticks_per_half())
    prove distance(grid, row, list, 2 * grid.ticks(low)) == grid.weight(list) * 2 * ticks
  }
}

proof fn low_middle_will_do(grid: Grid, row: Row, middle: MiddleTicks) {
  require is_middle(grid, row, middle), grid.heard(row) > 0

  claim total_distance(grid, row, middle.low + middle.high)
    == total_distance(grid, row, 2 * middle.low)

  spec lists = grid.weights.size
  if middle.low != middle.high {
    weight_grows(grid, lists, row, middle.high, middle.low - 1)
    prove 2 * grid.weight_within(lists, row, middle.low) == grid.heard(row)
    center_moves(grid, row, middle.low, middle.high, lists)
  }
}

// If no list is between low and high, moving the center takes it as far from each list on one side
// as it brings it toward each on the other.
proof fn center_moves(grid: Grid, row: Row, low: Int, high: Int, lists: Int) {
  require lists >= 0, low < high
  require grid.weight_within(lists, row, high - 1) == grid.weight_within(lists, row, low)
  decreases lists

  claim range_list(0, lists).sum(list => distance(grid, row, list, low + high))
    == range_list(0, lists).sum(list => distance(grid, row, list, 2 * low)) + (high - low) * (
      2 * grid.weight_within(lists, row, low) - grid.weight_within(lists, row, grid.end())
    )

  if lists > 0 {
    weight_grows(grid, lists - 1, row, low, high - 1)
    center_moves(grid, row, low, high, lists - 1)
    cell_is_in_range(grid, row, lists - 1)
  }
}
