part of grid

// A position is `halves × stretch_to / stretch_from` halves, and nothing is rounded off in counting
// its ticks.
pub proof fn ticks_are_exact(grid: Grid, position: Position) {
  require grid.can_measure(position)

  claim grid.ticks(position) * position.stretch_from
    == position.halves * grid.stretch_to * grid.ticks_per_half()
  claim grid.ticks(position) > 0

  divides_factorial(position.stretch_from, grid.rows.size + 1)
}

proof fn divides_factorial(factor: Int, n: Int) {
  require 1 <= factor <= n
  decreases n

  claim (factorial(n) / factor) * factor == factorial(n)

  if factor < n { divides_factorial(factor, n - 1) }
}

pub proof fn gap_follows_ticks(grid: Grid, a: Position, b: Position) {
  require grid.can_measure(a), grid.can_measure(b)

  spec ticks = grid.ticks(a) - grid.ticks(b)

  claim ticks * (a.stretch_from * b.stretch_from)
    == a.gap(b) * (grid.stretch_to * grid.ticks_per_half())
  claim (a.gap(b) < 0) == (ticks < 0) and (a.gap(b) == 0) == (ticks == 0)

  ticks_are_exact(grid, a)
  ticks_are_exact(grid, b)
}

pub proof fn cell_is_in_range(grid: Grid, row: Row, list: Int) {
  claim (grid.counted(row, list) is none) == (grid.cell(row, list) is none)
  claim if grid.counted(row, list) is some(ticks) { 0 < ticks <= grid.end() }

  if grid.cell(row, list) is some(halves) {
    spec position = Position { halves, stretch_from: grid.stretch_from[list] }
    prove halves * grid.stretch_to <= 2 * (grid.rows.size + 1) * position.stretch_from
    prove grid.ticks(position) * position.stretch_from <= grid.end() * position.stretch_from
  }
}

pub proof fn weight_grows(grid: Grid, lists: Int, row: Row, low: Int, high: Int) {
  claim if low <= high {
    grid.weight_within(lists, row, low) <= grid.weight_within(lists, row, high)
  }
}

pub proof fn like_rows_are_equal(grid: Grid, a: Row, b: Row) {
  claim if a < grid.rows.size and b < grid.rows.size {
    grid.are_alike(a, b) == (grid.rows[a] == grid.rows[b])
  }
}

pub proof fn like_rows_fare_the_same(grid: Grid, a: Int, b: Int, rival: Int) {
  require grid.are_alike(a, b)

  claim grid.majority_prefers(a, rival) == grid.majority_prefers(b, rival)
  claim grid.majority_prefers(rival, a) == grid.majority_prefers(rival, b)

  prove grid.support(grid.weights.size, a, rival) == grid.support(grid.weights.size, b, rival)
  prove grid.support(grid.weights.size, rival, a) == grid.support(grid.weights.size, rival, b)
}
