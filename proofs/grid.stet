part of grid

// A position is `halves × field / span` halves, and nothing is rounded off in counting its ticks.
pub proof fn ticks_are_exact(grid: Grid, position: Position) {
  require grid.has_span(position)

  claim grid.ticks(position) * position.span == position.halves * grid.field * grid.half()
  claim grid.ticks(position) > 0

  divides_factorial(position.span, grid.rows.size + 1)
  prove (grid.half() / position.span) * position.span == grid.half()
}

proof fn divides_factorial(factor: Int, n: Int) {
  require 1 <= factor <= n
  decreases n

  claim (factorial(n) / factor) * factor == factorial(n)

  if factor < n {
    divides_factorial(factor, n - 1)
    multiple_divides(factorial(n), n * (factorial(n - 1) / factor), factor)
  } else {
    multiple_divides(factorial(n), factorial(n - 1), factor)
  }
}

proof fn multiple_divides(product: Int, times: Int, factor: Int) {
  require factor > 0, times >= 0, product == times * factor

  claim product / factor == times
}

pub proof fn gap_follows_ticks(grid: Grid, a: Position, b: Position) {
  require grid.has_span(a), grid.has_span(b)

  spec ticks = grid.ticks(a) - grid.ticks(b)

  claim ticks * (a.span * b.span) == a.gap(b) * (grid.field * grid.half())
  claim (a.gap(b) < 0) == (ticks < 0) and (a.gap(b) == 0) == (ticks == 0)

  ticks_are_exact(grid, a)
  ticks_are_exact(grid, b)
  prove ticks * (a.span * b.span) == a.gap(b) * (grid.field * grid.half())
  same_sign(ticks, a.span * b.span, a.gap(b), grid.field * grid.half())
}

proof fn same_sign(a: Int, b: Int, c: Int, d: Int) {
  require b > 0, d > 0, a * b == c * d

  claim (a < 0) == (c < 0) and (a == 0) == (c == 0)
}

pub proof fn cell_is_in_range(grid: Grid, row: Row, list: Int) {
  claim (grid.counted(row, list) is none) == (grid.cell(row, list) is none)
  claim if grid.counted(row, list) is some(ticks) { 0 < ticks <= grid.end() }

  if grid.cell(row, list) is some(halves) {
    spec position = Position { halves, span: grid.spans[list] }
    ticks_are_exact(grid, position)
    prove halves * grid.field <= 2 * (grid.rows.size + 1) * position.span
    prove grid.ticks(position) * position.span <= grid.end() * position.span
  }
}

// Stretching a list keeps its order.
pub proof fn order_is_kept(grid: Grid, list: Int, a: Row, b: Row) {
  claim grid.puts_above(list, a, b)
    == (grid.counted(a, list) is some(of_a) and grid.counted(b, list) is some(of_b) and of_a < of_b)

  if grid.cell(a, list) is some(of_a) and grid.cell(b, list) is some(of_b) {
    spec span = grid.spans[list]
    gap_follows_ticks(grid, Position { halves: of_a, span }, Position { halves: of_b, span })
  }
}

pub proof fn weight_grows(grid: Grid, lists: Int, row: Row, low: Int, high: Int) {
  claim if low <= high {
    grid.weight_within(lists, row, low) <= grid.weight_within(lists, row, high)
  }
}
