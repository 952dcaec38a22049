part of grid

pub proof fn cell_is_in_range(grid: Grid, row: Row, list: Int) {
  claim if grid.cell(row, list) is some(position) { 2 <= position <= grid.end() }
}

pub proof fn weight_grows(grid: Grid, lists: Int, row: Row, low: Int, high: Int) {
  claim if low <= high {
    grid.weight_within(lists, row, low) <= grid.weight_within(lists, row, high)
  }
}
