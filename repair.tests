import ./grid { Halves }

// A grid with one list for each pair, so that the first of each pair beats the second and no other
// pair has a majority.
fn grid_where(size: Size, wins: [(Row, Row)]) -> Grid {
  rows = List.filled_by(size, row => wins.map(((winner, loser)) => {
    cell: Halves? = if row == winner { 2 } else if row == loser { 4 } else { none }
    cell
  }))

  Grid(List.filled(wins.size, 1), rows)
}

test "only the part of a tie that has a majority rises" {
  expect repair(grid_where(4, [(2, 0)]), [[0], [1, 2, 3]]) == [[2], [0], [1, 3]]
}

test "only the part of a tie that is beaten sinks" {
  expect repair(grid_where(4, [(3, 1)]), [[0, 1, 2], [3]]) == [[0, 2], [3], [1]]
}

test "two ties that nothing tells apart are still repaired" {
  wins: List<(Row, Row)> = [(2, 0), (0, 3), (3, 1), (1, 2)]
  expect repair(grid_where(4, wins), [[0, 1], [2, 3]]) == [[1], [2], [0], [3]]
}
