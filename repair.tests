import ./grid { Halves }

// A grid with one list for each pair, so that the first of each pair beats the second and no other
// pair has a majority.
fn grid_where(size: Size, wins: [(Row, Row)]) -> Grid {
  rows = List.filled_by(size, row => wins.map(((winner, loser)) => {
    cell: Halves? = if row == winner { 2 } else if row == loser { 4 } else { none }
    cell
  }))

  Grid(List.filled(wins.size, 1), rows)
}

test "only the part of a tie that has a majority rises" {
  expect repair(grid_where(4, [(2, 0)]), [[0], [1, 2, 3]]) == [[2], [0], [1, 3]]
}

test "only the part of a tie that is beaten sinks" {
  expect repair(grid_where(4, [(3, 1)]), [[0, 1, 2], [3]]) == [[0, 2], [3], [1]]
}

test "a tie is cut halfway between its highest and lowest counts" {
  // 3 beats all three of the upper tie, 4 beats one and 5 none, so 3 rises first and alone.
  rising = grid_where(6, [(3, 0), (3, 1), (3, 2), (4, 0)])
  expect split_one(rising, [0, 1, 2], [3, 4, 5]) == ([0, 1, 2], [3], [4, 5])
  expect repair(rising, [[0, 1, 2], [3, 4, 5]]) == [[3], [1, 2], [4], [0], [5]]
}

test split_by {
  [7, 8, 9], [3, 1, 0]             => ([7], [8, 9])
  [7, 8, 9], [3, 2, 0]             => ([7, 8], [9])
  [7, 8, 9], [2, 1, 0]             => ([7], [8, 9])
  [5, 6, 7, 8, 9], [5, 9, 4, 7, 6] => ([6, 8], [5, 7, 9])
  [7, 8, 9], [2, 2, 2]             => ([], [7, 8, 9])
}

test "two ties that nothing tells apart are still repaired" {
  wins: List<(Row, Row)> = [(2, 0), (0, 3), (3, 1), (1, 2)]
  expect repair(grid_where(4, wins), [[0, 1], [2, 3]]) == [[1], [2], [0], [3]]
}
