import random
import tasks
import ./grid { Halves, Weight }

// A grid with one list for each pair, so that the first of each pair beats the second and no other
// pair has a majority.
fn grid_where(size: Size, wins: [(Row, Row)]) -> Grid {
  rows = List.filled_by(size, row => wins.map(((winner, loser)) => {
    cell: Halves? = if row == winner { 2 } else if row == loser { 4 } else { none }
    cell
  }))

  Grid(List.filled(wins.size, 1), rows)
}

test "only the part of a tie that has a majority rises" {
  expect repair(grid_where(4, [(2, 0)]), [[0], [1, 2, 3]]) == [[2], [0], [1, 3]]
}

test "only the part of a tie that is beaten sinks" {
  expect repair(grid_where(4, [(3, 1)]), [[0, 1, 2], [3]]) == [[0, 2], [3], [1]]
}

test "a tie is cut halfway between its highest and lowest counts" {
  // 3 beats all three of the upper tie, 4 beats one and 5 none, so 3 rises first and alone.
  rising = grid_where(6, [(3, 0), (3, 1), (3, 2), (4, 0)])
  kinds = kinds_of(rising, [[0, 1, 2], [3, 4, 5]])
  expect split_one(rising, kinds, [0, 1, 2], [3, 4, 5]) == ([0, 1, 2], [3], [4, 5])
  expect repair(rising, [[0, 1, 2], [3, 4, 5]]) == [[3], [1, 2], [4], [0], [5]]
}

test split_by {
  [7, 8, 9], [3, 1, 0]             => ([7], [8, 9])
  [7, 8, 9], [3, 2, 0]             => ([7, 8], [9])
  [7, 8, 9], [2, 1, 0]             => ([7], [8, 9])
  [5, 6, 7, 8, 9], [5, 9, 4, 7, 6] => ([6, 8], [5, 7, 9])
  [7, 8, 9], [2, 2, 2]             => ([], [7, 8, 9])
}

test "two ties that nothing tells apart are still repaired" {
  wins: List<(Row, Row)> = [(2, 0), (0, 3), (3, 1), (1, 2)]
  expect repair(grid_where(4, wins), [[0, 1], [2, 3]]) == [[1], [2], [0], [3]]
}

// Single items start below some large ties, and rise among them. Each stops `stride` items further
// down than the one before, so some pass a tie whole and some cut a little off its top or bottom.
test "repair takes a few looks at each pair, wherever items rise among large ties" (seed: u32) {
  var rng = random.new(seed), tiers = List<List<Row>>(), tied_count = 0
  for _ in 0..2 + rng.below(3) {
    size = 200 + rng.below(200)
    tiers.push(List.filled_by(size, at => tied_count + at))
    tied_count += size
  }

  var positions = List.filled_by(tied_count, row => Halves(2 * row + 3))
  first_stop = rng.below(tied_count)
  stride = rng.below(5) - 2
  for riser in 0..200 {
    tiers.push([positions.size])
    positions.push(2 * (first_stop + stride * riser).clamp(0, tied_count) + 2)
  }

  // There's one list, so its order is the majority's. A test counts time in steps, so this repeats.
  grid = Grid([1], positions.map(position => [some(position)]))
  limits = tasks.Limits { cpu: :total(1us * (positions.size * positions.size) / 10) }
  repaired = tasks.isolated(limits, () => repair(grid, tiers))
  expect repaired.flat_map(tier => tier.map(row => positions[row])).is_sorted()
}

// Lists with two or three grades sort the items into a few kinds, of which some may be rare. The
// kinds are dealt into tiers at random, so there are ties to leave, swap, cut and write out.
test "repair's work for each item is bounded when the lists tell few items apart" (seed: u32) {
  var rng = random.new(seed)
  (lists, grades) = if rng.below(2) == 0 { (5, 2) } else { (3, 3) }
  var weights = List<Weight>(), rows = List.filled(10_000, List<Halves?>())
  for _ in 0..lists {
    weights.push(1 + rng.below(3))
    skew = rng.below(2) * rng.below(30)
    for edit row in rows { row.push(2 + 2 * min(rng.below(grades + skew), grades - 1)) }
  }

  var tiers = List.filled(1 + rng.below(8), List<Row>())
  for _, kind in List.filled_by(rows.size, row => Row(row)).group_by(row => rows[row]) {
    tiers[rng.below(tiers.size)].extend(kind)
  }

  start = tiers.filter(tier => not tier.is_empty()).map(tier => tier.sorted())
  grid = Grid(weights, rows)
  limits = tasks.Limits { cpu: :total(20us * rows.size) }
  repaired = tasks.isolated(limits, () => repair(grid, start))
  expect repaired.sum(tier => tier.size) == rows.size
}
