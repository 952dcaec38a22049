import random
import ./grid { Weight }
import ./tie_order { order_tie }

test "letting one item stand for its kind changes no count and no order" (seed: u32) {
  var rng = random.new(seed), weights = List<Weight>()
  var rows = List.filled(2 + rng.below(150), List<Halves?>())
  for _ in 0..=rng.below(5) {
    weights.push(1 + rng.below(3))
    grades: List<Halves?> = if rng.below(2) == 0 { [2, 4] } else { [2, 4, 6, none] }
    for edit row in rows { row.push(grades[rng.below(grades.size)]) }
  }

  var all = List.filled_by(rows.size, row => Row(row))
  rng.shuffle(edit all)
  grid = Grid(weights, rows)
  kinds = kinds_of(grid, [all])
  upper = all[..rng.below(all.size)]
  lower = all[upper.size..]
  wins = lower.map(b => upper.count(a => grid.beats(b, a)))
  expect count_wins(grid, kinds, lower, upper) == wins
  expect count_losses(grid, kinds, upper, lower)
    == upper.map(a => lower.count(b => grid.beats(b, a)))
  expect any_beats(grid, kinds, lower, upper) == (wins.sum() > 0)
  expect all_beat(grid, kinds, lower, upper) == (wins.sum() == lower.size * upper.size)

  var order = List<Row>()
  for row in all {
    stop = order.find_last_where(other => not grid.beats(row, other)) else -1
    order.insert(stop + 1, row)
  }

  expect order_tie(grid, kinds, all) == order
}
