// How much the lists disagree about an item.

part proofs/dispute

import ./fraction { Fraction }
import ./grid { Grid, Position, Row, cell_is_in_range, gap_follows_ticks, weight_grows }
import ./median { Middle, MiddleTicks, is_middle }

// The weighted mean distance between the lists' positions for an item and their median. It doesn't
// depend on the method, and is 0 only if all the lists that have a say agree.
pub fn spread(grid: Grid, row: Row) -> Fraction {
  claim is_spread(grid, row, result)

  // Every point from the low middle to the high one gives the same total, so the low one will do.
  middle = median.middle(grid, row)
  heard = grid.heard_weight(row)
  distances = List.filled_by(grid.weights.size, list => {
    position = grid.position(row, list) else return Fraction(0)
    Fraction(grid.weights[list] * position.gap(middle.low).abs(), position.stretch_from)
  })

  total = Fraction.sum(distances)
  scale = Fraction(grid.stretch_to, 2 * heard * middle.low.stretch_from)
  mean = total.times(scale)
  proof mean_is_spread(grid, row, middle, distances, total, scale, mean)
  mean
}

// The claims are written in terms of these definitions, which are never compiled.

pub spec fn is_spread(grid: Grid, row: Row, spread: Fraction) -> Bool {
  opaque

  any middle: MiddleTicks {
    is_middle(grid, row, middle)
      and spread.equals(
        total_distance(grid, row, middle.low + middle.high),
        4 * grid.ticks_per_half() * grid.heard(row),
      )
  }
}

// The center and the distances are in halves of a tick, since a median can be.
pub spec fn total_distance(grid: Grid, row: Row, center: Int) -> Int {
  range_list(0, grid.weights.size).sum(list => distance(grid, row, list, center))
}

pub spec fn distance(grid: Grid, row: Row, list: Int, center: Int) -> Int {
  ticks = grid.counted(row, list) else return 0
  grid.weight(list) * (2 * ticks - center).abs()
}
