// How much the lists disagree about an item.

import ./fraction { Fraction }
import ./grid { Grid, Row }
import ./median

// The weighted mean distance between the lists' positions for an item and their median. It doesn't
// depend on the method, and is 0 only if all the lists that have a say agree.
pub fn spread(grid: Grid, row: Row) -> Fraction {
  // Every point from the low middle to the high one gives the same total, so the low one will do.
  center = median.middle(grid, row).low
  heard = grid.heard_weight(row)
  distances = List.filled_by(grid.weights.size, list => {
    position = grid.rows[row][list] else return Fraction(0)
    Fraction(i128(grid.weights[list]) * (position - center).abs())
  })

  Fraction.sum(distances).times(Fraction(1, 2 * heard))
}
