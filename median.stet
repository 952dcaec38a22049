// The weighted median of the positions that the lists give an item.

part proofs/median

import ./fraction { Fraction }
import ./grid { Grid, Halves, Row, past_the_end }

// Write each list's position out as many times as its weight, in order. These are the two in the
// middle, or the same one twice.
pub data Middle { low: Halves, high: Halves }

pub fn middle(grid: Grid, row: Row) -> Middle {
  claim is_middle(grid, row, result)

  heard = grid.heard_weight(row)
  Middle {
    low: nth_position(grid, row, (heard + 1) / 2),
    high: nth_position(grid, row, heard / 2 + 1),
  }
}

// Halfway between the two.
pub fn Middle.position(self) -> Fraction { Fraction(@low + @high, 4) }

// Each of the two middle positions is half of the median, and the lists that gave it share that
// half by weight. The other lists' shares are 0.
pub fn shares(grid: Grid, row: Row, middle: Middle) -> List<Fraction> {
  claim are_shares(grid, row, middle, result)

  at_low = weight_at(grid, row, middle.low)
  at_high = weight_at(grid, row, middle.high)
  List.filled_by(grid.weights.size, list => share(grid, row, list, middle, at_low, at_high))
}

fn share(
  grid: Grid,
  row: Row,
  list: Size,
  middle: Middle,
  at_low: i128,
  at_high: i128,
) -> Fraction {
  claim if middle.low != middle.high or at_low == at_high {
    result.equals(share_top(grid, row, list, middle, at_low, at_high), 4 * at_low * at_high)
  }

  weight = i128(grid.weights[list])
  position = grid.rows[row][list]
  if position == middle.low and position == middle.high {
    Fraction(weight * middle.low, 2 * at_low)
  } else if position == middle.low {
    Fraction(weight * middle.low, 4 * at_low)
  } else if position == middle.high {
    Fraction(weight * middle.high, 4 * at_high)
  } else {
    Fraction(0)
  }
}

// The first position by which the lists' weights add up to n.
fn nth_position(grid: Grid, row: Row, n: i128) -> Halves {
  claim is_nth(grid, row, n, result)

  var low: Halves = 2, high = past_the_end(grid.rows.size)
  while low < high {
    invariant if 0 < n <= grid.heard(row) {
      grid.weight_within(grid.weights.size, row, low - 1)
        < n
        <= grid.weight_within(grid.weights.size, row, high)
    }

    guess = (low + high) / 2
    if grid.weight_up_to(row, guess) >= n { high = guess } else { low = guess + 1 }
  }

  low
}

fn weight_at(grid: Grid, row: Row, position: Halves) -> i128 {
  claim result == weight_on(grid, row, position)

  grid.weight_up_to(row, position) - grid.weight_up_to(row, position - 1)
}

pub spec fn is_middle(grid: Grid, row: Row, middle: Middle) -> Bool {
  heard = grid.heard(row)
  is_nth(grid, row, (heard + 1) / 2, middle.low) and is_nth(grid, row, heard / 2 + 1, middle.high)
}

// If the positions are written out as many times as their weights, in order, this is the nth.
pub spec fn is_nth(grid: Grid, row: Row, n: Int, position: Int) -> Bool {
  lists = grid.weights.size
  not (0 < n <= grid.heard(row))
    or grid.weight_within(lists, row, position - 1) < n <= grid.weight_within(lists, row, position)
}

// The weight that a list puts on this position for an item, which is all or none of its own.
pub spec fn weight_given(grid: Grid, row: Row, list: Int, position: Int) -> Int {
  if grid.cell(row, list) == position { grid.weight(list) } else { 0 }
}

pub spec fn weight_on(grid: Grid, row: Row, position: Int) -> Int {
  range_list(0, grid.weights.size).sum(list => weight_given(grid, row, list, position))
}

pub spec fn are_shares(grid: Grid, row: Row, middle: Middle, shares: [Fraction]) -> Bool {
  at_low = weight_on(grid, row, middle.low)
  at_high = weight_on(grid, row, middle.high)
  shares.size == grid.weights.size and every list, share in shares {
    share.equals(share_top(grid, row, list, middle, at_low, at_high), 4 * at_low * at_high)
  }
}

// The list's part of each middle position, over the common denominator 4 × at_low × at_high.
pub spec fn share_top(
  grid: Grid,
  row: Row,
  list: Int,
  middle: Middle,
  at_low: Int,
  at_high: Int,
) -> Int {
  weight_given(grid, row, list, middle.low) * (middle.low * at_high)
    + weight_given(grid, row, list, middle.high) * (middle.high * at_low)
}
