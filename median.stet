// The weighted median of the positions that the lists give an item.

part proofs/median

import ./fraction { Fraction }
import ./grid { Grid, Position, Row, Weight, cell_is_in_range, gap_follows_ticks, ticks_are_exact }

// Write each list's position out as many times as its weight, in order. These are the two in the
// middle, or the same one twice.
pub data Middle { low: Position, high: Position }

// What one list says about an item.
data Say { position: Position, weight: Weight }

pub fn middle(grid: Grid, row: Row) -> Middle {
  claim result.fits(grid) and is_middle(grid, row, result.in_ticks(grid))

  says = says_in_order(grid, row)
  heard = grid.heard_weight(row)
  low = nth_position(says, (heard + 1) / 2)
  high = nth_position(says, heard / 2 + 1)

  // The sorted says carry the same weight up to each position as the grid does.
  proof nth_is_found(grid, row, says, (heard + 1) / 2, low)
  proof nth_is_found(grid, row, says, heard / 2 + 1, high)
  Middle { low, high }
}

// Halfway between the two.
pub fn Middle.value(self, grid: Grid) -> Fraction {
  claim if @fits(grid) {
    result.equals(grid.ticks(@low) + grid.ticks(@high), 4 * grid.ticks_per_half())
  }

  both = i128(@low.halves) * @high.stretch_from + i128(@high.halves) * @low.stretch_from
  value = Fraction(both * grid.stretch_to, 4 * i128(@low.stretch_from) * @high.stretch_from)
  proof if @fits(grid) { value_is_halfway(grid, @low, @high, value) }
  value
}

// Each of the two middle positions is half of the median, and the lists that gave it share that
// half by weight. The other lists' shares are 0.
pub fn shares(grid: Grid, row: Row, middle: Middle) -> List<Fraction> {
  claim if middle.fits(grid) { are_shares(grid, row, middle.in_ticks(grid), result) }

  at_low = weight_at(grid, row, middle.low)
  at_high = weight_at(grid, row, middle.high)
  List.filled_by(grid.weights.size, list => share(grid, row, list, middle, at_low, at_high))
}

fn share(
  grid: Grid,
  row: Row,
  list: Size,
  middle: Middle,
  at_low: i128,
  at_high: i128,
) -> Fraction {
  spec ticks = middle.in_ticks(grid)

  claim if middle.fits(grid) and (ticks.low != ticks.high or at_low == at_high) {
    result.equals(
      share_top(grid, row, list, ticks, at_low, at_high),
      4 * grid.ticks_per_half() * at_low * at_high,
    )
  }

  position = grid.position(row, list) else return Fraction(0)
  proof if middle.fits(grid) {
    gap_follows_ticks(grid, position, middle.low)
    gap_follows_ticks(grid, position, middle.high)
  }

  is_low = position.gap(middle.low) == 0
  is_high = position.gap(middle.high) == 0
  if not is_low and not is_high { return Fraction(0) }

  weighted = i128(grid.weights[list]) * position.halves * grid.stretch_to
  at = if is_low { at_low } else { at_high }
  parts = if is_low and is_high { 2 } else { 4 }
  given = Fraction(weighted, parts * at * position.stretch_from)
  proof if middle.fits(grid) {
    part_is_exact(grid, grid.weights[list], position, parts * at, given)
  }

  given
}

// Best first.
fn says_in_order(grid: Grid, row: Row) -> List<Say> {
  claim is_permutation(result, says_of(grid, row, grid.weights.size)) and is_in_order(grid, result)

  var says = List<Say>()
  for list, weight in grid.weights {
    invariant says == says_of(grid, row, list)

    if grid.position(row, list) is some(position) { says.push(Say { position, weight }) }
  }

  proof says_are_ordered(grid, says)
  says.sort_with((a, b) => a.position.gap(b.position) < 0)
  proof says_are_ordered(grid, says)
  says
}

// The first position by which the lists' weights add up to n.
fn nth_position(says: [Say], n: i128) -> Position {
  claim is_reached_at(says, n, result)

  var total: i128 = 0
  for at, say in says {
    // The says before this one didn't reach n.
    invariant total == says[..at].sum(earlier => earlier.weight) and (at == 0 or total < n)

    total += say.weight
    if total >= n { return say.position }
  }

  panic("some list has a say about each item")
}

fn weight_at(grid: Grid, row: Row, wanted: Position) -> i128 {
  claim if grid.can_measure(wanted) { result == weight_on(grid, row, grid.ticks(wanted)) }

  var total: i128 = 0
  for list, weight in grid.weights {
    invariant if grid.can_measure(wanted) {
      total == range_list(0, list).sum(at => weight_given(grid, row, at, grid.ticks(wanted)))
    }

    position = grid.position(row, list) else continue
    proof if grid.can_measure(wanted) { gap_follows_ticks(grid, position, wanted) }
    if position.gap(wanted) == 0 { total += weight }
  }

  total
}

// The claims are written in terms of these definitions, which are never compiled.

pub spec data MiddleTicks { low: Int, high: Int }

pub spec fn Middle.fits(self, grid: Grid) -> Bool {
  grid.can_measure(@low) and grid.can_measure(@high)
}

pub spec fn Middle.in_ticks(self, grid: Grid) -> MiddleTicks {
  MiddleTicks { low: grid.ticks(@low), high: grid.ticks(@high) }
}

pub spec fn is_middle(grid: Grid, row: Row, middle: MiddleTicks) -> Bool {
  heard = grid.heard(row)
  is_nth(grid, row, (heard + 1) / 2, middle.low) and is_nth(grid, row, heard / 2 + 1, middle.high)
}

// If the positions are written out as many times as their weights, in order, this is the nth.
pub spec fn is_nth(grid: Grid, row: Row, n: Int, ticks: Int) -> Bool {
  lists = grid.weights.size
  not (0 < n <= grid.heard(row))
    or grid.weight_within(lists, row, ticks - 1) < n <= grid.weight_within(lists, row, ticks)
}

// The weight that a list puts on this position for an item, which is all or none of its own.
pub spec fn weight_given(grid: Grid, row: Row, list: Int, ticks: Int) -> Int {
  if grid.counted(row, list) == ticks { grid.weight(list) } else { 0 }
}

pub spec fn weight_on(grid: Grid, row: Row, ticks: Int) -> Int {
  range_list(0, grid.weights.size).sum(list => weight_given(grid, row, list, ticks))
}

pub spec fn are_shares(grid: Grid, row: Row, middle: MiddleTicks, shares: [Fraction]) -> Bool {
  at_low = weight_on(grid, row, middle.low)
  at_high = weight_on(grid, row, middle.high)
  shares.size == grid.weights.size and every list, share in shares {
    share.equals(
      share_top(grid, row, list, middle, at_low, at_high),
      4 * grid.ticks_per_half() * at_low * at_high,
    )
  }
}

// The list's part of each middle position, over the common denominator
// 4 × ticks_per_half × at_low × at_high.
pub spec fn share_top(
  grid: Grid,
  row: Row,
  list: Int,
  middle: MiddleTicks,
  at_low: Int,
  at_high: Int,
) -> Int {
  weight_given(grid, row, list, middle.low) * (middle.low * at_high)
    + weight_given(grid, row, list, middle.high) * (middle.high * at_low)
}
