// The rankings as plain numbers: the position that each list gives each item.
//
// A position takes four forms. Say that there are five items, and a list that names three of them
// ties two for second and third. It gives those position 5/2, which `:stretch` counts as
// 5/2 × (5 + 1) / (3 + 1), or 15/4.
//
// - `Halves` is twice the position within its list, before any stretching, so here it's 5. Mentions
//   and cells hold these. They can only be compared within one list, which is all that repair does.
// - A `Position` is the halves with what their list is stretched from, here 5 and 4, so that it can
//   be compared with another list's. Scores, medians and spreads are worked out from these.
// - A `Fraction` is the position that's counted, here 15/4, and is what a caller sees in a
//   Contribution. `Grid.value` makes one from a Position.
// - Ticks are that same value as a whole number of a very small unit, for claims only. `Grid.ticks`
//   makes them from a Position.

part proofs/grid

import ./fraction { Fraction }

pub type Weight = Int where it >= 0

// Twice a position, so that a tie for second and third is the whole number 5. First place is 2.
pub type Halves = Int where 2 <= it <= 1 << 60

// An item, as the number of its row in a Grid.
pub type Row = Size

// A length that a list is stretched from or to.
pub type Span = Int where 1 <= it <= 1 << 57

// There's a row for each item, and a column for each list. A cell is none if that list has no say
// about that item. Otherwise it counts `stretch_to / stretch_from[list]` times. For a list that
// names m of the n items, that's (n + 1) / (m + 1) under `:stretch`, and otherwise 1 / 1.
pub type Grid {
  pub readonly weights: List<Weight>,
  pub readonly rows: List<List<Halves?>>,
  pub readonly stretch_to: Span,
  pub readonly stretch_from: List<Span>,
}
  where stretch_from.size == weights.size
    and (every from in stretch_from { from <= rows.size + 1 })
    and every row in rows { is_valid_row(row, stretch_to, stretch_from, rows.size) }

// A cell with what its list is stretched from, so that it can be compared with another list's.
pub data Position { halves: Halves, stretch_from: Span }

pub fn Grid.new(take weights: List<Weight>, take rows: List<List<Halves?>>) -> Grid {
  stretch_from = List.filled(weights.size, Span(1))

  // allow(slow-guard): It's one pass over the cells.
  Grid { weights, rows, stretch_to: 1, stretch_from }
}

// Spreads each list over all the rows. `named` has the number of items that each list names.
pub fn Grid.stretched(take self, named: [Size]) -> Grid {
  // allow(slow-guard): It's one pass over the cells.
  Grid { ..self, stretch_to: @rows.size + 1, stretch_from: named.map(count => Span(count + 1)) }
}

fn is_valid_row(row: [Halves?], stretch_to: Span, stretch_from: [Span], item_count: Size) -> Bool {
  end = past_the_end(item_count)
  row.size == stretch_from.size and every list, cell in row {
    not (cell is some(halves) and i128(halves) * stretch_to > i128(end) * stretch_from[list])
  }
}

pub fn Grid.position(self, row: Row, list: Size) -> Position? {
  Position { halves: try @rows[row][list], stretch_from: @stretch_from[list] }
}

// The position that's counted, once its list is stretched.
pub fn Grid.value(self, position: Position) -> Fraction {
  claim if @can_measure(position) { result.equals(@ticks(position), 2 * @ticks_per_half()) }

  proof if @can_measure(position) { ticks_are_exact(self, position) }
  Fraction(i128(position.halves) * @stretch_to, 2 * position.stretch_from)
}

// This is positive if the position is worse than the other, and 0 if they count the same.
pub fn Position.gap(self, other: Position) -> i128 {
  i128(@halves) * other.stretch_from - i128(other.halves) * @stretch_from
}

pub fn Grid.total_weight(self) -> i128 {
  claim result == @weights.sum()

  var total: i128 = 0
  for weight in @weights { total += weight }
  total
}

// The weight of the lists that have a say about an item.
pub fn Grid.heard_weight(self, row: Row) -> i128 {
  claim result == @heard(row)

  var total: i128 = 0
  for list, cell in @rows[row] {
    invariant total == @weight_within(list, row, @end())

    proof cell_is_in_range(self, row, list)
    if cell is not none { total += @weights[list] }
  }

  total
}

// The majority test: whether more weight puts a above b than puts b above a.
pub fn Grid.beats(self, a: Row, b: Row) -> Bool {
  claim result == @majority_prefers(a, b)

  var margin: i128 = 0
  for list, weight in @weights {
    invariant margin == @support(list, a, b) - @support(list, b, a)

    if @rows[a][list] is some(of_a) and @rows[b][list] is some(of_b) {
      margin += weight * (of_b - of_a).sign()
    }
  }

  margin > 0
}

// The position that `size` tied items share, if there are `above` items above them.
pub fn shared_halves(above: Size, size: Size) -> Halves {
  require size > 0

  2 * above + size + 1
}

// The position after the last of all the items.
pub fn past_the_end(item_count: Size) -> Halves { 2 * (item_count + 1) }

// The claims are written in terms of these definitions, which are never compiled.

pub spec fn Grid.cell(self, row: Int, list: Int) -> Halves? {
  if 0 <= row < @rows.size and 0 <= list < @rows[row].size { @rows[row][list] } else { none }
}

pub spec fn Grid.weight(self, list: Int) -> Int {
  claim result >= 0

  if 0 <= list < @weights.size { @weights[list] } else { 0 }
}

pub spec fn Grid.puts_above(self, list: Int, a: Int, b: Int) -> Bool {
  @cell(a, list) is some(of_a) and @cell(b, list) is some(of_b) and of_a < of_b
}

// The weight of those among the first `lists` lists that put a strictly above b.
pub spec fn Grid.support(self, lists: Int, a: Int, b: Int) -> Int {
  range_list(0, lists).sum(list => if @puts_above(list, a, b) { @weight(list) } else { 0 })
}

pub spec fn Grid.majority_prefers(self, a: Int, b: Int) -> Bool {
  opaque

  @support(@weights.size, a, b) > @support(@weights.size, b, a)
}

// Each list gives the two the same position, or has no say about either.
pub spec fn Grid.are_alike(self, a: Int, b: Int) -> Bool {
  opaque

  every list in 0..@weights.size { @cell(a, list) == @cell(b, list) }
}

// Claims measure the positions that are counted in ticks, which are so fine that each position is a
// whole number of them, however its list is stretched. This many make half a position.
pub spec fn Grid.ticks_per_half(self) -> Int {
  opaque

  claim result > 0

  factorial(@rows.size + 1)
}

// The position is a whole number of ticks, as each of this grid's own is.
pub spec fn Grid.can_measure(self, position: Position) -> Bool {
  position.stretch_from <= @rows.size + 1
}

pub spec fn Grid.ticks(self, position: Position) -> Int {
  opaque

  position.halves * @stretch_to * (@ticks_per_half() / position.stretch_from)
}

// The position that a list counts for an item, in ticks.
pub spec fn Grid.counted(self, row: Int, list: Int) -> Int? {
  halves = try @cell(row, list)
  @ticks(Position { halves, stretch_from: try @stretch_from.get(list) })
}

pub spec fn Grid.end(self) -> Int { 2 * (@rows.size + 1) * @ticks_per_half() }

pub spec fn factorial(n: Int) -> Int {
  claim result > 0

  if n <= 0 { 1 } else { n * factorial(n - 1) }
}

// The weight of those among the first `lists` lists that put an item at this position or better.
pub spec fn Grid.weight_within(self, lists: Int, row: Int, limit: Int) -> Int {
  range_list(0, lists).sum(list => if @counted(row, list) is some(ticks) and ticks <= limit {
    @weight(list)
  } else {
    0
  })
}

pub spec fn Grid.heard(self, row: Int) -> Int { @weight_within(@weights.size, row, @end()) }

// Some list is switched on, and every such list puts a strictly above b.
pub spec fn Grid.all_prefer(self, a: Int, b: Int) -> Bool {
  opaque

  (any list in 0..@weights.size { @weight(list) > 0 })
    and every list in 0..@weights.size { @weight(list) == 0 or @puts_above(list, a, b) }
}
