// The rankings as plain numbers: the position that each list gives each item.

part proofs/grid

pub type Weight = Int where it >= 0

// Twice a position, so that a tie for second and third is the whole number 5. First place is 2.
pub type Halves = Int where 2 <= it <= 1 << 60

// An item, as the number of its row in a Grid.
pub type Row = Size

// There's a row for each item, and a column for each list. A cell is none if that list has no say
// about that item.
pub type Grid { pub readonly weights: List<Weight>, pub readonly rows: List<List<Halves?>> }
  where every row in rows { is_valid_row(row, weights.size, rows.size) }

pub fn Grid.new(take weights: List<Weight>, take rows: List<List<Halves?>>) -> Grid {
  require every row in rows { is_valid_row(row, weights.size, rows.size) }

  Grid { weights, rows }
}

fn is_valid_row(row: [Halves?], list_count: Size, item_count: Size) -> Bool {
  end = past_the_end(item_count)
  row.size == list_count and not row.any(cell => cell is some(position) and position > end)
}

pub fn Grid.total_weight(self) -> i128 {
  claim result == @weights.sum()

  var total: i128 = 0
  for weight in @weights { total += weight }
  total
}

// The weight of the lists that have a say about an item.
pub fn Grid.heard_weight(self, row: Row) -> i128 { @weight_up_to(row, past_the_end(@rows.size)) }

// The weight of the lists that put an item at this position or a better one.
pub fn Grid.weight_up_to(self, row: Row, limit: Int) -> i128 {
  claim result == @weight_within(@weights.size, row, limit)

  var total: i128 = 0
  for list, cell in @rows[row] {
    invariant total == @weight_within(list, row, limit)

    if cell is some(position) and position <= limit { total += @weights[list] }
  }

  total
}

// The position that `size` tied items share, if there are `above` items above them.
pub fn shared_position(above: Size, size: Size) -> Halves {
  require size > 0

  2 * above + size + 1
}

// The position after the last of all the items.
pub fn past_the_end(item_count: Size) -> Halves { 2 * (item_count + 1) }

// The claims are written in terms of these definitions, which are never compiled.

pub spec fn Grid.cell(self, row: Int, list: Int) -> Halves? {
  if 0 <= row < @rows.size and 0 <= list < @rows[row].size { @rows[row][list] } else { none }
}

pub spec fn Grid.weight(self, list: Int) -> Int {
  claim result >= 0

  if 0 <= list < @weights.size { @weights[list] } else { 0 }
}

pub spec fn Grid.puts_above(self, list: Int, a: Int, b: Int) -> Bool {
  @cell(a, list) is some(of_a) and @cell(b, list) is some(of_b) and of_a < of_b
}

// The weight of those among the first `lists` lists that put a strictly above b.
pub spec fn Grid.support(self, lists: Int, a: Int, b: Int) -> Int {
  range_list(0, lists).sum(list => if @puts_above(list, a, b) { @weight(list) } else { 0 })
}

pub spec fn Grid.majority_prefers(self, a: Int, b: Int) -> Bool {
  opaque

  @support(@weights.size, a, b) > @support(@weights.size, b, a)
}

pub spec fn Grid.end(self) -> Int { 2 * (@rows.size + 1) }

// The weight of those among the first `lists` lists that put an item at this position or better.
pub spec fn Grid.weight_within(self, lists: Int, row: Int, limit: Int) -> Int {
  range_list(0, lists).sum(list => if @cell(row, list) is some(position) and position <= limit {
    @weight(list)
  } else {
    0
  })
}

pub spec fn Grid.heard(self, row: Int) -> Int { @weight_within(@weights.size, row, @end()) }

// Some list is switched on, and every such list puts a strictly above b.
pub spec fn Grid.all_prefer(self, a: Int, b: Int) -> Bool {
  opaque

  (any list in 0..@weights.size { @weight(list) > 0 })
    and every list in 0..@weights.size { @weight(list) == 0 or @puts_above(list, a, b) }
}
