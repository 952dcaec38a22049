// The rankings as plain numbers: the position that each list gives each item.

pub type Weight = Int where it >= 0

// Twice a position, so that a tie for second and third is the whole number 5. First place is 2.
pub type Halves = Int where 2 <= it <= 1 << 60

// An item, as the number of its row in a Grid.
pub type Row = Size

// There's a row for each item, and a column for each list. A cell is none if that list has no say
// about that item.
pub type Grid { pub readonly weights: List<Weight>, pub readonly rows: List<List<Halves?>> }
  where every row in rows { row.size == weights.size }

pub fn Grid.new(take weights: List<Weight>, take rows: List<List<Halves?>>) -> Grid {
  require every row in rows { row.size == weights.size }

  Grid { weights, rows }
}

pub fn Grid.total_weight(self) -> i128 {
  var total: i128 = 0
  for weight in @weights { total += weight }
  total
}

// The weight of the lists that have a say about an item.
pub fn Grid.heard_weight(self, row: Row) -> i128 { @weight_up_to(row, past_the_end(@rows.size)) }

// The weight of the lists that put an item at this position or a better one.
pub fn Grid.weight_up_to(self, row: Row, limit: Int) -> i128 {
  var total: i128 = 0
  for list, cell in @rows[row] {
    if cell is some(position) and position <= limit { total += @weights[list] }
  }

  total
}

// The position that `size` tied items share, if there are `above` items above them.
pub fn shared_position(above: Size, size: Size) -> Halves {
  require size > 0

  2 * above + size + 1
}

// The position after the last of all the items.
pub fn past_the_end(item_count: Size) -> Halves { 2 * (item_count + 1) }
