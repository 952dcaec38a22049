// Swaps neighbors that a weighted majority would put the other way.
//
// Without ties this is local Kemenization: from the top down, each item rises until it meets one
// that it doesn't beat. A tie moves as one, unless only some of its items should move. Then it's
// split, and the pieces are tried again. That ends even if majorities go round in a circle, since
// pieces are never joined, and a swap is never undone.

import ./grid { Grid, Row }

// Whether more weight puts a above b than puts b above a.
fn beats(grid: Grid, a: Row, b: Row) -> Bool {
  var margin: i128 = 0
  for list, weight in grid.weights {
    if grid.rows[a][list] is some(of_a) and grid.rows[b][list] is some(of_b) {
      margin += weight * (of_b - of_a).sign()
    }
  }

  margin > 0
}

pub fn repair(grid: Grid, take tiers: List<List<Row>>) -> List<List<Row>> {
  settle(grid, tiers).map(tier => order_tie(grid, tier))
}

// Callers often read the result as one list, so a tie is written out in a repaired order too.
fn order_tie(grid: Grid, tier: [Row]) -> List<Row> {
  var order = copy tier
  for next in 1..order.size {
    var at = next
    while at > 0 and beats(grid, order[at], order[at - 1]) {
      order.swap(at - 1, at)
      at -= 1
    }
  }

  order
}

fn settle(grid: Grid, take tiers: List<List<Row>>) -> List<List<Row>> {
  var settled = List<List<Row>>(), waiting = Deque.of(tiers)
  while waiting.pop_front() is some(lower) {
    if settled.is_empty() or not any_beats(grid, lower, settled[settled.size - 1]) {
      settled.push(lower)
      continue
    }

    upper = settled.remove(settled.size - 1)
    if all_beat(grid, lower, upper) {
      waiting.push_front(upper)
      waiting.push_front(lower)
    } else {
      (first, second, third) = split_one(grid, upper, lower)
      waiting.push_front(third)
      waiting.push_front(second)
      waiting.push_front(first)
    }
  }

  settled
}

fn any_beats(grid: Grid, lower: [Row], upper: [Row]) -> Bool {
  lower.any(b => upper.any(a => beats(grid, b, a)))
}

fn all_beat(grid: Grid, lower: [Row], upper: [Row]) -> Bool {
  lower.all(b => upper.all(a => beats(grid, b, a)))
}

// Splits one of two tiers, when some but not all of the pairs between them are the wrong way round.
// The items that are in the most such pairs go next to the other tier.
fn split_one(grid: Grid, upper: [Row], lower: [Row]) -> (List<Row>, List<Row>, List<Row>) {
  (rising, staying) = split_by(lower, lower.map(b => upper.count(a => beats(grid, b, a))))
  if not rising.is_empty() { return (upper, rising, staying) }

  (sinking, holding) = split_by(upper, upper.map(a => lower.count(b => beats(grid, b, a))))
  if not sinking.is_empty() { return (holding, sinking, lower) }

  // The counts can't tell any of them apart, so the order of their identities decides.
  (upper, lower[..1], lower[1..])
}

// Returns the items whose counts are nearer the highest than the lowest, and then the rest. Taking
// only the highest would go over a large tie once for each different count.
fn split_by(tier: [Row], counts: [Int]) -> (List<Row>, List<Row>) {
  lowest = counts.min() else panic("no tier is empty")
  highest = counts.max() else panic("no tier is empty")
  var high = List<Row>(), low = List<Row>()
  for at, row in tier {
    if counts[at] - lowest > highest - counts[at] { high.push(row) } else { low.push(row) }
  }

  (high, low)
}
