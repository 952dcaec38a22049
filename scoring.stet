// Scores the items, and orders them by score.

import ./fraction { Fraction }
import ./grid { Grid, Halves, Row, Weight, past_the_end }
import ./median

// A larger offset narrows the lead of a list's first few items. Search engines mostly use 60.
pub type Offset = Int where it >= 0

pub type Method =
  | points  // Of n items, position p earns n + 1 - p points. This is the Borda count.
  | reciprocal_rank(Offset)  // Position p earns 1 / (offset + p).
  | median  // The score is the weighted median position, so lower is better.

// An item's score, and the part of it that comes from each list.
pub data Score { total: Fraction, shares: List<Fraction> }

pub fn score(grid: Grid, row: Row, method: Method) -> Score {
  end = past_the_end(grid.rows.size)
  match method {
    :points => earned_score(grid, row, (weight, position) => points(weight, position, end))
    :reciprocal_rank(offset) =>
      earned_score(grid, row, (weight, position) => reciprocal(weight, position, end, offset))
    :median => {
      middle = median.middle(grid, row)
      Score { total: middle.position(), shares: median.shares(grid, row, middle) }
    }
  }
}

fn points(weight: Weight, position: Halves, end: Halves) -> Fraction {
  Fraction(i128(weight) * (end - position), 2)
}

fn reciprocal(weight: Weight, position: Halves, end: Halves, offset: Offset) -> Fraction {
  if position == end {
    Fraction(0)
  } else {
    Fraction(2 * i128(weight), 2 * i128(offset) + position)
  }
}

fn earned_score(grid: Grid, row: Row, earn: fn(Weight, Halves) -> Fraction) -> Score {
  var shares = List.filled_by(grid.weights.size, list => {
    position = grid.rows[row][list] else return Fraction(0)
    earn(grid.weights[list], position)
  })

  // The lists that have a say also speak for those that abstain. Otherwise, to abstain would be to
  // vote against the item.
  total = grid.total_weight()
  heard = grid.heard_weight(row)
  if heard < total {
    scale = Fraction(total, heard)
    shares = shares.map(share => share.times(scale))
  }

  Score { total: Fraction.sum(shares), shares }
}

fn is_better(a: Fraction, b: Fraction, method: Method) -> Bool {
  match method {
    :points | :reciprocal_rank(_) => b.is_less_than(a)
    :median => a.is_less_than(b)
  }
}

// Groups the rows into tiers of equal scores, best first.
pub fn tiers_by_score(scores: [Score], method: Method) -> List<List<Row>> {
  var order = List.filled_by(scores.size, row => Row(row))
  order.sort_with((a, b) => is_better(scores[a].total, scores[b].total, method))

  var tiers = List<List<Row>>(), tier = List<Row>()
  for row in order {
    if tier.last() is some(last) and is_better(scores[last].total, scores[row].total, method) {
      tiers.push(replace(edit tier, []))
    }

    tier.push(row)
  }

  if not tier.is_empty() { tiers.push(tier) }
  tiers
}
