// Scores the items, and orders them by score.

part proofs/scoring

import ./fraction { Fraction }
import ./grid { Grid, Position, Row, past_the_end, ticks_are_exact }
import ./median { MiddleTicks }
import ./repair { none_empty, times_in }

// A larger offset narrows the lead of a list's first few items. Search engines mostly use 60.
pub type Offset = Int where it >= 0

pub type Method =
  | points  // Of n items, position p earns n + 1 - p points. This is the Borda count.
  | reciprocal_rank(Offset)  // Position p earns 1 / (offset + p).
  | median  // The score is the weighted median position, so lower is better.

// An item's score, and the part of it that comes from each list.
pub data Score { total: Fraction, shares: List<Fraction> }

pub fn score(grid: Grid, row: Row, method: Method) -> Score {
  claim is_score(grid, row, method, result)

  if method is :median {
    middle = median.middle(grid, row)
    by_median = Score { total: middle.value(grid), shares: median.shares(grid, row, middle) }
    proof if grid.heard(row) > 0 {
      median.shares_add_up(grid, row, middle.in_ticks(grid), by_median.shares, by_median.total)
    }

    return by_median
  }

  total = grid.total_weight()
  heard = grid.heard_weight(row)
  shares = List.filled_by(grid.weights.size, list => share(grid, row, list, method, total, heard))
  Score { total: Fraction.sum(shares), shares }
}

fn share(grid: Grid, row: Row, list: Size, method: Method, total: i128, heard: i128) -> Fraction {
  proved require method != :median and total == grid.weights.sum() and heard == grid.heard(row)
  claim is_share(grid, row, list, method, result)

  position = grid.position(row, list) else return Fraction(0)
  earned = earn(grid, grid.weights[list], position, method)
  if heard == total { return earned }

  // The lists that have a say also speak for those that abstain. Otherwise, to abstain would be to
  // vote against the item.
  scale = Fraction(total, heard)
  scaled = earned.times(scale)
  spec (top, bottom) = earnings(grid, grid.ticks(position), method)
  proof fraction.product_equals(
    scaled,
    earned,
    scale,
    grid.weight(list) * top,
    bottom,
    total,
    heard,
  )
  scaled
}

fn earn(grid: Grid, weight: i128, position: Position, method: Method) -> Fraction {
  spec each = earnings(grid, grid.ticks(position), method)

  claim if grid.can_measure(position) { result.equals(weight * each.0, each.1) }

  // The position that's counted is `counted / whole`, and n + 1 is `end / whole`.
  whole = 2 * i128(position.stretch_from)
  counted = i128(position.halves) * grid.stretch_to
  end = i128(past_the_end(grid.rows.size)) * position.stretch_from
  (top, bottom) = if counted == end {
    (i128(0), i128(1))
  } else if method is :reciprocal_rank(offset) {
    (whole, offset * whole + counted)
  } else {
    (end - counted, whole)
  }

  earned = Fraction(weight * top, bottom)
  proof if grid.can_measure(position) { earnings_are_exact(grid, position, method, top, bottom) }

  earned
}

fn is_better(a: Fraction, b: Fraction, method: Method) -> Bool {
  claim result == outscores(a, b, method)

  match method {
    :points | :reciprocal_rank(_) => b.is_less_than(a)
    :median => a.is_less_than(b)
  }
}

// Groups the rows into tiers of equal scores, best first. Each tier keeps the order of the rows.
pub fn tiers_by_score(scores: [Score], method: Method) -> List<List<Row>> {
  claim are_tiers_by_score(scores, method, result)

  var order = List.filled_by(scores.size, row => Row(row))
  proof each_row_once(order)
  order.sort_with((a, b) => is_better(scores[a].total, scores[b].total, method))

  var tiers = List<List<Row>>(), tier = List<Row>()
  for at, row in order {
    invariant none_empty(tiers)
      and if at == 0 { tier.is_empty() and tiers.is_empty() } else { tier.last() == order[at - 1] }
    invariant every other: Row {
      times_in(tiers, other) + tier.count_of(other) == order[..at].count_of(other)
    }

    // The finished tiers and the open one are in order so far.
    invariant follows_scores(scores, method, tiers + [tier])
    invariant ascends(tier) and every done in tiers { ascends(done) }

    // The proof can't take the sort's word for this, since comparing could run out of memory.
    if tier.last() is some(last) and is_better(scores[row].total, scores[last].total, method) {
      panic("the rows are sorted by score")
    }

    proof next_row_fits(scores, method, tiers, tier, row)
    if tier.last() is some(last) and is_better(scores[last].total, scores[row].total, method) {
      tiers.push(replace(edit tier, []))
    }

    if tier.last() is some(last) and last >= row { panic("the sort is stable") }
    tier.push(row)
  }

  if not tier.is_empty() { tiers.push(tier) }
  tiers
}

// The claims are written in terms of these definitions, which are never compiled.

pub spec fn is_score(grid: Grid, row: Row, method: Method, score: Score) -> Bool {
  opaque

  if method is :median {
    (grid.heard(row) == 0 or score.total.is_sum_of(score.shares)) and any middle: MiddleTicks {
      median.is_middle(grid, row, middle)
        and score.total.equals(middle.low + middle.high, 4 * grid.ticks_per_half())
        and median.are_shares(grid, row, middle, score.shares)
    }
  } else {
    score.total.is_sum_of(score.shares)
      and score.shares.size == grid.weights.size
      and every list, share in score.shares { is_share(grid, row, list, method, share) }
  }
}

// What a position earns, times the list's weight, times all the weight over the weight that's
// heard.
pub spec fn is_share(grid: Grid, row: Row, list: Int, method: Method, share: Fraction) -> Bool {
  ticks = grid.counted(row, list) else return share.top() == 0
  (top, bottom) = earnings(grid, ticks, method)
  share.equals(grid.weight(list) * top * grid.weights.sum(), bottom * grid.heard(row))
}

pub spec fn earnings(grid: Grid, ticks: Int, method: Method) -> (Int, Int) {
  whole = 2 * grid.ticks_per_half()
  if method is :reciprocal_rank(offset) {
    if ticks == grid.end() { (0, 1) } else { (whole, offset * whole + ticks) }
  } else {
    (grid.end() - ticks, whole)
  }
}

pub spec fn outscores(a: Fraction, b: Fraction, method: Method) -> Bool {
  opaque

  if method is :median { a.is_below(b) } else { b.is_below(a) }
}

pub spec fn row_outscores(scores: [Score], method: Method, a: Row, b: Row) -> Bool {
  a < scores.size and b < scores.size and outscores(scores[a].total, scores[b].total, method)
}

pub spec fn are_tiers_by_score(scores: [Score], method: Method, tiers: [List<Row>]) -> Bool {
  none_empty(tiers)
    and (every row: Row {
      times_in(tiers, row) == if row < scores.size { 1 } else { 0 }
    })
    and follows_scores(scores, method, tiers)
    and every tier in tiers { ascends(tier) }
}

pub spec fn ascends(tier: [Row]) -> Bool {
  every j in 0..tier.size {
    every i in 0..j { tier[i] < tier[j] }
  }
}

// One item is in a higher tier than another exactly when it has the better score.
pub spec fn follows_scores(scores: [Score], method: Method, tiers: [List<Row>]) -> Bool {
  opaque

  every i in 0..tiers.size {
    every j in 0..tiers.size {
      every a in tiers[i] {
        every b in tiers[j] {
          a < scores.size and row_outscores(scores, method, a, b) == (i < j)
        }
      }
    }
  }
}
