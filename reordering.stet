// Shows that the order of a grid's lists makes no difference to what's worked out from it. None of
// this is compiled.

import ./dispute { distance, is_spread, total_distance }
import ./fraction { Fraction, same_over, sum_reordered }
import ./grid { Grid, Row, cell_is_in_range, weight_grows }
import ./median { MiddleTicks, are_shares, is_middle, share_top, weight_given, weight_on }
import ./outcome { Outcome }
import ./repair_steps { have_same_verdicts, is_repair_of, repair_is_fixed }
import ./scoring { Method, Score, are_tiers_by_score, is_score, is_share, outscores, row_outscores }

// `order` has each number below `count` once.
pub spec fn is_order(order: [Int], count: Int) -> Bool {
  order.size == count
    and is_permutation(order, range_list(0, count))
    and every at in order { 0 <= at < count }
}

// The second grid's list at each index is the first one's at `order[index]`.
pub spec fn is_reordered(ours: Grid, order: [Int], theirs: Grid) -> Bool {
  is_order(order, ours.weights.size)
    and theirs.weights.size == ours.weights.size
    and theirs.rows.size == ours.rows.size
    and (every list, from in order { theirs.weight(list) == ours.weight(from) })
    and theirs.ticks_per_half() == ours.ticks_per_half()
    and every row: Row {
      every list, from in order {
        theirs.cell(row, list) == ours.cell(row, from)
          and theirs.counted(row, list) == ours.counted(row, from)
      }
    }
}

pub spec fn scores_match(x: Score, order: [Int], y: Score) -> Bool {
  x.total.is_same_as(y.total)
    and x.shares.size == order.size
    and y.shares.size == order.size
    and every list, from in order {
      0 <= from < order.size and x.shares[from].is_same_as(y.shares[list])
    }
}

pub proof fn outcome_is_kept(
  ours: Grid,
  order: [Int],
  theirs: Grid,
  method: Method,
  should_repair: Bool,
  x: Outcome,
  y: Outcome,
) {
  require is_reordered(ours, order, theirs), every row in 0..ours.rows.size { ours.heard(row) > 0 }
  require x.is_of(ours, method, should_repair), y.is_of(theirs, method, should_repair)

  claim x.tiers == y.tiers
  claim every row in 0..ours.rows.size { scores_match(x.scores[row], order, y.scores[row]) }

  prove every row in 0..ours.rows.size { scores_match(x.scores[row], order, y.scores[row]) } by {
    score_is_kept(ours, order, theirs, row, method, x.scores[row], y.scores[row])
  }

  verdicts_are_kept(ours, order, theirs)
  prove every xs: List<List<Row>> {
    every ys: List<List<Row>> {
      if are_tiers_by_score(x.scores, method, xs) and are_tiers_by_score(y.scores, method, ys) {
        xs == ys
          and if is_repair_of(ours, xs, x.tiers) and is_repair_of(theirs, ys, y.tiers) {
            x.tiers == y.tiers
          }
      }
    }
  } by {
    scoring.tiers_are_fixed(method, x.scores, xs, y.scores, ys)
    if is_repair_of(ours, xs, x.tiers) and is_repair_of(theirs, ys, y.tiers) {
      repair_is_fixed(xs, ours, x.tiers, theirs, y.tiers)
    }
  }
}

pub proof fn spread_is_kept(
  ours: Grid,
  order: [Int],
  theirs: Grid,
  row: Row,
  x: Fraction,
  y: Fraction,
) {
  require is_reordered(ours, order, theirs), ours.heard(row) > 0
  require is_spread(ours, row, x), is_spread(theirs, row, y)

  claim x.is_same_as(y)

  weight_is_kept(ours, order, theirs, row, ours.end())
  prove every a: MiddleTicks {
    every b: MiddleTicks {
      if is_middle(ours, row, a)
          and is_middle(theirs, row, b)
          and x.equals(
            total_distance(ours, row, a.low + a.high),
            4 * ours.ticks_per_half() * ours.heard(row),
          )
          and y.equals(
            total_distance(theirs, row, b.low + b.high),
            4 * theirs.ticks_per_half() * theirs.heard(row),
          ) {
        x.is_same_as(y)
      }
    }
  } by {
    middle_is_kept(ours, order, theirs, row, a, b)
    spec center = a.low + a.high
    sum_is_kept(
      order,
      list => distance(ours, row, list, center),
      list => distance(theirs, row, list, center),
    )
    same_over(x, y, total_distance(ours, row, center), 4 * ours.ticks_per_half() * ours.heard(row))
  }
}

pub proof fn sum_is_kept(order: [Int], ours: fn(Int) -> Int, theirs: fn(Int) -> Int) {
  require is_order(order, order.size), every list, from in order { theirs(list) == ours(from) }

  claim range_list(0, order.size).sum(theirs) == range_list(0, order.size).sum(ours)

  prove range_list(0, order.size).sum(theirs) == order.sum(ours)
}

proof fn verdicts_are_kept(ours: Grid, order: [Int], theirs: Grid) {
  require is_reordered(ours, order, theirs)

  claim have_same_verdicts(ours, theirs)

  prove every a: Row {
    every b: Row { ours.are_alike(a, b) == theirs.are_alike(a, b) }
  }

  prove every a: Row {
    every b: Row {
      ours.support(order.size, a, b) == theirs.support(order.size, a, b)
    }
  } by {
    sum_is_kept(
      order,
      list => if ours.puts_above(list, a, b) { ours.weight(list) } else { 0 },
      list => if theirs.puts_above(list, a, b) { theirs.weight(list) } else { 0 },
    )
  }
}

proof fn total_is_kept(ours: Grid, order: [Int], theirs: Grid) {
  require is_reordered(ours, order, theirs)

  claim ours.weights.sum() == theirs.weights.sum()

  // Each total is a sum over the lists' indexes.
  prove ours.weights.sum() == range_list(0, order.size).sum(at => ours.weight(at))
  prove theirs.weights.sum() == range_list(0, order.size).sum(at => theirs.weight(at))

  sum_is_kept(order, at => ours.weight(at), at => theirs.weight(at))
}

proof fn weight_is_kept(ours: Grid, order: [Int], theirs: Grid, row: Row, limit: Int) {
  require is_reordered(ours, order, theirs)

  claim ours.weight_within(order.size, row, limit) == theirs.weight_within(order.size, row, limit)

  sum_is_kept(
    order,
    list => if ours.counted(row, list) is some(ticks) and ticks <= limit {
      ours.weight(list)
    } else {
      0
    },
    list => if theirs.counted(row, list) is some(ticks) and ticks <= limit {
      theirs.weight(list)
    } else {
      0
    },
  )
}

proof fn middle_is_kept(
  ours: Grid,
  order: [Int],
  theirs: Grid,
  row: Row,
  a: MiddleTicks,
  b: MiddleTicks,
) {
  require is_reordered(ours, order, theirs), ours.heard(row) > 0
  require is_middle(ours, row, a), is_middle(theirs, row, b)

  claim a == b

  weight_is_kept(ours, order, theirs, row, ours.end())
  nth_is_kept(ours, order, theirs, row, (ours.heard(row) + 1) / 2, a.low, b.low)
  nth_is_kept(ours, order, theirs, row, ours.heard(row) / 2 + 1, a.high, b.high)
}

proof fn nth_is_kept(ours: Grid, order: [Int], theirs: Grid, row: Row, n: Int, a: Int, b: Int) {
  require is_reordered(ours, order, theirs)
  require ours.weight_within(order.size, row, a - 1) < n <= ours.weight_within(order.size, row, a)
  require theirs.weight_within(order.size, row, b - 1)
    < n
    <= theirs.weight_within(order.size, row, b)

  claim a == b

  weight_is_kept(ours, order, theirs, row, b - 1)
  weight_is_kept(ours, order, theirs, row, b)
  weight_grows(ours, order.size, row, a, b - 1)
}

proof fn score_is_kept(
  ours: Grid,
  order: [Int],
  theirs: Grid,
  row: Row,
  method: Method,
  x: Score,
  y: Score,
) {
  require is_reordered(ours, order, theirs), ours.heard(row) > 0
  require is_score(ours, row, method, x), is_score(theirs, row, method, y)

  claim scores_match(x, order, y)

  weight_is_kept(ours, order, theirs, row, ours.end())
  prove x.shares.size == order.size and y.shares.size == order.size
  prove every list, from in order { x.shares[from].is_same_as(y.shares[list]) } by {
    if method is :median {
      prove every a: MiddleTicks {
        every b: MiddleTicks {
          if is_middle(ours, row, a)
              and are_shares(ours, row, a, x.shares)
              and is_middle(theirs, row, b)
              and are_shares(theirs, row, b, y.shares) {
            x.shares[from].is_same_as(y.shares[list])
          }
        }
      } by {
        middle_is_kept(ours, order, theirs, row, a, b)
        median_share_is_kept(ours, order, theirs, row, a, list, x.shares, y.shares)
      }
    } else {
      share_is_kept(ours, order, theirs, row, method, list, x.shares[from], y.shares[list])
    }
  }

  sum_reordered(x.shares, order, y.shares, x.total, y.total)
}

proof fn median_share_is_kept(
  ours: Grid,
  order: [Int],
  theirs: Grid,
  row: Row,
  middle: MiddleTicks,
  list: Int,
  xs: [Fraction],
  ys: [Fraction],
) {
  require is_reordered(ours, order, theirs), ours.heard(row) > 0, 0 <= list < order.size
  require is_middle(ours, row, middle),
    are_shares(ours, row, middle, xs),
    are_shares(theirs, row, middle, ys)

  claim xs[order[list]].is_same_as(ys[list])

  sum_is_kept(
    order,
    at => weight_given(ours, row, at, middle.low),
    at => weight_given(theirs, row, at, middle.low),
  )
  sum_is_kept(
    order,
    at => weight_given(ours, row, at, middle.high),
    at => weight_given(theirs, row, at, middle.high),
  )
  median.middle_has_weight(ours, row, middle)
  spec at_low = weight_on(ours, row, middle.low)
  spec at_high = weight_on(ours, row, middle.high)
  spec top = share_top(ours, row, order[list], middle, at_low, at_high)
  same_over(xs[order[list]], ys[list], top, 4 * ours.ticks_per_half() * at_low * at_high)
}

proof fn share_is_kept(
  ours: Grid,
  order: [Int],
  theirs: Grid,
  row: Row,
  method: Method,
  list: Int,
  x: Fraction,
  y: Fraction,
) {
  require is_reordered(ours, order, theirs), ours.heard(row) > 0, 0 <= list < order.size
  require is_share(ours, row, order[list], method, x), is_share(theirs, row, list, method, y)

  claim x.is_same_as(y)

  weight_is_kept(ours, order, theirs, row, ours.end())
  total_is_kept(ours, order, theirs)
  if theirs.counted(row, list) is some(ticks) {
    spec (top, bottom) = scoring.earnings(ours, ticks, method)
    same_over(x, y, theirs.weight(list) * top * ours.weights.sum(), bottom * ours.heard(row))
  }
}
