part of outcome

import ../fraction { Fraction, sum_bottom, sum_top }
import ../grid { weight_grows }
import ../median { MiddleTicks, is_middle, is_nth }

proof fn pair_is_fair(
  grid: Grid,
  method: Method,
  scores: [Score],
  by_score: [List<Row>],
  a: Row,
  b: Row,
) {
  require has_scores(grid, method, scores), follows_scores(scores, method, by_score)
  require repair.is_at_or_above(by_score, a, b) or grid.majority_prefers(a, b)

  claim not grid.all_prefer(b, a)
  claim not row_outscores(scores, method, b, a) or grid.majority_prefers(a, b)

  prove if repair.is_at_or_above(by_score, a, b) { not row_outscores(scores, method, b, a) }

  if grid.all_prefer(b, a) {
    if method is :median {
      better_median(grid, b, a, scores[b], scores[a])
    } else {
      better_earnings(grid, method, b, a, scores[b], scores[a])
    }
  }
}

proof fn all_are_heard(grid: Grid, a: Row, b: Row) {
  require grid.all_prefer(a, b)

  claim a < grid.rows.size and b < grid.rows.size
  claim grid.heard(a) == grid.weights.sum() and grid.heard(b) == grid.weights.sum()
  claim grid.weights.sum() > 0

  all_count_it_higher(grid, a, b)
}

proof fn all_count_it_higher(grid: Grid, a: Row, b: Row) {
  require grid.all_prefer(a, b)

  claim every list in 0..grid.weights.size {
    grid.weight(list) == 0
      or grid.counted(a, list) is some(of_a)
        and grid.counted(b, list) is some(of_b)
        and 0 < of_a < of_b <= grid.end()
  } by {
    cell_is_in_range(grid, b, list)
  }
}

proof fn better_median(grid: Grid, a: Row, b: Row, of_a: Score, of_b: Score) {
  require grid.all_prefer(a, b), is_score(grid, a, :median, of_a), is_score(grid, b, :median, of_b)

  claim outscores(of_a.total, of_b.total, :median)

  prove every x: MiddleTicks {
    every y: MiddleTicks {
      if is_middle(grid, a, x)
          and is_middle(grid, b, y)
          and of_a.total.equals(x.low + x.high, 4 * grid.ticks_per_half())
          and of_b.total.equals(y.low + y.high, 4 * grid.ticks_per_half()) {
        of_a.total.is_below(of_b.total)
      }
    }
  } by {
    all_are_heard(grid, a, b)
    nth_is_better(grid, a, b, (grid.heard(a) + 1) / 2, x.low, y.low)
    nth_is_better(grid, a, b, grid.heard(a) / 2 + 1, x.high, y.high)
  }
}

proof fn nth_is_better(grid: Grid, a: Row, b: Row, n: Int, of_a: Int, of_b: Int) {
  require grid.all_prefer(a, b)
  require grid.weight_within(grid.weights.size, a, of_a - 1)
    < n
    <= grid.weight_within(grid.weights.size, b, of_b)

  claim of_a < of_b

  all_count_it_higher(grid, a, b)
}

proof fn better_earnings(grid: Grid, method: Method, a: Row, b: Row, of_a: Score, of_b: Score) {
  require method != :median,
    grid.all_prefer(a, b),
    is_score(grid, a, method, of_a),
    is_score(grid, b, method, of_b)

  claim outscores(of_a.total, of_b.total, method)

  prove every list in 0..grid.weights.size {
    not of_a.shares[list].is_below(of_b.shares[list])
      and (grid.weight(list) == 0 or of_b.shares[list].is_below(of_a.shares[list]))
  } by {
    better_share(grid, method, a, b, list, of_a.shares[list], of_b.shares[list])
  }

  fraction.sums_compare(of_b.shares, of_a.shares)
  fraction.compare_as(
    of_b.total,
    sum_top(of_b.shares),
    sum_bottom(of_b.shares),
    of_a.total,
    sum_top(of_a.shares),
    sum_bottom(of_a.shares),
  )
}

proof fn better_share(
  grid: Grid,
  method: Method,
  a: Row,
  b: Row,
  list: Int,
  of_a: Fraction,
  of_b: Fraction,
) {
  require method != :median, grid.all_prefer(a, b), 0 <= list < grid.weights.size
  require is_share(grid, a, list, method, of_a), is_share(grid, b, list, method, of_b)

  claim not of_a.is_below(of_b) and (grid.weight(list) == 0 or of_b.is_below(of_a))

  all_are_heard(grid, a, b)
  all_count_it_higher(grid, a, b)
  cell_is_in_range(grid, a, list)
  cell_is_in_range(grid, b, list)
  spec weight = grid.weight(list)
  spec total = grid.weights.sum()
  if weight == 0 {
    prove of_a.top() == 0 and of_b.top() == 0
  } else if grid.counted(a, list) is some(higher) and grid.counted(b, list) is some(lower) {
    spec (a_top, a_bottom) = earnings(grid, higher, method)
    spec (b_top, b_bottom) = earnings(grid, lower, method)
    prove b_top * a_bottom < a_top * b_bottom
    fraction.compare_as(
      of_b,
      weight * b_top * total,
      b_bottom * total,
      of_a,
      weight * a_top * total,
      a_bottom * total,
    )
  }
}

proof fn scores_tie_like_rows(grid: Grid, method: Method, scores: [Score], tiers: [List<Row>]) {
  require has_scores(grid, method, scores), follows_scores(scores, method, tiers)
  require every row in 0..grid.rows.size { grid.heard(row) > 0 }

  claim ties_like_rows(grid, tiers)

  prove every a: Row {
    every b: Row {
      if a < scores.size and b < scores.size and grid.are_alike(a, b) {
        not row_outscores(scores, method, a, b) and not row_outscores(scores, method, b, a)
      }
    }
  } by {
    if method is :median {
      same_median(grid, a, b, scores[a], scores[b])
    } else {
      same_earnings(grid, method, a, b, scores[a], scores[b])
    }
  }
}

proof fn same_weight_within(grid: Grid, a: Row, b: Row, limit: Int) {
  require grid.are_alike(a, b)

  claim grid.weight_within(grid.weights.size, a, limit)
    == grid.weight_within(grid.weights.size, b, limit)
}

proof fn same_median(grid: Grid, a: Row, b: Row, of_a: Score, of_b: Score) {
  require grid.are_alike(a, b), grid.heard(a) > 0
  require is_score(grid, a, :median, of_a), is_score(grid, b, :median, of_b)

  claim of_a.total.is_same_as(of_b.total)

  same_weight_within(grid, a, b, grid.end())
  prove every x: MiddleTicks {
    every y: MiddleTicks {
      if is_middle(grid, a, x)
          and is_middle(grid, b, y)
          and of_a.total.equals(x.low + x.high, 4 * grid.ticks_per_half())
          and of_b.total.equals(y.low + y.high, 4 * grid.ticks_per_half()) {
        of_a.total.is_same_as(of_b.total)
      }
    }
  } by {
    same_nth(grid, a, b, (grid.heard(a) + 1) / 2, x.low, y.low)
    same_nth(grid, a, b, grid.heard(a) / 2 + 1, x.high, y.high)
  }
}

proof fn same_nth(grid: Grid, a: Row, b: Row, n: Int, of_a: Int, of_b: Int) {
  require grid.are_alike(a, b), 0 < n <= grid.heard(a), n <= grid.heard(b)
  require is_nth(grid, a, n, of_a), is_nth(grid, b, n, of_b)

  claim of_a == of_b

  same_weight_within(grid, a, b, of_b - 1)
  same_weight_within(grid, a, b, of_b)
  weight_grows(grid, grid.weights.size, a, of_a, of_b - 1)
  weight_grows(grid, grid.weights.size, a, of_b, of_a - 1)
}

proof fn same_earnings(grid: Grid, method: Method, a: Row, b: Row, of_a: Score, of_b: Score) {
  require method != :median, grid.are_alike(a, b), grid.heard(a) > 0
  require is_score(grid, a, method, of_a), is_score(grid, b, method, of_b)

  claim of_a.total.is_same_as(of_b.total)

  same_weight_within(grid, a, b, grid.end())
  prove every list in 0..grid.weights.size { of_a.shares[list].is_same_as(of_b.shares[list]) } by {
    prove grid.counted(a, list) == grid.counted(b, list)
    cell_is_in_range(grid, a, list)
    if grid.counted(a, list) is some(ticks) {
      spec (top, bottom) = earnings(grid, ticks, method)
      fraction.same_over(
        of_a.shares[list],
        of_b.shares[list],
        grid.weight(list) * top * grid.weights.sum(),
        bottom * grid.heard(a),
      )
    }
  }

  fraction.sum_reordered(
    of_a.shares,
    range_list(0, grid.weights.size),
    of_b.shares,
    of_a.total,
    of_b.total,
  )
}
