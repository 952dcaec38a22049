part of scoring

// Scores are in a strict order, in which equal ones tie.
proof fn scores_are_ordered(a: Fraction, b: Fraction, c: Fraction, method: Method) {
  about outscores(a, c, method), outscores(a, b, method)
  claim not (outscores(a, c, method) and outscores(c, a, method))
  claim if outscores(a, c, method) { outscores(a, b, method) or outscores(b, c, method) }
}

// A position earns the same whether it's measured in ticks or in its own list's terms.
proof fn earnings_are_exact(grid: Grid, position: Position, method: Method, top: Int, bottom: Int) {
  spec whole = 2 * position.stretch_from
  spec counted = position.halves * grid.stretch_to
  spec end = 2 * (grid.rows.size + 1) * position.stretch_from
  spec each = earnings(grid, grid.ticks(position), method)

  require grid.can_measure(position)
  require if counted == end {
    top == 0 and bottom == 1
  } else if method is :reciprocal_rank(offset) {
    top == whole and bottom == offset * whole + counted
  } else {
    top == end - counted and bottom == whole
  }

  claim top * each.1 == each.0 * bottom

  ticks_are_exact(grid, position)
  prove (counted == end) == (grid.ticks(position) == grid.end())
}

proof fn each_row_once(order: [Row]) {
  require every at in 0..order.size { order[at] == at }
  decreases order.size

  claim every row: Row {
    order.count_of(row) == if row < order.size { 1 } else { 0 }
  }

  if order.size > 0 { each_row_once(order[..order.size - 1]) }
}

proof fn next_row_fits(
  scores: [Score],
  method: Method,
  tiers: [List<Row>],
  tier: List<Row>,
  row: Row,
) {
  require follows_scores(scores, method, tiers + [tier]), row < scores.size
  require if tier.last() is some(last) {
    not row_outscores(scores, method, row, last)
  } else {
    tiers.is_empty()
  }

  claim if tier.last() is some(last) and row_outscores(scores, method, last, row) {
    follows_scores(scores, method, tiers + [tier] + [[row]])
  } else {
    follows_scores(scores, method, tiers + [tier + [row]])
  }

  spec all = tiers + [tier]
  if tier.last() is some(last) {
    prove every i in 0..all.size {
      every a in all[i] {
        a < scores.size
          and not row_outscores(scores, method, last, a)
          and row_outscores(scores, method, a, last) == (i < tiers.size)
      }
    }
  }
}

// Scores that compare in the same way give the same tiers.
pub proof fn tiers_are_fixed(
  method: Method,
  ours: [Score],
  xs: [List<Row>],
  theirs: [Score],
  ys: [List<Row>],
) {
  require ours.size == theirs.size,
    are_tiers_by_score(ours, method, xs),
    are_tiers_by_score(theirs, method, ys)
  require every a: Row {
    every b: Row {
      row_outscores(ours, method, a, b) == row_outscores(theirs, method, a, b)
    }
  }

  claim xs == ys

  first_tiers_agree(ours, method, xs, ys, min(xs.size, ys.size))
  if xs.size > ys.size {
    is_in_same_tier(ours, method, xs, ys, ys.size, xs[ys.size][0])
  }

  if ys.size > xs.size {
    is_in_same_tier(ours, method, ys, xs, xs.size, ys[xs.size][0])
  }
}

proof fn first_tiers_agree(
  scores: [Score],
  method: Method,
  xs: [List<Row>],
  ys: [List<Row>],
  count: Int,
) {
  require are_tiers_by_score(scores, method, xs), are_tiers_by_score(scores, method, ys)
  require 0 <= count <= min(xs.size, ys.size)
  decreases count

  claim every at in 0..count { xs[at] == ys[at] }

  if count > 0 {
    spec last = count - 1
    first_tiers_agree(scores, method, xs, ys, last)
    prove every row in xs[last] { ys[last].has(row) } by {
      is_in_same_tier(scores, method, xs, ys, last, row)
    }

    prove every row in ys[last] { xs[last].has(row) } by {
      is_in_same_tier(scores, method, ys, xs, last, row)
    }

    same_members_sorted(xs[last], ys[last], (a, b) => a < b)
  }
}

// If the tiers above it agree, a row is in the same tier of both.
proof fn is_in_same_tier(
  scores: [Score],
  method: Method,
  xs: [List<Row>],
  ys: [List<Row>],
  at: Int,
  row: Row,
) {
  require are_tiers_by_score(scores, method, xs), are_tiers_by_score(scores, method, ys)
  require 0 <= at < xs.size, at <= ys.size, xs[at].has(row), every i in 0..at { xs[i] == ys[i] }

  claim at < ys.size and ys[at].has(row)

  prove row < scores.size

  spec other = tier_of(ys, row)
  prove other >= at
  if other > at {
    spec rival = ys[at][0]
    prove rival < scores.size and row_outscores(scores, method, rival, row)
    prove tier_of(xs, rival) < at
  }
}

spec fn tier_of(tiers: [List<Row>], row: Row) -> Int {
  claim if times_in(tiers, row) > 0 { 0 <= result < tiers.size and tiers[result].has(row) }

  tiers.find_where(tier => tier.has(row)) else -1
}
