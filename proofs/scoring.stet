part of scoring

// Scores are in a strict order, in which equal ones tie.
proof fn scores_are_ordered(a: Fraction, b: Fraction, c: Fraction, method: Method) {
  about outscores(a, c, method), outscores(a, b, method)
  claim not (outscores(a, c, method) and outscores(c, a, method))
  claim if outscores(a, c, method) { outscores(a, b, method) or outscores(b, c, method) }
}

proof fn each_row_once(order: [Row]) {
  require every at in 0..order.size { order[at] == at }
  decreases order.size

  claim every row: Row {
    order.count_of(row) == if row < order.size { 1 } else { 0 }
  }

  if order.size > 0 { each_row_once(order[..order.size - 1]) }
}

proof fn next_row_fits(
  scores: [Score],
  method: Method,
  tiers: [List<Row>],
  tier: List<Row>,
  row: Row,
) {
  require follows_scores(scores, method, tiers + [tier]), row < scores.size
  require if tier.last() is some(last) {
    not row_outscores(scores, method, row, last)
  } else {
    tiers.is_empty()
  }

  claim if tier.last() is some(last) and row_outscores(scores, method, last, row) {
    follows_scores(scores, method, tiers + [tier] + [[row]])
  } else {
    follows_scores(scores, method, tiers + [tier + [row]])
  }

  spec all = tiers + [tier]
  if tier.last() is some(last) {
    prove every i in 0..all.size {
      every a in all[i] {
        a < scores.size
          and not row_outscores(scores, method, last, a)
          and row_outscores(scores, method, a, last) == (i < tiers.size)
      }
    }
  }
}
