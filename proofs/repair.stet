part of repair

proof fn swap_is_allowed(
  grid: Grid,
  start: [List<Row>],
  above: [List<Row>],
  upper: List<Row>,
  lower: List<Row>,
  below: [List<Row>],
) {
  require only_majorities_moved(grid, start, above + [upper, lower] + below)
  require every b in lower {
    every a in upper { grid.majority_prefers(b, a) }
  }

  claim only_majorities_moved(grid, start, above + [lower, upper] + below)

  spec was = above + [upper, lower] + below
  spec now = above + [lower, upper] + below
  spec n = above.size
  prove may_lead(grid, start, lower, upper)
  prove every i in 0..now.size {
    now[i] == was[if i == n { n + 1 } else if i == n + 1 { n } else { i }]
  }
}

proof fn split_is_allowed(
  grid: Grid,
  start: [List<Row>],
  above: [List<Row>],
  upper: List<Row>,
  lower: List<Row>,
  below: [List<Row>],
  first: List<Row>,
  second: List<Row>,
  third: List<Row>,
) {
  require only_majorities_moved(grid, start, above + [upper, lower] + below)
  require (is_split(upper, first, second) and third == lower)
    or (first == upper and is_split(lower, second, third))

  claim only_majorities_moved(grid, start, above + [first, second, third] + below)

  if is_split(upper, first, second) and third == lower {
    prove above + [upper, lower] + below == above + [upper] + ([lower] + below)
    pieces_are_allowed(grid, start, above, upper, first, second, [lower] + below)
    prove above + [first, second, third] + below == above + [first, second] + ([lower] + below)
  } else {
    prove above + [upper, lower] + below == (above + [upper]) + [lower] + below
    pieces_are_allowed(grid, start, above + [upper], lower, second, third, below)
    prove above + [first, second, third] + below == (above + [upper]) + [second, third] + below
  }
}

proof fn pieces_are_allowed(
  grid: Grid,
  start: [List<Row>],
  above: [List<Row>],
  tier: List<Row>,
  first: List<Row>,
  second: List<Row>,
  below: [List<Row>],
) {
  require only_majorities_moved(grid, start, above + [tier] + below), is_split(tier, first, second)

  claim only_majorities_moved(grid, start, above + [first, second] + below)

  spec was = above + [tier] + below
  spec now = above + [first, second] + below
  spec n = above.size
  prove is_within(first, tier) and is_within(second, tier)
  prove every i in 0..now.size {
    is_within(now[i], was[if i <= n { i } else { i - 1 }])
  }

  prove every j in 0..now.size {
    every i in 0..=j { may_lead(grid, start, now[i], now[j]) }
  } by {
    parts_may_lead(
      grid,
      start,
      was[if i <= n { i } else { i - 1 }],
      was[if j <= n { j } else { j - 1 }],
      now[i],
      now[j],
    )
  }
}

spec fn is_within(some_rows: [Row], tier: [Row]) -> Bool {
  opaque

  every row in some_rows { tier.has(row) }
}

proof fn parts_may_lead(
  grid: Grid,
  start: [List<Row>],
  upper: [Row],
  lower: [Row],
  of_upper: [Row],
  of_lower: [Row],
) {
  require may_lead(grid, start, upper, lower),
    is_within(of_upper, upper),
    is_within(of_lower, lower)

  claim may_lead(grid, start, of_upper, of_lower)
}

spec fn splits_left(tiers: [List<Row>]) -> Int { tiers.sum(tier => max(tier.size - 1, 0)) }

// The number of pairs of tiers, near or far, that would be swapped if they met.
spec fn swaps_left(grid: Grid, tiers: [List<Row>]) -> Int {
  claim result >= 0

  last = tiers.last() else return 0
  above = tiers[..tiers.size - 1]
  swaps_left(grid, above) + above.count(upper => sweeps(grid, last, upper))
}

spec fn sweeps(grid: Grid, lower: [Row], upper: [Row]) -> Bool {
  opaque

  every b in lower {
    every a in upper { grid.majority_prefers(b, a) }
  }
}

proof fn swap_is_progress(
  grid: Grid,
  above: [List<Row>],
  upper: List<Row>,
  lower: List<Row>,
  below: [List<Row>],
) {
  require upper.size > 0, lower.size > 0, sweeps(grid, lower, upper)
  decreases below.size

  claim swaps_left(grid, above + [lower, upper] + below)
    < swaps_left(grid, above + [upper, lower] + below)

  if below.last() is some(last) {
    spec rest = below[..below.size - 1]
    swap_is_progress(grid, above, upper, lower, rest)
    one_more_tier(grid, above + [lower, upper] + rest, last)
    one_more_tier(grid, above + [upper, lower] + rest, last)
    prove above + [lower, upper] + below == above + [lower, upper] + rest + [last]
    prove above + [upper, lower] + below == above + [upper, lower] + rest + [last]
  } else {
    prove grid.majority_prefers(lower[0], upper[0])
    prove not grid.majority_prefers(upper[0], lower[0])
    prove not sweeps(grid, upper, lower)
    one_more_tier(grid, above, lower)
    one_more_tier(grid, above, upper)
    one_more_tier(grid, above + [lower], upper)
    one_more_tier(grid, above + [upper], lower)
    prove above + [lower, upper] + below == above + [lower] + [upper]
    prove above + [upper, lower] + below == above + [upper] + [lower]
  }
}

proof fn one_more_tier(grid: Grid, above: [List<Row>], last: List<Row>) {
  claim swaps_left(grid, above + [last])
    == swaps_left(grid, above) + above.count(upper => sweeps(grid, last, upper))
}
