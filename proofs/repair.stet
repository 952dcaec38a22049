part of repair

spec fn tiers_of(waiting: [Waiting]) -> [List<Row>] {
  claim result == waiting.map(next => next.tier)

  // The proof that repair ends is quicker with this than with the `map`.
  next = waiting.first() else return []
  [next.tier] + tiers_of(waiting[1..])
}

spec fn last_of(tiers: [List<Row>]) -> [Row] {
  last = tiers.last() else return []
  last
}

// A tier that was passed beats none of the items that could end up directly above it. Those are in
// the tiers before it, back to the last one that was passed too, or else to `above`.
spec fn passed_tiers_fit(grid: Grid, above: [Row], waiting: [Waiting]) -> Bool {
  next = waiting.first() else return true
  if next.was_passed {
    not clashes(grid, next.tier, above) and passed_tiers_fit(grid, next.tier, waiting[1..])
  } else {
    passed_tiers_fit(grid, above + next.tier, waiting[1..])
  }
}

proof fn none_passed_fit(grid: Grid, above: [Row], waiting: [Waiting]) {
  require every next in waiting { not next.was_passed }
  decreases waiting.size

  claim passed_tiers_fit(grid, above, waiting)

  if waiting.first() is some(next) { none_passed_fit(grid, above + next.tier, waiting[1..]) }
}

proof fn fewer_rows_fit(grid: Grid, above: [Row], fewer: [Row], waiting: [Waiting]) {
  require passed_tiers_fit(grid, above, waiting), every row in fewer { above.has(row) }
  decreases waiting.size

  claim passed_tiers_fit(grid, fewer, waiting)

  if waiting.first() is some(next) and not next.was_passed {
    fewer_rows_fit(grid, above + next.tier, fewer + next.tier, waiting[1..])
  }
}

proof fn settling_keeps_fit(
  grid: Grid,
  above: [Row],
  lower: List<Row>,
  was_passed: Bool,
  rest: [Waiting],
) {
  require passed_tiers_fit(grid, above, [Waiting { tier: lower, was_passed }] + rest)

  claim passed_tiers_fit(grid, lower, rest)
  claim if was_passed { not clashes(grid, lower, above) }

  if not was_passed { fewer_rows_fit(grid, above + lower, lower, rest) }
}

proof fn swap_keeps_fit(
  grid: Grid,
  above: [List<Row>],
  upper: List<Row>,
  lower: List<Row>,
  rest: [Waiting],
) {
  require passed_tiers_fit(grid, upper, [Waiting { tier: lower }] + rest)
  require is_settled(grid, above + [upper]), sweeps(grid, lower, upper)

  claim passed_tiers_fit(
    grid,
    last_of(above),
    [Waiting { tier: lower }, Waiting { tier: upper, was_passed: true }] + rest,
  )

  fewer_rows_fit(grid, upper + lower, upper, rest)
}

proof fn split_keeps_fit(
  grid: Grid,
  above: [List<Row>],
  upper: List<Row>,
  lower: List<Row>,
  rest: [Waiting],
  first: List<Row>,
  second: List<Row>,
  third: List<Row>,
) {
  require passed_tiers_fit(grid, upper, [Waiting { tier: lower }] + rest)
  require is_settled(grid, above + [upper])
  require (is_split(upper, first, second) and third == lower)
    or (first == upper and is_split(lower, second, third))

  claim is_settled(grid, above + [first])
  claim passed_tiers_fit(grid, first, [Waiting { tier: second }, Waiting { tier: third }] + rest)

  fewer_rows_fit(grid, upper + lower, first + second + third, rest)
}

spec fn has_same_rows(before: [List<Row>], after: [List<Row>]) -> Bool {
  opaque

  every row: Row { times_in(after, row) == times_in(before, row) }
}

proof fn swap_is_allowed(
  grid: Grid,
  start: [List<Row>],
  above: [List<Row>],
  upper: List<Row>,
  lower: List<Row>,
  below: [List<Row>],
) {
  require only_majorities_moved(grid, start, above + [upper, lower] + below)
  require every b in lower {
    every a in upper { grid.majority_prefers(b, a) }
  }

  claim only_majorities_moved(grid, start, above + [lower, upper] + below)
  claim if has_same_rows(start, above + [upper, lower] + below) {
    has_same_rows(start, above + [lower, upper] + below)
  }
}

proof fn split_is_allowed(
  grid: Grid,
  start: [List<Row>],
  above: [List<Row>],
  upper: List<Row>,
  lower: List<Row>,
  below: [List<Row>],
  first: List<Row>,
  second: List<Row>,
  third: List<Row>,
) {
  require only_majorities_moved(grid, start, above + [upper, lower] + below)
  require (is_split(upper, first, second) and third == lower)
    or (first == upper and is_split(lower, second, third))

  claim only_majorities_moved(grid, start, above + [first, second, third] + below)
  claim if has_same_rows(start, above + [upper, lower] + below) {
    has_same_rows(start, above + [first, second, third] + below)
  }
}

spec fn splits_left(tiers: [List<Row>]) -> Int {
  opaque

  claim result >= 0

  tiers.sum(tier => max(tier.size - 1, 0))
}

proof fn split_is_progress(
  above: [List<Row>],
  upper: List<Row>,
  lower: List<Row>,
  below: [List<Row>],
  first: List<Row>,
  second: List<Row>,
  third: List<Row>,
) {
  require first.size > 0, second.size > 0, third.size > 0
  require first.size + second.size + third.size == upper.size + lower.size

  claim splits_left(above + [first, second, third] + below)
    < splits_left(above + [upper, lower] + below)
}

// The number of pairs of tiers, near or far, that would be swapped if they met.
spec fn swaps_left(grid: Grid, tiers: [List<Row>]) -> Int {
  claim result >= 0

  last = tiers.last() else return 0
  above = tiers[..tiers.size - 1]
  swaps_left(grid, above) + above.count(upper => sweeps(grid, last, upper))
}

proof fn swap_is_progress(
  grid: Grid,
  above: [List<Row>],
  upper: List<Row>,
  lower: List<Row>,
  below: [List<Row>],
) {
  require upper.size > 0, lower.size > 0, sweeps(grid, lower, upper)
  decreases below.size

  claim swaps_left(grid, above + [lower, upper] + below)
    < swaps_left(grid, above + [upper, lower] + below)
  claim splits_left(above + [lower, upper] + below) == splits_left(above + [upper, lower] + below)

  if below.last() is some(last) {
    spec rest = below[..below.size - 1]
    swap_is_progress(grid, above, upper, lower, rest)
    one_more_tier(grid, above + [lower, upper] + rest, last)
    one_more_tier(grid, above + [upper, lower] + rest, last)
  } else {
    prove not sweeps(grid, upper, lower)
  }
}

proof fn one_more_tier(grid: Grid, above: [List<Row>], last: List<Row>) {
  claim swaps_left(grid, above + [last])
    == swaps_left(grid, above) + above.count(upper => sweeps(grid, last, upper))
}

proof fn run_starts(grid: Grid, start: List<List<Row>>) {
  claim leads_to(grid, start, start)

  prove Run { stages: [Stage { tiers: start }] }.goes(grid, start, start)
}

proof fn run_goes_on(grid: Grid, start: [List<Row>], before: [List<Row>], after: [List<Row>]) {
  require leads_to(grid, start, before), is_step(grid, before, after)

  claim leads_to(grid, start, after)

  prove every run: Run {
    if run.goes(grid, start, before) { leads_to(grid, start, after) }
  } by {
    prove Run { stages: run.stages + [Stage { tiers: after }] }.goes(grid, start, after)
  }
}

proof fn swap_is_step(
  grid: Grid,
  start: [List<Row>],
  above: [List<Row>],
  upper: List<Row>,
  lower: List<Row>,
  below: [List<Row>],
) {
  spec before = above + [upper, lower] + below
  spec after = above + [lower, upper] + below

  require leads_to(grid, start, before), is_settled(grid, above + [upper])
  require clashes(grid, lower, upper), sweeps(grid, lower, upper)

  claim leads_to(grid, start, after)

  // The upper tier is the last of those that are settled, so this is the first pair to mend.
  prove is_step_at(grid, before, above.size + 1, after)
  run_goes_on(grid, start, before, after)
}

proof fn split_is_step(
  grid: Grid,
  start: [List<Row>],
  above: [List<Row>],
  upper: List<Row>,
  lower: List<Row>,
  below: [List<Row>],
  first: List<Row>,
  second: List<Row>,
  third: List<Row>,
) {
  spec before = above + [upper, lower] + below
  spec after = above + [first, second, third] + below

  require leads_to(grid, start, before), is_settled(grid, above + [upper])
  require clashes(grid, lower, upper), not sweeps(grid, lower, upper)
  require is_cut(grid, upper, lower, first, second, third)

  claim leads_to(grid, start, after)

  run_goes_on(grid, start, before, after)
}

// If the lower tier were all alike, each item above would lose to all of it or to none.
proof fn some_differ_from_first(grid: Grid, upper: [Row], lower: [Row]) {
  require clashes(grid, lower, upper), not sweeps(grid, lower, upper)
  require are_equal(losses(grid, lower, upper))

  claim lower.size > 0 and grid.are_alike(lower[0], lower[0])
  claim any b in lower { not grid.are_alike(b, lower[0]) }

  if every b in lower { grid.are_alike(b, lower[0]) } {
    prove every a in upper {
      every b in lower {
        grid.majority_prefers(b, a) == grid.majority_prefers(lower[0], a)
      }
    } by {
      like_rows_fare_the_same(grid, b, lower[0], a)
    }
  }
}
