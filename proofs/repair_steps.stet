part of repair_steps

// The same majorities give the same repair.
pub proof fn repair_is_fixed(
  start: [List<Row>],
  ours: Grid,
  xs: [List<Row>],
  theirs: Grid,
  ys: [List<Row>],
) {
  require have_same_verdicts(ours, theirs),
    is_repair_of(ours, start, xs),
    is_repair_of(theirs, start, ys)

  claim xs == ys

  prove every x: List<List<Row>> {
    every y: List<List<Row>> {
      if leads_to(ours, start, x)
          and is_settled(ours, x)
          and leads_to(theirs, start, y)
          and is_settled(theirs, y) {
        x == y
      }
    }
  } by {
    end_is_fixed(start, ours, x, theirs, y)
  }

  prove every tier: List<Row> { written_out(ours, tier) == written_out(theirs, tier) } by {
    tie_is_fixed(ours, theirs, tier)
  }
}

proof fn end_is_fixed(
  start: [List<Row>],
  ours: Grid,
  xs: [List<Row>],
  theirs: Grid,
  ys: [List<Row>],
) {
  require have_same_verdicts(ours, theirs)
  require leads_to(ours, start, xs),
    is_settled(ours, xs),
    leads_to(theirs, start, ys),
    is_settled(theirs, ys)

  claim xs == ys

  prove every x: Run {
    every y: Run {
      if x.goes(ours, start, xs) and y.goes(theirs, start, ys) { xs == ys }
    }
  } by {
    spec last = min(x.stages.size, y.stages.size) - 1
    runs_agree(start, ours, x, xs, theirs, y, ys, last)
    if last + 1 < x.stages.size {
      step_is_needed(ours, x.stages[last].tiers, x.stages[last + 1].tiers)
    }

    // Nor can the other run go on once the tiers are settled.
    if last + 1 < y.stages.size {
      step_is_needed(theirs, y.stages[last].tiers, y.stages[last + 1].tiers)
    }
  }
}

proof fn step_is_needed(grid: Grid, before: [List<Row>], after: [List<Row>]) {
  require is_step(grid, before, after)

  claim not is_settled(grid, before)
}

proof fn runs_agree(
  start: [List<Row>],
  ours: Grid,
  x: Run,
  xs: [List<Row>],
  theirs: Grid,
  y: Run,
  ys: [List<Row>],
  at: Int,
) {
  require have_same_verdicts(ours, theirs), x.goes(ours, start, xs), y.goes(theirs, start, ys)
  require 0 <= at < min(x.stages.size, y.stages.size)
  decreases at

  claim x.stages[at].tiers == y.stages[at].tiers

  if at > 0 {
    runs_agree(start, ours, x, xs, theirs, y, ys, at - 1)
    step_is_fixed(x.stages[at - 1].tiers, ours, x.stages[at].tiers, theirs, y.stages[at].tiers)
  }
}

proof fn step_is_fixed(
  before: [List<Row>],
  ours: Grid,
  xs: [List<Row>],
  theirs: Grid,
  ys: [List<Row>],
) {
  require have_same_verdicts(ours, theirs), is_step(ours, before, xs), is_step(theirs, before, ys)

  claim xs == ys

  prove every i in 1..before.size {
    every j in 1..before.size {
      if is_step_at(ours, before, i, xs) and is_step_at(theirs, before, j, ys) { xs == ys }
    }
  } by {
    prove i == j
    spec upper = before[i - 1]
    spec lower = before[i]
    prove sweeps(ours, lower, upper) == sweeps(theirs, lower, upper)
    if not sweeps(ours, lower, upper) { cut_is_fixed(ours, theirs, lower, upper) }
  }
}

proof fn cut_is_fixed(ours: Grid, theirs: Grid, lower: [Row], upper: [Row]) {
  require have_same_verdicts(ours, theirs)

  claim wins(ours, lower, upper) == wins(theirs, lower, upper)
  claim losses(ours, lower, upper) == losses(theirs, lower, upper)
  claim if lower.first() is some(leader) {
    lower.filter(b => ours.are_alike(b, leader)) == lower.filter(b => theirs.are_alike(b, leader))
      and lower.filter(b => not ours.are_alike(b, leader))
        == lower.filter(b => not theirs.are_alike(b, leader))
  }
}

proof fn tie_is_fixed(ours: Grid, theirs: Grid, tier: [Row]) {
  require have_same_verdicts(ours, theirs)
  decreases tier.size

  claim written_out(ours, tier) == written_out(theirs, tier)

  if tier.last() is some(last) {
    tie_is_fixed(ours, theirs, tier[..tier.size - 1])
    rise_is_fixed(ours, theirs, written_out(ours, tier[..tier.size - 1]), last)
  }
}

proof fn rise_is_fixed(ours: Grid, theirs: Grid, order: [Row], row: Row) {
  require have_same_verdicts(ours, theirs)

  claim risen(ours, order, row) == risen(theirs, order, row)
}

// Repair changes nothing if there's nothing to mend.
pub proof fn settled_is_left_alone(grid: Grid, start: [List<Row>], end: [List<Row>]) {
  require is_repair_of(grid, start, end), is_settled(grid, start)
  require every tier in start { repair.reads_settled(grid, tier) }

  claim end == start

  prove every settled: List<List<Row>> {
    every run: Run {
      if run.goes(grid, start, settled) { settled == start }
    }
  }

  prove every tier in start { written_out(grid, tier) == tier } by { tie_is_left_alone(grid, tier) }
}

proof fn tie_is_left_alone(grid: Grid, tier: [Row]) {
  require repair.reads_settled(grid, tier)
  decreases tier.size

  claim written_out(grid, tier) == tier

  if tier.size > 0 { tie_is_left_alone(grid, tier[..tier.size - 1]) }
}
