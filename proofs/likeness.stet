part of repair_steps

import ../grid { like_rows_fare_the_same }
import ../tie_order { written_out_is_settled }

pub proof fn repair_parts_no_like_rows(grid: Grid, start: [List<Row>], end: [List<Row>]) {
  require is_repair_of(grid, start, end), ties_like_rows(grid, start)

  claim ties_like_rows(grid, end)

  prove every settled: List<List<Row>> {
    every run: Run {
      if run.goes(grid, start, settled) { ties_like_rows(grid, settled) }
    }
  } by {
    run_parts_no_like_rows(grid, start, run, settled, run.stages.size - 1)
  }

  prove every settled: List<List<Row>> {
    if leads_to(grid, start, settled) and is_written_out(grid, settled, end) {
      ties_like_rows(grid, end)
    }
  } by {
    writing_parts_no_like_rows(grid, settled, end)
  }
}

spec fn is_written_out(grid: Grid, settled: [List<Row>], end: [List<Row>]) -> Bool {
  end.size == settled.size and every at, tier in settled { end[at] == written_out(grid, tier) }
}

proof fn writing_parts_no_like_rows(grid: Grid, settled: [List<Row>], end: [List<Row>]) {
  require is_written_out(grid, settled, end), ties_like_rows(grid, settled)

  claim ties_like_rows(grid, end)

  prove every at, tier in settled {
    every row in end[at] { tier.has(row) }
  } by {
    written_out_is_settled(grid, tier)
  }
}

proof fn run_parts_no_like_rows(
  grid: Grid,
  start: [List<Row>],
  run: Run,
  end: [List<Row>],
  at: Int,
) {
  require run.goes(grid, start, end), ties_like_rows(grid, start), 0 <= at < run.stages.size
  decreases at

  claim ties_like_rows(grid, run.stages[at].tiers)

  if at > 0 {
    spec before = run.stages[at - 1].tiers
    spec after = run.stages[at].tiers
    run_parts_no_like_rows(grid, start, run, end, at - 1)
    prove every i in 1..before.size {
      if is_step_at(grid, before, i, after) { ties_like_rows(grid, after) }
    } by {
      step_parts_no_like_rows(grid, before, i, after)
    }
  }
}

proof fn step_parts_no_like_rows(grid: Grid, before: [List<Row>], at: Int, after: [List<Row>]) {
  require is_step_at(grid, before, at, after), ties_like_rows(grid, before)

  claim ties_like_rows(grid, after)

  if not sweeps(grid, before[at], before[at - 1]) {
    cut_is_clean(grid, before[at - 1], before[at], after[at - 1], after[at], after[at + 1])
  }
}

// Both pieces come from the tier, and no item of one is alike with an item of the other.
spec fn is_clean_cut(grid: Grid, tier: [Row], first: [Row], second: [Row]) -> Bool {
  (every row in first { tier.has(row) })
    and (every row in second { tier.has(row) })
    and are_unlike(grid, first, second)
    and are_unlike(grid, second, first)
}

proof fn cut_is_clean(
  grid: Grid,
  upper: [Row],
  lower: [Row],
  first: [Row],
  second: [Row],
  third: [Row],
) {
  require is_cut(grid, upper, lower, first, second, third)

  claim (is_clean_cut(grid, upper, first, second) and third == lower)
    or (first == upper and is_clean_cut(grid, lower, second, third))

  spec won = wins(grid, lower, upper)
  spec lost = losses(grid, lower, upper)
  prove every i, a in lower {
    every j, b in lower {
      if grid.are_alike(a, b) { won[i] == won[j] }
    }
  } by {
    like_rows_count_the_same(grid, a, b, upper)
  }

  prove every i, a in upper {
    every j, b in upper {
      if grid.are_alike(a, b) { lost[i] == lost[j] }
    }
  } by {
    like_rows_count_the_same(grid, a, b, lower)
  }

  pieces_are_clean(grid, lower, won)
  pieces_are_clean(grid, upper, lost)
}

proof fn like_rows_count_the_same(grid: Grid, a: Row, b: Row, rivals: [Row]) {
  require grid.are_alike(a, b)

  claim rivals.count(rival => grid.majority_prefers(a, rival))
    == rivals.count(rival => grid.majority_prefers(b, rival))
  claim rivals.count(rival => grid.majority_prefers(rival, a))
    == rivals.count(rival => grid.majority_prefers(rival, b))

  prove every rival in rivals {
    grid.majority_prefers(a, rival) == grid.majority_prefers(b, rival)
      and grid.majority_prefers(rival, a) == grid.majority_prefers(rival, b)
  }
}

proof fn pieces_are_clean(grid: Grid, tier: [Row], counts: [Int]) {
  require counts.size == tier.size
  require every i, a in tier {
    every j, b in tier {
      if grid.are_alike(a, b) { counts[i] == counts[j] }
    }
  }

  claim is_clean_cut(grid, tier, piece(tier, counts, true), piece(tier, counts, false))

  // A count decides which piece an item is in, and like items have the same count.
  piece_follows_counts(tier, counts, true)
  piece_follows_counts(tier, counts, false)
}

proof fn piece_follows_counts(tier: [Row], counts: [Int], is_high: Bool) {
  decreases tier.size

  claim every row in piece(tier, counts, is_high) {
    any at in 0..tier.size { tier[at] == row and is_above_midpoint(counts, at) == is_high }
  }

  if tier.size > 0 { piece_follows_counts(tier[..tier.size - 1], counts, is_high) }
}
