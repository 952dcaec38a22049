// The exact order that repair gives, as NOTES.md describes it. `repair` is proved to follow these
// definitions, which are never compiled. They look at the grid only through its majorities, and
// which of its items are alike.

part proofs/likeness, proofs/repair_steps

import ./grid { Grid, Row }
import ./repair { is_settled }

pub spec data Stage { tiers: List<List<Row>> }
pub spec data Run { stages: List<Stage> }

pub spec fn have_same_verdicts(ours: Grid, theirs: Grid) -> Bool {
  every a: Row {
    every b: Row {
      ours.majority_prefers(a, b) == theirs.majority_prefers(a, b)
        and ours.are_alike(a, b) == theirs.are_alike(a, b)
    }
  }
}

// The tiers are mended until they're settled, and then each tie is written out.
pub spec fn is_repair_of(grid: Grid, start: [List<Row>], result: [List<Row>]) -> Bool {
  opaque

  any settled: List<List<Row>> {
    leads_to(grid, start, settled)
      and is_settled(grid, settled)
      and result.size == settled.size
      and every at, tier in settled { result[at] == written_out(grid, tier) }
  }
}

pub spec fn leads_to(grid: Grid, start: [List<Row>], end: [List<Row>]) -> Bool {
  opaque

  any run: Run { run.goes(grid, start, end) }
}

pub spec fn Run.goes(self, grid: Grid, start: [List<Row>], end: [List<Row>]) -> Bool {
  @stages.size > 0
    and @stages[0].tiers == start
    and @stages[@stages.size - 1].tiers == end
    and every at in 1..@stages.size { is_step(grid, @stages[at - 1].tiers, @stages[at].tiers) }
}

// A step mends the first two neighbors that aren't settled.
pub spec fn is_step(grid: Grid, before: [List<Row>], after: [List<Row>]) -> Bool {
  opaque

  any at in 1..before.size { is_step_at(grid, before, at, after) }
}

pub spec fn is_step_at(grid: Grid, before: [List<Row>], at: Int, after: [List<Row>]) -> Bool {
  if not (1 <= at < before.size) { return false }
  upper = before[at - 1]
  lower = before[at]
  if not is_settled(grid, before[..at]) or not clashes(grid, lower, upper) { return false }
  if sweeps(grid, lower, upper) {
    return after == before[..at - 1] + [lower, upper] + before[at + 1..]
  }

  after.size == before.size + 1
    and after == before[..at - 1] + [after[at - 1], after[at], after[at + 1]] + before[at + 1..]
    and is_cut(grid, upper, lower, after[at - 1], after[at], after[at + 1])
}

pub spec fn clashes(grid: Grid, lower: [Row], upper: [Row]) -> Bool {
  any b in lower {
    any a in upper { grid.majority_prefers(b, a) }
  }
}

pub spec fn sweeps(grid: Grid, lower: [Row], upper: [Row]) -> Bool {
  opaque

  every b in lower {
    every a in upper { grid.majority_prefers(b, a) }
  }
}

// The three tiers that two become, when only some of their pairs are the wrong way round.
pub spec fn is_cut(
  grid: Grid,
  upper: [Row],
  lower: [Row],
  first: [Row],
  second: [Row],
  third: [Row],
) -> Bool {
  opaque

  won = wins(grid, lower, upper)
  lost = losses(grid, lower, upper)
  if not are_equal(won) {
    first == upper and second == piece(lower, won, true) and third == piece(lower, won, false)
  } else if not are_equal(lost) {
    first == piece(upper, lost, false) and second == piece(upper, lost, true) and third == lower
  } else {
    lower.first() is some(leader)
      and first == upper
      and second == lower.filter(b => grid.are_alike(b, leader))
      and third == lower.filter(b => not grid.are_alike(b, leader))
  }
}

pub spec fn wins(grid: Grid, lower: [Row], upper: [Row]) -> [Int] {
  lower.map(b => upper.count(a => grid.majority_prefers(b, a)))
}

pub spec fn losses(grid: Grid, lower: [Row], upper: [Row]) -> [Int] {
  upper.map(a => lower.count(b => grid.majority_prefers(b, a)))
}

pub spec fn are_equal(counts: [Int]) -> Bool {
  every count in counts { count == counts[0] }
}

// The items whose counts are above the midpoint of the highest and the lowest, or else the others.
pub spec fn piece(tier: [Row], counts: [Int], is_high: Bool) -> [Row] {
  last = tier.last() else return []
  piece(tier[..tier.size - 1], counts, is_high)
    + if is_above_midpoint(counts, tier.size - 1) == is_high { [last] } else { [] }
}

pub spec fn is_above_midpoint(counts: [Int], at: Int) -> Bool {
  0 <= at < counts.size and any low in counts {
    every high in counts { 2 * counts[at] > low + high }
  }
}

// From left to right, each item of a tie rises until it meets one that it doesn't beat.
pub spec fn written_out(grid: Grid, tier: [Row]) -> [Row] {
  claim result.size == tier.size

  last = tier.last() else return []
  risen(grid, written_out(grid, tier[..tier.size - 1]), last)
}

pub spec fn risen(grid: Grid, order: [Row], row: Row) -> [Row] {
  claim result.size == order.size + 1

  last = order.last() else return [row]
  if grid.majority_prefers(row, last) {
    risen(grid, order[..order.size - 1], row) + [last]
  } else {
    order + [row]
  }
}

// No two items that are alike are in different tiers.
pub spec fn ties_like_rows(grid: Grid, tiers: [List<Row>]) -> Bool {
  opaque

  every i, ours in tiers {
    every j, theirs in tiers { i == j or are_unlike(grid, ours, theirs) }
  }
}

pub spec fn are_unlike(grid: Grid, ours: [Row], theirs: [Row]) -> Bool {
  opaque

  every a in ours {
    every b in theirs { not grid.are_alike(a, b) }
  }
}
