// Swaps neighbors that a weighted majority would put the other way.
//
// Without ties this is local Kemenization: from the top down, each item rises until it meets one
// that it doesn't beat. A tie moves as one, unless only some of its items should move. Then it's
// split, and the pieces are tried again. That ends even if majorities go round in a circle, since
// pieces are never joined, and a swap is never undone.

part proofs/repair

import ./grid { Grid, Row, like_rows_are_equal, like_rows_fare_the_same }
import ./kinds { Kind, all_beat, any_beats, are_kinds, count_losses, count_wins, kinds_of }
import ./repair_steps {
  Run, Stage, are_equal, clashes, is_above_midpoint, is_cut, is_repair_of, is_step, is_step_at,
  leads_to, losses, piece, sweeps, wins,
}
import ./tie_order { order_tie }

// Settles the order of the tiers, and then the order within each.
pub fn repair(grid: Grid, tiers: List<List<Row>>) -> List<List<Row>> {
  proved require none_empty(tiers)
  claim terminates
  claim is_settled(grid, result) and none_empty(result)
  claim every tier in result { reads_settled(grid, tier) }
  claim every row: Row { times_in(result, row) == times_in(tiers, row) }
  claim only_majorities_moved(grid, tiers, result)
  claim is_repair_of(grid, tiers, result)

  kinds = kinds_of(grid, tiers)
  settle(grid, kinds, tiers).map(tier => order_tie(grid, kinds, tier))
}

// Compares each tier with the one above it, from the top down. If none of its items beats one of
// those, it's settled. If they all beat them all, the two swap. Otherwise one of the two is split.
fn settle(grid: Grid, kinds: [Kind], tiers: List<List<Row>>) -> List<List<Row>> {
  proved require are_kinds(grid, kinds) and none_empty(tiers)
  claim terminates
  claim is_settled(grid, result) and none_empty(result)
  claim every row: Row { times_in(result, row) == times_in(tiers, row) }
  claim only_majorities_moved(grid, tiers, result)
  claim leads_to(grid, tiers, result)

  proof run_starts(grid, tiers)
  var settled = List<List<Row>>(), waiting = Deque.of(tiers.map(tier => Waiting { tier }))
  proof none_passed_fit(grid, [], waiting.items())
  while waiting.pop_front() is some(next) {
    invariant is_settled(grid, settled)
      and none_empty(settled)
      and none_empty(tiers_of(waiting.items()))
    decreases (
      splits_left(settled + tiers_of(waiting.items())),
      swaps_left(grid, settled + tiers_of(waiting.items())),
      waiting.size,
    )
    invariant has_same_rows(tiers, settled + tiers_of(waiting.items()))
    invariant only_majorities_moved(grid, tiers, settled + tiers_of(waiting.items()))
    invariant leads_to(grid, tiers, settled + tiers_of(waiting.items()))
    invariant passed_tiers_fit(grid, last_of(settled), waiting.items())

    Waiting { tier: lower, was_passed } = take next
    spec below = tiers_of(waiting.items())
    if was_passed
        or settled.is_empty()
        or not any_beats(grid, kinds, lower, settled[settled.size - 1]) {
      proof settling_keeps_fit(grid, last_of(settled), lower, was_passed, waiting.items())
      settled.push(lower)
      continue
    }

    upper = settled.remove(settled.size - 1)
    if all_beat(grid, kinds, lower, upper) {
      proof swap_is_progress(grid, settled, upper, lower, below)
      proof swap_is_allowed(grid, tiers, settled, upper, lower, below)
      proof swap_is_step(grid, tiers, settled, upper, lower, below)
      proof swap_keeps_fit(grid, settled, upper, lower, waiting.items())
      waiting.push_front(Waiting { tier: upper, was_passed: true })
      waiting.push_front(Waiting { tier: lower })
    } else {
      (first, second, third) = split_one(grid, kinds, upper, lower)
      proof split_is_allowed(grid, tiers, settled, upper, lower, below, first, second, third)
      proof split_is_progress(settled, upper, lower, below, first, second, third)
      proof split_is_step(grid, tiers, settled, upper, lower, below, first, second, third)
      proof split_keeps_fit(grid, settled, upper, lower, waiting.items(), first, second, third)

      // The first is all or part of the upper tier, so it's still settled.
      settled.push(first)
      waiting.push_front(Waiting { tier: third })
      waiting.push_front(Waiting { tier: second })
    }
  }

  settled
}

// A tier that has yet to be settled. One that was passed needn't be compared again, which would be
// slow for large ties. It will follow all or part of the tier that passed it, or of the one that it
// followed before, and it beats no item of either.
data Waiting { tier: List<Row>, was_passed: Bool = false }

// Splits one of two tiers, when some but not all of the pairs between them are the wrong way round.
// The items that are in the most such pairs go next to the other tier.
fn split_one(
  grid: Grid,
  kinds: [Kind],
  upper: [Row],
  lower: [Row],
) -> (List<Row>, List<Row>, List<Row>) {
  proved require are_kinds(grid, kinds)
  proved require any b in lower {
    any a in upper { grid.majority_prefers(b, a) }
  }

  proved require any b in lower {
    any a in upper { not grid.majority_prefers(b, a) }
  }

  claim result.0.size > 0 and result.1.size > 0 and result.2.size > 0
  claim result.0.size + result.1.size + result.2.size == upper.size + lower.size
  claim is_split(upper, result.0, result.1) and result.2 == lower
    or result.0 == upper and is_split(lower, result.1, result.2)
  claim is_cut(grid, upper, lower, result.0, result.1, result.2)

  won = count_wins(grid, kinds, lower, upper)
  (rising, staying) = split_by(lower, won)
  if not rising.is_empty() { return (upper, rising, staying) }

  lost = count_losses(grid, kinds, upper, lower)
  (sinking, holding) = split_by(upper, lost)
  if not sinking.is_empty() { return (holding, sinking, lower) }

  // The counts can't tell any of them apart, so the order of their identities decides. But it
  // mustn't decide between like items, so the first takes those along.
  proof some_differ_from_first(grid, upper, lower)
  (leading, others) = split_by_likeness(grid, lower, lower[0])
  (upper, leading, others)
}

// Returns the items that are alike with the leader, and then the rest. It compares whole rows, and
// not kinds, since the answer depends on finding every like item. Kinds are only a shortcut for
// majorities: items of one kind are alike, but it isn't claimed that like items are of one kind.
fn split_by_likeness(grid: Grid, tier: [Row], leader: Row) -> (List<Row>, List<Row>) {
  claim is_split(tier, result.0, result.1)
  claim result.0 == tier.filter(row => grid.are_alike(row, leader))
  claim result.1 == tier.filter(row => not grid.are_alike(row, leader))

  var alike = List<Row>(), others = List<Row>()
  for row in tier {
    proof like_rows_are_equal(grid, row, leader)
    if grid.rows[row] == grid.rows[leader] { alike.push(row) } else { others.push(row) }
  }

  (alike, others)
}

// Returns the items whose counts are nearer the highest than the lowest, and then the rest. Taking
// only the highest would go over a large tie once for each different count.
fn split_by(tier: [Row], counts: [Int]) -> (List<Row>, List<Row>) {
  proved require counts.size == tier.size
  claim is_split(tier, result.0, result.1) and result.1.size > 0
  claim result.0.is_empty() == are_equal(counts)
  claim result.0 == piece(tier, counts, true) and result.1 == piece(tier, counts, false)

  lowest = counts.min() else panic("no tier is empty")
  highest = counts.max() else panic("no tier is empty")
  var high = List<Row>(), low = List<Row>()
  for at, row in tier {
    invariant is_split(tier[..at], high, low)
    invariant every i in 0..at {
      if counts[i] == lowest { low.size > 0 }
    }

    invariant every i in 0..at {
      if lowest < counts[i] == highest { high.size > 0 }
    }

    // To be nearer the highest is to be above the midpoint.
    prove is_above_midpoint(counts, at) == (2 * counts[at] > lowest + highest)
    if counts[at] - lowest > highest - counts[at] { high.push(row) } else { low.push(row) }
  }

  (high, low)
}

// The claims are written in terms of these definitions, which are never compiled.

// No item is in the tier directly above one that a weighted majority prefers.
pub spec fn is_settled(grid: Grid, tiers: [List<Row>]) -> Bool {
  every at in 1..tiers.size {
    every b in tiers[at] {
      every a in tiers[at - 1] { not grid.majority_prefers(b, a) }
    }
  }
}

// The same, of a tier that's read from left to right.
pub spec fn reads_settled(grid: Grid, tier: [Row]) -> Bool {
  every at in 1..tier.size { not grid.majority_prefers(tier[at], tier[at - 1]) }
}

pub spec fn none_empty(tiers: [List<Row>]) -> Bool {
  every tier in tiers { tier.size > 0 }
}

pub spec fn times_in(tiers: [List<Row>], row: Row) -> Int { tiers.sum(tier => tier.count_of(row)) }

// Wherever a is above b or tied with it, it was so before, or a weighted majority prefers it.
pub spec fn only_majorities_moved(grid: Grid, before: [List<Row>], after: [List<Row>]) -> Bool {
  every j in 0..after.size {
    every i in 0..=j { may_lead(grid, before, after[i], after[j]) }
  }
}

pub spec fn may_lead(grid: Grid, before: [List<Row>], upper: [Row], lower: [Row]) -> Bool {
  opaque

  every a in upper {
    every b in lower { is_at_or_above(before, a, b) or grid.majority_prefers(a, b) }
  }
}

pub spec fn is_at_or_above(tiers: [List<Row>], a: Row, b: Row) -> Bool {
  opaque

  any j in 0..tiers.size {
    any i in 0..=j { tiers[i].has(a) and tiers[j].has(b) }
  }
}

spec fn is_split(tier: [Row], first: [Row], second: [Row]) -> Bool {
  is_permutation(first + second, tier)
}
