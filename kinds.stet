// Compares whole tiers quickly, a kind at a time. Items of one kind are alike, so they fare the
// same against any other, and one can stand for the rest. Five lists that only pass or fail leave
// 32 kinds at most, however many items there are.

part proofs/kinds

import ./grid { Grid, Halves, Row, like_rows_fare_the_same }

// A kind goes by its first row.
pub type Kind = Row

// The kind of each row. Like items start in the same tier, so only ties are searched. If like items
// got different kinds, it would cost time but change no answer, so that isn't ruled out.
pub fn kinds_of(grid: Grid, tiers: [List<Row>]) -> List<Kind> {
  claim are_kinds(grid, result)

  var kinds = List.filled_by(grid.rows.size, row => Kind(row))
  for tier in tiers {
    if tier.size == 1 { continue }

    var found = Map<[Halves?], Kind>()
    for row in tier {
      // A row only takes the kind of one with the same cells.
      invariant are_kinds(grid, kinds)
      invariant every cells, kind in found { kind < grid.rows.size and grid.rows[kind] == cells }

      kinds[row] = found.get_or_insert(grid.rows[row], row)
    }
  }

  kinds
}

// Whether any of our items beats any of theirs.
pub fn any_beats(grid: Grid, kinds: [Kind], ours: [Row], theirs: [Row]) -> Bool {
  proved require are_kinds(grid, kinds)
  claim result == any a in ours {
    any b in theirs { grid.majority_prefers(a, b) }
  }

  if not are_worth_tallying(kinds, ours, theirs) {
    return ours.any(a => theirs.any(b => grid.beats(a, b)))
  }

  proof kinds_keep_majorities(grid, kinds)
  their_kinds = kinds_in(kinds, theirs)
  kinds_in(kinds, ours).any(a => their_kinds.any(b => grid.beats(a, b)))
}

// Whether all of our items beat all of theirs.
pub fn all_beat(grid: Grid, kinds: [Kind], ours: [Row], theirs: [Row]) -> Bool {
  proved require are_kinds(grid, kinds)
  claim result == every a in ours {
    every b in theirs { grid.majority_prefers(a, b) }
  }

  if not are_worth_tallying(kinds, ours, theirs) {
    return ours.all(a => theirs.all(b => grid.beats(a, b)))
  }

  proof kinds_keep_majorities(grid, kinds)
  their_kinds = kinds_in(kinds, theirs)
  kinds_in(kinds, ours).all(a => their_kinds.all(b => grid.beats(a, b)))
}

// For each of our items, the number of theirs that it beats.
pub fn count_wins(grid: Grid, kinds: [Kind], ours: [Row], theirs: [Row]) -> List<Int> {
  proved require are_kinds(grid, kinds)
  claim result == ours.map(a => theirs.count(b => grid.majority_prefers(a, b)))

  count_pairs(grid, kinds, ours, :beats, theirs)
}

// For each of our items, the number of theirs that beat it.
pub fn count_losses(grid: Grid, kinds: [Kind], ours: [Row], theirs: [Row]) -> List<Int> {
  proved require are_kinds(grid, kinds)
  claim result == ours.map(a => theirs.count(b => grid.majority_prefers(b, a)))

  count_pairs(grid, kinds, ours, :loses_to, theirs)
}

// How one item may stand to another.
type Relation = beats | loses_to

fn holds(grid: Grid, a: Row, relation: Relation, b: Row) -> Bool {
  claim result == relates(grid, a, relation, b)

  match relation {
    :beats => grid.beats(a, b)
    :loses_to => grid.beats(b, a)
  }
}

// For each of our items, the number of theirs that it has that relation to.
fn count_pairs(
  grid: Grid,
  kinds: [Kind],
  ours: [Row],
  relation: Relation,
  theirs: [Row],
) -> List<Int> {
  proved require are_kinds(grid, kinds)
  claim result == ours.map(a => theirs.count(b => relates(grid, a, relation, b)))

  if not are_worth_tallying(kinds, ours, theirs) {
    return ours.map(a => theirs.count(b => holds(grid, a, relation, b)))
  }

  proof kinds_keep_majorities(grid, kinds)
  sizes = tally(kinds, theirs)
  var counts = List<Int>(), known = Map<Kind, Int>()
  for at, row in ours {
    invariant counts == ours[..at].map(a => theirs.count(b => relates(grid, a, relation, b)))
    invariant every kind, count in known {
      count == theirs.count(b => relates(grid, kind, relation, kind_of(kinds, b)))
    }

    kind = kinds[row]
    proof tally_counts(kinds, theirs, sizes, b => relates(grid, kind, relation, b))
    counts.push(known.get_or_insert_by(kind, () => count_tallied(grid, kind, relation, sizes)))
  }

  counts
}

// The number of tallied items that `a` has that relation to.
fn count_tallied(grid: Grid, a: Row, relation: Relation, sizes: Map<Kind, Int>) -> Int {
  claim result == sizes.entry_list()
    .sum(entry => if relates(grid, a, relation, entry.key) { entry.value } else { 0 })

  var count = 0
  for kind, size in sizes {
    if holds(grid, a, relation, kind) { count += size }
  }

  count
}

// Each kind that a tier has, once.
fn kinds_in(kinds: [Kind], tier: [Row]) -> List<Kind> {
  claim every row in tier { result.has(kind_of(kinds, row)) }
  claim every kind in result {
    any row in tier { kind_of(kinds, row) == kind }
  }

  tally(kinds, tier).keys()
}

// How many items of each kind a tier has.
fn tally(kinds: [Kind], tier: [Row]) -> Map<Kind, Int> {
  claim is_tally(kinds, tier, result)

  var sizes = Map<Kind, Int>()
  for at, row in tier {
    invariant is_tally(kinds, tier[..at], sizes)

    sizes.get_or_insert(kinds[row], 0) += 1
  }

  sizes
}

// A tier with fewer items than this is quicker to go through than to tally. It affects only speed,
// and is unrelated to `min_blocks_to_join` in tie_order.stet.
const min_size_to_tally = 16

// If either tier is small, or few items are alike, it's quicker to try every pair.
fn are_worth_tallying(kinds: [Kind], ours: [Row], theirs: [Row]) -> Bool {
  min(ours.size, theirs.size) >= min_size_to_tally
    and (mostly_repeats(kinds, ours) or mostly_repeats(kinds, theirs))
}

fn mostly_repeats(kinds: [Kind], tier: [Row]) -> Bool {
  2 * tier.count(row => kinds[row] == row) <= tier.size
}

// The claims are written in terms of these definitions, which are never compiled.

// Items of one kind are alike.
pub spec fn are_kinds(grid: Grid, kinds: [Kind]) -> Bool {
  every row, kind in kinds { grid.are_alike(row, kind) }
}

pub spec fn kind_of(kinds: [Kind], row: Row) -> Kind { kinds.get(row) else row }

spec fn is_tally(kinds: [Kind], tier: [Row], sizes: Map<Kind, Int>) -> Bool {
  (every row in tier { sizes.has(kind_of(kinds, row)) })
    and every kind, size in sizes { 0 < size == tier.count(row => kind_of(kinds, row) == kind) }
}

spec fn relates(grid: Grid, a: Row, relation: Relation, b: Row) -> Bool {
  match relation {
    :beats => grid.majority_prefers(a, b)
    :loses_to => grid.majority_prefers(b, a)
  }
}
