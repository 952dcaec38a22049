// Sorts the items into kinds, so that repair can let one item stand for all that are alike with it.
// Five lists that only pass or fail leave 32 kinds at most, however many items there are.

import ./grid { Grid, Halves, Row }

// A kind goes by its first row.
pub type Kind = Row

// The kind of each row. Like items start in the same tier, so only ties are searched.
pub fn kinds_of(grid: Grid, tiers: [List<Row>]) -> List<Kind> {
  claim are_kinds(grid, result)

  var kinds = List.filled_by(grid.rows.size, row => Kind(row))
  for tier in tiers {
    if tier.size == 1 { continue }

    var found = Map<[Halves?], Kind>()
    for row in tier { kinds[row] = found.get_or_insert(grid.rows[row], row) }
  }

  kinds
}

// Whether one of our items and one of theirs pass a test that treats each item as it does its kind.
pub fn any_pair(
  kinds: [Kind],
  ours: [Row],
  theirs: [Row],
  passes: pure fn(Row, Row) -> Bool,
) -> Bool {
  if not are_worth_tallying(kinds, ours, theirs) {
    return ours.any(a => theirs.any(b => passes(a, b)))
  }

  their_kinds = tally(kinds, theirs).keys()
  tally(kinds, ours).keys().any(a => their_kinds.any(b => passes(a, b)))
}

// For each of our items, the number of theirs that it passes such a test with.
pub fn count_pairs(
  kinds: [Kind],
  ours: [Row],
  theirs: [Row],
  passes: pure fn(Row, Row) -> Bool,
) -> List<Int> {
  if not are_worth_tallying(kinds, ours, theirs) {
    return ours.map(a => theirs.count(b => passes(a, b)))
  }

  sizes = tally(kinds, theirs).entry_list()
  var counts = List<Int>(), known = Map<Kind, Int>()
  for row in ours {
    kind = kinds[row]
    counts.push(known.get_or_insert_by(kind, () => sizes.sum(other => if passes(kind, other.key) {
      other.value
    } else {
      0
    })))
  }

  counts
}

// How many items of each kind a tier has.
fn tally(kinds: [Kind], tier: [Row]) -> Map<Kind, Int> {
  var sizes = Map<Kind, Int>()
  for row in tier { sizes.get_or_insert(kinds[row], 0) += 1 }
  sizes
}

// If either tier is small, or few items are alike, it's quicker to try every pair.
fn are_worth_tallying(kinds: [Kind], ours: [Row], theirs: [Row]) -> Bool {
  min(ours.size, theirs.size) >= 16
    and (mostly_repeats(kinds, ours) or mostly_repeats(kinds, theirs))
}

fn mostly_repeats(kinds: [Kind], tier: [Row]) -> Bool {
  2 * tier.count(row => kinds[row] == row) <= tier.size
}

pub spec fn are_kinds(grid: Grid, kinds: [Kind]) -> Bool {
  every row, kind in kinds { grid.are_alike(row, kind) }
}
