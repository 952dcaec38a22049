// Proves the steps in withdrawal.stet: what closing up and repairing again do to tiers of entries.
// It goes only by the entries' own contributions, and knows nothing of the caller's lists.
// proofs/without.stet gets from these facts to the rules, which are about those lists.

part of withdrawal

import ../consensus { times_ranked }
import ../repair { none_empty, reads_settled, times_in }
import ../repair_steps {
  is_repair_of, repair_parts_no_like_rows, settled_is_left_alone, ties_like_rows,
}

pub spec fn is_among<T: Owned, Id: Owned>(
  entry: Entry<T, Id>,
  tiers: [List<Entry<T, Id>>],
) -> Bool {
  any tier in tiers { tier.has(entry) }
}

pub spec fn are_among<T: Owned, Id: Owned>(
  few: [List<Entry<T, Id>>],
  all: [List<Entry<T, Id>>],
) -> Bool {
  every tier in few {
    every entry in tier { is_among(entry, all) }
  }
}

pub spec fn has_same_entries<T: Owned, Id: Owned>(
  before: [List<Entry<T, Id>>],
  after: [List<Entry<T, Id>>],
) -> Bool {
  opaque

  are_among(after, before)
    and (every tier in after { tier.size > 0 })
    and every id: Id { times_ranked(after, id) == times_ranked(before, id) }
}

pub spec fn all_have_same_weights<T: Owned, Id: Owned>(tiers: [List<Entry<T, Id>>]) -> Bool {
  opaque

  every ours in tiers {
    every a in ours {
      every theirs in tiers {
        every b in theirs { have_same_weights(a.contributions, b.contributions) }
      }
    }
  }
}

// This, `only_majorities_moved` and `is_settled` say of entries what their namesakes in repair.stet
// say of rows.
pub spec fn is_at_or_above<T: Owned, Id: Owned>(
  tiers: [List<Entry<T, Id>>],
  a: Entry<T, Id>,
  b: Entry<T, Id>,
) -> Bool {
  opaque

  any j in 0..tiers.size {
    any i in 0..=j { tiers[i].has(a) and tiers[j].has(b) }
  }
}

pub spec fn keeps_order<T: Owned, Id: Owned>(
  before: [List<Entry<T, Id>>],
  after: [List<Entry<T, Id>>],
) -> Bool {
  opaque

  every j in 0..after.size {
    every i in 0..=j {
      every a in after[i] {
        every b in after[j] { is_at_or_above(before, a, b) }
      }
    }
  }
}

pub spec fn only_majorities_moved<T: Owned, Id: Owned>(
  before: [List<Entry<T, Id>>],
  after: [List<Entry<T, Id>>],
) -> Bool {
  opaque

  every j in 0..after.size {
    every i in 0..=j {
      every a in after[i] {
        every b in after[j] {
          is_at_or_above(before, a, b) or outvotes(a.contributions, b.contributions)
        }
      }
    }
  }
}

pub spec fn is_settled<T: Owned, Id: Owned>(tiers: [List<Entry<T, Id>>]) -> Bool {
  opaque

  (every at in 1..tiers.size {
    every b in tiers[at] {
      every a in tiers[at - 1] { not outvotes(b.contributions, a.contributions) }
    }
  })
    and every tier in tiers {
      every at in 1..tier.size {
        not outvotes(tier[at].contributions, tier[at - 1].contributions)
      }
    }
}

pub spec fn ties_like_entries<T: Owned, Id: Owned>(tiers: [List<Entry<T, Id>>]) -> Bool {
  opaque

  every i, ours in tiers {
    every j, theirs in tiers {
      every a in ours {
        every b in theirs {
          i == j or not have_same_positions(a.contributions, b.contributions)
        }
      }
    }
  }
}

pub spec fn is_mended<T: Owned, Id: Owned>(
  before: [List<Entry<T, Id>>],
  after: [List<Entry<T, Id>>],
) -> Bool {
  is_settled(after)
    and only_majorities_moved(before, after)
    and (not is_settled(before) or identical(after, before))
}

pub proof fn closing_keeps_the_rest<T: Owned, Id: Owned + Key>(
  tiers: [List<Entry<T, Id>>],
  ids: Set<Id>,
) {
  decreases tiers.size

  spec closed = closed_up(tiers, ids)

  claim every id: Id {
    times_ranked(closed, id) == if ids.has(id) { 0 } else { times_ranked(tiers, id) }
  }

  claim are_among(closed, tiers)
  claim keeps_order(tiers, closed)

  if tiers.last() is some(last) {
    spec rest = tiers[..tiers.size - 1]
    spec left = others(last, ids)
    closing_keeps_the_rest(rest, ids)
    prove identical(
      closed,
      if left.size > 0 { closed_up(rest, ids) + [left] } else { closed_up(rest, ids) },
    )
  }
}

pub proof fn closing_parts_no_like_entries<T: Owned, Id: Owned + Key>(
  tiers: [List<Entry<T, Id>>],
  ids: Set<Id>,
) {
  require ties_like_entries(tiers)
  decreases tiers.size

  claim ties_like_entries(closed_up(tiers, ids))

  if tiers.last() is some(last) {
    spec rest = tiers[..tiers.size - 1]
    spec left = others(last, ids)
    spec above = closed_up(rest, ids)
    closing_parts_no_like_entries(rest, ids)
    closing_keeps_the_rest(rest, ids)
    prove every tier in above {
      every a in tier {
        every b in left {
          not have_same_positions(a.contributions, b.contributions)
            and not have_same_positions(b.contributions, a.contributions)
        }
      }
    }
  }
}

spec fn stand_for<T: Owned, Id: Owned>(
  rows: [List<Row>],
  entries: [Entry<T, Id>],
  tiers: [List<Entry<T, Id>>],
) -> Bool {
  rows.size == tiers.size and every level, tier in tiers {
    rows[level].size == tier.size and every at, entry in tier {
      rows[level][at] < entries.size and identical(entry, entries[rows[level][at]])
    }
  }
}

spec fn has_majorities_of<T: Owned, Id: Owned>(grid: Grid, entries: [Entry<T, Id>]) -> Bool {
  every a in 0..entries.size {
    every b in 0..entries.size {
      grid.majority_prefers(a, b) == outvotes(entries[a].contributions, entries[b].contributions)
    }
  }
}

spec fn has_likeness_of<T: Owned, Id: Owned>(grid: Grid, entries: [Entry<T, Id>]) -> Bool {
  every a in 0..entries.size {
    every b in 0..entries.size {
      grid.are_alike(a, b)
        == have_same_positions(entries[a].contributions, entries[b].contributions)
    }
  }
}

spec fn has_id<T: Owned, Id: Owned>(entries: [Entry<T, Id>], row: Row, id: Id) -> Bool {
  row < entries.size and identical(entries[row].id, id)
}

proof fn rows_are_flat<T: Owned, Id: Owned>(
  rows: [List<Row>],
  entries: [Entry<T, Id>],
  tiers: [List<Entry<T, Id>>],
  id: Id,
) {
  require stand_for(rows, entries, tiers)
  decreases rows.size

  spec flat = rows.flat_map(tier => tier)

  claim every row: Row { flat.count_of(row) == times_in(rows, row) }
  claim flat.sum(row => Int(has_id(entries, row, id))) == times_ranked(tiers, id)

  if rows.size > 0 {
    spec last = rows.size - 1
    rows_are_flat(rows[..last], entries, tiers[..last], id)
  }
}

proof fn rows_keep_entries<T: Owned, Id: Owned>(
  entries: [Entry<T, Id>],
  rows: [List<Row>],
  before: [List<Entry<T, Id>>],
  order: [List<Row>],
  after: [List<Entry<T, Id>>],
) {
  require stand_for(rows, entries, before), stand_for(order, entries, after), none_empty(order)
  require every entry in entries { is_among(entry, before) }
  require every row: Row { times_in(order, row) == times_in(rows, row) }

  claim has_same_entries(before, after)

  prove every id: Id { times_ranked(after, id) == times_ranked(before, id) } by {
    rows_are_flat(rows, entries, before, id)
    rows_are_flat(order, entries, after, id)
    prove is_permutation(order.flat_map(tier => tier), rows.flat_map(tier => tier))
  }
}

proof fn rows_mend_entries<T: Owned, Id: Owned>(
  grid: Grid,
  entries: [Entry<T, Id>],
  rows: [List<Row>],
  before: [List<Entry<T, Id>>],
  order: [List<Row>],
  after: [List<Entry<T, Id>>],
) {
  require stand_for(rows, entries, before), stand_for(order, entries, after)
  require has_majorities_of(grid, entries), is_repair_of(grid, rows, order)
  require repair.is_settled(grid, order), every tier in order { reads_settled(grid, tier) }
  require repair.only_majorities_moved(grid, rows, order)

  claim is_mended(before, after)

  rows_settle_as_entries_do(grid, rows, entries, before)
  rows_settle_as_entries_do(grid, order, entries, after)
  if is_settled(before) {
    settled_is_left_alone(grid, rows, order)
    prove every level, tier in after { identical(tier, before[level]) }
  }

  prove every a in 0..entries.size {
    every b in 0..entries.size {
      if a <= 1 << 56 and b <= 1 << 56 and repair.is_at_or_above(rows, a, b) {
        is_at_or_above(before, entries[a], entries[b])
      }
    }
  }
}

proof fn rows_settle_as_entries_do<T: Owned, Id: Owned>(
  grid: Grid,
  rows: [List<Row>],
  entries: [Entry<T, Id>],
  tiers: [List<Entry<T, Id>>],
) {
  require stand_for(rows, entries, tiers), has_majorities_of(grid, entries)

  claim is_settled(tiers)
    == (repair.is_settled(grid, rows) and every tier in rows { reads_settled(grid, tier) })
}

proof fn rows_part_no_like_entries<T: Owned, Id: Owned>(
  grid: Grid,
  entries: [Entry<T, Id>],
  rows: [List<Row>],
  before: [List<Entry<T, Id>>],
  order: [List<Row>],
  after: [List<Entry<T, Id>>],
) {
  require stand_for(rows, entries, before), stand_for(order, entries, after)
  require has_likeness_of(grid, entries), is_repair_of(grid, rows, order)

  claim if ties_like_entries(before) { ties_like_entries(after) }

  if ties_like_entries(before) { repair_parts_no_like_rows(grid, rows, order) }
}

spec fn is_column<T: Owned, Id: Owned>(
  entries: [Entry<T, Id>],
  list: Int,
  cells: [Halves?],
) -> Bool {
  cells.size == entries.size and every a in 0..entries.size {
    (cells[a] is none) == (entries[a].contributions.get(list)?.position is none)
      and every b in 0..entries.size {
        (cells[a] is some(of_a) and cells[b] is some(of_b) and of_a < of_b)
          == puts_above(list, entries[a].contributions, entries[b].contributions)
      }
  }
}

// These are the rows that the list has a say about, and its positions for them.
spec fn are_heard<T: Owned, Id: Owned>(entries: [Entry<T, Id>], list: Int, heard: [Heard]) -> Bool {
  (every one in heard {
    one.row < entries.size
      and identical(entries[one.row].contributions.get(list)?.position, some(one.position))
  })
    and every row, entry in entries {
      entry.contributions.get(list)?.position is none or any one in heard { one.row == row }
    }
}

// The cells that are filled so far have positions, and compare as those do.
spec fn are_in_order<T: Owned, Id: Owned>(
  entries: [Entry<T, Id>],
  list: Int,
  cells: [Halves?],
) -> Bool {
  cells.size == entries.size and every a in 0..entries.size {
    if cells[a] is some(of_a) {
      entries[a].contributions.get(list)?.position is not none and every b in 0..entries.size {
        if cells[b] is some(of_b) {
          (of_a < of_b) == puts_above(list, entries[a].contributions, entries[b].contributions)
        }
      }
    }
  }
}

// To compare the next position with the worst so far is to compare it with them all.
proof fn next_follows_last<T: Owned, Id: Owned>(
  entries: [Entry<T, Id>],
  list: Int,
  last: Row,
  next: Row,
) {
  require last < entries.size, next < entries.size

  spec of_last = entries[last].contributions
  spec of_next = entries[next].contributions

  require of_last.get(list)?.position is not none, of_next.get(list)?.position is not none
  require not puts_above(list, of_next, of_last)

  claim every entry in entries {
    if entry.contributions.get(list)?.position is not none
        and not puts_above(list, of_last, entry.contributions) {
      not puts_above(list, of_next, entry.contributions)
        and puts_above(list, entry.contributions, of_next)
          == (puts_above(list, entry.contributions, of_last) or puts_above(list, of_last, of_next))
    }
  }
}

proof fn columns_give_majorities<T: Owned, Id: Owned>(
  entries: [Entry<T, Id>],
  columns: [List<Halves?>],
  grid: Grid,
) {
  require entries.size > 0,
    every entry in entries {
      have_same_weights(entries[0].contributions, entry.contributions)
    }

  require grid.weights.size == entries[0].contributions.size, columns.size == grid.weights.size
  require every list, from in entries[0].contributions { grid.weights[list] == from.weight }
  require every list, cells in columns {
    is_column(entries, list, cells) and every row, cell in cells { grid.cell(row, list) == cell }
  }

  claim has_majorities_of(grid, entries)

  prove every a in 0..entries.size {
    every b in 0..entries.size {
      grid.support(grid.weights.size, a, b)
        == support(entries[a].contributions, entries[b].contributions)
    }
  } by {
    support_is_shown(grid, a, b, entries[a].contributions, entries[b].contributions)
  }
}

proof fn columns_give_likeness<T: Owned, Id: Owned>(
  entries: [Entry<T, Id>],
  columns: [List<Halves?>],
  grid: Grid,
) {
  require columns.size == grid.weights.size,
    every entry in entries { entry.contributions.size == columns.size }
  require every list, cells in columns {
    is_column(entries, list, cells) and every row, cell in cells { grid.cell(row, list) == cell }
  }

  claim has_likeness_of(grid, entries)
}

pub proof fn support_is_shown<T: Owned>(
  grid: Grid,
  a: Int,
  b: Int,
  of_a: [Contribution<T>],
  of_b: [Contribution<T>],
) {
  require of_a.size == grid.weights.size
  require every list, from in of_a {
    from.weight == grid.weight(list) and puts_above(list, of_a, of_b) == grid.puts_above(list, a, b)
  }

  claim support(of_a, of_b) == grid.support(grid.weights.size, a, b)
}
