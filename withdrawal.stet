// Takes entries out of a finished ranking. They're borrowed until their new places are known.

part proofs/withdrawal

import ./consensus { Contribution, Entry }
import ./fraction { Fraction }
import ./grid { Grid, Halves, Row }
import ./places { places_of }
import ./repair

pub fn close_up<T: Owned, Id: Owned + Key>(
  tiers: [List<Entry<T, Id>>],
  withdrawn: Set<Id>,
) -> List<List<read Entry<T, Id>>> {
  claim identical(result, closed_up(tiers, withdrawn))

  var closed = List<List<read Entry<T, Id>>>()
  for level, tier in tiers {
    invariant identical(closed, closed_up(tiers[..level], withdrawn))

    var left = List<read Entry<T, Id>>()
    for at, entry in tier {
      invariant identical(left, others(tier[..at], withdrawn))

      if not withdrawn.has(entry.id) { left.push(entry) }
    }

    if not left.is_empty() { closed.push(left) }
  }

  closed
}

pub fn repair_again<T: Owned, Id: Owned>(
  tiers: [List<read Entry<T, Id>>],
) -> List<List<read Entry<T, Id>>> {
  proved require every tier in tiers { tier.size > 0 }
  claim has_same_entries(tiers, result)
  claim if all_have_same_weights(tiers) { is_mended(tiers, result) }
  claim if all_have_same_weights(tiers) and ties_like_entries(tiers) { ties_like_entries(result) }

  var entries = List<read Entry<T, Id>>(), rows = List<List<Row>>()
  for level, tier in tiers {
    invariant stand_for(rows, entries, tiers[..level])
    invariant every entry in entries { is_among(entry, tiers) }

    rows.push(List.filled_by(tier.size, at => Row(entries.size + at)))
    entries.extend(tier)
  }

  grid = grid_of(entries)
  order = repair.repair(grid, rows)
  repaired = order.map(tier => tier.map(row => entries[row]))
  proof rows_keep_entries(entries, rows, tiers, order, repaired)
  proof if all_have_same_weights(tiers) {
    rows_mend_entries(grid, entries, rows, tiers, order, repaired)
    rows_part_no_like_entries(grid, entries, rows, tiers, order, repaired)
  }

  repaired
}

// A grid with a row for each entry. It has the same majorities and like items as the one that they
// came from.
fn grid_of<T: Owned, Id: Owned>(entries: [read Entry<T, Id>]) -> Grid {
  claim if entries.all(entry => have_same_weights(entries[0].contributions, entry.contributions)) {
    has_majorities_of(result, entries) and has_likeness_of(result, entries)
  }

  first = entries.first() else return Grid([], [])
  weights = first.contributions.map(from => from.weight)
  columns = List.filled_by(weights.size, list => column(entries, list))
  grid = Grid(weights, List.filled_by(entries.size, row => columns.map(cells => cells[row])))
  proof if entries.all(entry => have_same_weights(entries[0].contributions, entry.contributions)) {
    columns_give_majorities(entries, columns, grid)
    columns_give_likeness(entries, columns, grid)
  }

  grid
}

// Numbers one list's positions 1, 2, 3 and so on, with the same number for those that are equal.
// Repair only compares the cells in a column, so their order is all that it needs.
fn column<T: Owned, Id: Owned>(entries: [read Entry<T, Id>], list: Size) -> List<Halves?> {
  claim is_column(entries, list, result)

  heard = heard_in_order(entries, list)
  var cells = List<Halves?>.filled(entries.size, none), number = 1
  for at, next in heard {
    invariant cells.size == entries.size and are_in_order(entries, list, cells)
    invariant every done in heard[..at] { cells[done.row] is not none }
    invariant every cell in cells {
      not (cell is some(halves) and (at == 0 or halves > 2 * number))
    }

    invariant at == 0 or cells[heard[at - 1].row] is some(halves) and halves == 2 * number

    if at > 0 {
      last = heard[at - 1]

      // The proof can't take the sort's word for this, since comparing could run out of memory.
      if next.position.is_less_than(last.position) { panic("the positions are sorted") }
      if last.position.is_less_than(next.position) { number += 1 }
      proof next_follows_last(entries, list, last.row, next.row)
    }

    cells[next.row] = Halves(2 * number)
  }

  cells
}

// An entry that a list has a say about. The position is a copy, since sorting is slower if each
// comparison has to reach into two entries.
data Heard { row: Row, position: Fraction }

// Best first.
fn heard_in_order<T: Owned, Id: Owned>(entries: [read Entry<T, Id>], list: Size) -> List<Heard> {
  claim are_heard(entries, list, result)

  var heard = List<Heard>()
  for row, entry in entries {
    invariant are_heard(entries[..row], list, heard)

    from = entry.contributions.get(list) else continue
    if from.position is some(position) { heard.push(Heard { row, position }) }
  }

  heard.sort_with((a, b) => a.position.is_less_than(b.position))
  heard
}

pub fn with_places<T: Owned + Copy, Id: Owned + Copy>(
  tiers: [List<read Entry<T, Id>>],
) -> List<List<Entry<T, Id>>> {
  claim match_but_for_places(result, tiers)
  claim every at, tier in result {
    every entry in tier { entry.place == 1 + result[..at].sum(above => above.size) }
  }

  places = places_of(tiers)
  List.filled_by(tiers.size, at => tiers[at].map(entry => Entry { ..entry, place: places[at] }))
}

// The claims are written in terms of these definitions, which are never compiled.

pub spec fn closed_up<T: Owned, Id: Owned + Key>(
  tiers: [List<Entry<T, Id>>],
  ids: Set<Id>,
) -> [List<Entry<T, Id>>] {
  tiers.map(tier => others(tier, ids)).filter(tier => tier.size > 0)
}

spec fn others<T: Owned, Id: Owned + Key>(
  tier: [Entry<T, Id>],
  ids: Set<Id>,
) -> List<Entry<T, Id>> {
  tier.filter(entry => not ids.has(entry.id))
}

pub spec fn match_but_for_places<T: Owned, Id: Owned>(
  ours: [List<Entry<T, Id>>],
  theirs: [List<Entry<T, Id>>],
) -> Bool {
  ours.size == theirs.size and every level, tier in ours {
    tier.size == theirs[level].size and every at, entry in tier {
      identical(entry, Entry { ..theirs[level][at], place: entry.place })
    }
  }
}

// Two entries have contributions from lists of the same weights.
pub spec fn have_same_weights<T: Owned>(a: [Contribution<T>], b: [Contribution<T>]) -> Bool {
  opaque

  a.size == b.size and every list, from in a { from.weight == b[list].weight }
}

// Going by two entries' contributions, a weighted majority prefers the first.
pub spec fn outvotes<T: Owned>(a: [Contribution<T>], b: [Contribution<T>]) -> Bool {
  opaque

  support(a, b) > support(b, a)
}

pub spec fn support<T: Owned>(a: [Contribution<T>], b: [Contribution<T>]) -> Int {
  range_list(0, a.size)
    .sum(list => if a.get(list) is some(from) and puts_above(list, a, b) { from.weight } else { 0 })
}

pub spec fn puts_above<T: Owned>(list: Int, a: [Contribution<T>], b: [Contribution<T>]) -> Bool {
  a.get(list)?.position is some(of_a)
    and b.get(list)?.position is some(of_b)
    and of_a.is_below(of_b)
}

// Going by two entries' contributions, they're alike.
pub spec fn have_same_positions<T: Owned>(a: [Contribution<T>], b: [Contribution<T>]) -> Bool {
  opaque

  every list in 0..a.size { puts_level(list, a, b) }
}

// The list ties the two, or has no say about either.
pub spec fn puts_level<T: Owned>(list: Int, a: [Contribution<T>], b: [Contribution<T>]) -> Bool {
  (a.get(list)?.position is none) == (b.get(list)?.position is none)
    and not puts_above(list, a, b)
    and not puts_above(list, b, a)
}
