// Takes entries out of a finished ranking. They're borrowed until their new places are known.

import ./consensus { Entry }
import ./grid { Grid, Halves, Row, shared_position }
import ./repair
import ./scoring { Score }

pub fn close_up<T: Owned, Id: Owned + Key>(
  tiers: [List<Entry<T, Id>>],
  withdrawn: Set<Id>,
) -> List<List<read Entry<T, Id>>> {
  var closed = List<List<read Entry<T, Id>>>()
  for tier in tiers {
    var left = List<read Entry<T, Id>>()
    for entry in tier {
      if not withdrawn.has(entry.id) { left.push(entry) }
    }

    if not left.is_empty() { closed.push(left) }
  }

  closed
}

pub fn repair_again<T: Owned, Id: Owned>(
  tiers: [List<read Entry<T, Id>>],
) -> List<List<read Entry<T, Id>>> {
  var entries = List<read Entry<T, Id>>(), rows = List<List<Row>>()
  for tier in tiers {
    rows.push(List.filled_by(tier.size, at => Row(entries.size + at)))
    entries.extend(tier)
  }

  repair.repair(grid_of(entries), rows).map(tier => tier.map(row => entries[row]))
}

// A grid with a row for each entry, and the same majorities as the one that they came from.
fn grid_of<T: Owned, Id: Owned>(entries: [read Entry<T, Id>]) -> Grid {
  first = entries.first() else return Grid([], [])
  weights = first.contributions.map(from => from.weight)
  columns = List.filled_by(weights.size, list => column(entries, list))
  Grid(weights, List.filled_by(entries.size, row => columns.map(cells => cells[row])))
}

// Numbers the entries in the order of one list's positions, which is all that a majority needs.
fn column<T: Owned, Id: Owned>(entries: [read Entry<T, Id>], list: Size) -> List<Halves?> {
  var heard = List<Row>(), positions = List<Score>()
  for row, entry in entries {
    position = entry.contributions.get(list)?.position else continue
    heard.push(row)
    positions.push(Score { total: position, shares: [] })
  }

  // Positions sort as medians do, lowest first.
  var cells = List<Halves?>.filled(entries.size, none)
  for level, tier in scoring.tiers_by_score(positions, :median) {
    for at in tier { cells[heard[at]] = shared_position(level, 1) }
  }

  cells
}

pub fn with_places<T: Owned + Copy, Id: Owned + Copy>(
  tiers: [List<read Entry<T, Id>>],
) -> List<List<Entry<T, Id>>> {
  var placed = List<List<Entry<T, Id>>>(), place: Size = 1
  for tier in tiers {
    placed.push(tier.map(entry => Entry { ..entry, place }))
    place += tier.size
  }

  placed
}
