// Takes entries out of a finished ranking. They're borrowed until their new places are known.

import ./consensus { Entry }

pub fn close_up<T: Owned, Id: Owned + Key>(
  tiers: [List<Entry<T, Id>>],
  withdrawn: Set<Id>,
) -> List<List<read Entry<T, Id>>> {
  var closed = List<List<read Entry<T, Id>>>()
  for tier in tiers {
    var left = List<read Entry<T, Id>>()
    for entry in tier {
      if not withdrawn.has(entry.id) { left.push(entry) }
    }

    if not left.is_empty() { closed.push(left) }
  }

  closed
}

pub fn with_places<T: Owned + Copy, Id: Owned + Copy>(
  tiers: [List<read Entry<T, Id>>],
) -> List<List<Entry<T, Id>>> {
  var placed = List<List<Entry<T, Id>>>(), place: Size = 1
  for tier in tiers {
    placed.push(tier.map(entry => Entry { ..entry, place }))
    place += tier.size
  }

  placed
}
