// Sets aside the items that too few lists name, and strikes them from the lists.

import ./lineup { Problem, Ranking }

// The least number of lists that have to name an item. 0 acts as 1.
pub type MinLists = Int where it >= 0

// An item that too few lists name to be ranked.
pub data SetAside<T: Owned, Id: Owned> {
  id: Id,
  copies: List<T?>,  // For each list, in the order they were supplied, its own copy or none.
}

// The items are in order of identity.
pub fn find_set_aside<T: Owned + Copy, Id: Owned + Copy + Key + Ordered>(
  rankings: [Ranking<T>],
  identity: fn(T) -> Id,
  min_lists: MinLists,
) -> List<SetAside<T, Id>> fails Problem<Id> {
  var set_aside = List<SetAside<T, Id>>()
  for candidate in lineup.find_candidates(rankings, identity) {
    if candidate.mentions.count(mention => mention is not none) < min_lists {
      copies = candidate.mentions.map(mention => mention?.item)
      set_aside.push(SetAside { id: candidate.id, copies })
    }
  }

  set_aside
}

pub fn strike_out<T: Owned + Copy, Id: Owned + Copy + Key>(
  rankings: [Ranking<T>],
  identity: fn(T) -> Id,
  set_aside: [SetAside<T, Id>],
) -> List<Ranking<T>> {
  struck = Set.of(set_aside.map(item => item.id))
  rankings.map(ranking => without(ranking, identity, struck))
}

fn without<T: Owned + Copy, Id: Owned + Key>(
  ranking: Ranking<T>,
  identity: fn(T) -> Id,
  struck: Set<Id>,
) -> Ranking<T> {
  // A list that's switched off isn't read.
  if ranking.weight == 0 { return ranking }

  tiers = ranking.tiers.map(tier => tier.filter(item => not struck.has(identity(item))))
  Ranking { tiers, weight: ranking.weight }
}
