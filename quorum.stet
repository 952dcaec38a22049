// Sets aside the items that too few lists name, and strikes them from the lists.

part proofs/quorum

import ./lineup { Candidate, LeftOut, Problem, Ranking, are_candidates, is_copy }
import ./poll { Poll, Vote, id_of, poll_of, readers, vote_of, votes_of }

// The least number of lists that have to name an item. 0 acts as 1.
pub type MinLists = Int where it >= 0

// An item that too few lists name to be ranked.
pub data SetAside<T: Owned, Id: Owned> {
  id: Id,
  copies: List<T?>,  // For each list, in the order they were supplied, its own copy or none.
}

// The items are in order of identity.
pub fn find_set_aside<T: Owned + Copy, Id: Owned + Copy + Key + Ordered>(
  rankings: [Ranking<T>],
  identity: fn(T) -> Id,
  min_lists: MinLists,
) -> List<SetAside<T, Id>> fails Problem<Id> {
  spec poll = poll_of(rankings, identity, :refuse)

  claim if succeeds {
    poll.is_readable() and are_set_aside(rankings, identity, min_lists, result)
  }

  claim if fails problem {
    poll.has_first_problem(problem) and problem is :repeated(_, _)
  }

  candidates = lineup.find_candidates(rankings, identity)
  rare = candidates.filter(candidate => mention_count(candidate) < min_lists)
  set_aside = rare.map(candidate => SetAside<T, Id> {
    id: candidate.id,
    copies: candidate.mentions.map(mention => mention?.item),
  })

  proof rare_are_set_aside(rankings, identity, min_lists, candidates, set_aside)
  set_aside
}

fn mention_count<T: Owned, Id: Owned>(candidate: Candidate<T, Id>) -> Size {
  candidate.mentions.count(mention => mention is not none)
}

pub fn strike_out<T: Owned + Copy, Id: Owned + Copy + Key>(
  rankings: [Ranking<T>],
  identity: fn(T) -> Id,
  set_aside: [SetAside<T, Id>],
) -> List<Ranking<T>> {
  claim result.size == rankings.size
  claim every list, ranking in rankings {
    is_without(ranking, identity, id => is_one_of(id, set_aside.map(item => item.id)), result[list])
  }

  struck = Set.of(set_aside.map(item => item.id))
  rankings.map(ranking => without(ranking, identity, struck))
}

fn without<T: Owned + Copy, Id: Owned + Key>(
  ranking: Ranking<T>,
  identity: fn(T) -> Id,
  struck: Set<Id>,
) -> Ranking<T> {
  // A list that's switched off isn't read.
  if ranking.weight == 0 { return ranking }

  tiers = ranking.tiers.map(tier => tier.filter(item => not struck.has(identity(item))))
  Ranking { tiers, weight: ranking.weight }
}

// The claims are written in terms of these definitions, which are never compiled.

// These are just the items that too few lists name, in order of identity, with the lists' copies.
pub spec fn are_set_aside<T: Owned, Id: Owned + Ordered>(
  rankings: [Ranking<T>],
  identity: fn(T) -> Id,
  min_lists: Int,
  set_aside: [SetAside<T, Id>],
) -> Bool {
  (every j in 0..set_aside.size {
    every i in 0..j { set_aside[i].id < set_aside[j].id }
  })
    and (every id: Id {
      set_aside.map(item => item.id).has(id) == is_rare(rankings, identity, min_lists, some(id))
    })
    and every item in set_aside {
      item.copies.size == rankings.size and every list, ranking in rankings {
        is_copy(ranking, identity, item.id, item.copies[list])
      }
    }
}

// `kept` is the list with just some items struck out.
pub spec fn is_without<T: Owned, Id: Owned>(
  ranking: Ranking<T>,
  identity: fn(T) -> Id,
  is_struck: fn(Id?) -> Bool,
  kept: Ranking<T>,
) -> Bool {
  if ranking.weight == 0 { return identical(kept, ranking) }
  kept.weight == ranking.weight
    and kept.tiers.size == ranking.tiers.size
    and every level, tier in ranking.tiers {
      identical(kept.tiers[level], tier.filter(item => not is_struck(id_of(item, identity))))
    }
}

pub spec fn is_one_of<Id: Owned>(id: Id?, ids: [Id]) -> Bool {
  id is some(known) and ids.has(known)
}

pub spec fn is_rare<T: Owned, Id: Owned>(
  rankings: [Ranking<T>],
  identity: fn(T) -> Id,
  min_lists: Int,
  id: Id?,
) -> Bool {
  id is some(known) and 0 < readers(votes_of(rankings, identity), known) < min_lists
}

// `kept` has the lists without the items that too few of them name.
pub spec fn are_struck_out<T: Owned, Id: Owned>(
  rankings: [Ranking<T>],
  identity: fn(T) -> Id,
  min_lists: Int,
  kept: [Ranking<T>],
) -> Bool {
  opaque

  kept.size == rankings.size and every list, ranking in rankings {
    is_without(ranking, identity, id => is_rare(rankings, identity, min_lists, id), kept[list])
  }
}

// Theirs are the same items, and their copy at each index is ours at `order[index]`.
pub spec fn copies_are_reordered<T: Owned, Id: Owned>(
  ours: [SetAside<T, Id>],
  order: [Int],
  theirs: [SetAside<T, Id>],
) -> Bool {
  theirs.size == ours.size and every at, item in ours {
    identical(item.id, theirs[at].id)
      and item.copies.size == order.size
      and theirs[at].copies.size == order.size
      and every list, from in order {
        0 <= from < order.size and identical(item.copies[from], theirs[at].copies[list])
      }
  }
}
