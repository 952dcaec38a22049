part of lineup

spec fn mention_in<T: Owned, Id: Owned + Key>(
  found: Map<Id, List<Mention<T>?>>,
  id: Id,
  list: Int,
) -> Mention<T>? {
  mentions = try found.get(id)
  if 0 <= list < mentions.size { mentions[list] } else { none }
}

// Each item has a slot for each list, and at least one mention.
spec fn is_tidy<T: Owned, Id: Owned + Key>(
  found: Map<Id, List<Mention<T>?>>,
  list_count: Int,
) -> Bool {
  every id: Id {
    if found.get(id) is some(mentions) {
      mentions.size == list_count and any list in 0..list_count { mentions[list] is not none }
    }
  }
}

spec fn keeps_others<T: Owned, Id: Owned + Key>(
  before: Map<Id, List<Mention<T>?>>,
  after: Map<Id, List<Mention<T>?>>,
  list: Int,
) -> Bool {
  every id: Id {
    every other: Size {
      other == list or identical(mention_in(after, id, other), mention_in(before, id, other))
    }
  }
}

spec fn has_room_for<T: Owned, Id: Owned + Key>(
  found: Map<Id, List<Mention<T>?>>,
  list: Int,
  list_count: Int,
) -> Bool {
  0 <= list < list_count
    and is_tidy(found, list_count)
    and every id: Id { mention_in(found, id, list) is none }
}

// Only this list's mentions have changed, and they're all from its ranking.
spec fn only_adds_from<T: Owned, Id: Owned + Key>(
  before: Map<Id, List<Mention<T>?>>,
  after: Map<Id, List<Mention<T>?>>,
  ranking: Ranking<T>,
  identity: fn(T) -> Id,
  list: Int,
  list_count: Int,
) -> Bool {
  is_tidy(after, list_count) and keeps_others(before, after, list) and every id: Id {
    if mention_in(after, id, list) is some(mention) { is_from(ranking, identity, id, mention) }
  }
}

proof fn next_item<Id: Owned>(vote: Vote<Id>, level: Int, at: Int, id: Id) {
  require vote.weight > 0, 0 <= level < vote.tiers.size, 0 <= at < vote.tiers[level].ids.size
  require identical(vote.tiers[level].ids[at], some(id))

  claim vote.times(id)
    > times_among(vote.tiers[..level], id) + vote.tiers[level].ids[..at].count_of(some(id))
  claim if times_among(vote.tiers[..level], id) == 0 { vote.level(id) == level }
}

proof fn candidates_are_items<T: Owned, Id: Owned + Ordered>(
  rankings: [Ranking<T>],
  identity: fn(T) -> Id,
  left_out: LeftOut,
  candidates: [Candidate<T, Id>],
) {
  require are_candidates(rankings, identity, candidates)

  spec poll = poll_of(rankings, identity, left_out)

  claim poll.has_items(ids_of(candidates))
  claim every vote in poll.votes { vote.is_known() and not vote.repeats() }
}

// This is the position for each of the items that the list leaves out.
spec fn is_fallback<Id: Owned>(
  vote: Vote<Id>,
  ids: [Id],
  left_out: LeftOut,
  fallback: Halves?,
) -> Bool {
  every id in ids {
    if vote.times(id) == 0 { fallback == vote.halves(id, ids.size, left_out) }
  }
}

proof fn fallback_fits<T: Owned, Id: Owned + Ordered>(
  ranking: Ranking<T>,
  identity: fn(T) -> Id,
  poll: Poll<Id>,
  ids: [Id],
  list: Int,
) {
  spec vote = vote_of(ranking, identity)

  require poll.has_items(ids),
    0 <= list < poll.votes.size,
    identical(poll.votes[list], vote),
    not vote.repeats(),
    vote.is_known()

  claim size_of(vote.tiers) == ranking.tiers.sum(tier => tier.size)
  claim if vote.weight > 0 {
    every id in ids { size_of(vote.tiers) < ids.size + vote.times(id) }
  }

  if vote.weight > 0 { leaves_room(poll, ids, list) }
}

proof fn mentions_are_times<T: Owned, Id: Owned + Ordered>(
  rankings: [Ranking<T>],
  identity: fn(T) -> Id,
  candidates: [Candidate<T, Id>],
  list: Int,
) {
  require are_candidates(rankings, identity, candidates), 0 <= list < rankings.size

  spec poll = poll_of(rankings, identity, :refuse)

  claim every candidate in candidates {
    poll.ranks(candidate.id)
      and (candidate.mentions[list] is none) == (poll.votes[list].times(candidate.id) == 0)
  }

  claim if every candidate in candidates { candidate.mentions[list] is not none } {
    poll.is_complete(poll.votes[list])
  }
}

proof fn grid_is_of_poll<T: Owned, Id: Owned + Ordered>(
  rankings: [Ranking<T>],
  identity: fn(T) -> Id,
  left_out: LeftOut,
  candidates: [Candidate<T, Id>],
  fallbacks: [Halves?],
  grid: Grid,
) {
  spec poll = poll_of(rankings, identity, left_out)
  spec ids = ids_of(candidates)

  require are_candidates(rankings, identity, candidates), fallbacks.size == rankings.size
  require every list, vote in poll.votes { is_fallback(vote, ids, left_out, fallbacks[list]) }
  require grid.rows.size == candidates.size
  require every row, candidate in candidates {
    every list in 0..rankings.size {
      grid.cell(row, list) == (candidate.mentions[list]?.halves else fallbacks[list])
    }
  }

  claim every row, id in ids {
    every list, vote in poll.votes { grid.cell(row, list) == vote.halves(id, ids.size, left_out) }
  }

  claim every list, ranking in rankings {
    size_of(poll.votes[list].tiers) == ranking.tiers.sum(tier => tier.size)
  }
}

// A list that names an item once has only one copy of it.
pub proof fn copy_is_fixed<T: Owned, Id: Owned>(
  ranking: Ranking<T>,
  identity: fn(T) -> Id,
  id: Id,
  a: T?,
  b: T?,
) {
  require is_copy(ranking, identity, id, a), is_copy(ranking, identity, id, b)

  claim identical(a, b)

  spec vote = vote_of(ranking, identity)
  if a is some(x) and b is some(y) {
    prove every i, upper in ranking.tiers {
      every j, lower in ranking.tiers {
        every k, first in upper {
          every l, second in lower {
            if identical(first, x) and identical(second, y) { i == j and k == l }
          }
        }
      }
    } by {
      next_item(vote, i, k, id)
      next_item(vote, j, l, id)
      prove vote.tiers[i].ids.has(some(id)) and vote.tiers[j].ids.has(some(id))
      prove i == j
    }
  }
}
