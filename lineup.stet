// Reads the caller's rankings, and matches up their items by identity.

part proofs/lineup

import ./grid { Grid, Halves, Weight, past_the_end, shared_halves }
import ./poll { Poll, Tier, Vote, id_of, leaves_room, poll_of, size_of, times_among, vote_of }

// One list, best first. The items in a tier are tied. A weight of 3 counts as three copies of the
// list, and a weight of 0 switches it off.
pub data Ranking<T: Owned> { tiers: List<List<T>>, weight: Weight = 1 }

// A list with no ties, best first.
pub fn Ranking.of<T: Owned + Copy>(items: [T], weight: Weight = 1) -> Ranking<T> {
  claim result.weight == weight and result.tiers.size == items.size
  claim every at, tier in result.tiers { tier.size == 1 and identical(tier[0], items[at]) }

  Ranking { tiers: items.map(item => List.filled(1, item)), weight }
}

// What it means for a list to leave out an item that another list names.
pub type LeftOut =
  | tied_last  // The items that it leaves out share all the positions that remain.
  | no_credit  // They earn nothing from it, and count as one position past the last item.
  | abstain    // It has no opinion, so they're judged by the other lists alone.
  | refuse     // It's a mistake.
  | stretch    // It has no opinion, and the items that it names are spread over the whole field.

// `list` is an index into the rankings.
pub type Problem<Id: Owned> = repeated(list: Size, id: Id) | left_out(list: Size, id: Id)

Problem<Id: Owned + Shown> is Shown {
  fn text(self) -> Text {
    match self {
      :repeated(list, id) => "the list at index {list} has {id} more than once"
      :left_out(list, id) => "the list at index {list} leaves out {id}"
    }
  }
}

// An item as one list has it.
pub data Mention<T: Owned> { item: T, halves: Halves }

// An item, with its mention in each list.
pub data Candidate<T: Owned, Id: Owned> { id: Id, mentions: List<Mention<T>?> }

// The candidates match the grid's rows. They're in order of identity, so nothing that's worked out
// from the grid depends on which list named an item first.
pub data Lineup<T: Owned, Id: Owned> { candidates: List<Candidate<T, Id>>, grid: Grid }

pub fn line_up<T: Owned + Copy, Id: Owned + Copy + Key + Ordered>(
  rankings: [Ranking<T>],
  identity: fn(T) -> Id,
  left_out: LeftOut,
) -> Lineup<T, Id> {
  spec poll = poll_of(rankings, identity, left_out)

  claim if succeeds { result.is_of(rankings, identity, left_out) }
  claim if fails problem { poll.has_first_problem(problem) }

  candidates = find_candidates(rankings, identity)
  spec ids = ids_of(candidates)
  proof candidates_are_items(rankings, identity, left_out, candidates)
  var fallbacks = List<Halves?>()
  for list, ranking in rankings {
    invariant fallbacks.size == list
    invariant every at in 0..list { is_fallback(poll.votes[at], ids, left_out, fallbacks[at]) }

    // No earlier list was refused, so a failure names the first.
    invariant if left_out == :refuse {
      every at in 0..list { poll.is_complete(poll.votes[at]) }
    }

    if left_out == :refuse and ranking.weight > 0 {
      // This shortens the prover's search, which is long here.
      proof mentions_are_times(rankings, identity, candidates, list)
      if candidates.first_where(candidate => candidate.mentions[list] is none) is some(absent) {
        fail Problem<Id>.left_out(list, absent.id)
      }
    }

    proof fallback_fits(ranking, identity, poll, ids, list)
    fallbacks.push(left_out_halves(ranking, candidates.size, left_out))
  }

  rows = candidates.map(
    candidate => List.filled_by(
      rankings.size,
      list => candidate.mentions[list]?.halves else fallbacks[list],
    )
  )
  var grid = Grid(rankings.map(ranking => ranking.weight), rows)
  if left_out == :stretch {
    grid = grid.stretched(rankings.map(ranking => named_count(ranking)))
  }

  proof grid_is_of_poll(rankings, identity, left_out, candidates, fallbacks, grid)
  Lineup { candidates, grid }
}

pub fn find_candidates<T: Owned + Copy, Id: Owned + Copy + Key + Ordered>(
  rankings: [Ranking<T>],
  identity: fn(T) -> Id,
) -> List<Candidate<T, Id>> {
  claim if succeeds { are_candidates(rankings, identity, result) }
  claim if fails problem {
    poll_of(rankings, identity, :refuse).has_first_problem(problem) and problem is :repeated(_, _)
  }

  var found = Map<Id, List<Mention<T>?>>()
  for list, ranking in rankings {
    // The lists before this one have been read, and the rest have no mentions yet.
    invariant is_tidy(found, rankings.size)

    // The identity function returned for each of their items.
    invariant every at in 0..list { vote_of(rankings[at], identity).is_known() }
    invariant every id: Id {
      every at in 0..list {
        is_mention(rankings[at], identity, id, mention_in(found, id, at))
      }
    }

    invariant every id: Id {
      every at in list..rankings.size { mention_in(found, id, at) is none }
    }

    if ranking.weight > 0 {
      add_mentions(edit found, ranking, identity, list, rankings.size)
    }
  }

  in_order_of_identity(found)
}

fn in_order_of_identity<T: Owned, Id: Owned + Copy + Key + Ordered>(
  take found: Map<Id, List<Mention<T>?>>,
) -> List<Candidate<T, Id>> {
  claim every j in 0..result.size {
    every i in 0..j { result[i].id < result[j].id }
  }

  claim every candidate in result {
    identical((old found).get(candidate.id), some(candidate.mentions))
  }

  claim every id: Id {
    if (old found).has(id) {
      any candidate in result { identical(candidate.id, id) }
    }
  }

  spec all = found
  var candidates = List<Candidate<T, Id>>()
  for id, mentions in take found {
    invariant every at, candidate in candidates {
      at < all.size
        and identical(candidate.id, all.entry_list()[at].key)
        and identical(candidate.mentions, all.entry_list()[at].value)
    }

    candidates.push(Candidate { id, mentions })
  }

  candidates.sort_with((a, b) => a.id < b.id)
  candidates
}

fn add_mentions<T: Owned + Copy, Id: Owned + Copy + Key>(
  edit found: Map<Id, List<Mention<T>?>>,
  ranking: Ranking<T>,
  identity: fn(T) -> Id,
  list: Size,
  list_count: Size,
) fails Problem<Id> {
  spec vote = vote_of(ranking, identity)

  // This isn't a `proved require`, since each importer would then have to prove it again.
  spec is_ready = ranking.weight > 0 and has_room_for(old found, list, list_count)

  claim if is_ready and succeeds {
    vote.is_known() and is_tidy(found, list_count) and keeps_others(old found, found, list)
  }

  claim if is_ready and succeeds {
    every id: Id {
      is_mention(ranking, identity, id, mention_in(found, id, list))
    }
  }

  claim if is_ready {
    if fails problem {
      problem is :repeated(at, id) and at == list and vote.times(id) > 1
    }
  }

  spec start = found
  var above = 0
  for level, tier in ranking.tiers {
    invariant above == size_of(vote.tiers[..level])

    // The identity function has returned for each item so far.
    invariant every done in vote.tiers[..level] {
      every id in done.ids { id is not none }
    }

    invariant if is_ready {
      only_adds_from(start, found, ranking, identity, list, list_count)
    }

    invariant if is_ready {
      every id: Id {
        times_among(vote.tiers[..level], id) == Int(mention_in(found, id, list) is not none)
      }
    }

    for at, item in tier {
      invariant every id in vote.tiers[level].ids[..at] { id is not none }
      invariant if is_ready {
        only_adds_from(start, found, ranking, identity, list, list_count)
      }

      invariant if is_ready {
        every id: Id {
          times_among(vote.tiers[..level], id) + vote.tiers[level].ids[..at].count_of(some(id))
            == Int(mention_in(found, id, list) is not none)
        }
      }

      id = identity(item)
      proof if is_ready { next_item(vote, level, at, id) }
      edit mentions = found.get_or_insert_by(id, () => List.filled(list_count, none))

      // The list could mean either position, and the choice would move other items too.
      if mentions[list] is not none { fail Problem<Id>.repeated(list, id) }
      mentions[list] = Mention { item, halves: shared_halves(above, tier.size) }
    }

    above += tier.size
  }
}

// A list that's switched off names nothing.
fn named_count<T: Owned>(ranking: Ranking<T>) -> Size {
  if ranking.weight == 0 { 0 } else { ranking.tiers.sum(tier => tier.size) }
}

// The position that a list gives to the items that it doesn't name, if it gives them one.
fn left_out_halves<T: Owned>(ranking: Ranking<T>, item_count: Size, left_out: LeftOut) -> Halves? {
  named = named_count(ranking)
  if ranking.weight == 0 or named == item_count { return none }
  match left_out {
    :tied_last => shared_halves(named, item_count - named)
    :no_credit => past_the_end(item_count)
    :abstain | :refuse | :stretch => none
  }
}

// The claims are written in terms of these definitions, which are never compiled.

// No list is at fault, and the lineup has the lists' items, weights and positions.
pub spec fn Lineup.is_of<T: Owned, Id: Owned + Ordered>(
  self,
  rankings: [Ranking<T>],
  identity: fn(T) -> Id,
  left_out: LeftOut,
) -> Bool {
  poll = poll_of(rankings, identity, left_out)
  poll.is_acceptable()
    and are_candidates(rankings, identity, @candidates)
    and poll.has_items(ids_of(@candidates))
    and poll.has_grid(ids_of(@candidates), @grid)
}

pub spec fn ids_of<T: Owned, Id: Owned>(candidates: [Candidate<T, Id>]) -> [Id] {
  candidates.map(candidate => candidate.id)
}

// There's one candidate for each item that a list names, in order of identity.
pub spec fn are_candidates<T: Owned, Id: Owned + Ordered>(
  rankings: [Ranking<T>],
  identity: fn(T) -> Id,
  candidates: [Candidate<T, Id>],
) -> Bool {
  (every j in 0..candidates.size {
    every i in 0..j { candidates[i].id < candidates[j].id }
  })
    and (every candidate in candidates {
      is_candidate(rankings, identity, candidate.id, candidate.mentions)
    })
    and (every ranking in rankings { vote_of(ranking, identity).is_known() })
    and every id: Id {
      every ranking in rankings {
        if vote_of(ranking, identity).times(id) > 0 {
          any candidate in candidates { identical(candidate.id, id) }
        }
      }
    }
}

spec fn is_candidate<T: Owned, Id: Owned>(
  rankings: [Ranking<T>],
  identity: fn(T) -> Id,
  id: Id,
  mentions: [Mention<T>?],
) -> Bool {
  mentions.size == rankings.size
    and (any mention in mentions { mention is not none })
    and every list, mention in mentions { is_mention(rankings[list], identity, id, mention) }
}

// The list names the item once and this is its mention, or it doesn't name it and there's none.
spec fn is_mention<T: Owned, Id: Owned>(
  ranking: Ranking<T>,
  identity: fn(T) -> Id,
  id: Id,
  mention: Mention<T>?,
) -> Bool {
  times = vote_of(ranking, identity).times(id)
  if mention is some(found) {
    times == 1 and is_from(ranking, identity, id, found)
  } else {
    times == 0
  }
}

// This is the list's own copy of the item, or none if it doesn't name it.
pub spec fn is_copy<T: Owned, Id: Owned>(
  ranking: Ranking<T>,
  identity: fn(T) -> Id,
  id: Id,
  found: T?,
) -> Bool {
  times = vote_of(ranking, identity).times(id)
  item = found else return times == 0
  times == 1
    and identical(id_of(item, identity), some(id))
    and any tier in ranking.tiers { tier.has(item) }
}

spec fn is_from<T: Owned, Id: Owned>(
  ranking: Ranking<T>,
  identity: fn(T) -> Id,
  id: Id,
  mention: Mention<T>,
) -> Bool {
  vote_of(ranking, identity).named_halves(id) == mention.halves
    and identical(id_of(mention.item, identity), some(id))
    and any tier in ranking.tiers { tier.has(mention.item) }
}
