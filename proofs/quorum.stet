part of quorum

proof fn rare_are_set_aside<T: Owned, Id: Owned + Ordered>(
  rankings: [Ranking<T>],
  identity: fn(T) -> Id,
  min_lists: Int,
  candidates: [Candidate<T, Id>],
  set_aside: [SetAside<T, Id>],
) {
  spec rare = candidates.filter(
    candidate => candidate.mentions.count(mention => mention is not none) < min_lists
  )

  require are_candidates(rankings, identity, candidates), set_aside.size == rare.size
  require every at, item in set_aside {
    identical(item.id, rare[at].id)
      and identical(item.copies, rare[at].mentions.map(mention => mention?.item))
  }

  claim poll_of(rankings, identity, :refuse).is_readable()
  claim are_set_aside(rankings, identity, min_lists, set_aside)

  prove every candidate in candidates {
    candidate.mentions.count(mention => mention is not none)
      == readers(votes_of(rankings, identity), candidate.id)
  }

  prove every id: Id {
    set_aside.map(item => item.id).has(id) == is_rare(rankings, identity, min_lists, some(id))
  } by {
    if candidates.first_where(candidate => identical(candidate.id, id)) is some(candidate) {
      prove rare.has(candidate) == is_rare(rankings, identity, min_lists, some(id))
      if rare.find_where(other => identical(other, candidate)) is some(at) {
        prove identical(set_aside.map(item => item.id)[at], id)
      } else {
        prove every other in rare { not identical(other.id, id) }
      }
    } else {
      prove readers(votes_of(rankings, identity), id) == 0
      prove every other in rare { not identical(other.id, id) }
    }
  }
}

pub proof fn each_is_set_aside_once<T: Owned, Id: Owned + Ordered>(
  rankings: [Ranking<T>],
  identity: fn(T) -> Id,
  left_out: LeftOut,
  min_lists: Int,
  set_aside: [SetAside<T, Id>],
) {
  spec poll = poll_of(rankings, identity, left_out).with_min_lists(min_lists)

  require are_set_aside(rankings, identity, min_lists, set_aside)

  claim every id: Id {
    Int(poll.ranks(id)) + set_aside.count(item => identical(item.id, id)) == Int(poll.names(id))
  } by {
    named_is_read(poll, id)
    prove set_aside.count(item => identical(item.id, id)) <= 1
    prove (set_aside.count(item => identical(item.id, id)) > 0)
      == set_aside.map(item => item.id).has(id)
  }
}

// Striking out changes nothing that the lists say about the other items, but their positions.
pub proof fn others_are_kept<T: Owned, Id: Owned>(
  rankings: [Ranking<T>],
  identity: fn(T) -> Id,
  left_out: LeftOut,
  min_lists: Int,
  kept: [Ranking<T>],
) {
  spec poll = poll_of(rankings, identity, left_out).with_min_lists(min_lists)
  spec left = poll_of(kept, identity, left_out)

  require are_struck_out(rankings, identity, min_lists, kept), poll.is_readable()

  claim left.is_acceptable() == poll.is_acceptable()
  claim every problem: Problem<Id> {
    left.has_first_problem(problem) == poll.has_first_problem(problem)
  }

  claim agree_on_ranked(poll, left)

  prove every id: Id {
    is_rare(rankings, identity, min_lists, some(id)) == (poll.names(id) and not poll.ranks(id))
  }

  prove every list in 0..rankings.size {
    keeps_ranked(poll, poll.votes[list], left.votes[list])
  } by {
    vote_is_kept(rankings, identity, min_lists, list, kept[list])
  }

  faults_are_kept(poll, left)
  prove every a: Id {
    every b: Id {
      if poll.ranks(a) and poll.ranks(b) {
        left.all_prefer(a, b) == poll.all_prefer(a, b)
          and left.majority_prefers(a, b) == poll.majority_prefers(a, b)
          and left.are_alike(a, b) == poll.are_alike(a, b)
      }
    }
  } by {
    pair_is_kept(poll, left, a, b)
  }
}

pub spec fn agree_on_ranked<Id: Owned>(poll: Poll<Id>, left: Poll<Id>) -> Bool {
  (every id: Id { left.ranks(id) == poll.ranks(id) }) and every a: Id {
    every b: Id {
      if poll.ranks(a) and poll.ranks(b) {
        left.all_prefer(a, b) == poll.all_prefer(a, b)
          and left.majority_prefers(a, b) == poll.majority_prefers(a, b)
          and left.are_alike(a, b) == poll.are_alike(a, b)
      }
    }
  }
}

proof fn named_is_read<Id: Owned>(poll: Poll<Id>, id: Id) {
  claim poll.names(id) == (readers(poll.votes, id) > 0)
}

spec fn keeps_ranked<Id: Owned>(poll: Poll<Id>, before: Vote<Id>, after: Vote<Id>) -> Bool {
  after.weight == before.weight and after.is_known() and every id: Id {
    if poll.ranks(id) {
      after.times(id) == before.times(id) and after.level(id) == before.level(id)
    } else {
      after.times(id) == 0
    }
  }
}

proof fn faults_are_kept<Id: Owned>(poll: Poll<Id>, left: Poll<Id>) {
  require left.votes.size == poll.votes.size, left.left_out == poll.left_out, left.min_lists == 1
  require poll.is_readable(),
    every list, vote in poll.votes { keeps_ranked(poll, vote, left.votes[list]) }

  claim every id: Id { left.ranks(id) == poll.ranks(id) }
  claim left.is_acceptable() == poll.is_acceptable()
  claim every problem: Problem<Id> {
    left.has_first_problem(problem) == poll.has_first_problem(problem)
  }
}

proof fn pair_is_kept<Id: Owned>(poll: Poll<Id>, ranked: Poll<Id>, a: Id, b: Id) {
  require ranked.votes.size == poll.votes.size, ranked.left_out == poll.left_out
  require every list, vote in poll.votes {
    ranked.votes[list].weight == vote.weight
      and ranked.votes[list].level(a) == vote.level(a)
      and ranked.votes[list].level(b) == vote.level(b)
  }

  claim ranked.are_alike(a, b) == poll.are_alike(a, b)
  claim ranked.all_prefer(a, b) == poll.all_prefer(a, b)
  claim ranked.majority_prefers(a, b) == poll.majority_prefers(a, b)

  prove ranked.support(a, b) == poll.support(a, b)
}

proof fn vote_is_kept<T: Owned, Id: Owned>(
  rankings: [Ranking<T>],
  identity: fn(T) -> Id,
  min_lists: Int,
  list: Int,
  kept: Ranking<T>,
) {
  require 0 <= list < rankings.size
  require is_without(
    rankings[list],
    identity,
    id => is_rare(rankings, identity, min_lists, id),
    kept,
  )

  spec before = vote_of(rankings[list], identity)
  spec after = vote_of(kept, identity)

  claim after.weight == before.weight and (not before.is_known() or after.is_known())
  claim every id: Id {
    if is_rare(rankings, identity, min_lists, some(id)) {
      after.times(id) == 0
    } else {
      after.times(id) == before.times(id) and after.level(id) == before.level(id)
    }
  } by {
    if before.weight > 0 {
      prove every level, tier in before.tiers {
        after.tiers[level].ids.count_of(some(id))
          == if is_rare(rankings, identity, min_lists, some(id)) {
            0
          } else {
            tier.ids.count_of(some(id))
          }
      }
    }
  }

  if before.weight > 0 {
    prove every level, tier in before.tiers {
      identical(
        after.tiers[level].ids,
        tier.ids.filter(id => not is_rare(rankings, identity, min_lists, id)),
      )
    } by {
      ids_are_filtered(
        rankings[list].tiers[level],
        identity,
        id => not is_rare(rankings, identity, min_lists, id),
      )
    }
  }
}

proof fn ids_are_filtered<T: Owned, Id: Owned>(
  tier: [T],
  identity: fn(T) -> Id,
  keeps: fn(Id?) -> Bool,
) {
  decreases tier.size

  claim identical(
    tier.filter(item => keeps(id_of(item, identity))).map(item => id_of(item, identity)),
    tier.map(item => id_of(item, identity)).filter(keeps),
  )

  if tier.size > 0 { ids_are_filtered(tier[..tier.size - 1], identity, keeps) }
}
