part of consensus

import ../poll { Vote, id_of, item_is_heard, items_are_fixed, readers, votes_of }
import ../quorum { is_rare }
import ../reordering { is_reordered, outcome_is_kept, scores_match, spread_is_kept }

spec fn is_shuffled<T: Owned>(
  rankings: [Ranking<T>],
  order: [Int],
  shuffled: [Ranking<T>],
) -> Bool {
  is_order(order, rankings.size)
    and shuffled.size == rankings.size
    and every list, from in order { identical(shuffled[list], rankings[from]) }
}

internal proof fn polls_match<T: Owned, Id: Owned>(
  rankings: [Ranking<T>],
  order: [Int],
  shuffled: [Ranking<T>],
  identity: fn(T) -> Id,
  left_out: LeftOut,
  min_lists: Int,
) {
  require is_shuffled(rankings, order, shuffled)

  spec ours = poll_of(rankings, identity, left_out).with_min_lists(min_lists)
  spec theirs = poll_of(shuffled, identity, left_out).with_min_lists(min_lists)

  claim every list, from in order { identical(theirs.votes[list], ours.votes[from]) }
  claim every id: Id { ours.names(id) == theirs.names(id) }
  claim ours.is_acceptable() == theirs.is_acceptable()

  prove every from in 0..rankings.size { theirs.votes.has(ours.votes[from]) }
  readers_match(rankings, order, shuffled, identity)
  prove every id: Id { ours.ranks(id) == theirs.ranks(id) }
}

proof fn readers_match<T: Owned, Id: Owned>(
  rankings: [Ranking<T>],
  order: [Int],
  shuffled: [Ranking<T>],
  identity: fn(T) -> Id,
) {
  require is_shuffled(rankings, order, shuffled)

  spec ours = votes_of(rankings, identity)
  spec theirs = votes_of(shuffled, identity)

  claim every id: Id { readers(ours, id) == readers(theirs, id) } by {
    reordering.sum_is_kept(
      order,
      list => Int(ours.get(list) is some(vote) and vote.times(id) > 0),
      list => Int(theirs.get(list) is some(vote) and vote.times(id) > 0),
    )
    readers_by_index(ours, id, ours.size)
    readers_by_index(theirs, id, theirs.size)
  }
}

proof fn readers_by_index<Id: Owned>(votes: [Vote<Id>], id: Id, count: Int) {
  require 0 <= count <= votes.size
  decreases count

  claim votes[..count].count(vote => vote.times(id) > 0)
    == range_list(0, count).sum(list => Int(votes.get(list) is some(vote) and vote.times(id) > 0))

  if count > 0 { readers_by_index(votes, id, count - 1) }
}

internal proof fn results_match<T: Owned, Id: Owned + Ordered>(
  rankings: [Ranking<T>],
  order: [Int],
  shuffled: [Ranking<T>],
  identity: fn(T) -> Id,
  method: Method,
  left_out: LeftOut,
  repair: Bool,
  min_lists: Int,
  ours: Consensus<T, Id>,
  theirs: Consensus<T, Id>,
) {
  require is_shuffled(rankings, order, shuffled), ours.has_right_places(), theirs.has_right_places()
  require ours.is_of_kept(rankings, identity, method, left_out, repair, min_lists)
  require theirs.is_of_kept(shuffled, identity, method, left_out, repair, min_lists)
  require are_set_aside(rankings, identity, min_lists, ours.set_aside)
  require are_set_aside(shuffled, identity, min_lists, theirs.set_aside)
  require ours.is_repaired == theirs.is_repaired

  claim ours.matches(order, theirs)

  set_asides_match(rankings, order, shuffled, identity, min_lists, ours.set_aside, theirs.set_aside)
  if min_lists <= 1 {
    rankings_match(rankings, order, shuffled, identity, method, left_out, repair, ours, theirs)
  } else {
    prove every a: List<Ranking<T>> {
      every b: List<Ranking<T>> {
        if are_struck_out(rankings, identity, min_lists, a)
            and ours.is_of(a, identity, method, left_out, repair)
            and are_struck_out(shuffled, identity, min_lists, b)
            and theirs.is_of(b, identity, method, left_out, repair) {
          ours.tiers_match(order, theirs)
        }
      }
    } by {
      kept_lists_match(rankings, order, shuffled, identity, min_lists, a, b)
      rankings_match(a, order, b, identity, method, left_out, repair, ours, theirs)
    }
  }
}

proof fn set_asides_match<T: Owned, Id: Owned + Ordered>(
  rankings: [Ranking<T>],
  order: [Int],
  shuffled: [Ranking<T>],
  identity: fn(T) -> Id,
  min_lists: Int,
  ours: [SetAside<T, Id>],
  theirs: [SetAside<T, Id>],
) {
  require is_shuffled(rankings, order, shuffled)
  require are_set_aside(rankings, identity, min_lists, ours),
    are_set_aside(shuffled, identity, min_lists, theirs)

  claim quorum.copies_are_reordered(ours, order, theirs)

  spec xs = ours.map(item => item.id)
  spec ys = theirs.map(item => item.id)
  readers_match(rankings, order, shuffled, identity)
  same_members_sorted(xs, ys, (a, b) => a < b)
  prove every at, item in ours {
    identical(item.id, theirs[at].id)
      and every list, from in order { identical(item.copies[from], theirs[at].copies[list]) }
  } by {
    prove every list, from in order { identical(item.copies[from], theirs[at].copies[list]) } by {
      lineup.copy_is_fixed(
        rankings[from],
        identity,
        item.id,
        item.copies[from],
        theirs[at].copies[list],
      )
    }
  }
}

proof fn kept_lists_match<T: Owned, Id: Owned>(
  rankings: [Ranking<T>],
  order: [Int],
  shuffled: [Ranking<T>],
  identity: fn(T) -> Id,
  min_lists: Int,
  a: [Ranking<T>],
  b: [Ranking<T>],
) {
  require is_shuffled(rankings, order, shuffled)
  require are_struck_out(rankings, identity, min_lists, a),
    are_struck_out(shuffled, identity, min_lists, b)

  claim is_shuffled(a, order, b)

  readers_match(rankings, order, shuffled, identity)
  prove every list, from in order { identical(b[list], a[from]) } by {
    if rankings[from].weight > 0 {
      prove every level, tier in rankings[from].tiers {
        identical(b[list].tiers[level], a[from].tiers[level])
      } by {
        filter_same(
          tier,
          item => not is_rare(rankings, identity, min_lists, id_of(item, identity)),
          item => not is_rare(shuffled, identity, min_lists, id_of(item, identity)),
        )
      }
    }
  }
}

proof fn rankings_match<T: Owned, Id: Owned + Ordered>(
  rankings: [Ranking<T>],
  order: [Int],
  shuffled: [Ranking<T>],
  identity: fn(T) -> Id,
  method: Method,
  left_out: LeftOut,
  repair: Bool,
  ours: Consensus<T, Id>,
  theirs: Consensus<T, Id>,
) {
  require is_shuffled(rankings, order, shuffled)
  require ours.is_of(rankings, identity, method, left_out, repair), ours.has_right_places()
  require theirs.is_of(shuffled, identity, method, left_out, repair), theirs.has_right_places()

  claim ours.tiers_match(order, theirs)

  prove every a: Lineup<T, Id> {
    every x: Outcome {
      every b: Lineup<T, Id> {
        every y: Outcome {
          if a.is_of(rankings, identity, left_out)
              and x.is_of(a.grid, method, repair)
              and ours.reports(a, x)
              and b.is_of(shuffled, identity, left_out)
              and y.is_of(b.grid, method, repair)
              and theirs.reports(b, y) {
            ours.tiers_match(order, theirs)
          }
        }
      }
    }
  } by {
    lineups_match(rankings, order, shuffled, identity, left_out, a, b)
    outcome_is_kept(a.grid, order, b.grid, method, repair, x, y)
    reports_match(a, x, ours, order, b, y, theirs)
  }
}

spec fn lineup_is_reordered<T: Owned, Id: Owned>(
  a: Lineup<T, Id>,
  order: [Int],
  b: Lineup<T, Id>,
) -> Bool {
  is_reordered(a.grid, order, b.grid)
    and a.candidates.size == a.grid.rows.size
    and b.candidates.size == a.candidates.size
    and (every row in 0..a.grid.rows.size { a.grid.heard(row) > 0 })
    and every row, candidate in a.candidates {
      candidates_match(candidate, order, b.candidates[row])
    }
}

spec fn candidates_match<T: Owned, Id: Owned>(
  a: lineup.Candidate<T, Id>,
  order: [Int],
  b: lineup.Candidate<T, Id>,
) -> Bool {
  identical(a.id, b.id)
    and a.mentions.size == order.size
    and b.mentions.size == order.size
    and every list, from in order {
      0 <= from < order.size and identical(a.mentions[from]?.item, b.mentions[list]?.item)
    }
}

proof fn lineups_match<T: Owned, Id: Owned + Ordered>(
  rankings: [Ranking<T>],
  order: [Int],
  shuffled: [Ranking<T>],
  identity: fn(T) -> Id,
  left_out: LeftOut,
  a: Lineup<T, Id>,
  b: Lineup<T, Id>,
) {
  require is_shuffled(rankings, order, shuffled),
    a.is_of(rankings, identity, left_out),
    b.is_of(shuffled, identity, left_out)

  claim lineup_is_reordered(a, order, b)

  spec ids = ids_of(a.candidates)
  spec ours = poll_of(rankings, identity, left_out)
  spec theirs = poll_of(shuffled, identity, left_out)
  polls_match(rankings, order, shuffled, identity, left_out, 1)
  items_are_fixed(ours, ids, theirs, ids_of(b.candidates))
  prove every row in 0..ids.size { a.grid.heard(row) > 0 } by {
    item_is_heard(ours, ids, a.grid, row)
  }

  prove every row, candidate in a.candidates {
    candidates_match(candidate, order, b.candidates[row])
  } by {
    prove every list, from in order {
      identical(candidate.mentions[from]?.item, b.candidates[row].mentions[list]?.item)
    } by {
      lineup.copy_is_fixed(
        rankings[from],
        identity,
        candidate.id,
        candidate.mentions[from]?.item,
        b.candidates[row].mentions[list]?.item,
      )
    }
  }
}

proof fn reports_match<T: Owned, Id: Owned>(
  a: Lineup<T, Id>,
  x: Outcome,
  ours: Consensus<T, Id>,
  order: [Int],
  b: Lineup<T, Id>,
  y: Outcome,
  theirs: Consensus<T, Id>,
) {
  require lineup_is_reordered(a, order, b), x.tiers == y.tiers
  require x.scores.size == a.candidates.size, y.scores.size == x.scores.size
  require every row in 0..x.scores.size { scores_match(x.scores[row], order, y.scores[row]) }
  require ours.reports(a, x),
    ours.has_right_places(),
    theirs.reports(b, y),
    theirs.has_right_places()

  claim ours.tiers_match(order, theirs)

  prove every i, tier in ours.tiers { theirs.tiers[i].size == tier.size }
  prove every i, tier in ours.tiers {
    every at, entry in tier { entry.matches(order, theirs.tiers[i][at]) }
  } by {
    spec row = x.tiers[i][at]
    entries_match(a, x.scores[row], entry, order, row, b, y.scores[row], theirs.tiers[i][at])
  }
}

proof fn entries_match<T: Owned, Id: Owned>(
  a: Lineup<T, Id>,
  x: Score,
  ours: Entry<T, Id>,
  order: [Int],
  row: Row,
  b: Lineup<T, Id>,
  y: Score,
  theirs: Entry<T, Id>,
) {
  require lineup_is_reordered(a, order, b), scores_match(x, order, y)
  require reports_row(a, row, x, ours), reports_row(b, row, y, theirs), ours.place == theirs.place

  claim ours.matches(order, theirs)

  spread_is_kept(a.grid, order, b.grid, row, ours.spread, theirs.spread)
  prove every list, from in order { ours.contributions[from].matches(theirs.contributions[list]) }
}
