part of consensus

import ../poll { item_is_heard, items_are_fixed }
import ../reordering { is_reordered, outcome_is_kept, scores_match, spread_is_kept }

spec fn is_shuffled<T: Owned>(
  rankings: [Ranking<T>],
  order: [Int],
  shuffled: [Ranking<T>],
) -> Bool {
  is_order(order, rankings.size)
    and shuffled.size == rankings.size
    and every list, from in order { identical(shuffled[list], rankings[from]) }
}

internal proof fn polls_match<T: Owned, Id: Owned>(
  rankings: [Ranking<T>],
  order: [Int],
  shuffled: [Ranking<T>],
  identity: fn(T) -> Id,
  left_out: LeftOut,
) {
  require is_shuffled(rankings, order, shuffled)

  spec ours = poll_of(rankings, identity, left_out)
  spec theirs = poll_of(shuffled, identity, left_out)

  claim every list, from in order { identical(theirs.votes[list], ours.votes[from]) }
  claim every id: Id { ours.names(id) == theirs.names(id) }
  claim ours.is_acceptable() == theirs.is_acceptable()

  prove every from in 0..rankings.size { theirs.votes.has(ours.votes[from]) }
}

internal proof fn results_match<T: Owned, Id: Owned + Ordered>(
  rankings: [Ranking<T>],
  order: [Int],
  shuffled: [Ranking<T>],
  identity: fn(T) -> Id,
  method: Method,
  left_out: LeftOut,
  repair: Bool,
  ours: Consensus<T, Id>,
  theirs: Consensus<T, Id>,
) {
  require is_shuffled(rankings, order, shuffled)
  require ours.is_of(rankings, identity, method, left_out, repair), ours.has_right_places()
  require theirs.is_of(shuffled, identity, method, left_out, repair), theirs.has_right_places()

  claim ours.matches(order, theirs)

  prove every a: Lineup<T, Id> {
    every x: Outcome {
      every b: Lineup<T, Id> {
        every y: Outcome {
          if a.is_of(rankings, identity, left_out)
              and x.is_of(a.grid, method, repair)
              and ours.reports(a, x)
              and b.is_of(shuffled, identity, left_out)
              and y.is_of(b.grid, method, repair)
              and theirs.reports(b, y) {
            ours.matches(order, theirs)
          }
        }
      }
    }
  } by {
    lineups_match(rankings, order, shuffled, identity, left_out, a, b)
    outcome_is_kept(a.grid, order, b.grid, method, repair, x, y)
    reports_match(a, x, ours, order, b, y, theirs)
  }
}

spec fn are_reordered<T: Owned, Id: Owned>(
  a: Lineup<T, Id>,
  order: [Int],
  b: Lineup<T, Id>,
) -> Bool {
  is_reordered(a.grid, order, b.grid)
    and a.candidates.size == a.grid.rows.size
    and b.candidates.size == a.candidates.size
    and (every row in 0..a.grid.rows.size { a.grid.heard(row) > 0 })
    and every row, candidate in a.candidates {
      candidates_match(candidate, order, b.candidates[row])
    }
}

spec fn candidates_match<T: Owned, Id: Owned>(
  a: lineup.Candidate<T, Id>,
  order: [Int],
  b: lineup.Candidate<T, Id>,
) -> Bool {
  identical(a.id, b.id)
    and a.mentions.size == order.size
    and b.mentions.size == order.size
    and every list, from in order {
      0 <= from < order.size and identical(a.mentions[from]?.item, b.mentions[list]?.item)
    }
}

proof fn lineups_match<T: Owned, Id: Owned + Ordered>(
  rankings: [Ranking<T>],
  order: [Int],
  shuffled: [Ranking<T>],
  identity: fn(T) -> Id,
  left_out: LeftOut,
  a: Lineup<T, Id>,
  b: Lineup<T, Id>,
) {
  require is_shuffled(rankings, order, shuffled),
    a.is_of(rankings, identity, left_out),
    b.is_of(shuffled, identity, left_out)

  claim are_reordered(a, order, b)

  spec ids = ids_of(a.candidates)
  spec ours = poll_of(rankings, identity, left_out)
  spec theirs = poll_of(shuffled, identity, left_out)
  polls_match(rankings, order, shuffled, identity, left_out)
  items_are_fixed(ours, ids, theirs, ids_of(b.candidates))
  prove every row in 0..ids.size { a.grid.heard(row) > 0 } by {
    item_is_heard(ours, ids, a.grid, row)
  }

  prove every row, candidate in a.candidates {
    candidates_match(candidate, order, b.candidates[row])
  } by {
    prove every list, from in order {
      identical(candidate.mentions[from]?.item, b.candidates[row].mentions[list]?.item)
    } by {
      lineup.mention_is_fixed(
        rankings[from],
        identity,
        candidate.id,
        candidate.mentions[from],
        b.candidates[row].mentions[list],
      )
    }
  }
}

proof fn reports_match<T: Owned, Id: Owned>(
  a: Lineup<T, Id>,
  x: Outcome,
  ours: Consensus<T, Id>,
  order: [Int],
  b: Lineup<T, Id>,
  y: Outcome,
  theirs: Consensus<T, Id>,
) {
  require are_reordered(a, order, b), x.tiers == y.tiers
  require x.scores.size == a.candidates.size, y.scores.size == x.scores.size
  require every row in 0..x.scores.size { scores_match(x.scores[row], order, y.scores[row]) }
  require ours.reports(a, x),
    ours.has_right_places(),
    theirs.reports(b, y),
    theirs.has_right_places()

  claim ours.matches(order, theirs)

  prove every i, tier in ours.tiers { theirs.tiers[i].size == tier.size }
  prove every i, tier in ours.tiers {
    every at, entry in tier { entry.matches(order, theirs.tiers[i][at]) }
  } by {
    spec row = x.tiers[i][at]
    entries_match(a, x.scores[row], entry, order, row, b, y.scores[row], theirs.tiers[i][at])
  }
}

proof fn entries_match<T: Owned, Id: Owned>(
  a: Lineup<T, Id>,
  x: Score,
  ours: Entry<T, Id>,
  order: [Int],
  row: Row,
  b: Lineup<T, Id>,
  y: Score,
  theirs: Entry<T, Id>,
) {
  require are_reordered(a, order, b), scores_match(x, order, y)
  require reports_row(a, row, x, ours), reports_row(b, row, y, theirs), ours.place == theirs.place

  claim ours.matches(order, theirs)

  spread_is_kept(a.grid, order, b.grid, row, ours.spread, theirs.spread)
  prove every list, from in order {
    ours.contributions[from].matches(theirs.contributions[list])
  } by {
    if a.grid.counted(row, from) is some(ticks)
        and ours.contributions[from].position is some(p)
        and theirs.contributions[list].position is some(q) {
      fraction.same_over(p, q, ticks, 2 * a.grid.half())
    }
  }
}
