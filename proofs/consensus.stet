part of consensus

import ../lineup { ids_of }
import ../poll { grid_agrees, grid_shows_likeness }
import ../repair { times_in }
import ../repair_steps { ties_like_rows }

spec fn Consensus.keeps_rules(self, poll: Poll<Id>, method: Method, repair: Bool) -> Bool {
  @has_each_once(poll)
    and @shows_majorities(poll)
    and @keeps_agreement(poll)
    and @shows_likeness(poll)
    and @ties_like_items(poll)
    and @only_majorities_pass(poll, method)
    and if repair { @satisfies_majorities(poll) } else { @follows_scores(method) }
}

// `left` is the poll with what's set aside struck out.
proof fn rules_outlast_striking<T: Owned, Id: Owned>(
  poll: Poll<Id>,
  left: Poll<Id>,
  method: Method,
  repair: Bool,
  ranked: Consensus<T, Id>,
) {
  require ranked.keeps_rules(left, method, repair), quorum.agree_on_ranked(poll, left)

  claim ranked.keeps_rules(poll, method, repair)

  prove every tier in ranked.tiers {
    every entry in tier { poll.ranks(entry.id) }
  } by {
    prove tier.count(other => identical(other.id, entry.id)) > 0
  }
}

proof fn rules_carry_over<T: Owned, Id: Owned + Ordered>(
  poll: Poll<Id>,
  lined_up: Lineup<T, Id>,
  method: Method,
  decided: Outcome,
  combined: Consensus<T, Id>,
) {
  spec ids = ids_of(lined_up.candidates)
  spec grid = lined_up.grid

  require poll.is_acceptable(), poll.min_lists == 1, poll.has_items(ids), poll.has_grid(ids, grid)
  require combined.reports(lined_up, decided)
  require decided.scores.size == ids.size

  claim if decided.has_each_once(grid) { combined.has_each_once(poll) }
  claim if decided.keeps_agreement(grid) { combined.keeps_agreement(poll) }
  claim if decided.satisfies_majorities(grid) { combined.satisfies_majorities(poll) }
  claim if scoring.follows_scores(decided.scores, method, decided.tiers) {
    combined.follows_scores(method)
  }

  claim if decided.only_majorities_pass(grid, method) {
    combined.only_majorities_pass(poll, method)
  }

  prove every a in 0..ids.size {
    every b in 0..ids.size {
      grid.all_prefer(a, b) == poll.all_prefer(ids[a], ids[b])
        and grid.majority_prefers(a, b) == poll.majority_prefers(ids[a], ids[b])
    }
  } by {
    grid_agrees(poll, ids, grid, a, b)
  }

  prove every i, tier in combined.tiers {
    tier.size == decided.tiers[i].size and every at, entry in tier {
      decided.tiers[i][at] < ids.size
        and identical(entry.id, ids[decided.tiers[i][at]])
        and entry.score == decided.scores[decided.tiers[i][at]].total
    }
  }

  if decided.has_each_once(grid) {
    prove every id: Id { combined.times(id) == Int(poll.names(id)) } by {
      ids_are_counted(ids, decided.tiers, combined.tiers, id)
    }
  }
}

proof fn likeness_carries_over<T: Owned, Id: Owned + Ordered>(
  poll: Poll<Id>,
  lined_up: Lineup<T, Id>,
  decided: Outcome,
  combined: Consensus<T, Id>,
) {
  spec ids = ids_of(lined_up.candidates)
  spec grid = lined_up.grid

  require poll.is_acceptable(), poll.has_items(ids), poll.has_grid(ids, grid)
  require combined.reports(lined_up, decided)
  require every score in decided.scores { score.shares.size == poll.votes.size }
  require if every row in 0..grid.rows.size { grid.heard(row) > 0 } {
    ties_like_rows(grid, decided.tiers)
  }

  claim combined.shows_likeness(poll) and combined.ties_like_items(poll)

  prove every row in 0..grid.rows.size { grid.heard(row) > 0 } by {
    item_is_heard(poll, ids, grid, row)
  }

  prove every i, ours in combined.tiers {
    every x, a in ours {
      every j, theirs in combined.tiers {
        every y, b in theirs {
          withdrawal.have_same_positions(a.contributions, b.contributions)
              == poll.are_alike(a.id, b.id)
            and (i == j or not poll.are_alike(a.id, b.id))
        }
      }
    }
  } by {
    spec row = decided.tiers[i][x]
    spec other = decided.tiers[j][y]
    cells_show_verdict(lined_up, row, other, a.contributions, b.contributions)
    grid_shows_likeness(poll, ids, grid, row, other)
  }
}

proof fn ids_are_counted<T: Owned, Id: Owned + Ordered>(
  ids: [Id],
  rows: [List<Row>],
  tiers: [List<Entry<T, Id>>],
  id: Id,
) {
  require every j in 0..ids.size {
    every i in 0..j { ids[i] < ids[j] }
  }

  require ids.size <= 1 << 56
  require tiers.size == rows.size
  require every i, tier in tiers {
    tier.size == rows[i].size and every at, entry in tier {
      rows[i][at] < ids.size and identical(entry.id, ids[rows[i][at]])
    }
  }

  spec times = tiers.sum(tier => tier.count(entry => identical(entry.id, id)))

  claim if ids.find_where(other => identical(other, id)) is some(row) {
    times == times_in(rows, row)
  } else {
    times == 0
  }

  if ids.find_where(other => identical(other, id)) is some(row) {
    prove every i, tier in tiers {
      tier.count(entry => identical(entry.id, id)) == rows[i].count_of(row)
    }
  }
}

proof fn spreads_are_ordered<T: Owned, Id: Owned>(
  combined: Consensus<T, Id>,
  entries: [Entry<T, Id>],
) {
  require combined.can_compare_spreads()
  require every entry in entries {
    any tier in combined.tiers { tier.has(entry) }
  }

  claim every a in entries {
    every b in entries { a.spread.is_less_than(b.spread) returns _ }
  }

  claim is_strict_weak_order(entries, (a, b) => b.spread.is_less_than(a.spread))
}

proof fn first_are_widest<T: Owned, Id: Owned>(
  combined: Consensus<T, Id>,
  disputed: [Entry<T, Id>],
  listed: [Entry<T, Id>],
) {
  require listed.size <= disputed.size, identical(listed, disputed[..listed.size])
  require every entry: Entry<T, Id> {
    disputed.count_of(entry)
      == if entry.is_disputed() { combined.tiers.sum(tier => tier.count_of(entry)) } else { 0 }
  }

  claim every entry in listed {
    listed.count_of(entry) <= combined.tiers.sum(tier => tier.count_of(entry))
  }

  claim if is_widest_first(disputed) {
    is_widest_first(listed) and combined.has_none_wider_than(listed)
  }

  prove every tier in combined.tiers {
    every entry in tier { not entry.is_disputed() or disputed.has(entry) }
  }
}
