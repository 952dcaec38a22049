part of consensus

import ../lineup { ids_of }
import ../poll { grid_agrees }
import ../repair { times_in }

proof fn rules_carry_over<T: Owned, Id: Owned + Ordered>(
  poll: Poll<Id>,
  lined_up: Lineup<T, Id>,
  method: Method,
  decided: Outcome,
  combined: Consensus<T, Id>,
) {
  spec ids = ids_of(lined_up.candidates)
  spec grid = lined_up.grid

  require poll.is_acceptable(), poll.has_items(ids), poll.has_grid(ids, grid)
  require combined.reports(lined_up, decided)
  require decided.scores.size == ids.size

  claim if decided.has_each_once(grid) { combined.has_each_once(poll) }
  claim if decided.keeps_agreement(grid) { combined.keeps_agreement(poll) }
  claim if decided.satisfies_majorities(grid) { combined.satisfies_majorities(poll) }
  claim if scoring.follows_scores(decided.scores, method, decided.tiers) {
    combined.follows_scores(method)
  }

  claim if decided.only_majorities_pass(grid, method) {
    combined.only_majorities_pass(poll, method)
  }

  prove every a in 0..ids.size {
    every b in 0..ids.size {
      grid.all_prefer(a, b) == poll.all_prefer(ids[a], ids[b])
        and grid.majority_prefers(a, b) == poll.majority_prefers(ids[a], ids[b])
    }
  } by {
    grid_agrees(poll, ids, grid, a, b)
  }

  prove every i, tier in combined.tiers {
    tier.size == decided.tiers[i].size and every at, entry in tier {
      decided.tiers[i][at] < ids.size
        and identical(entry.id, ids[decided.tiers[i][at]])
        and entry.score == decided.scores[decided.tiers[i][at]].total
    }
  }

  if decided.has_each_once(grid) {
    prove every id: Id { combined.times(id) == Int(poll.names(id)) } by {
      ids_are_counted(ids, decided.tiers, combined.tiers, id)
    }
  }
}

proof fn ids_are_counted<T: Owned, Id: Owned + Ordered>(
  ids: [Id],
  rows: [List<Row>],
  tiers: [List<Entry<T, Id>>],
  id: Id,
) {
  require every j in 0..ids.size {
    every i in 0..j { ids[i] < ids[j] }
  }

  require ids.size <= 1 << 56
  require tiers.size == rows.size
  require every i, tier in tiers {
    tier.size == rows[i].size and every at, entry in tier {
      rows[i][at] < ids.size and identical(entry.id, ids[rows[i][at]])
    }
  }

  spec times = tiers.sum(tier => tier.count(entry => identical(entry.id, id)))

  claim if ids.find_where(other => identical(other, id)) is some(row) {
    times == times_in(rows, row)
  } else {
    times == 0
  }

  if ids.find_where(other => identical(other, id)) is some(row) {
    prove every i, tier in tiers {
      tier.count(entry => identical(entry.id, id)) == rows[i].count_of(row)
    }
  }
}
