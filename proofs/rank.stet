// Carries what's claimed of a grid's rows over to the entries that `rank` reports for them.

part of consensus

import ../grid { Grid }
import ../lineup { ids_of }
import ../poll { grid_agrees, grid_shows_likeness }
import ../repair { times_in }
import ../repair_steps { ties_like_rows }
import ../withdrawal { puts_above }

proof fn rules_carry_over<T: Owned, Id: Owned + Ordered>(
  poll: Poll<Id>,
  lined_up: Lineup<T, Id>,
  method: Method,
  decided: Outcome,
  combined: Consensus<T, Id>,
) {
  spec ids = ids_of(lined_up.candidates)
  spec grid = lined_up.grid

  require poll.is_acceptable(), poll.min_lists == 1, poll.has_items(ids), poll.has_grid(ids, grid)
  require combined.reports(lined_up, decided)
  require decided.scores.size == ids.size

  claim if decided.has_each_once(grid) { combined.has_each_once(poll) }
  claim if decided.keeps_agreement(grid) { combined.keeps_agreement(poll) }
  claim if decided.satisfies_majorities(grid) { combined.satisfies_majorities(poll) }
  claim if scoring.follows_scores(decided.scores, method, decided.tiers) {
    combined.follows_scores(method)
  }

  claim if decided.only_majorities_pass(grid, method) {
    combined.only_majorities_pass(poll, method)
  }

  prove every a in 0..ids.size {
    every b in 0..ids.size {
      grid.all_prefer(a, b) == poll.all_prefer(ids[a], ids[b])
        and grid.majority_prefers(a, b) == poll.majority_prefers(ids[a], ids[b])
    }
  } by {
    grid_agrees(poll, ids, grid, a, b)
  }

  prove every i, tier in combined.tiers {
    tier.size == decided.tiers[i].size and every at, entry in tier {
      decided.tiers[i][at] < ids.size
        and identical(entry.id, ids[decided.tiers[i][at]])
        and entry.score == decided.scores[decided.tiers[i][at]].total
    }
  }

  if decided.has_each_once(grid) {
    prove every id: Id { times_ranked(combined.tiers, id) == Int(poll.names(id)) } by {
      ids_are_counted(ids, decided.tiers, combined.tiers, id)
    }
  }
}

proof fn ids_are_counted<T: Owned, Id: Owned + Ordered>(
  ids: [Id],
  rows: [List<Row>],
  tiers: [List<Entry<T, Id>>],
  id: Id,
) {
  require every j in 0..ids.size {
    every i in 0..j { ids[i] < ids[j] }
  }

  require ids.size <= 1 << 56
  require tiers.size == rows.size
  require every i, tier in tiers {
    tier.size == rows[i].size and every at, entry in tier {
      rows[i][at] < ids.size and identical(entry.id, ids[rows[i][at]])
    }
  }

  spec times = tiers.sum(tier => tier.count(entry => identical(entry.id, id)))

  claim if ids.find_where(other => identical(other, id)) is some(row) {
    times == times_in(rows, row)
  } else {
    times == 0
  }

  if ids.find_where(other => identical(other, id)) is some(row) {
    prove every i, tier in tiers {
      tier.count(entry => identical(entry.id, id)) == rows[i].count_of(row)
    }
  }
}

proof fn majorities_carry_over<T: Owned, Id: Owned + Ordered>(
  poll: Poll<Id>,
  lined_up: Lineup<T, Id>,
  decided: Outcome,
  combined: Consensus<T, Id>,
) {
  spec ids = ids_of(lined_up.candidates)

  require poll.is_acceptable(), poll.has_items(ids), poll.has_grid(ids, lined_up.grid)
  require combined.reports(lined_up, decided)
  require every score in decided.scores { score.shares.size == poll.votes.size }

  claim combined.shows_majorities(poll)

  prove every i, ours in combined.tiers {
    every x, a in ours {
      every j, theirs in combined.tiers {
        every y, b in theirs {
          have_same_weights(a.contributions, b.contributions)
            and outvotes(a.contributions, b.contributions) == poll.majority_prefers(a.id, b.id)
        }
      }
    }
  } by {
    cells_show_verdict(
      lined_up,
      decided.tiers[i][x],
      decided.tiers[j][y],
      a.contributions,
      b.contributions,
    )
    grid_agrees(poll, ids, lined_up.grid, decided.tiers[i][x], decided.tiers[j][y])
  }
}

proof fn likeness_carries_over<T: Owned, Id: Owned + Ordered>(
  poll: Poll<Id>,
  lined_up: Lineup<T, Id>,
  decided: Outcome,
  combined: Consensus<T, Id>,
) {
  spec ids = ids_of(lined_up.candidates)
  spec grid = lined_up.grid

  require poll.is_acceptable(), poll.has_items(ids), poll.has_grid(ids, grid)
  require combined.reports(lined_up, decided)
  require every score in decided.scores { score.shares.size == poll.votes.size }
  require if every row in 0..grid.rows.size { grid.heard(row) > 0 } {
    ties_like_rows(grid, decided.tiers)
  }

  claim combined.shows_likeness(poll) and combined.ties_like_items(poll)

  prove every row in 0..grid.rows.size { grid.heard(row) > 0 } by {
    item_is_heard(poll, ids, grid, row)
  }

  prove every i, ours in combined.tiers {
    every x, a in ours {
      every j, theirs in combined.tiers {
        every y, b in theirs {
          withdrawal.have_same_positions(a.contributions, b.contributions)
              == poll.are_alike(a.id, b.id)
            and (i == j or not poll.are_alike(a.id, b.id))
        }
      }
    }
  } by {
    spec row = decided.tiers[i][x]
    spec other = decided.tiers[j][y]
    cells_show_verdict(lined_up, row, other, a.contributions, b.contributions)
    grid_shows_likeness(poll, ids, grid, row, other)
  }
}

proof fn cells_show_verdict<T: Owned, Id: Owned>(
  lined_up: Lineup<T, Id>,
  a: Row,
  b: Row,
  of_a: [Contribution<T>],
  of_b: [Contribution<T>],
) {
  spec grid = lined_up.grid

  require of_a.size == grid.weights.size, of_b.size == grid.weights.size
  require every list, from in of_a { reports_cell(lined_up, a, list, from) }
  require every list, from in of_b { reports_cell(lined_up, b, list, from) }

  claim have_same_weights(of_a, of_b) and outvotes(of_a, of_b) == grid.majority_prefers(a, b)
  claim have_same_positions(of_a, of_b) == grid.are_alike(a, b)

  prove every list in 0..of_a.size {
    puts_above(list, of_a, of_b) == grid.puts_above(list, a, b)
      and puts_above(list, of_b, of_a) == grid.puts_above(list, b, a)
  } by {
    if grid.cell(a, list) is some(x)
        and grid.cell(b, list) is some(y)
        and of_a[list].position is some(p)
        and of_b[list].position is some(q) {
      stretching_keeps_order(
        grid,
        Position { halves: x, stretch_from: grid.stretch_from[list] },
        p,
        Position { halves: y, stretch_from: grid.stretch_from[list] },
        q,
      )
    }
  }

  withdrawal.support_is_shown(grid, a, b, of_a, of_b)
  withdrawal.support_is_shown(grid, b, a, of_b, of_a)
}

proof fn stretching_keeps_order(
  grid: Grid,
  a: Position,
  of_a: Fraction,
  b: Position,
  of_b: Fraction,
) {
  require a.stretch_from == b.stretch_from, grid.can_measure(a)
  require of_a.equals(grid.ticks(a), 2 * grid.ticks_per_half()),
    of_b.equals(grid.ticks(b), 2 * grid.ticks_per_half())

  claim of_a.is_below(of_b) == (a.halves < b.halves)
    and of_b.is_below(of_a) == (b.halves < a.halves)

  spec whole = 2 * grid.ticks_per_half()
  if a.halves < b.halves {
    fraction.compare_as(of_a, grid.ticks(a), whole, of_b, grid.ticks(b), whole)
  } else if b.halves < a.halves {
    fraction.compare_as(of_b, grid.ticks(b), whole, of_a, grid.ticks(a), whole)
  }
}
