part of consensus

import ../grid { Grid }
import ../poll { no_majority_opposes_all }
import ../withdrawal {
  all_weigh_alike, are_among, has_same_entries, have_same_positions, is_at_or_above, is_mended,
  keeps_order, outvotes, puts_above, support, ties_like_entries, weigh_alike,
}

proof fn majorities_carry_over<T: Owned, Id: Owned + Ordered>(
  poll: Poll<Id>,
  lined_up: Lineup<T, Id>,
  decided: Outcome,
  combined: Consensus<T, Id>,
) {
  spec ids = ids_of(lined_up.candidates)

  require poll.is_acceptable(), poll.has_items(ids), poll.has_grid(ids, lined_up.grid)
  require combined.reports(lined_up, decided)
  require every score in decided.scores { score.shares.size == poll.votes.size }

  claim combined.shows_majorities(poll)

  prove every i, ours in combined.tiers {
    every x, a in ours {
      every j, theirs in combined.tiers {
        every y, b in theirs {
          weigh_alike(a.contributions, b.contributions)
            and outvotes(a.contributions, b.contributions) == poll.majority_prefers(a.id, b.id)
        }
      }
    }
  } by {
    cells_show_verdict(
      lined_up,
      decided.tiers[i][x],
      decided.tiers[j][y],
      a.contributions,
      b.contributions,
    )
    grid_agrees(poll, ids, lined_up.grid, decided.tiers[i][x], decided.tiers[j][y])
  }
}

proof fn cells_show_verdict<T: Owned, Id: Owned>(
  lined_up: Lineup<T, Id>,
  a: Row,
  b: Row,
  of_a: [Contribution<T>],
  of_b: [Contribution<T>],
) {
  spec grid = lined_up.grid

  require of_a.size == grid.weights.size, of_b.size == grid.weights.size
  require every list, from in of_a { reports_cell(lined_up, a, list, from) }
  require every list, from in of_b { reports_cell(lined_up, b, list, from) }

  claim weigh_alike(of_a, of_b) and outvotes(of_a, of_b) == grid.majority_prefers(a, b)
  claim have_same_positions(of_a, of_b) == grid.are_alike(a, b)

  prove every list in 0..of_a.size {
    puts_above(list, of_a, of_b) == grid.puts_above(list, a, b)
      and puts_above(list, of_b, of_a) == grid.puts_above(list, b, a)
  } by {
    if grid.cell(a, list) is some(x)
        and grid.cell(b, list) is some(y)
        and of_a[list].position is some(p)
        and of_b[list].position is some(q) {
      stretching_keeps_order(
        grid,
        Position { halves: x, span: grid.spans[list] },
        p,
        Position { halves: y, span: grid.spans[list] },
        q,
      )
    }
  }

  withdrawal.support_is_shown(grid, a, b, of_a, of_b)
  withdrawal.support_is_shown(grid, b, a, of_b, of_a)
}

proof fn stretching_keeps_order(
  grid: Grid,
  a: Position,
  of_a: Fraction,
  b: Position,
  of_b: Fraction,
) {
  require a.span == b.span, grid.has_span(a)
  require of_a.equals(grid.ticks(a), 2 * grid.half()), of_b.equals(grid.ticks(b), 2 * grid.half())

  claim of_a.is_below(of_b) == (a.halves < b.halves)
    and of_b.is_below(of_a) == (b.halves < a.halves)

  spec whole = 2 * grid.half()
  if a.halves < b.halves {
    fraction.compare_as(of_a, grid.ticks(a), whole, of_b, grid.ticks(b), whole)
  } else if b.halves < a.halves {
    fraction.compare_as(of_b, grid.ticks(b), whole, of_a, grid.ticks(a), whole)
  }
}

proof fn entries_outlast_withdrawal<T: Owned, Id: Owned>(
  original: Consensus<T, Id>,
  closed: [List<Entry<T, Id>>],
  tiers: [List<Entry<T, Id>>],
  remaining: Consensus<T, Id>,
) {
  require are_among(closed, original.tiers), has_same_entries(closed, tiers)
  require match_but_for_places(remaining.tiers, tiers)

  claim are_among(tiers, original.tiers) and remaining.has_only_entries_of(original)
  claim every tier in remaining.tiers { tier.size > 0 }
  claim every id: Id { remaining.times(id) == withdrawal.times(closed, id) } by {
    prove every level, tier in remaining.tiers {
      tier.count(entry => identical(entry.id, id))
        == tiers[level].count(entry => identical(entry.id, id))
    }
  }
}

// `closed` is the ranking once it has closed up, and `tiers` is that after any repair.
proof fn rules_outlast_withdrawal<T: Owned, Id: Owned>(
  original: Consensus<T, Id>,
  closed: [List<Entry<T, Id>>],
  tiers: [List<Entry<T, Id>>],
  remaining: Consensus<T, Id>,
) {
  require are_among(closed, original.tiers), keeps_order(original.tiers, closed)
  require are_among(tiers, original.tiers), remaining.is_repaired == original.is_repaired
  require original.is_repaired or identical(tiers, closed)
  require if original.is_repaired and all_weigh_alike(closed) { is_mended(closed, tiers) }
  require if all_weigh_alike(closed) and ties_like_entries(original.tiers) {
    ties_like_entries(tiers)
  }

  require match_but_for_places(remaining.tiers, tiers), remaining.has_only_entries_of(original)

  claim every poll: Poll<Id> {
    every method: Method {
      if original.is_fairly_ordered(poll, method) { remaining.is_fairly_ordered(poll, method) }
    }
  } by {
    order_outlasts_withdrawal(poll, method, original, closed, tiers, remaining)
  }

  claim every poll: Poll<Id> {
    if original.shows_majorities(poll) and satisfy_majorities(closed, poll) {
      match_but_for_places(remaining.tiers, closed)
    }
  } by {
    // Repair sees the same majorities as the poll, so it finds nothing to mend.
    shown_majorities_decide(poll, original, closed)
  }
}

proof fn shown_majorities_decide<T: Owned, Id: Owned>(
  poll: Poll<Id>,
  original: Consensus<T, Id>,
  tiers: [List<Entry<T, Id>>],
) {
  require original.shows_majorities(poll), are_among(tiers, original.tiers)

  claim every ours in tiers {
    every a in ours {
      every theirs in tiers {
        every b in theirs {
          outvotes(a.contributions, b.contributions) == poll.majority_prefers(a.id, b.id)
        }
      }
    }
  }

  claim all_weigh_alike(tiers)
  claim withdrawal.is_settled(tiers) == satisfy_majorities(tiers, poll)
}

proof fn order_outlasts_withdrawal<T: Owned, Id: Owned>(
  poll: Poll<Id>,
  method: Method,
  original: Consensus<T, Id>,
  closed: [List<Entry<T, Id>>],
  tiers: [List<Entry<T, Id>>],
  remaining: Consensus<T, Id>,
) {
  require original.is_fairly_ordered(poll, method), remaining.is_repaired == original.is_repaired
  require are_among(closed, original.tiers),
    keeps_order(original.tiers, closed),
    are_among(tiers, original.tiers)
  require if original.is_repaired {
    not all_weigh_alike(closed) or is_mended(closed, tiers)
  } else {
    identical(tiers, closed)
  }

  require if all_weigh_alike(closed) and ties_like_entries(original.tiers) {
    ties_like_entries(tiers)
  }

  require match_but_for_places(remaining.tiers, tiers), remaining.has_only_entries_of(original)

  claim remaining.is_fairly_ordered(poll, method)

  shown_majorities_decide(poll, original, closed)
  shown_majorities_decide(poll, original, tiers)
  prove withdrawal.only_majorities_moved(closed, tiers)
  prove every j in 0..tiers.size {
    every i in 0..=j {
      every a in tiers[i] {
        every b in tiers[j] { may_lead(poll, method, a, b) }
      }
    }
  } by {
    lead_is_fair(poll, method, original, closed, a, b)
  }

  places_leave_order(poll, method, tiers, remaining)
  likeness_outlasts_withdrawal(poll, original, tiers, remaining)
}

proof fn likeness_outlasts_withdrawal<T: Owned, Id: Owned>(
  poll: Poll<Id>,
  original: Consensus<T, Id>,
  tiers: [List<Entry<T, Id>>],
  remaining: Consensus<T, Id>,
) {
  require original.shows_likeness(poll), original.ties_like_items(poll)
  require if ties_like_entries(original.tiers) { ties_like_entries(tiers) }
  require match_but_for_places(remaining.tiers, tiers), remaining.has_only_entries_of(original)

  claim remaining.shows_likeness(poll) and remaining.ties_like_items(poll)

  prove ties_like_entries(original.tiers)
}

// It's fair for a to be above b, or tied with it.
spec fn may_lead<T: Owned, Id: Owned>(
  poll: Poll<Id>,
  method: Method,
  a: Entry<T, Id>,
  b: Entry<T, Id>,
) -> Bool {
  not poll.all_prefer(b.id, a.id)
    and (not outscores(b.score, a.score, method) or poll.majority_prefers(a.id, b.id))
}

proof fn lead_is_fair<T: Owned, Id: Owned>(
  poll: Poll<Id>,
  method: Method,
  original: Consensus<T, Id>,
  closed: [List<Entry<T, Id>>],
  a: Entry<T, Id>,
  b: Entry<T, Id>,
) {
  require original.is_fairly_ordered(poll, method), keeps_order(original.tiers, closed)
  require is_at_or_above(closed, a, b) or poll.majority_prefers(a.id, b.id)

  claim may_lead(poll, method, a, b)

  if is_at_or_above(closed, a, b) {
    prove is_at_or_above(original.tiers, a, b)
  } else if poll.all_prefer(b.id, a.id) {
    // Repair moved a, so a majority prefers it, and the lists can't all prefer b.
    no_majority_opposes_all(poll, b.id, a.id)
  }
}

proof fn places_leave_order<T: Owned, Id: Owned>(
  poll: Poll<Id>,
  method: Method,
  tiers: [List<Entry<T, Id>>],
  placed: Consensus<T, Id>,
) {
  require match_but_for_places(placed.tiers, tiers)
  require every j in 0..tiers.size {
    every i in 0..=j {
      every a in tiers[i] {
        every b in tiers[j] { may_lead(poll, method, a, b) }
      }
    }
  }

  claim placed.keeps_agreement(poll) and placed.only_majorities_pass(poll, method)
  claim if satisfy_majorities(tiers, poll) { placed.satisfies_majorities(poll) }
}
