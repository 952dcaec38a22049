part of consensus

import ../grid { Position, ticks_are_exact }
import ../poll { halves_add_up, ids_in }

proof fn positions_carry_over<T: Owned, Id: Owned + Ordered>(
  poll: Poll<Id>,
  lined_up: Lineup<T, Id>,
  decided: Outcome,
  combined: Consensus<T, Id>,
) {
  spec ids = ids_of(lined_up.candidates)

  require poll.is_acceptable(),
    poll.min_lists == 1,
    poll.has_items(ids),
    poll.has_grid(ids, lined_up.grid)
  require combined.reports(lined_up, decided), combined.has_each_once(poll)
  require every score in decided.scores { score.shares.size == poll.votes.size }

  claim combined.has_positions(poll)
  claim if poll.left_out == :stretch {
    every list in 0..poll.votes.size { combined.averages_the_middle(list) }
  }

  spec entries = combined.tiers.flat_map(tier => tier)
  entries_are_flat(combined.tiers)

  prove is_permutation(entries.map(entry => entry.id), ids)
  prove every level, tier in combined.tiers {
    every at, entry in tier {
      every list, vote in poll.votes {
        vote.counts(entry.id, ids.size, poll.left_out, entry.position_in(list))
      }
    }
  } by {
    spec row = decided.tiers[level][at]
    position_is_counted(poll, lined_up, row, list, entry.contributions[list])
  }

  if poll.left_out == :stretch {
    prove every list in 0..poll.votes.size { combined.averages_the_middle(list) } by {
      pile_is_centered(poll.votes[list], list, entries)
    }
  }
}

proof fn entries_are_flat<T: Owned, Id: Owned>(tiers: [List<Entry<T, Id>>]) {
  decreases tiers.size

  spec entries = tiers.flat_map(tier => tier)

  claim every id: Id {
    entries.map(entry => entry.id).count_of(id)
      == tiers.sum(tier => tier.count(entry => identical(entry.id, id)))
  }

  claim every entry in entries {
    any tier in tiers { tier.has(entry) }
  }

  if tiers.size > 0 { entries_are_flat(tiers[..tiers.size - 1]) }
}

proof fn position_is_counted<T: Owned, Id: Owned>(
  poll: Poll<Id>,
  lined_up: Lineup<T, Id>,
  row: Row,
  list: Int,
  from: Contribution<T>,
) {
  spec ids = ids_of(lined_up.candidates)
  spec grid = lined_up.grid

  require poll.has_grid(ids, grid), row < ids.size, 0 <= list < poll.votes.size
  require reports_cell(lined_up, row, list, from)

  claim poll.votes[list].counts(ids[row], ids.size, poll.left_out, from.position)

  if grid.cell(row, list) is some(halves) and from.position is some(counted) {
    spec position = Position { halves, stretch_from: grid.stretch_from[list] }
    ticks_are_exact(grid, position)
    fraction.also_equals(
      counted,
      grid.ticks(position),
      2 * grid.ticks_per_half(),
      halves * grid.stretch_to,
      2 * position.stretch_from,
    )
  }
}

proof fn pile_is_centered<T: Owned, Id: Owned>(vote: Vote<Id>, list: Int, entries: [Entry<T, Id>]) {
  spec n = entries.size
  spec counted = entries.filter_map(entry => entry.position_in(list))

  require vote.is_known(), not vote.repeats()
  require every id: Id {
    if vote.times(id) > 0 { entries.map(entry => entry.id).count_of(id) == 1 }
  }

  require every entry in entries { vote.counts(entry.id, n, :stretch, entry.position_in(list)) }

  claim 2 * sum_top(counted) == counted.size * (n + 1) * sum_bottom(counted)

  spec named = named_by(vote, entries)
  positions_add_up(vote, list, n, entries)
  if vote.weight > 0 {
    spec m = vote.named()
    halves_add_up(vote, vote.tiers.size)
    prove every id: Id? { named.count_of(id) == ids_in(vote.tiers).count_of(id) }
    prove is_permutation(named, ids_in(vote.tiers))
    permutation_sum(named, ids_in(vote.tiers), id => vote.halves_or_zero(id))
    prove (m + 1) * (2 * sum_top(counted)) == (m + 1) * (m * (n + 1) * sum_bottom(counted))
  } else {
    prove named.size == 0
  }
}

// The identities of those entries that the list names.
spec fn named_by<T: Owned, Id: Owned>(vote: Vote<Id>, entries: [Entry<T, Id>]) -> [Id?] {
  last = entries.last() else return []
  earlier = named_by(vote, entries[..entries.size - 1])
  if vote.times(last.id) > 0 { earlier + [some(last.id)] } else { earlier }
}

proof fn positions_add_up<T: Owned, Id: Owned>(
  vote: Vote<Id>,
  list: Int,
  n: Int,
  entries: [Entry<T, Id>],
) {
  spec counted = entries.filter_map(entry => entry.position_in(list))
  spec named = named_by(vote, entries)

  require every entry in entries { vote.counts(entry.id, n, :stretch, entry.position_in(list)) }
  decreases entries.size

  claim counted.size == named.size
    and every id in named { id is some(known) and vote.times(known) > 0 }
  claim every id: Id {
    named.count_of(some(id))
      == if vote.times(id) > 0 { entries.map(entry => entry.id).count_of(id) } else { 0 }
  }

  claim sum_top(counted) * (2 * (vote.named() + 1))
    == named.sum(id => vote.halves_or_zero(id)) * (n + 1) * sum_bottom(counted)

  if entries.last() is some(last) {
    spec rest = entries[..entries.size - 1]
    spec earlier = rest.filter_map(entry => entry.position_in(list))
    positions_add_up(vote, list, n, rest)
    prove (vote.level(last.id) is none) == (vote.times(last.id) == 0)
    if last.position_in(list) is some(position) {
      prove identical(counted, earlier + [position])
      spec before = named_by(vote, rest).sum(id => vote.halves_or_zero(id))
      spec halves = vote.halves_or_zero(some(last.id))
      prove named.sum(id => vote.halves_or_zero(id)) == before + halves
      fraction.term_adds(
        earlier,
        before * (n + 1),
        position,
        halves * (n + 1),
        2 * (vote.named() + 1),
      )
    }
  }
}
