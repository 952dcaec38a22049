part of poll

// A list names no more items than there are, and fewer if it leaves one out.
pub proof fn leaves_room<Id: Owned + Ordered>(poll: Poll<Id>, ids: [Id], list: Int) {
  require poll.has_items(ids), 0 <= list < poll.votes.size

  spec vote = poll.votes[list]

  require vote.weight > 0, vote.is_known(), not vote.repeats()

  claim every id in ids { size_of(vote.tiers) < ids.size + vote.times(id) }

  tiers_are_counted(vote.tiers, ids)
}

proof fn tiers_are_counted<Id: Owned>(tiers: [Tier<Id>], ids: [Id]) {
  require every tier in tiers {
    every id in tier.ids { id is some(known) and ids.has(known) }
  }

  decreases tiers.size

  claim size_of(tiers) <= ids.sum(id => times_among(tiers, id))

  if tiers.last() is some(last) {
    spec rest = tiers[..tiers.size - 1]
    tiers_are_counted(rest, ids)
    tier_is_counted(last.ids, ids)

    prove ids.sum(id => times_among(tiers, id))
      == ids.sum(id => times_among(rest, id)) + ids.sum(id => last.ids.count_of(some(id)))
  }
}

proof fn tier_is_counted<Id: Owned>(tier: [Id?], ids: [Id]) {
  require every id in tier { id is some(known) and ids.has(known) }
  decreases tier.size

  claim tier.size <= ids.sum(id => tier.count_of(some(id)))

  if tier.size > 0 {
    spec rest = tier[..tier.size - 1]
    tier_is_counted(rest, ids)
  }
}

// To compare positions in the grid is to compare tiers in the lists.
pub proof fn grid_agrees<Id: Owned + Ordered>(
  poll: Poll<Id>,
  ids: [Id],
  grid: Grid,
  a: Int,
  b: Int,
) {
  require poll.is_acceptable(), poll.has_items(ids), poll.has_grid(ids, grid)
  require 0 <= a < ids.size, 0 <= b < ids.size

  claim grid.all_prefer(a, b) == poll.all_prefer(ids[a], ids[b])
  claim grid.majority_prefers(a, b) == poll.majority_prefers(ids[a], ids[b])

  prove every list in 0..poll.votes.size {
    grid.puts_above(list, a, b) == poll.votes[list].prefers(ids[a], ids[b], poll.left_out)
      and grid.puts_above(list, b, a) == poll.votes[list].prefers(ids[b], ids[a], poll.left_out)
  } by {
    if poll.votes[list].weight > 0 {
      leaves_room(poll, ids, list)
      positions_follow_tiers(poll.votes[list], ids.size, poll.left_out, ids[a], ids[b])
    }
  }

  prove grid.support(grid.weights.size, a, b) == poll.support(ids[a], ids[b])
  prove grid.support(grid.weights.size, b, a) == poll.support(ids[b], ids[a])
}

proof fn positions_follow_tiers<Id: Owned>(
  vote: Vote<Id>,
  n: Int,
  left_out: LeftOut,
  a: Id,
  b: Id,
) {
  require size_of(vote.tiers) < n + vote.times(a), size_of(vote.tiers) < n + vote.times(b)

  claim vote.prefers(a, b, left_out)
    == (vote.halves(a, n, left_out) is some(of_a)
      and vote.halves(b, n, left_out) is some(of_b)
      and of_a < of_b)
  claim (vote.level(a) == vote.level(b))
    == (vote.halves(a, n, left_out) == vote.halves(b, n, left_out))

  prove (vote.level(a) is none) == (vote.times(a) == 0)
  prove (vote.level(b) is none) == (vote.times(b) == 0)

  if vote.level(b) is some(at) { tier_is_placed(vote.tiers, at) }
}

// Two rows are the same just when no list tells their items apart.
pub proof fn grid_shows_likeness<Id: Owned + Ordered>(
  poll: Poll<Id>,
  ids: [Id],
  grid: Grid,
  a: Int,
  b: Int,
) {
  require poll.is_acceptable(), poll.has_items(ids), poll.has_grid(ids, grid)
  require 0 <= a < ids.size, 0 <= b < ids.size

  claim grid.are_alike(a, b) == poll.are_alike(ids[a], ids[b])

  prove every list, vote in poll.votes {
    (grid.cell(a, list) == grid.cell(b, list)) == (vote.level(ids[a]) == vote.level(ids[b]))
  } by {
    if vote.weight > 0 {
      leaves_room(poll, ids, list)
      positions_follow_tiers(vote, ids.size, poll.left_out, ids[a], ids[b])
    }
  }
}

proof fn tier_is_placed<Id: Owned>(tiers: [Tier<Id>], at: Int) {
  require 0 <= at < tiers.size

  claim size_of(tiers[..at + 1]) == size_of(tiers[..at]) + tiers[at].ids.size
  claim every later in at + 1..=tiers.size { size_of(tiers[..at + 1]) <= size_of(tiers[..later]) }
  claim size_of(tiers[..at + 1]) <= size_of(tiers)
}

pub proof fn items_are_fixed<Id: Owned + Ordered>(
  ours: Poll<Id>,
  xs: [Id],
  theirs: Poll<Id>,
  ys: [Id],
) {
  require ours.has_items(xs),
    theirs.has_items(ys),
    every id: Id { ours.names(id) == theirs.names(id) }

  claim identical(xs, ys)
}

pub proof fn item_is_heard<Id: Owned + Ordered>(poll: Poll<Id>, ids: [Id], grid: Grid, row: Row) {
  require poll.has_items(ids), poll.has_grid(ids, grid), row < ids.size

  claim grid.heard(row) > 0

  // Some list names the item, so that list has weight and gives it a position.
  if poll.votes.find_where(vote => vote.times(ids[row]) > 0) is some(list) {
    prove poll.votes[list].level(ids[row]) is not none
    prove grid.cell(row, list) is not none and grid.weight(list) > 0
    cell_is_in_range(grid, row, list)
    sum_without(
      range_list(0, grid.weights.size),
      list,
      at => if grid.counted(row, at) is some(ticks) and ticks <= grid.end() {
        grid.weight(at)
      } else {
        0
      },
    )
  }
}

pub spec fn ids_in<Id: Owned>(tiers: [Tier<Id>]) -> [Id?] { tiers.flat_map(tier => tier.ids) }

pub spec fn Vote.halves_or_zero(self, id: Id?) -> Int {
  known = id else return 0
  @named_halves(known) else 0
}

// However they're tied, the first m positions add up to m × (m + 1) / 2.
pub proof fn halves_add_up<Id: Owned>(vote: Vote<Id>, levels: Int) {
  require vote.weight > 0, vote.is_known(), not vote.repeats(), 0 <= levels <= vote.tiers.size
  decreases levels

  spec done = vote.tiers[..levels]

  claim ids_in(done).sum(id => vote.halves_or_zero(id)) == size_of(done) * (size_of(done) + 1)
  claim ids_in(done).size == size_of(done)
  claim every id: Id { ids_in(done).count_of(some(id)) == times_among(done, id) }
  claim every id in ids_in(done) { id is not none }

  if levels > 0 {
    spec above = vote.tiers[..levels - 1]
    spec ids = vote.tiers[levels - 1].ids
    spec halves = 2 * size_of(above) + ids.size + 1
    halves_add_up(vote, levels - 1)
    prove every id in ids { vote.halves_or_zero(id) == halves } by {
      if id is some(known) { level_is_only(vote, levels - 1, known) }
    }

    sum_bounds(ids, id => vote.halves_or_zero(id), halves, halves)
  }
}

proof fn level_is_only<Id: Owned>(vote: Vote<Id>, level: Int, id: Id) {
  require vote.weight > 0, vote.times(id) <= 1
  require 0 <= level < vote.tiers.size, vote.tiers[level].ids.has(some(id))

  claim vote.level(id) == level
}

pub proof fn no_majority_opposes_all<Id: Owned>(poll: Poll<Id>, a: Id, b: Id) {
  require poll.all_prefer(a, b), every vote in poll.votes { vote.weight >= 0 }

  claim not poll.majority_prefers(b, a)
}

pub proof fn min_lists_leaves_verdicts<Id: Owned>(poll: Poll<Id>, min_lists: Int) {
  claim every a: Id {
    every b: Id {
      poll.with_min_lists(min_lists).majority_prefers(a, b) == poll.majority_prefers(a, b)
        and poll.with_min_lists(min_lists).are_alike(a, b) == poll.are_alike(a, b)
    }
  }
}
