// What the caller's lists say, in the words of README.md. The claims about `combine` and `line_up`
// are written in terms of these definitions, which are never compiled.

part proofs/poll

import ./fraction { Fraction }
import ./grid { Grid, Row, cell_is_in_range }
import ./lineup { LeftOut, Problem, Ranking }

// A ranking, with each item's identity in place of the item.
pub spec data Vote<Id: Owned> { tiers: List<Tier<Id>>, weight: Int }
pub spec data Tier<Id: Owned> { ids: List<Id?> }

pub spec data Poll<Id: Owned> { votes: List<Vote<Id>>, left_out: LeftOut, min_lists: Int }

// This is none only if the caller's function panics or never ends.
pub fn id_of<T: Owned, Id: Owned>(item: T, identity: fn(T) -> Id) -> Id? { identity(item) }

pub spec fn vote_of<T: Owned, Id: Owned>(ranking: Ranking<T>, identity: fn(T) -> Id) -> Vote<Id> {
  Vote {
    tiers: ranking.tiers.map(tier => Tier<Id> { ids: tier.map(item => id_of(item, identity)) }),
    weight: ranking.weight,
  }
}

pub spec fn votes_of<T: Owned, Id: Owned>(
  rankings: [Ranking<T>],
  identity: fn(T) -> Id,
) -> [Vote<Id>] {
  rankings.map(ranking => vote_of(ranking, identity))
}

pub spec fn poll_of<T: Owned, Id: Owned>(
  rankings: [Ranking<T>],
  identity: fn(T) -> Id,
  left_out: LeftOut,
) -> Poll<Id> {
  Poll { votes: votes_of(rankings, identity), left_out, min_lists: 1 }
}

pub spec fn Poll.with_min_lists(self, min_lists: Int) -> Poll<Id> { Poll { ..self, min_lists } }

pub spec fn times_among<Id: Owned>(tiers: [Tier<Id>], id: Id) -> Int {
  tiers.sum(tier => tier.ids.count_of(some(id)))
}

pub spec fn size_of<Id: Owned>(tiers: [Tier<Id>]) -> Int { tiers.sum(tier => tier.ids.size) }

// A list that's switched off names nothing.
pub spec fn Vote.times(self, id: Id) -> Int {
  if @weight > 0 { times_among(@tiers, id) } else { 0 }
}

// The index of the tier that names an item.
pub spec fn Vote.level(self, id: Id) -> Int? {
  if @weight > 0 { @tiers.find_where(tier => tier.ids.has(some(id))) } else { none }
}

// Twice the position that the list gives to an item that it names: the first position of its tier
// plus the last.
pub spec fn Vote.named_halves(self, id: Id) -> Int? {
  at = try @level(id)
  size_of(@tiers[..at]) + 1 + size_of(@tiers[..at + 1])
}

// Twice an item's position before any stretching, when there are n items in all.
pub spec fn Vote.halves(self, id: Id, n: Int, left_out: LeftOut) -> Int? {
  if @weight <= 0 { return none }
  if @named_halves(id) is some(halves) { return halves }
  match left_out {
    :tied_last => size_of(@tiers) + 1 + n
    :no_credit => 2 * (n + 1)
    :abstain | :refuse | :stretch => none
  }
}

// The number of items that the list names.
pub spec fn Vote.named(self) -> Int {
  if @weight > 0 { size_of(@tiers) } else { 0 }
}

// Whether this is the position that the list counts for an item, when there are n items in all.
pub spec fn Vote.counts(self, id: Id, n: Int, left_out: LeftOut, position: Fraction?) -> Bool {
  halves = @halves(id, n, left_out) else return position is none
  counted = position else return false
  if left_out == :stretch {
    counted.equals(halves * (n + 1), 2 * (@named() + 1))
  } else {
    counted.equals(halves, 2)
  }
}

// Whether the list puts a strictly above b. This goes by its tiers, and not by any position.
pub spec fn Vote.prefers(self, a: Id, b: Id, left_out: LeftOut) -> Bool {
  of_a = @level(a) else return false
  of_b = @level(b) else return left_out is :tied_last | :no_credit
  of_a < of_b
}

pub spec fn Poll.names(self, id: Id) -> Bool {
  any vote in @votes { vote.times(id) > 0 }
}

// The number of lists that name an item, whatever their weights.
pub spec fn readers<Id: Owned>(votes: [Vote<Id>], id: Id) -> Int {
  opaque

  votes.count(vote => vote.times(id) > 0)
}

pub spec fn Poll.ranks(self, id: Id) -> Bool {
  @names(id) and (@min_lists <= 1 or readers(@votes, id) >= @min_lists)
}

// Some list is switched on, and every such list puts a strictly above b.
pub spec fn Poll.all_prefer(self, a: Id, b: Id) -> Bool {
  opaque

  (any vote in @votes { vote.weight > 0 })
    and every vote in @votes { vote.weight == 0 or vote.prefers(a, b, @left_out) }
}

// The weight of the lists that put a strictly above b.
pub spec fn Poll.support(self, a: Id, b: Id) -> Int {
  @votes.sum(vote => if vote.prefers(a, b, @left_out) { vote.weight } else { 0 })
}

pub spec fn Poll.majority_prefers(self, a: Id, b: Id) -> Bool {
  opaque

  @support(a, b) > @support(b, a)
}

// Each list that's switched on either ties the two items or leaves both out.
pub spec fn Poll.are_alike(self, a: Id, b: Id) -> Bool {
  opaque

  every vote in @votes { vote.level(a) == vote.level(b) }
}

// Every item that has to be read has an identity.
pub spec fn Vote.is_known(self) -> Bool {
  @weight <= 0 or every tier in @tiers {
    every id in tier.ids { id is not none }
  }
}

pub spec fn Vote.repeats(self) -> Bool {
  any id: Id { @times(id) > 1 }
}

// The list names every item that's ranked, or is switched off.
pub spec fn Poll.is_complete(self, vote: Vote<Id>) -> Bool {
  vote.weight <= 0 or every id: Id {
    if @ranks(id) { vote.times(id) > 0 }
  }
}

// Every item has an identity, and no list names one twice.
pub spec fn Poll.is_readable(self) -> Bool {
  every vote in @votes { vote.is_known() and not vote.repeats() }
}

pub spec fn Poll.is_acceptable(self) -> Bool {
  every vote in @votes {
    vote.is_known() and not vote.repeats() and (@left_out != :refuse or @is_complete(vote))
  }
}

// The problem is real, no earlier list has one like it, and a repeated item comes first.
pub spec fn Poll.has_first_problem(self, problem: Problem<Id>) -> Bool {
  match problem {
    :repeated(list, id) => list < @votes.size
      and @votes[list].times(id) > 1
      and every at in 0..list { not @votes[at].repeats() }
    :left_out(list, id) => list < @votes.size
      and @left_out == :refuse
      and @votes[list].weight > 0
      and @votes[list].times(id) == 0
      and @ranks(id)
      and (every at in 0..list { @is_complete(@votes[at]) })
      and every vote in @votes { not vote.repeats() }
  }
}

// These are all the items, in order of identity.
pub spec fn Poll.has_items<Id: Owned + Ordered>(self, ids: [Id]) -> Bool {
  (every j in 0..ids.size {
    every i in 0..j { ids[i] < ids[j] }
  }) and every id: Id { ids.has(id) == @names(id) }
}

// The grid has each list's weight, and the position that it gives to each of the items. Under
// `:stretch`, a list that names m of the n items is stretched by (n + 1) / (m + 1).
pub spec fn Poll.has_grid(self, ids: [Id], grid: Grid) -> Bool {
  grid.rows.size == ids.size
    and grid.weights.size == @votes.size
    and (every list, vote in @votes { grid.weights[list] == vote.weight })
    and grid.stretch_to == (if @left_out == :stretch { ids.size + 1 } else { 1 })
    and (every list, vote in @votes {
      grid.stretch_from[list] == if @left_out == :stretch { vote.named() + 1 } else { 1 }
    })
    and every row, id in ids {
      every list, vote in @votes { grid.cell(row, list) == vote.halves(id, ids.size, @left_out) }
    }
}
