// Combines several rankings, which may be partial or tied, into one. This file has what a caller
// uses, and the claims about it. rules.stet defines the rules that those claims name, and proves
// that the order of the lists makes no difference. rank.stet has the main steps of `combine`.

pub module

part rank, rules
part proofs/consensus, proofs/order, proofs/positions, proofs/rank, proofs/without

import ./fraction
import ./grid
import ./lineup
import ./poll { Poll, min_lists_leaves_verdicts, poll_of }
import ./quorum { are_set_aside, are_struck_out }
import ./scoring
import ./withdrawal { closed_up, match_but_for_places }

pub type Fraction = fraction.Fraction
pub type Weight = grid.Weight
pub type Ranking<T: Owned> = lineup.Ranking<T>
pub type LeftOut = lineup.LeftOut
pub type Problem<Id: Owned> = lineup.Problem<Id>
pub type MinLists = quorum.MinLists
pub type SetAside<T: Owned, Id: Owned> = quorum.SetAside<T, Id>
pub type Offset = scoring.Offset
pub type Method = scoring.Method

pub data Consensus<T: Owned, Id: Owned> {
  // The combined ranking, best first. The entries in a tier are tied, and no tier is empty.
  tiers: List<List<Entry<T, Id>>>,

  // The items that too few lists name to be ranked, in order of identity.
  set_aside: List<SetAside<T, Id>> = [],

  // Whether repair was asked for, in which case `without` keeps the ranking repaired.
  is_repaired: Bool = false,
}

pub data Entry<T: Owned, Id: Owned> {
  id: Id,
  place: Size,  // One more than the number of items above it, so a tie gives 1, 2, 2, 4.
  score: Fraction,  // Repair moves an entry without changing its score.
  spread: Fraction,  // How many positions the lists are from their median, on a weighted average.
  contributions: List<Contribution<T>>,  // One for each list, in the order they were supplied.
}

// What one list made of one item.
pub data Contribution<T: Owned> {
  item: T?,             // The list's own copy, or none if it left the item out.
  position: Fraction?,  // The position that was counted, or none if the list had no say.
  share: Fraction,      // An entry's shares add up to its score.
  weight: Weight = 1,   // The list's weight.
}

// Combines the rankings. Items with the same identity are the same item. With `repair`, neighbors
// are then swapped until none sits directly above one that a weighted majority prefers. An item
// that fewer than `min_lists` lists name is set aside, and struck from the lists first.
pub fn combine<T: Owned + Copy, Id: Owned + Copy + Key + Ordered>(
  rankings: [Ranking<T>],
  identity: fn(T) -> Id,
  method: Method,
  left_out: LeftOut,
  repair: Bool = false,
  min_lists: MinLists = 1,
) -> Consensus<T, Id> fails Problem<Id> {
  spec poll = poll_of(rankings, identity, left_out).with_min_lists(min_lists)

  // A call fails exactly when a list is at fault, and says which.
  claim succeeds == poll.is_acceptable()
  claim if fails problem { poll.has_first_problem(problem) }

  // Every item of every list that counts is either ranked or set aside, exactly once.
  claim if succeeds { result.has_each_once(poll) and result.accounts_for_all(poll) }
  claim if succeeds {
    are_set_aside(rankings, identity, min_lists, result.set_aside)
  }

  // An item that every list puts strictly above another ends up strictly above it.
  claim if succeeds { result.keeps_agreement(poll) }

  // Items that no list tells apart share a place.
  claim if succeeds { result.ties_like_items(poll) }

  // After repair, no item sits directly above one that a weighted majority prefers.
  claim if succeeds and repair { result.satisfies_majorities(poll) }

  // Only repair gets an item past one with a better score, and only if a majority prefers it.
  claim if succeeds and not repair { result.follows_scores(method) }
  claim if succeeds { result.only_majorities_pass(poll, method) }

  claim if succeeds { result.has_right_places() }

  // The result has what `without` needs to keep those rules.
  claim if succeeds {
    result.is_repaired == repair and result.shows_majorities(poll) and result.shows_likeness(poll)
  }

  // No pile has a head start.
  claim if succeeds and left_out == :stretch {
    every list in 0..rankings.size { result.averages_the_middle(list) }
  }

  // The tiers, scores, spreads and contributions come from the caller's own weights and positions,
  // once what's set aside is struck out.
  claim if succeeds {
    result.is_of_kept(rankings, identity, method, left_out, repair, min_lists)
  }

  proof min_lists_leaves_verdicts(poll_of(rankings, identity, left_out), min_lists)

  // Every item has a list that names it, so none would be set aside. Returning here saves reading
  // and copying all the lists to find that out.
  if min_lists <= 1 { return rank(rankings, identity, method, left_out, repair) }

  set_aside = quorum.find_set_aside(rankings, identity, min_lists)
  kept = quorum.strike_out(rankings, identity, set_aside)
  proof quorum.others_are_kept(rankings, identity, left_out, min_lists, kept)
  ranked = rank(kept, identity, method, left_out, repair)
  proof rules_outlast_striking(poll, poll_of(kept, identity, left_out), method, ranked)
  proof quorum.each_is_set_aside_once(rankings, identity, left_out, min_lists, set_aside)
  Consensus { ..ranked, set_aside }
}

// The tiers, with only the items' identities.
pub fn Consensus.ids<T: Owned, Id: Owned + Copy>(self) -> List<List<Id>> {
  claim result.size == @tiers.size
  claim every at, tier in @tiers { identical(result[at], tier.map(entry => entry.id)) }

  @tiers.map(tier => tier.map(entry => entry.id))
}

// All the entries in one list, best first.
pub fn Consensus.entries<T: Owned + Copy, Id: Owned + Copy>(self) -> List<Entry<T, Id>> {
  // Each entry comes after all those in the tiers above it, and those before it in its own.
  claim result.size == @tiers.sum(tier => tier.size)
  claim every level, tier in @tiers {
    every at, entry in tier {
      identical(result[@tiers[..level].sum(above => above.size) + at], entry)
    }
  }

  @tiers.flat_map(tier => copy tier)
}

// Up to `count` entries that the lists disagree about, widest spread first. Those with equal
// spreads are in the order of the consensus.
pub fn Consensus.most_disputed<T: Owned + Copy, Id: Owned + Copy>(
  self,
  count: Size,
) -> List<Entry<T, Id>> {
  // No disputed entry is passed over while there's room, and nothing else is listed.
  claim result.size == min(count, @tiers.sum(tier => tier.count(entry => entry.is_disputed())))
  claim every entry in result {
    entry.is_disputed() and any tier in @tiers { tier.has(entry) }
  }

  // No entry is listed twice.
  claim every entry in result {
    result.count_of(entry) <= @tiers.sum(tier => tier.count_of(entry))
  }

  // The widest come first, and none that's left out is wider than one that's listed. This supposes
  // that comparing two spreads doesn't run out of memory.
  claim if @can_compare_spreads() { is_widest_first(result) and @has_none_wider_than(result) }

  var disputed = List<read Entry<T, Id>>()
  for at, tier in @tiers {
    invariant disputed.size == @tiers[..at].sum(done => done.count(entry => entry.is_disputed()))
    invariant every entry in disputed {
      entry.is_disputed() and any from in @tiers { from.has(entry) }
    }

    invariant every entry: Entry<T, Id> {
      disputed.count_of(entry)
        == if entry.is_disputed() { @tiers[..at].sum(done => done.count_of(entry)) } else { 0 }
    }

    spec before = disputed.size
    spec earlier = disputed
    for next, entry in tier {
      invariant disputed.size == before + tier[..next].count(done => done.is_disputed())
      invariant every other: Entry<T, Id> {
        disputed.count_of(other)
          == earlier.count_of(other)
            + if other.is_disputed() { tier[..next].count_of(other) } else { 0 }
      }

      if not entry.spread.is_zero() { disputed.push(entry) }
    }
  }

  proof if @can_compare_spreads() { spreads_are_ordered(self, disputed) }
  disputed.sort_with((a, b) => b.spread.is_less_than(a.spread))
  prove if @can_compare_spreads() { is_widest_first(disputed) }
  listed = disputed.first_items(count).map(entry => copy entry)
  proof first_are_widest(self, disputed, listed)
  listed
}

// A new consensus without the items that have these identities. Nothing is scored again: the
// ranking closes up, and places are counted afresh. An identity that isn't there is ignored.
// Closing up makes new neighbors, so a ranking that was repaired is repaired again.
pub fn Consensus.without<T: Owned + Copy, Id: Owned + Copy + Key>(
  self,
  ids: [Id],
) -> Consensus<T, Id> {
  spec others = closed_up(@tiers, Set.of(ids))

  // An entry that remains keeps its score, spread and contributions.
  claim result.has_only_entries_of(self)

  // No withdrawn item appears, and every other is ranked or set aside as it was.
  claim every id: Id {
    times_ranked(result.tiers, id) == if ids.has(id) { 0 } else { times_ranked(@tiers, id) }
  }

  claim identical(result.set_aside, @set_aside.filter(item => not ids.has(item.id)))

  claim result.has_right_places() and every tier in result.tiers { tier.size > 0 }
  claim result.is_repaired == @is_repaired

  // The ranking just closes up, unless it was repaired and a majority would then swap neighbors.
  claim if not @is_repaired { match_but_for_places(result.tiers, others) }
  claim every poll: Poll<Id> {
    if @shows_majorities(poll) and satisfy_majorities(others, poll) {
      match_but_for_places(result.tiers, others)
    }
  }

  // The rules on order that `combine` claims still hold, and so they will after another withdrawal.
  claim every poll: Poll<Id> {
    every method: Method {
      if @is_fairly_ordered(poll, method) { result.is_fairly_ordered(poll, method) }
    }
  }

  withdrawn = Set.of(ids)
  closed = withdrawal.close_up(@tiers, withdrawn)
  spec before = closed
  tiers = if @is_repaired { withdrawal.repair_again(closed) } else { closed }
  remaining = Consensus {
    tiers: withdrawal.with_places(tiers),
    set_aside: @set_aside.filter(item => not withdrawn.has(item.id)),
    is_repaired: @is_repaired,
  }

  proof withdrawal.closing_keeps_the_rest(@tiers, withdrawn)
  proof if ties_like_entries(@tiers) { withdrawal.closing_parts_no_like_entries(@tiers, withdrawn) }
  proof entries_outlast_withdrawal(self, before, tiers, remaining)
  proof rules_outlast_withdrawal(self, before, tiers, remaining)
  remaining
}

// The copies of this item that the lists supplied. There's at least one. They can differ in all but
// their identity, and choosing the first would make the order of the lists matter, so you choose.
pub fn Entry.items<T: Owned + Copy, Id: Owned>(self) -> List<T> {
  claim every item: T {
    result.count_of(item) == @contributions.count(from => identical(from.item, some(item)))
  }

  @contributions.filter_map(contribution => contribution.item)
}
