// The rules that README.md promises, as the claims in consensus.stet use them. A `Poll` is what the
// caller's lists say, and poll.stet defines it. None of this is compiled.

part of consensus

import ./fraction { sum_bottom, sum_top }
import ./reordering { is_order }
import ./scoring { outscores }

// Which items appear.

// The items that should be ranked are each ranked once, no others are, and no tier is empty.
spec fn Consensus.has_each_once(self, poll: Poll<Id>) -> Bool {
  (every tier in @tiers { tier.size > 0 })
    and every id: Id { times_ranked(@tiers, id) == Int(poll.ranks(id)) }
}

// Each item that a list names is either ranked or set aside, exactly once.
spec fn Consensus.accounts_for_all(self, poll: Poll<Id>) -> Bool {
  every id: Id {
    times_ranked(@tiers, id) + @set_aside.count(item => identical(item.id, id))
      == Int(poll.names(id))
  }
}

internal spec fn times_ranked<T: Owned, Id: Owned>(tiers: [List<Entry<T, Id>>], id: Id) -> Int {
  tiers.sum(tier => tier.count(entry => identical(entry.id, id)))
}

// Each entry is one of the original's, and at most its place has changed.
spec fn Consensus.has_only_entries_of(self, original: Consensus<T, Id>) -> Bool {
  every tier in @tiers {
    every entry in tier {
      any from in original.tiers {
        any was in from { identical(entry, Entry { ..was, place: entry.place }) }
      }
    }
  }
}

// The order of the entries.

// The rules on order that `combine` sets up and `without` keeps. `follows_scores` isn't one of
// them, since it's only claimed of `combine`, and only without repair.
internal spec fn Consensus.is_fairly_ordered(self, poll: Poll<Id>, method: Method) -> Bool {
  opaque

  @keeps_agreement(poll)
    and @ties_like_items(poll)
    and @only_majorities_pass(poll, method)
    and (not @is_repaired or @satisfies_majorities(poll))
    // `without` no longer has the lists, so it needs the entries to show what they said.
    and @shows_majorities(poll)
    and @shows_likeness(poll)
    and every vote in poll.votes { vote.weight >= 0 }
}

// An item that every list puts strictly above another is strictly above it.
spec fn Consensus.keeps_agreement(self, poll: Poll<Id>) -> Bool {
  every j in 0..@tiers.size {
    every i in 0..=j {
      every a in @tiers[i] {
        every b in @tiers[j] { not poll.all_prefer(b.id, a.id) }
      }
    }
  }
}

// Items that are alike are in the same tier.
spec fn Consensus.ties_like_items(self, poll: Poll<Id>) -> Bool {
  opaque

  every i, ours in @tiers {
    every j, theirs in @tiers {
      every a in ours {
        every b in theirs { i == j or not poll.are_alike(a.id, b.id) }
      }
    }
  }
}

// No item sits directly above one that a weighted majority prefers.
spec fn Consensus.satisfies_majorities(self, poll: Poll<Id>) -> Bool {
  satisfy_majorities(@tiers, poll)
}

// This holds between all the entries of neighboring tiers, and from left to right within a tier.
spec fn satisfy_majorities<T: Owned, Id: Owned>(
  tiers: [List<Entry<T, Id>>],
  poll: Poll<Id>,
) -> Bool {
  (every at in 1..tiers.size {
    every b in tiers[at] {
      every a in tiers[at - 1] { not poll.majority_prefers(b.id, a.id) }
    }
  })
    and every tier in tiers {
      every at in 1..tier.size { not poll.majority_prefers(tier[at].id, tier[at - 1].id) }
    }
}

// One item is above another exactly when its score is better.
spec fn Consensus.follows_scores(self, method: Method) -> Bool {
  every i in 0..@tiers.size {
    every j in 0..@tiers.size {
      every a in @tiers[i] {
        every b in @tiers[j] { outscores(a.score, b.score, method) == (i < j) }
      }
    }
  }
}

// An item is above one with a better score, or tied with it, only if a majority prefers it.
spec fn Consensus.only_majorities_pass(self, poll: Poll<Id>, method: Method) -> Bool {
  every j in 0..@tiers.size {
    every i in 0..=j {
      every a in @tiers[i] {
        every b in @tiers[j] {
          if outscores(b.score, a.score, method) { poll.majority_prefers(a.id, b.id) }
        }
      }
    }
  }
}

// Places and positions.

// A place is one more than the number of items above it.
spec fn Consensus.has_right_places(self) -> Bool {
  every at, tier in @tiers {
    every entry in tier { entry.place == 1 + @tiers[..at].sum(above => above.size) }
  }
}

// Each contribution shows the position that README.md gives.
spec fn Consensus.has_positions(self, poll: Poll<Id>) -> Bool {
  opaque

  entries = @tiers.flat_map(tier => tier)
  every entry in entries {
    every list, vote in poll.votes {
      vote.counts(entry.id, entries.size, poll.left_out, entry.position_in(list))
    }
  }
}

// The positions that a list counts average (n + 1) / 2.
spec fn Consensus.averages_the_middle(self, list: Int) -> Bool {
  entries = @tiers.flat_map(tier => tier)
  counted = entries.filter_map(entry => entry.position_in(list))
  2 * sum_top(counted) == counted.size * (entries.size + 1) * sum_bottom(counted)
}

spec fn Entry.position_in(self, list: Int) -> Fraction? {
  from = try @contributions.get(list)
  from.position
}

// The most disputed entries.

spec fn Entry.is_disputed(self) -> Bool { @spread.top() > 0 }

spec fn is_widest_first<T: Owned, Id: Owned>(entries: [Entry<T, Id>]) -> Bool {
  every j in 0..entries.size {
    every i in 0..j { not entries[i].spread.is_below(entries[j].spread) }
  }
}

// No entry that's left out has a wider spread than one that's listed.
spec fn Consensus.has_none_wider_than(self, listed: [Entry<T, Id>]) -> Bool {
  opaque

  every tier in @tiers {
    every entry in tier {
      listed.has(entry) or every other in listed { not other.spread.is_below(entry.spread) }
    }
  }
}

spec fn Consensus.can_compare_spreads(self) -> Bool {
  opaque

  every ours in @tiers {
    every a in ours {
      every theirs in @tiers {
        every b in theirs { a.spread.is_less_than(b.spread) returns _ }
      }
    }
  }
}

// The order of the lists.

// The order in which the lists are supplied makes no difference, except to the order of each
// item's contributions or copies, and to which list a failure names.
pub proof fn order_is_ignored<T: Owned + Copy, Id: Owned + Copy + Key + Ordered>(
  rankings: [Ranking<T>],
  order: [Int],
  shuffled: [Ranking<T>],
  identity: fn(T) -> Id,
  method: Method,
  left_out: LeftOut,
  repair: Bool,
  min_lists: MinLists,
) {
  require is_order(order, rankings.size), shuffled.size == rankings.size
  require every list, from in order { identical(shuffled[list], rankings[from]) }

  claim poll_of(rankings, identity, left_out).with_min_lists(min_lists).is_acceptable()
    == poll_of(shuffled, identity, left_out).with_min_lists(min_lists).is_acceptable()
  claim if combine(rankings, identity, method, left_out, repair, min_lists) returns ours {
    if combine(shuffled, identity, method, left_out, repair, min_lists) returns theirs {
      ours.matches(order, theirs)
    }
  }

  polls_match(rankings, order, shuffled, identity, left_out, min_lists)
  if combine(rankings, identity, method, left_out, repair, min_lists) returns ours {
    if combine(shuffled, identity, method, left_out, repair, min_lists) returns theirs {
      results_match(
        rankings, order, shuffled, identity, method, left_out, repair, min_lists, ours, theirs,
      )
    }
  }
}

// The other is the same, except that its contribution or copy at each index is this one's at
// `order[index]`.
internal spec fn Consensus.matches(self, order: [Int], other: Consensus<T, Id>) -> Bool {
  @tiers_match(order, other)
    and @is_repaired == other.is_repaired
    and quorum.copies_are_reordered(@set_aside, order, other.set_aside)
}

spec fn Consensus.tiers_match(self, order: [Int], other: Consensus<T, Id>) -> Bool {
  other.tiers.size == @tiers.size and every i, tier in @tiers {
    other.tiers[i].size == tier.size
      and every at, entry in tier { entry.matches(order, other.tiers[i][at]) }
  }
}

spec fn Entry.matches(self, order: [Int], other: Entry<T, Id>) -> Bool {
  identical(@id, other.id)
    and @place == other.place
    and @score.is_same_as(other.score)
    and @spread.is_same_as(other.spread)
    and @contributions.size == order.size
    and other.contributions.size == order.size
    and every list, from in order {
      0 <= from < order.size and @contributions[from].matches(other.contributions[list])
    }
}

spec fn Contribution.matches(self, other: Contribution<T>) -> Bool {
  identical(@item, other.item)
    and @share.is_same_as(other.share)
    and @weight == other.weight
    and if @position is some(ours) {
      other.position is some(theirs) and ours.is_same_as(theirs)
    } else {
      other.position is none
    }
}
