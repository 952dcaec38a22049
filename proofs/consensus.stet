part of consensus

// `left` is the poll with what's set aside struck out.
proof fn rules_outlast_striking<T: Owned, Id: Owned>(
  poll: Poll<Id>,
  left: Poll<Id>,
  method: Method,
  ranked: Consensus<T, Id>,
) {
  require ranked.has_each_once(left), ranked.is_fairly_ordered(left, method)
  require quorum.agree_on_ranked(poll, left), every vote in poll.votes { vote.weight >= 0 }

  claim ranked.has_each_once(poll) and ranked.is_fairly_ordered(poll, method)

  prove every tier in ranked.tiers {
    every entry in tier { poll.ranks(entry.id) }
  }
}

proof fn spreads_are_ordered<T: Owned, Id: Owned>(
  combined: Consensus<T, Id>,
  entries: [Entry<T, Id>],
) {
  require combined.can_compare_spreads()
  require every entry in entries {
    any tier in combined.tiers { tier.has(entry) }
  }

  claim every a in entries {
    every b in entries { a.spread.is_less_than(b.spread) returns _ }
  }

  claim is_strict_weak_order(entries, (a, b) => b.spread.is_less_than(a.spread))
}

proof fn first_are_widest<T: Owned, Id: Owned>(
  combined: Consensus<T, Id>,
  disputed: [Entry<T, Id>],
  listed: [Entry<T, Id>],
) {
  require listed.size <= disputed.size, identical(listed, disputed[..listed.size])
  require every entry: Entry<T, Id> {
    disputed.count_of(entry)
      == if entry.is_disputed() { combined.tiers.sum(tier => tier.count_of(entry)) } else { 0 }
  }

  claim every entry in listed {
    listed.count_of(entry) <= combined.tiers.sum(tier => tier.count_of(entry))
  }

  claim if is_widest_first(disputed) {
    is_widest_first(listed) and combined.has_none_wider_than(listed)
  }

  prove every tier in combined.tiers {
    every entry in tier { not entry.is_disputed() or disputed.has(entry) }
  }
}
