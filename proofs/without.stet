// Proves the claims of `Consensus.without`. proofs/withdrawal.stet says what each step does, going
// by the entries' contributions. Those show what the caller's lists said, so the rules are kept.

part of consensus

import ../poll { no_majority_opposes_all }
import ../withdrawal {
  all_have_same_weights, are_among, has_same_entries, have_same_positions, have_same_weights,
  is_at_or_above, is_mended, keeps_order, outvotes, ties_like_entries,
}

proof fn entries_outlast_withdrawal<T: Owned, Id: Owned>(
  original: Consensus<T, Id>,
  closed: [List<Entry<T, Id>>],
  tiers: [List<Entry<T, Id>>],
  remaining: Consensus<T, Id>,
) {
  require are_among(closed, original.tiers), has_same_entries(closed, tiers)
  require match_but_for_places(remaining.tiers, tiers)

  claim are_among(tiers, original.tiers) and remaining.has_only_entries_of(original)
  claim every tier in remaining.tiers { tier.size > 0 }
  claim every id: Id {
    times_ranked(remaining.tiers, id) == times_ranked(closed, id)
  }
}

// `closed` is the ranking once it has closed up, and `tiers` is that after any repair.
proof fn rules_outlast_withdrawal<T: Owned, Id: Owned>(
  original: Consensus<T, Id>,
  closed: [List<Entry<T, Id>>],
  tiers: [List<Entry<T, Id>>],
  remaining: Consensus<T, Id>,
) {
  require are_among(closed, original.tiers), keeps_order(original.tiers, closed)
  require are_among(tiers, original.tiers), remaining.is_repaired == original.is_repaired
  require original.is_repaired or identical(tiers, closed)
  require if original.is_repaired and all_have_same_weights(closed) { is_mended(closed, tiers) }
  require if all_have_same_weights(closed) and ties_like_entries(original.tiers) {
    ties_like_entries(tiers)
  }

  require match_but_for_places(remaining.tiers, tiers), remaining.has_only_entries_of(original)

  claim every poll: Poll<Id> {
    every method: Method {
      if original.is_fairly_ordered(poll, method) { remaining.is_fairly_ordered(poll, method) }
    }
  } by {
    order_outlasts_withdrawal(poll, method, original, closed, tiers, remaining)
  }

  claim every poll: Poll<Id> {
    if original.shows_majorities(poll) and satisfy_majorities(closed, poll) {
      match_but_for_places(remaining.tiers, closed)
    }
  } by {
    // Repair sees the same majorities as the poll, so it finds nothing to mend.
    shown_majorities_decide(poll, original, closed)
  }
}

proof fn shown_majorities_decide<T: Owned, Id: Owned>(
  poll: Poll<Id>,
  original: Consensus<T, Id>,
  tiers: [List<Entry<T, Id>>],
) {
  require original.shows_majorities(poll), are_among(tiers, original.tiers)

  claim every ours in tiers {
    every a in ours {
      every theirs in tiers {
        every b in theirs {
          outvotes(a.contributions, b.contributions) == poll.majority_prefers(a.id, b.id)
        }
      }
    }
  }

  claim all_have_same_weights(tiers)
  claim withdrawal.is_settled(tiers) == satisfy_majorities(tiers, poll)
}

proof fn order_outlasts_withdrawal<T: Owned, Id: Owned>(
  poll: Poll<Id>,
  method: Method,
  original: Consensus<T, Id>,
  closed: [List<Entry<T, Id>>],
  tiers: [List<Entry<T, Id>>],
  remaining: Consensus<T, Id>,
) {
  require original.is_fairly_ordered(poll, method), remaining.is_repaired == original.is_repaired
  require are_among(closed, original.tiers),
    keeps_order(original.tiers, closed),
    are_among(tiers, original.tiers)
  require if original.is_repaired {
    not all_have_same_weights(closed) or is_mended(closed, tiers)
  } else {
    identical(tiers, closed)
  }

  require if all_have_same_weights(closed) and ties_like_entries(original.tiers) {
    ties_like_entries(tiers)
  }

  require match_but_for_places(remaining.tiers, tiers), remaining.has_only_entries_of(original)

  claim remaining.is_fairly_ordered(poll, method)

  shown_majorities_decide(poll, original, closed)
  shown_majorities_decide(poll, original, tiers)
  prove withdrawal.only_majorities_moved(closed, tiers)
  prove every j in 0..tiers.size {
    every i in 0..=j {
      every a in tiers[i] {
        every b in tiers[j] { is_fair_lead(poll, method, a, b) }
      }
    }
  } by {
    lead_is_fair(poll, method, original, closed, a, b)
  }

  places_leave_order(poll, method, tiers, remaining)
  likeness_outlasts_withdrawal(poll, original, tiers, remaining)
}

proof fn likeness_outlasts_withdrawal<T: Owned, Id: Owned>(
  poll: Poll<Id>,
  original: Consensus<T, Id>,
  tiers: [List<Entry<T, Id>>],
  remaining: Consensus<T, Id>,
) {
  require original.shows_likeness(poll), original.ties_like_items(poll)
  require if ties_like_entries(original.tiers) { ties_like_entries(tiers) }
  require match_but_for_places(remaining.tiers, tiers), remaining.has_only_entries_of(original)

  claim remaining.shows_likeness(poll) and remaining.ties_like_items(poll)

  prove ties_like_entries(original.tiers)
}

// It's fair for a to be above b, or tied with it.
spec fn is_fair_lead<T: Owned, Id: Owned>(
  poll: Poll<Id>,
  method: Method,
  a: Entry<T, Id>,
  b: Entry<T, Id>,
) -> Bool {
  not poll.all_prefer(b.id, a.id)
    and (not outscores(b.score, a.score, method) or poll.majority_prefers(a.id, b.id))
}

proof fn lead_is_fair<T: Owned, Id: Owned>(
  poll: Poll<Id>,
  method: Method,
  original: Consensus<T, Id>,
  closed: [List<Entry<T, Id>>],
  a: Entry<T, Id>,
  b: Entry<T, Id>,
) {
  require original.is_fairly_ordered(poll, method), keeps_order(original.tiers, closed)
  require is_at_or_above(closed, a, b) or poll.majority_prefers(a.id, b.id)

  claim is_fair_lead(poll, method, a, b)

  if is_at_or_above(closed, a, b) {
    prove is_at_or_above(original.tiers, a, b)
  } else if poll.all_prefer(b.id, a.id) {
    // Repair moved a, so a majority prefers it, and the lists can't all prefer b.
    no_majority_opposes_all(poll, b.id, a.id)
  }
}

proof fn places_leave_order<T: Owned, Id: Owned>(
  poll: Poll<Id>,
  method: Method,
  tiers: [List<Entry<T, Id>>],
  placed: Consensus<T, Id>,
) {
  require match_but_for_places(placed.tiers, tiers)
  require every j in 0..tiers.size {
    every i in 0..=j {
      every a in tiers[i] {
        every b in tiers[j] { is_fair_lead(poll, method, a, b) }
      }
    }
  }

  claim placed.keeps_agreement(poll) and placed.only_majorities_pass(poll, method)
  claim if satisfy_majorities(tiers, poll) { placed.satisfies_majorities(poll) }
}
