part of poll

// A list names no more items than there are, and fewer if it leaves one out.
pub proof fn leaves_room<Id: Owned + Ordered>(poll: Poll<Id>, ids: [Id], list: Int) {
  require poll.has_items(ids), 0 <= list < poll.votes.size

  spec vote = poll.votes[list]

  require vote.weight > 0, vote.is_known(), not vote.repeats()

  claim every id in ids { size_of(vote.tiers) < ids.size + vote.times(id) }

  prove every tier in vote.tiers {
    every id in tier.ids { id is some(known) and ids.has(known) }
  } by {
    if id is some(known) { prove vote.times(known) > 0 }
  }

  tiers_are_counted(vote.tiers, ids)
  prove every at in 0..ids.size { size_of(vote.tiers) < ids.size + vote.times(ids[at]) } by {
    sum_without(ids, at, id => times_among(vote.tiers, id))
    sum_bounds(ids.without(at), id => times_among(vote.tiers, id), 0, 1)
  }
}

proof fn tiers_are_counted<Id: Owned>(tiers: [Tier<Id>], ids: [Id]) {
  require every tier in tiers {
    every id in tier.ids { id is some(known) and ids.has(known) }
  }

  decreases tiers.size

  claim size_of(tiers) <= ids.sum(id => times_among(tiers, id))

  if tiers.last() is some(last) {
    spec rest = tiers[..tiers.size - 1]
    tiers_are_counted(rest, ids)
    tier_is_counted(last.ids, ids)
    prove every id in ids {
      times_among(tiers, id) == times_among(rest, id) + last.ids.count_of(some(id))
    }

    prove ids.sum(id => times_among(tiers, id))
      == ids.sum(id => times_among(rest, id)) + ids.sum(id => last.ids.count_of(some(id)))
  }
}

proof fn tier_is_counted<Id: Owned>(tier: [Id?], ids: [Id]) {
  require every id in tier { id is some(known) and ids.has(known) }
  decreases tier.size

  claim tier.size <= ids.sum(id => tier.count_of(some(id)))

  if tier.size > 0 {
    spec rest = tier[..tier.size - 1]
    tier_is_counted(rest, ids)
    prove every id in ids { rest.count_of(some(id)) <= tier.count_of(some(id)) }
    prove any id in ids { rest.count_of(some(id)) < tier.count_of(some(id)) }
    prove ids.sum(id => rest.count_of(some(id))) < ids.sum(id => tier.count_of(some(id)))
  }
}
