// Combines several rankings, which may be partial or tied, into one.

pub module

part proofs/consensus, proofs/order, proofs/positions, proofs/without

import ./dispute
import ./fraction { sum_bottom, sum_top }
import ./grid { Row }
import ./lineup { Lineup, Mention }
import ./outcome { Outcome }
import ./poll { Poll, min_lists_leaves_verdicts, poll_of }
import ./quorum { are_set_aside, are_struck_out }
import ./reordering { is_order }
import ./scoring { Score, outscores }
import ./withdrawal { closed_up, match_but_for_places }

pub type Fraction = fraction.Fraction
pub type Weight = grid.Weight
pub type Ranking<T: Owned> = lineup.Ranking<T>
pub type LeftOut = lineup.LeftOut
pub type Problem<Id: Owned> = lineup.Problem<Id>
pub type MinLists = quorum.MinLists
pub type SetAside<T: Owned, Id: Owned> = quorum.SetAside<T, Id>
pub type Offset = scoring.Offset
pub type Method = scoring.Method

pub data Consensus<T: Owned, Id: Owned> {
  // The combined ranking, best first. The entries in a tier are tied, and no tier is empty.
  tiers: List<List<Entry<T, Id>>>,

  // The items that too few lists name to be ranked, in order of identity.
  set_aside: List<SetAside<T, Id>> = [],

  // Whether repair was asked for, in which case `without` keeps the ranking repaired.
  is_repaired: Bool = false,
}

pub data Entry<T: Owned, Id: Owned> {
  id: Id,
  place: Size,  // One more than the number of items above it, so a tie gives 1, 2, 2, 4.
  score: Fraction,  // Repair moves an entry without changing its score.
  spread: Fraction,  // How many positions the lists are from their median, on a weighted average.
  contributions: List<Contribution<T>>,  // One for each list, in the order they were supplied.
}

// What one list made of one item.
pub data Contribution<T: Owned> {
  item: T?,             // The list's own copy, or none if it left the item out.
  position: Fraction?,  // The position that was counted, or none if the list had no say.
  share: Fraction,      // An entry's shares add up to its score.
  weight: Weight = 1,   // The list's weight.
}

// Combines the rankings. Items with the same identity are the same item. With `repair`, neighbors
// are then swapped until none sits directly above one that a weighted majority prefers. An item
// that fewer than `min_lists` lists name is set aside, and struck from the lists first.
pub fn combine<T: Owned + Copy, Id: Owned + Copy + Key + Ordered>(
  rankings: [Ranking<T>],
  identity: fn(T) -> Id,
  method: Method,
  left_out: LeftOut,
  repair: Bool = false,
  min_lists: MinLists = 1,
) -> Consensus<T, Id> fails Problem<Id> {
  spec poll = poll_of(rankings, identity, left_out).with_min_lists(min_lists)

  // A call fails exactly when a list is at fault, and says which.
  claim succeeds == poll.is_acceptable()
  claim if fails problem { poll.has_first_problem(problem) }

  // Every item of every list that counts is either ranked or set aside, exactly once.
  claim if succeeds { result.has_each_once(poll) and result.accounts_for_all(poll) }
  claim if succeeds {
    are_set_aside(rankings, identity, min_lists, result.set_aside)
  }

  // An item that every list puts strictly above another ends up strictly above it.
  claim if succeeds { result.keeps_agreement(poll) }

  // Items that no list tells apart share a place.
  claim if succeeds { result.ties_like_items(poll) }

  // After repair, no item sits directly above one that a weighted majority prefers.
  claim if succeeds and repair { result.satisfies_majorities(poll) }

  // Only repair gets an item past one with a better score, and only if a majority prefers it.
  claim if succeeds and not repair { result.follows_scores(method) }
  claim if succeeds { result.only_majorities_pass(poll, method) }

  claim if succeeds { result.has_right_places() }

  // The result has what `without` needs to keep those rules.
  claim if succeeds {
    result.is_repaired == repair and result.shows_majorities(poll) and result.shows_likeness(poll)
  }

  // No pile has a head start.
  claim if succeeds and left_out == :stretch {
    every list in 0..rankings.size { result.averages_the_middle(list) }
  }

  // The tiers, scores, spreads and contributions come from the caller's own weights and positions,
  // once what's set aside is struck out.
  claim if succeeds {
    result.is_of_kept(rankings, identity, method, left_out, repair, min_lists)
  }

  proof min_lists_leaves_verdicts(poll_of(rankings, identity, left_out), min_lists)
  if min_lists <= 1 { return rank(rankings, identity, method, left_out, repair) }

  set_aside = quorum.find_set_aside(rankings, identity, min_lists)
  kept = quorum.strike_out(rankings, identity, set_aside)
  proof quorum.others_are_kept(rankings, identity, left_out, min_lists, kept)
  ranked = rank(kept, identity, method, left_out, repair)
  proof rules_outlast_striking(poll, poll_of(kept, identity, left_out), method, repair, ranked)
  proof quorum.each_is_set_aside_once(rankings, identity, left_out, min_lists, set_aside)
  Consensus { ..ranked, set_aside }
}

// Ranks every item that the lists name.
fn rank<T: Owned + Copy, Id: Owned + Copy + Key + Ordered>(
  rankings: [Ranking<T>],
  identity: fn(T) -> Id,
  method: Method,
  left_out: LeftOut,
  repair: Bool,
) -> Consensus<T, Id> fails Problem<Id> {
  spec poll = poll_of(rankings, identity, left_out)

  claim succeeds == poll.is_acceptable()
  claim if fails problem { poll.has_first_problem(problem) }
  claim if succeeds {
    result.keeps_rules(poll, method, repair) and result.set_aside.is_empty()
  }

  claim if succeeds { result.has_right_places() and result.is_repaired == repair }
  claim if succeeds { result.is_of(rankings, identity, method, left_out, repair) }
  claim if succeeds and left_out == :stretch {
    every list in 0..rankings.size { result.averages_the_middle(list) }
  }

  lined_up = lineup.line_up(rankings, identity, left_out)
  decided = outcome.decide(lined_up.grid, method, repair)
  combined = report(lined_up, decided, repair)
  proof rules_carry_over(poll, lined_up, method, decided, combined)
  proof positions_carry_over(poll, lined_up, decided, combined)
  proof majorities_carry_over(poll, lined_up, decided, combined)
  proof likeness_carries_over(poll, lined_up, decided, combined)
  combined
}

// The order in which the lists are supplied makes no difference, except to the order of each
// item's contributions or copies, and to which list a failure names.
pub proof fn order_is_ignored<T: Owned + Copy, Id: Owned + Copy + Key + Ordered>(
  rankings: [Ranking<T>],
  order: [Int],
  shuffled: [Ranking<T>],
  identity: fn(T) -> Id,
  method: Method,
  left_out: LeftOut,
  repair: Bool,
  min_lists: MinLists,
) {
  require is_order(order, rankings.size), shuffled.size == rankings.size
  require every list, from in order { identical(shuffled[list], rankings[from]) }

  claim poll_of(rankings, identity, left_out).with_min_lists(min_lists).is_acceptable()
    == poll_of(shuffled, identity, left_out).with_min_lists(min_lists).is_acceptable()
  claim if combine(rankings, identity, method, left_out, repair, min_lists) returns ours {
    if combine(shuffled, identity, method, left_out, repair, min_lists) returns theirs {
      ours.matches(order, theirs)
    }
  }

  polls_match(rankings, order, shuffled, identity, left_out, min_lists)
  if combine(rankings, identity, method, left_out, repair, min_lists) returns ours {
    if combine(shuffled, identity, method, left_out, repair, min_lists) returns theirs {
      results_match(
        rankings, order, shuffled, identity, method, left_out, repair, min_lists, ours, theirs,
      )
    }
  }
}

fn report<T: Owned + Copy, Id: Owned + Copy>(
  lined_up: Lineup<T, Id>,
  decided: Outcome,
  is_repaired: Bool,
) -> Consensus<T, Id> {
  // What was proved of the outcome carries over, since each entry stands where its row does.
  claim result.reports(lined_up, decided)
  claim result.has_right_places() and result.set_aside.is_empty()
  claim result.is_repaired == is_repaired

  var tiers = List<List<Entry<T, Id>>>(), place: Size = 1
  for tier in decided.tiers {
    invariant place == 1 + tiers.sum(above => above.size)
    invariant every at, done in tiers {
      every entry in done { entry.place == 1 + tiers[..at].sum(above => above.size) }
    }

    tiers.push(tier.map(row => entry(lined_up, row, decided.scores[row], place)))
    place += tier.size
  }

  Consensus { tiers, is_repaired }
}

fn entry<T: Owned + Copy, Id: Owned + Copy>(
  lined_up: Lineup<T, Id>,
  row: Row,
  score: Score,
  place: Size,
) -> Entry<T, Id> {
  claim reports_row(lined_up, row, score, result) and result.place == place

  candidate = lined_up.candidates[row]
  contributions = List.filled_by(score.shares.size, list => Contribution<T> {
    item: candidate.mentions[list]?.item,
    position: lined_up.grid.position(row, list).map(position => lined_up.grid.value(position)),
    share: score.shares[list],
    weight: lined_up.grid.weights[list],
  })

  Entry {
    id: candidate.id,
    place,
    score: score.total,
    spread: dispute.spread(lined_up.grid, row),
    contributions,
  }
}

// The tiers, with only the items' identities.
pub fn Consensus.ids<T: Owned, Id: Owned + Copy>(self) -> List<List<Id>> {
  claim result.size == @tiers.size
  claim every at, tier in @tiers { identical(result[at], tier.map(entry => entry.id)) }

  @tiers.map(tier => tier.map(entry => entry.id))
}

// All the entries in one list, best first.
pub fn Consensus.entries<T: Owned + Copy, Id: Owned + Copy>(self) -> List<Entry<T, Id>> {
  // Each entry comes after all those in the tiers above it, and those before it in its own.
  claim result.size == @tiers.sum(tier => tier.size)
  claim every level, tier in @tiers {
    every at, entry in tier {
      identical(result[@tiers[..level].sum(above => above.size) + at], entry)
    }
  }

  @tiers.flat_map(tier => copy tier)
}

// Up to `count` entries that the lists disagree about, widest spread first. Those with equal
// spreads are in the order of the consensus.
pub fn Consensus.most_disputed<T: Owned + Copy, Id: Owned + Copy>(
  self,
  count: Size,
) -> List<Entry<T, Id>> {
  // No disputed entry is passed over while there's room, and nothing else is listed.
  claim result.size == min(count, @tiers.sum(tier => tier.count(entry => entry.is_disputed())))
  claim every entry in result {
    entry.is_disputed() and any tier in @tiers { tier.has(entry) }
  }

  // No entry is listed twice.
  claim every entry in result {
    result.count_of(entry) <= @tiers.sum(tier => tier.count_of(entry))
  }

  // The widest come first, and none that's left out is wider than one that's listed. This supposes
  // that comparing two spreads doesn't run out of memory.
  claim if @can_compare_spreads() { is_widest_first(result) and @has_none_wider_than(result) }

  var disputed = List<read Entry<T, Id>>()
  for at, tier in @tiers {
    invariant disputed.size == @tiers[..at].sum(done => done.count(entry => entry.is_disputed()))
    invariant every entry in disputed {
      entry.is_disputed() and any from in @tiers { from.has(entry) }
    }

    invariant every entry: Entry<T, Id> {
      disputed.count_of(entry)
        == if entry.is_disputed() { @tiers[..at].sum(done => done.count_of(entry)) } else { 0 }
    }

    spec before = disputed.size
    spec earlier = disputed
    for next, entry in tier {
      invariant disputed.size == before + tier[..next].count(done => done.is_disputed())
      invariant every other: Entry<T, Id> {
        disputed.count_of(other)
          == earlier.count_of(other)
            + if other.is_disputed() { tier[..next].count_of(other) } else { 0 }
      }

      if not entry.spread.is_zero() { disputed.push(entry) }
    }
  }

  proof if @can_compare_spreads() { spreads_are_ordered(self, disputed) }
  disputed.sort_with((a, b) => b.spread.is_less_than(a.spread))
  prove if @can_compare_spreads() { is_widest_first(disputed) }
  listed = disputed.first_items(count).map(entry => copy entry)
  proof first_are_widest(self, disputed, listed)
  listed
}

// A new consensus without the items that have these identities. Nothing is scored again: the
// ranking closes up, and places are counted afresh. An identity that isn't there is ignored.
// Closing up makes new neighbors, so a ranking that was repaired is repaired again.
pub fn Consensus.without<T: Owned + Copy, Id: Owned + Copy + Key>(
  self,
  ids: [Id],
) -> Consensus<T, Id> {
  spec others = closed_up(@tiers, Set.of(ids))

  // An entry that remains keeps its score, spread and contributions.
  claim result.has_only_entries_of(self)

  // No withdrawn item appears, and every other is ranked or set aside as it was.
  claim every id: Id {
    result.times(id) == if ids.has(id) { 0 } else { @times(id) }
  }

  claim identical(result.set_aside, @set_aside.filter(item => not ids.has(item.id)))

  claim result.has_right_places() and every tier in result.tiers { tier.size > 0 }
  claim result.is_repaired == @is_repaired

  // The ranking just closes up, unless it was repaired and a majority would then swap neighbors.
  claim if not @is_repaired { match_but_for_places(result.tiers, others) }
  claim every poll: Poll<Id> {
    if @shows_majorities(poll) and satisfy_majorities(others, poll) {
      match_but_for_places(result.tiers, others)
    }
  }

  // The rules on order that `combine` claims still hold, and so they will after another withdrawal.
  claim every poll: Poll<Id> {
    every method: Method {
      if @is_fairly_ordered(poll, method) { result.is_fairly_ordered(poll, method) }
    }
  }

  withdrawn = Set.of(ids)
  closed = withdrawal.close_up(@tiers, withdrawn)
  spec before = closed
  tiers = if @is_repaired { withdrawal.repair_again(closed) } else { closed }
  remaining = Consensus {
    tiers: withdrawal.with_places(tiers),
    set_aside: @set_aside.filter(item => not withdrawn.has(item.id)),
    is_repaired: @is_repaired,
  }

  proof withdrawal.closing_keeps_the_rest(@tiers, withdrawn)
  proof if ties_like_entries(@tiers) { withdrawal.closing_parts_no_like_entries(@tiers, withdrawn) }
  proof entries_outlast_withdrawal(self, before, tiers, remaining)
  proof rules_outlast_withdrawal(self, before, tiers, remaining)
  remaining
}

// The copies of this item that the lists supplied. There's at least one. They can differ in all but
// their identity, and choosing the first would make the order of the lists matter, so you choose.
pub fn Entry.items<T: Owned + Copy, Id: Owned>(self) -> List<T> {
  claim every item: T {
    result.count_of(item) == @contributions.count(from => identical(from.item, some(item)))
  }

  @contributions.filter_map(contribution => contribution.item)
}

// The claims are written in terms of these definitions, which are never compiled.

spec fn Consensus.has_each_once(self, poll: Poll<Id>) -> Bool {
  (every tier in @tiers { tier.size > 0 }) and every id: Id { @times(id) == Int(poll.ranks(id)) }
}

spec fn Consensus.accounts_for_all(self, poll: Poll<Id>) -> Bool {
  every id: Id {
    @times(id) + @set_aside.count(item => identical(item.id, id)) == Int(poll.names(id))
  }
}

spec fn Consensus.times(self, id: Id) -> Int {
  @tiers.sum(tier => tier.count(entry => identical(entry.id, id)))
}

spec fn Consensus.keeps_agreement(self, poll: Poll<Id>) -> Bool {
  every j in 0..@tiers.size {
    every i in 0..=j {
      every a in @tiers[i] {
        every b in @tiers[j] { not poll.all_prefer(b.id, a.id) }
      }
    }
  }
}

spec fn Consensus.ties_like_items(self, poll: Poll<Id>) -> Bool {
  opaque

  every i, ours in @tiers {
    every j, theirs in @tiers {
      every a in ours {
        every b in theirs { i == j or not poll.are_alike(a.id, b.id) }
      }
    }
  }
}

spec fn Consensus.satisfies_majorities(self, poll: Poll<Id>) -> Bool {
  satisfy_majorities(@tiers, poll)
}

// This holds between all the entries of neighboring tiers, and from left to right within a tier.
spec fn satisfy_majorities<T: Owned, Id: Owned>(
  tiers: [List<Entry<T, Id>>],
  poll: Poll<Id>,
) -> Bool {
  (every at in 1..tiers.size {
    every b in tiers[at] {
      every a in tiers[at - 1] { not poll.majority_prefers(b.id, a.id) }
    }
  })
    and every tier in tiers {
      every at in 1..tier.size { not poll.majority_prefers(tier[at].id, tier[at - 1].id) }
    }
}

spec fn Consensus.follows_scores(self, method: Method) -> Bool {
  every i in 0..@tiers.size {
    every j in 0..@tiers.size {
      every a in @tiers[i] {
        every b in @tiers[j] { outscores(a.score, b.score, method) == (i < j) }
      }
    }
  }
}

spec fn Consensus.only_majorities_pass(self, poll: Poll<Id>, method: Method) -> Bool {
  every j in 0..@tiers.size {
    every i in 0..=j {
      every a in @tiers[i] {
        every b in @tiers[j] {
          if outscores(b.score, a.score, method) { poll.majority_prefers(a.id, b.id) }
        }
      }
    }
  }
}

// The weights and positions in the contributions give the same majorities as the caller's lists.
spec fn Consensus.shows_majorities(self, poll: Poll<Id>) -> Bool {
  opaque

  every ours in @tiers {
    every a in ours {
      every theirs in @tiers {
        every b in theirs {
          withdrawal.weigh_alike(a.contributions, b.contributions)
            and withdrawal.outvotes(a.contributions, b.contributions)
              == poll.majority_prefers(a.id, b.id)
        }
      }
    }
  }
}

// Two entries have the same positions just when the caller's lists make them alike.
spec fn Consensus.shows_likeness(self, poll: Poll<Id>) -> Bool {
  opaque

  every ours in @tiers {
    every a in ours {
      every theirs in @tiers {
        every b in theirs {
          withdrawal.have_same_positions(a.contributions, b.contributions)
            == poll.are_alike(a.id, b.id)
        }
      }
    }
  }
}

// Rules 1, 3, 4 and 10 of NOTES.md, and what `without` needs to keep them.
internal spec fn Consensus.is_fairly_ordered(self, poll: Poll<Id>, method: Method) -> Bool {
  opaque

  (every vote in poll.votes { vote.weight >= 0 })
    and @shows_majorities(poll)
    and @shows_likeness(poll)
    and @keeps_agreement(poll)
    and @ties_like_items(poll)
    and @only_majorities_pass(poll, method)
    and (not @is_repaired or @satisfies_majorities(poll))
}

spec fn Consensus.has_only_entries_of(self, original: Consensus<T, Id>) -> Bool {
  every tier in @tiers {
    every entry in tier {
      any from in original.tiers {
        any was in from { identical(entry, Entry { ..was, place: entry.place }) }
      }
    }
  }
}

spec fn Entry.is_disputed(self) -> Bool { @spread.top() > 0 }

spec fn Consensus.can_compare_spreads(self) -> Bool {
  opaque

  every ours in @tiers {
    every a in ours {
      every theirs in @tiers {
        every b in theirs { a.spread.is_less_than(b.spread) returns _ }
      }
    }
  }
}

spec fn is_widest_first<T: Owned, Id: Owned>(entries: [Entry<T, Id>]) -> Bool {
  every j in 0..entries.size {
    every i in 0..j { not entries[i].spread.is_below(entries[j].spread) }
  }
}

spec fn Consensus.has_none_wider_than(self, listed: [Entry<T, Id>]) -> Bool {
  opaque

  every tier in @tiers {
    every entry in tier {
      listed.has(entry) or every other in listed { not other.spread.is_below(entry.spread) }
    }
  }
}

spec fn Consensus.has_right_places(self) -> Bool {
  every at, tier in @tiers {
    every entry in tier { entry.place == 1 + @tiers[..at].sum(above => above.size) }
  }
}

// The positions that a list counts average (n + 1) / 2.
spec fn Consensus.averages_the_middle(self, list: Int) -> Bool {
  entries = @tiers.flat_map(tier => tier)
  counted = entries.filter_map(entry => entry.position_in(list))
  2 * sum_top(counted) == counted.size * (entries.size + 1) * sum_bottom(counted)
}

spec fn Entry.position_in(self, list: Int) -> Fraction? {
  from = try @contributions.get(list)
  from.position
}

// Each contribution shows the position that README.md gives.
spec fn Consensus.has_positions(self, poll: Poll<Id>) -> Bool {
  opaque

  entries = @tiers.flat_map(tier => tier)
  every entry in entries {
    every list, vote in poll.votes {
      vote.counts(entry.id, entries.size, poll.left_out, entry.position_in(list))
    }
  }
}

spec fn Consensus.is_of_kept<T: Owned, Id: Owned + Ordered>(
  self,
  rankings: [Ranking<T>],
  identity: fn(T) -> Id,
  method: Method,
  left_out: LeftOut,
  repair: Bool,
  min_lists: Int,
) -> Bool {
  if min_lists <= 1 { return @is_of(rankings, identity, method, left_out, repair) }
  any kept: List<Ranking<T>> {
    are_struck_out(rankings, identity, min_lists, kept)
      and @is_of(kept, identity, method, left_out, repair)
  }
}

spec fn Consensus.is_of<T: Owned, Id: Owned + Ordered>(
  self,
  rankings: [Ranking<T>],
  identity: fn(T) -> Id,
  method: Method,
  left_out: LeftOut,
  repair: Bool,
) -> Bool {
  @has_positions(poll_of(rankings, identity, left_out)) and any lined_up: Lineup<T, Id> {
    any decided: Outcome {
      lined_up.is_of(rankings, identity, left_out)
        and decided.is_of(lined_up.grid, method, repair)
        and @reports(lined_up, decided)
    }
  }
}

// The other is the same, except that its contribution or copy at each index is this one's at
// `order[index]`.
internal spec fn Consensus.matches(self, order: [Int], other: Consensus<T, Id>) -> Bool {
  @tiers_match(order, other)
    and @is_repaired == other.is_repaired
    and quorum.are_reordered(@set_aside, order, other.set_aside)
}

spec fn Consensus.tiers_match(self, order: [Int], other: Consensus<T, Id>) -> Bool {
  other.tiers.size == @tiers.size and every i, tier in @tiers {
    other.tiers[i].size == tier.size
      and every at, entry in tier { entry.matches(order, other.tiers[i][at]) }
  }
}

spec fn Entry.matches(self, order: [Int], other: Entry<T, Id>) -> Bool {
  identical(@id, other.id)
    and @place == other.place
    and @score.is_same_as(other.score)
    and @spread.is_same_as(other.spread)
    and @contributions.size == order.size
    and other.contributions.size == order.size
    and every list, from in order {
      0 <= from < order.size and @contributions[from].matches(other.contributions[list])
    }
}

spec fn Contribution.matches(self, other: Contribution<T>) -> Bool {
  identical(@item, other.item)
    and @share.is_same_as(other.share)
    and @weight == other.weight
    and if @position is some(ours) {
      other.position is some(theirs) and ours.is_same_as(theirs)
    } else {
      other.position is none
    }
}

spec fn Consensus.reports(self, lined_up: Lineup<T, Id>, decided: Outcome) -> Bool {
  @tiers.size == decided.tiers.size
    and every at, tier in decided.tiers { reports_tier(lined_up, decided, tier, @tiers[at]) }
}

spec fn reports_tier<T: Owned, Id: Owned>(
  lined_up: Lineup<T, Id>,
  decided: Outcome,
  rows: [Row],
  entries: [Entry<T, Id>],
) -> Bool {
  entries.size == rows.size and every at, row in rows {
    row < decided.scores.size and reports_row(lined_up, row, decided.scores[row], entries[at])
  }
}

spec fn reports_row<T: Owned, Id: Owned>(
  lined_up: Lineup<T, Id>,
  row: Row,
  score: Score,
  entry: Entry<T, Id>,
) -> Bool {
  row < lined_up.candidates.size
    and identical(entry.id, lined_up.candidates[row].id)
    and entry.score == score.total
    and dispute.is_spread(lined_up.grid, row, entry.spread)
    and entry.contributions.size == score.shares.size
    and every list, from in entry.contributions {
      from.share == score.shares[list] and reports_cell(lined_up, row, list, from)
    }
}

spec fn reports_cell<T: Owned, Id: Owned>(
  lined_up: Lineup<T, Id>,
  row: Row,
  list: Int,
  from: Contribution<T>,
) -> Bool {
  opaque

  candidate = lined_up.candidates.get(row) else return false
  mention = candidate.mentions.get(list) else return false
  identical(from.item, mention?.item)
    and from.weight == lined_up.grid.weight(list)
    and if lined_up.grid.counted(row, list) is some(ticks) {
      from.position is some(position) and position.equals(ticks, 2 * lined_up.grid.half())
    } else {
      from.position is none
    }
}
