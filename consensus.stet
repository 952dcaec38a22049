// Combines several rankings, which may be partial or tied, into one.

pub module

import ./dispute
import ./fraction
import ./grid { Row }
import ./lineup { Lineup }
import ./outcome { Outcome }
import ./scoring { Score }

pub type Fraction = fraction.Fraction
pub type Weight = grid.Weight
pub type Ranking<T: Owned> = lineup.Ranking<T>
pub type LeftOut = lineup.LeftOut
pub type Problem<Id: Owned> = lineup.Problem<Id>
pub type Offset = scoring.Offset
pub type Method = scoring.Method

// The combined ranking, best first. The entries in a tier are tied, and no tier is empty.
pub data Consensus<T: Owned, Id: Owned> { tiers: List<List<Entry<T, Id>>> }

pub data Entry<T: Owned, Id: Owned> {
  id: Id,
  place: Size,  // One more than the number of items above it, so a tie gives 1, 2, 2, 4.
  score: Fraction,  // Repair moves an entry without changing its score.
  spread: Fraction,  // How many positions the lists are from their median, on a weighted average.
  contributions: List<Contribution<T>>,  // One for each list, in the order they were supplied.
}

// What one list made of one item.
pub data Contribution<T: Owned> {
  item: T?,             // The list's own copy, or none if it left the item out.
  position: Fraction?,  // The position that was counted, or none if the list had no say.
  share: Fraction,      // An entry's shares add up to its score.
}

// Combines the rankings. Items with the same identity are the same item. With `repair`, neighbors
// are then swapped until none sits directly above one that a weighted majority prefers.
pub fn combine<T: Owned + Copy, Id: Owned + Copy + Key + Ordered>(
  rankings: [Ranking<T>],
  identity: fn(T) -> Id,
  method: Method,
  left_out: LeftOut,
  repair: Bool = false,
) -> Consensus<T, Id> fails Problem<Id> {
  lined_up = lineup.line_up(rankings, identity, left_out)
  report(lined_up, outcome.decide(lined_up.grid, method, repair))
}

fn report<T: Owned + Copy, Id: Owned + Copy>(
  lined_up: Lineup<T, Id>,
  decided: Outcome,
) -> Consensus<T, Id> {
  // What was proved of the outcome carries over, since each entry stands where its row does.
  claim result.tiers.size == decided.tiers.size
  claim every at, tier in decided.tiers { reports_tier(lined_up, decided, tier, result.tiers[at]) }

  var tiers = List<List<Entry<T, Id>>>(), place: Size = 1
  for tier in decided.tiers {
    tiers.push(tier.map(row => entry(lined_up, row, decided.scores[row], place)))
    place += tier.size
  }

  Consensus { tiers }
}

fn entry<T: Owned + Copy, Id: Owned + Copy>(
  lined_up: Lineup<T, Id>,
  row: Row,
  score: Score,
  place: Size,
) -> Entry<T, Id> {
  claim reports_row(lined_up, row, score, result)

  candidate = lined_up.candidates[row]
  contributions = List.filled_by(score.shares.size, list => Contribution<T> {
    item: candidate.mentions[list]?.item,
    position: lined_up.grid.rows[row][list].map(halves => Fraction(halves, 2)),
    share: score.shares[list],
  })

  Entry {
    id: candidate.id,
    place,
    score: score.total,
    spread: dispute.spread(lined_up.grid, row),
    contributions,
  }
}

// The tiers, with only the items' identities.
pub fn Consensus.ids<T: Owned, Id: Owned + Copy>(self) -> List<List<Id>> {
  @tiers.map(tier => tier.map(entry => entry.id))
}

// All the entries in one list, best first.
pub fn Consensus.entries<T: Owned + Copy, Id: Owned + Copy>(self) -> List<Entry<T, Id>> {
  @tiers.flat_map(tier => copy tier)
}

// Up to `count` entries that the lists disagree about, widest spread first. Those with equal
// spreads are in the order of the consensus.
pub fn Consensus.most_disputed<T: Owned + Copy, Id: Owned + Copy>(
  self,
  count: Size,
) -> List<Entry<T, Id>> {
  var disputed = List<read Entry<T, Id>>()
  for tier in @tiers {
    for entry in tier {
      if not entry.spread.is_zero() { disputed.push(entry) }
    }
  }

  disputed.sort_with((a, b) => b.spread.is_less_than(a.spread))
  disputed.first_items(count).map(entry => copy entry)
}

// The copies of this item that the lists supplied. There's at least one. They can differ in all but
// their identity, and choosing the first would make the order of the lists matter, so you choose.
pub fn Entry.items<T: Owned + Copy, Id: Owned>(self) -> List<T> {
  @contributions.filter_map(contribution => contribution.item)
}

// The claims are written in terms of these definitions, which are never compiled.

spec fn reports_tier<T: Owned, Id: Owned>(
  lined_up: Lineup<T, Id>,
  decided: Outcome,
  rows: [Row],
  entries: [Entry<T, Id>],
) -> Bool {
  entries.size == rows.size and every at, row in rows {
    row < decided.scores.size and reports_row(lined_up, row, decided.scores[row], entries[at])
  }
}

spec fn reports_row<T: Owned, Id: Owned>(
  lined_up: Lineup<T, Id>,
  row: Row,
  score: Score,
  entry: Entry<T, Id>,
) -> Bool {
  row < lined_up.candidates.size
    and identical(entry.id, lined_up.candidates[row].id)
    and entry.score == score.total
    and entry.contributions.size == score.shares.size
    and every list, from in entry.contributions { from.share == score.shares[list] }
}
