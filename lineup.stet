// Reads the caller's rankings, and matches up their items by identity.

import ./grid { Grid, Halves, Weight, past_the_end, shared_position }

// One list, best first. The items in a tier are tied. A weight of 3 counts as three copies of the
// list, and a weight of 0 switches it off.
pub data Ranking<T: Owned> { tiers: List<List<T>>, weight: Weight = 1 }

// A list with no ties, best first.
pub fn Ranking.of<T: Owned + Copy>(items: [T], weight: Weight = 1) -> Ranking<T> {
  Ranking { tiers: items.map(item => List.filled(1, item)), weight }
}

// What it means for a list to leave out an item that another list names.
pub type LeftOut =
  | tied_last  // The items that it leaves out share all the positions that remain.
  | no_credit  // They earn nothing from it, and count as one position past the last item.
  | abstain    // It has no opinion, so they're judged by the other lists alone.
  | refuse     // It's a mistake.

// `list` is an index into the rankings.
pub type Problem<Id: Owned> = repeated(list: Size, id: Id) | left_out(list: Size, id: Id)

Problem<Id: Owned + Shown> is Shown {
  fn text(self) -> Text {
    match self {
      :repeated(list, id) => "the list at index {list} has {id} more than once"
      :left_out(list, id) => "the list at index {list} leaves out {id}"
    }
  }
}

// An item as one list has it.
pub data Mention<T: Owned> { item: T, position: Halves }

// An item, with its mention in each list.
pub data Candidate<T: Owned, Id: Owned> { id: Id, mentions: List<Mention<T>?> }

// The candidates match the grid's rows. They're in order of identity, so nothing that's worked out
// from the grid depends on which list named an item first.
pub data Lineup<T: Owned, Id: Owned> { candidates: List<Candidate<T, Id>>, grid: Grid }

pub fn line_up<T: Owned + Copy, Id: Owned + Copy + Key + Ordered>(
  rankings: [Ranking<T>],
  identity: fn(T) -> Id,
  left_out: LeftOut,
) -> Lineup<T, Id> {
  candidates = find_candidates(rankings, identity)
  var fallbacks = List<Halves?>()
  for list, ranking in rankings {
    if left_out == :refuse and ranking.weight > 0 {
      if candidates.first_where(candidate => candidate.mentions[list] is none) is some(absent) {
        fail Problem<Id>.left_out(list, absent.id)
      }
    }

    fallbacks.push(left_out_position(ranking, candidates.size, left_out))
  }

  rows = candidates.map(
    candidate => List.filled_by(
      rankings.size,
      list => candidate.mentions[list]?.position else fallbacks[list],
    )
  )
  Lineup { candidates, grid: Grid(rankings.map(ranking => ranking.weight), rows) }
}

fn find_candidates<T: Owned + Copy, Id: Owned + Copy + Key + Ordered>(
  rankings: [Ranking<T>],
  identity: fn(T) -> Id,
) -> List<Candidate<T, Id>> {
  var found = Map<Id, List<Mention<T>?>>()
  for list, ranking in rankings {
    if ranking.weight == 0 { continue }
    var above = 0
    for tier in ranking.tiers {
      for item in tier {
        id = identity(item)
        edit mentions = found.get_or_insert_by(id, () => List.filled(rankings.size, none))

        // The list could mean either position, and the choice would move other items too.
        if mentions[list] is not none { fail Problem<Id>.repeated(list, id) }
        mentions[list] = Mention { item, position: shared_position(above, tier.size) }
      }

      above += tier.size
    }
  }

  var candidates = List<Candidate<T, Id>>()
  for id, mentions in take found { candidates.push(Candidate { id, mentions }) }
  candidates.sort_with((a, b) => a.id < b.id)
  candidates
}

// The position that a list gives to the items that it doesn't name, if it gives them one.
fn left_out_position<T: Owned>(
  ranking: Ranking<T>,
  item_count: Size,
  left_out: LeftOut,
) -> Halves? {
  named = ranking.tiers.sum(tier => tier.size)
  if ranking.weight == 0 or named == item_count { return none }
  match left_out {
    :tied_last => shared_position(named, item_count - named)
    :no_credit => past_the_end(item_count)
    :abstain | :refuse => none
  }
}
