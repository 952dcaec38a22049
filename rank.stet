// The main steps of `combine`: line the lists up in a grid, decide the order of its rows, and
// report each row as an entry.

part of consensus

import ./dispute
import ./grid { Row }
import ./lineup { Lineup }
import ./outcome { Outcome }
import ./places { places_of }
import ./scoring { Score }

// Ranks every item that the lists name.
fn rank<T: Owned + Copy, Id: Owned + Copy + Key + Ordered>(
  rankings: [Ranking<T>],
  identity: fn(T) -> Id,
  method: Method,
  left_out: LeftOut,
  repair: Bool,
) -> Consensus<T, Id> fails Problem<Id> {
  spec poll = poll_of(rankings, identity, left_out)

  claim succeeds == poll.is_acceptable()
  claim if fails problem { poll.has_first_problem(problem) }
  claim if succeeds { result.has_each_once(poll) and result.set_aside.is_empty() }
  claim if succeeds { result.is_fairly_ordered(poll, method) }
  claim if succeeds and not repair { result.follows_scores(method) }
  claim if succeeds { result.has_right_places() and result.is_repaired == repair }
  claim if succeeds { result.is_of(rankings, identity, method, left_out, repair) }
  claim if succeeds and left_out == :stretch {
    every list in 0..rankings.size { result.averages_the_middle(list) }
  }

  lined_up = lineup.line_up(rankings, identity, left_out)
  decided = outcome.decide(lined_up.grid, method, repair)
  combined = report(lined_up, decided, repair)
  proof rules_carry_over(poll, lined_up, method, decided, combined)
  proof positions_carry_over(poll, lined_up, decided, combined)
  proof majorities_carry_over(poll, lined_up, decided, combined)
  proof likeness_carries_over(poll, lined_up, decided, combined)
  combined
}

fn report<T: Owned + Copy, Id: Owned + Copy>(
  lined_up: Lineup<T, Id>,
  decided: Outcome,
  is_repaired: Bool,
) -> Consensus<T, Id> {
  // What was proved of the outcome carries over, since each entry stands where its row does.
  claim result.reports(lined_up, decided)
  claim result.has_right_places() and result.set_aside.is_empty()
  claim result.is_repaired == is_repaired

  places = places_of(decided.tiers)
  tiers = List.filled_by(places.size, at => {
    decided.tiers[at].map(row => entry(lined_up, row, decided.scores[row], places[at]))
  })

  Consensus { tiers, is_repaired }
}

fn entry<T: Owned + Copy, Id: Owned + Copy>(
  lined_up: Lineup<T, Id>,
  row: Row,
  score: Score,
  place: Size,
) -> Entry<T, Id> {
  claim reports_row(lined_up, row, score, result) and result.place == place

  candidate = lined_up.candidates[row]
  contributions = List.filled_by(score.shares.size, list => Contribution<T> {
    item: candidate.mentions[list]?.item,
    position: lined_up.grid.position(row, list).map(position => lined_up.grid.value(position)),
    share: score.shares[list],
    weight: lined_up.grid.weights[list],
  })

  Entry {
    id: candidate.id,
    place,
    score: score.total,
    spread: dispute.spread(lined_up.grid, row),
    contributions,
  }
}

// The claims are written in terms of these definitions, which are never compiled. They tie a result
// to the steps that made it.

// The result is that of the lists once the items that too few of them name are struck out.
spec fn Consensus.is_of_kept<T: Owned, Id: Owned + Ordered>(
  self,
  rankings: [Ranking<T>],
  identity: fn(T) -> Id,
  method: Method,
  left_out: LeftOut,
  repair: Bool,
  min_lists: Int,
) -> Bool {
  if min_lists <= 1 { return @is_of(rankings, identity, method, left_out, repair) }
  any kept: List<Ranking<T>> {
    are_struck_out(rankings, identity, min_lists, kept)
      and @is_of(kept, identity, method, left_out, repair)
  }
}

// The result reports the one outcome that these lists allow.
spec fn Consensus.is_of<T: Owned, Id: Owned + Ordered>(
  self,
  rankings: [Ranking<T>],
  identity: fn(T) -> Id,
  method: Method,
  left_out: LeftOut,
  repair: Bool,
) -> Bool {
  @has_positions(poll_of(rankings, identity, left_out)) and any lined_up: Lineup<T, Id> {
    any decided: Outcome {
      lined_up.is_of(rankings, identity, left_out)
        and decided.is_of(lined_up.grid, method, repair)
        and @reports(lined_up, decided)
    }
  }
}

spec fn Consensus.reports(self, lined_up: Lineup<T, Id>, decided: Outcome) -> Bool {
  @tiers.size == decided.tiers.size
    and every at, tier in decided.tiers { reports_tier(lined_up, decided, tier, @tiers[at]) }
}

spec fn reports_tier<T: Owned, Id: Owned>(
  lined_up: Lineup<T, Id>,
  decided: Outcome,
  rows: [Row],
  entries: [Entry<T, Id>],
) -> Bool {
  entries.size == rows.size and every at, row in rows {
    row < decided.scores.size and reports_row(lined_up, row, decided.scores[row], entries[at])
  }
}

spec fn reports_row<T: Owned, Id: Owned>(
  lined_up: Lineup<T, Id>,
  row: Row,
  score: Score,
  entry: Entry<T, Id>,
) -> Bool {
  row < lined_up.candidates.size
    and identical(entry.id, lined_up.candidates[row].id)
    and entry.score == score.total
    and dispute.is_spread(lined_up.grid, row, entry.spread)
    and entry.contributions.size == score.shares.size
    and every list, from in entry.contributions {
      from.share == score.shares[list] and reports_cell(lined_up, row, list, from)
    }
}

spec fn reports_cell<T: Owned, Id: Owned>(
  lined_up: Lineup<T, Id>,
  row: Row,
  list: Int,
  from: Contribution<T>,
) -> Bool {
  opaque

  candidate = lined_up.candidates.get(row) else return false
  mention = candidate.mentions.get(list) else return false
  identical(from.item, mention?.item)
    and from.weight == lined_up.grid.weight(list)
    and if lined_up.grid.counted(row, list) is some(ticks) {
      from.position is some(position) and position.equals(ticks, 2 * lined_up.grid.ticks_per_half())
    } else {
      from.position is none
    }
}

// The weights and positions in the contributions give the same majorities as the caller's lists.
spec fn Consensus.shows_majorities(self, poll: Poll<Id>) -> Bool {
  opaque

  every ours in @tiers {
    every a in ours {
      every theirs in @tiers {
        every b in theirs {
          withdrawal.have_same_weights(a.contributions, b.contributions)
            and withdrawal.outvotes(a.contributions, b.contributions)
              == poll.majority_prefers(a.id, b.id)
        }
      }
    }
  }
}

// Two entries have the same positions just when the caller's lists make them alike.
spec fn Consensus.shows_likeness(self, poll: Poll<Id>) -> Bool {
  opaque

  every ours in @tiers {
    every a in ours {
      every theirs in @tiers {
        every b in theirs {
          withdrawal.have_same_positions(a.contributions, b.contributions)
            == poll.are_alike(a.id, b.id)
        }
      }
    }
  }
}
