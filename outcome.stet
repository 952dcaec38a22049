// Goes from the grid to the final order. The claims here are about the grid's rows, and those in
// consensus.stet carry them over to the caller's own items.

part proofs/outcome

import ./grid { Grid, Row, cell_is_in_range }
import ./repair { is_settled, none_empty, reads_settled, times_in }
import ./repair_steps { is_repair_of, repair_parts_no_like_rows, ties_like_rows }
import ./scoring {
  Method, Score, earnings, follows_scores, is_score, is_share, outscores, row_outscores,
}

// There's a score for each row, and the tiers are best first.
pub data Outcome { scores: List<Score>, tiers: List<List<Row>> }

pub fn decide(grid: Grid, method: Method, should_repair: Bool) -> Outcome {
  claim result.is_of(grid, method, should_repair)

  // Each item is there exactly once.
  claim result.has_each_once(grid)

  // An item that every list puts strictly above another is neither below it nor tied with it.
  claim result.keeps_agreement(grid)

  // Like items share a tier. An item that no list has a say about has no score to go by.
  claim if every row in 0..grid.rows.size { grid.heard(row) > 0 } {
    ties_like_rows(grid, result.tiers)
  }

  claim if not should_repair { follows_scores(result.scores, method, result.tiers) }

  // After repair, no item sits directly above one that a weighted majority prefers.
  claim if should_repair { result.satisfies_majorities(grid) }

  // It takes a majority to get past an item with a better score.
  claim result.only_majorities_pass(grid, method)

  scores = List.filled_by(grid.rows.size, row => scoring.score(grid, row, method))
  var tiers = scoring.tiers_by_score(scores, method)
  spec by_score = tiers
  if should_repair { tiers = repair.repair(grid, tiers) }

  prove every j in 0..tiers.size {
    every i in 0..=j {
      every a in tiers[i] {
        every b in tiers[j] {
          not grid.all_prefer(b, a)
            and (not row_outscores(scores, method, b, a) or grid.majority_prefers(a, b))
        }
      }
    }
  } by {
    pair_is_fair(grid, method, scores, by_score, a, b)
  }

  proof if every row in 0..grid.rows.size { grid.heard(row) > 0 } {
    scores_tie_like_rows(grid, method, scores, by_score)
    if should_repair { repair_parts_no_like_rows(grid, by_score, tiers) }
  }

  Outcome { scores, tiers }
}

// This leaves no choice about the scores or the tiers.
pub spec fn Outcome.is_of(self, grid: Grid, method: Method, should_repair: Bool) -> Bool {
  has_scores(grid, method, @scores) and any by_score: List<List<Row>> {
    scoring.are_tiers_by_score(@scores, method, by_score)
      and if should_repair { is_repair_of(grid, by_score, @tiers) } else { @tiers == by_score }
  }
}

pub spec fn has_scores(grid: Grid, method: Method, scores: [Score]) -> Bool {
  scores.size == grid.rows.size
    and every row, score in scores { is_score(grid, row, method, score) }
}

pub spec fn Outcome.has_each_once(self, grid: Grid) -> Bool {
  none_empty(@tiers) and every row: Row {
    times_in(@tiers, row) == if row < grid.rows.size { 1 } else { 0 }
  }
}

pub spec fn Outcome.keeps_agreement(self, grid: Grid) -> Bool {
  every j in 0..@tiers.size {
    every i in 0..=j {
      every a in @tiers[i] {
        every b in @tiers[j] { not grid.all_prefer(b, a) }
      }
    }
  }
}

pub spec fn Outcome.satisfies_majorities(self, grid: Grid) -> Bool {
  is_settled(grid, @tiers) and every tier in @tiers { reads_settled(grid, tier) }
}

pub spec fn Outcome.only_majorities_pass(self, grid: Grid, method: Method) -> Bool {
  every j in 0..@tiers.size {
    every i in 0..=j {
      every a in @tiers[i] {
        every b in @tiers[j] {
          if row_outscores(@scores, method, b, a) { grid.majority_prefers(a, b) }
        }
      }
    }
  }
}
