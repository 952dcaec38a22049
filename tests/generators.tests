// Draws lists of words for crowds.tests.

import consensus { LeftOut, Ranking, Weight }
import random

// Small weights make ties, and those that are close together make narrow majorities.
const weight_sets: List<List<Weight>> = [
  [1],
  [0, 1, 2],
  [9, 10, 11, 12, 21],
  [1, 1 << 32, (1 << 32) + 1],
  [1, 1 << 62, Int.max_value() - 1, Int.max_value()],
]

// Up to 12 lists of up to 40 words. Under `:refuse` the lists are complete, so that there's a
// result to look at.
pub fn crowd(left_out: LeftOut, edit rng: random.Rng) -> List<Ranking<Text>> {
  words = List.filled_by(1 + rng.below(40), number => "w{number}")
  weights = weight_sets[rng.below(weight_sets.size)]
  levels = if rng.below(2) == 0 { 2 + rng.below(3) } else { 100 }
  var lists = List<Ranking<Text>>()
  for _ in 0..=rng.below(12) {
    var named = copy words, tiers = List.filled(levels, List<Text>())
    rng.shuffle(edit named)
    if left_out != :refuse { named.truncate(rng.below(2 * words.size)) }
    for word in named { tiers[rng.below(levels)].push(word) }
    lists.push(Ranking { tiers, weight: weights[rng.below(weights.size)] })
  }

  lists
}

// Words come in bunches that every list grades alike, and bunches in rings. Each list is repeated
// with its grades moved round each ring, so a ring ties, and no count tells its bunches apart.
// Repair then often has to cut a tie by identity, which a crowd seldom makes it do.
pub fn rings(left_out: LeftOut, edit rng: random.Rng) -> List<Ranking<Text>> {
  bunch_size = 1 + rng.below(3)
  ring_size = 2 + rng.below(2)
  var words = List.filled_by(bunch_size * ring_size * (2 + rng.below(4)), number => "w{number}")
  rng.shuffle(edit words)
  var lists: List<Ranking<Text>> = [Ranking.of(words, weight: 0)]
  for _ in 0..=rng.below(2) {
    // A word of grade 4 is left out.
    var grades = List<Int>()
    for _ in 0..words.size / bunch_size {
      grades.push(rng.below(if left_out == :refuse { 4 } else { 5 }))
    }

    for turn in 0..ring_size {
      var tiers = List.filled(5, List<Text>())
      for at, word in words {
        bunch = at / bunch_size
        tiers[grades[bunch - bunch % ring_size + (bunch + turn) % ring_size]].push(word)
      }

      lists.push(Ranking { tiers: tiers[..4] })
    }
  }

  lists
}

// Words to withdraw. They may repeat, or be in no list.
pub fn some_words(edit rng: random.Rng) -> List<Text> {
  var words = List<Text>()
  for _ in 0..rng.below(16) { words.push("w{rng.below(42)}") }
  words
}
