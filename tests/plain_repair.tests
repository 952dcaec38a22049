// A slow, plain version of repair, written from NOTES.md. It works out the majorities and the like
// words from the lists, and calls nothing in the package.

import consensus { LeftOut, Ranking }

pub type Pairs = Set<(Text, Text)>

pub fn plain_repair(by_score: [List<Text>], wins: Pairs, alike: Pairs) -> List<List<Text>> {
  settled = plain_settle(by_score, wins, alike)

  // A tie is written out as if its items were tiers of their own.
  settled.map(
    tie => plain_settle(tie.map(word => List.filled(1, word)), wins, alike).map(one => one[0])
  )
}

// Mends the first pair of neighboring tiers that breaks the rule, until none does.
fn plain_settle(start: [List<Text>], wins: Pairs, alike: Pairs) -> List<List<Text>> {
  var tiers = copy start, at = 1
  while at < tiers.size {
    upper = tiers[at - 1]
    lower = tiers[at]
    won = lower.map(b => upper.count(a => wins.has((b, a))))
    lost = upper.map(a => lower.count(b => wins.has((b, a))))
    if won.sum() == 0 {
      at += 1
      continue
    }

    mended: List<List<Text>> = if won.sum() == upper.size * lower.size {
      [lower, upper]
    } else if won.min() != won.max() {
      [upper, piece(lower, won, is_high: true), piece(lower, won, is_high: false)]
    } else if lost.min() != lost.max() {
      [piece(upper, lost, is_high: false), piece(upper, lost, is_high: true), lower]
    } else {
      ahead = lower.filter(b => alike.has((lower[0], b)))
      [upper, ahead, lower.filter(b => not ahead.has(b))]
    }

    tiers = tiers[..at - 1] + mended + tiers[at + 1..]
    at = 1
  }

  tiers
}

// The words whose counts are above the midpoint of all the counts, or the others.
fn piece(tier: [Text], counts: [Int], is_high: Bool) -> List<Text> {
  in_order = counts.sorted()
  twice_midpoint = in_order[0] + in_order[counts.size - 1]
  var words = List<Text>()
  for at, word in tier {
    if (2 * counts[at] > twice_midpoint) == is_high { words.push(word) }
  }

  words
}

// Each pair of words in which a weighted majority prefers the first.
pub fn majorities(lists: [Ranking<Text>], left_out: LeftOut) -> Pairs {
  words = words_in(lists)
  levels = words.map(word => lists.map(list => level(list, word)))
  var wins = Pairs()
  for a in 0..words.size {
    for b in 0..words.size {
      var margin: i128 = 0
      for at, list in lists {
        if is_above(levels[a][at], levels[b][at], left_out) { margin += list.weight }
        if is_above(levels[b][at], levels[a][at], left_out) { margin -= list.weight }
      }

      if margin > 0 { wins.add((words[a], words[b])) }
    }
  }

  wins
}

fn is_above(a: Int?, b: Int?, left_out: LeftOut) -> Bool {
  upper = a else return false
  lower = b else return left_out is not :abstain | :stretch
  upper < lower
}

// Each pair of words that every list that's switched on either ties or leaves out.
pub fn like_pairs(lists: [Ranking<Text>]) -> Pairs {
  counted = lists.filter(list => list.weight > 0)
  var alike = Pairs()
  for _, same in words_in(lists).group_by(word => counted.map(list => level(list, word))) {
    for a in same { alike.extend(same.map(b => (copy a, copy b))) }
  }

  alike
}

pub fn level(list: Ranking<Text>, word: Text) -> Int? {
  list.tiers.find_where(tier => tier.has(word))
}

pub fn words_in(lists: [Ranking<Text>]) -> List<Text> {
  Set.of(lists.flat_map(list => list.tiers.flat_map(tier => copy tier))).keys()
}
