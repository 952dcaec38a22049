// The rules on more than model.tests can hold: up to 40 items and 12 lists, with weights of any
// size. What's expected is worked out from the lists, here or in plain_repair.tests, with no help
// from the package.

import consensus { Consensus, Entry, Fraction, LeftOut, Method, Ranking, SetAside }
import random
import ./common { last_to_first, methods, reordered }
import ./generators { crowd, rings, some_words }
import ./plain_repair { Pairs, level, like_pairs, majorities, plain_repair, words_in }

type Words = Consensus<Text, Text>

test "the order of many lists changes only the order of the contributions" (seed: u32) {
  var rng = random.new(seed)
  left_out = LeftOut.all[rng.below(LeftOut.all.size)]
  lists = crowd(left_out, edit rng)
  var order = List.filled_by(lists.size, list => list)
  rng.shuffle(edit order)
  method = methods[rng.below(3)]
  for repair in [false, true] {
    expected = reordered(combine(lists, method, left_out, repair), order)
    expect combine(order.map(list => lists[list]), method, left_out, repair) == expected
  }
}

test "a place is one more than the number of items above it" (seed: u32, repair: Bool) {
  var rng = random.new(seed)
  result = combine(crowd(:tied_last, edit rng), methods[rng.below(3)], :tied_last, repair)
  for at, tier in result.tiers {
    above = result.tiers[..at].sum(higher => higher.size)
    expect tier.all(entry => entry.place == above + 1)
  }
}

test "the most disputed are picked from all the entries, widest first" (seed: u32, repair: Bool) {
  var rng = random.new(seed)
  result = combine(crowd(:abstain, edit rng), methods[rng.below(3)], :abstain, repair)
  var left = result.entries().filter(entry => entry.spread != Fraction(0))
  var expected = List<Entry<Text, Text>>()
  while not left.is_empty() {
    var widest = 0
    for at, entry in left {
      if left[widest].spread.is_less_than(entry.spread) { widest = at }
    }

    expected.push(left.remove(widest))
  }

  for count in [rng.below(expected.size + 1), expected.size, 1 << 56] {
    expect result.most_disputed(count) == expected.first_items(count)
  }
}

test "each list's whole weight counts toward the points" (seed: u32) {
  var rng = random.new(seed)
  lists = crowd(:refuse, edit rng)
  for entry in combine(lists, :points, :refuse, repair: false).entries() {
    var half_points: i128 = 0
    for list in lists {
      at = level(list, entry.id) else panic("the lists are complete")
      below = list.tiers[at + 1..].sum(tier => tier.size)
      half_points += i128(list.weight) * (2 * below + list.tiers[at].size + 1)
    }

    expect entry.score == Fraction(half_points, 2)
  }
}

test "each stretched list's positions average the middle of the field" (seed: u32) {
  var rng = random.new(seed)
  lists = crowd(:stretch, edit rng)
  entries = combine(lists, methods[rng.below(3)], :stretch, repair: false).entries()
  for at, list in lists {
    named = if list.weight == 0 { 0 } else { list.tiers.sum(tier => tier.size) }
    counted = entries.filter_map(entry => entry.contributions[at].position)
    expect counted.size == named
    expect Fraction.sum(counted) == Fraction(named * (entries.size + 1), 2)
  }
}

test "repair gives the order that NOTES.md describes, by every method and policy" (seed: u32) {
  var rng = random.new(seed)
  left_out = LeftOut.all[rng.below(LeftOut.all.size)]
  expect_plain_repair(crowd(left_out, edit rng), left_out)
  expect_plain_repair(rings(left_out, edit rng), left_out)
}

test "min_lists ranks the lists as they'd be with the rare items struck out" (
  seed: u32,
  repair: Bool,
) {
  var rng = random.new(seed)
  left_out = LeftOut.all[rng.below(LeftOut.all.size)]
  method = methods[rng.below(3)]
  var lists = crowd(left_out, edit rng)
  min_lists = rng.below(lists.size + 2)
  if left_out == :refuse and min_lists > 1 { lists[0].tiers[0].push("a stray entry") }

  words = words_in(lists).sorted()
  rare = words
    .map(id => SetAside<Text, Text> { id, copies: lists.map(list => copy_in(list, id)) })
    .filter(item => 0 < item.copies.count(found => found is not none) < min_lists)
  var struck = copy lists
  for edit list in struck {
    for edit tier in list.tiers { tier.retain(word => not rare.any(item => item.id == word)) }
  }

  result = consensus.combine(lists, word => word, method, left_out, repair, min_lists)
  expect result.set_aside == rare
  expect result.tiers == combine(struck, method, left_out, repair).tiers

  reversed = consensus.combine(lists.reversed(), word => word, method, left_out, repair, min_lists)
  expect reversed == reordered(result, last_to_first(lists.size))
}

test "a withdrawal closes up, repairs again if need be, and changes nothing else" (
  seed: u32,
  repair: Bool,
  has_rings: Bool,
) {
  var rng = random.new(seed)
  left_out = LeftOut.all[rng.below(LeftOut.all.size)]
  method = methods[rng.below(3)]
  lists = if has_rings { rings(left_out, edit rng) } else { crowd(left_out, edit rng) }
  min_lists = rng.below(4)
  wins = majorities(lists, left_out)
  alike = like_pairs(lists)
  var before = consensus.combine(lists, word => word, method, left_out, repair, min_lists)
  var reversed =
    consensus.combine(lists.reversed(), word => word, method, left_out, repair, min_lists)
  for _ in 0..3 {
    ids = some_words(edit rng)
    after = before.without(ids)
    closed = before.ids()
      .map(tier => tier.filter(id => not ids.has(id)))
      .filter(tier => not tier.is_empty())
    expect after.ids() == if repair { plain_repair(closed, wins, alike) } else { closed }
    expect after.set_aside == before.set_aside.filter(item => not ids.has(item.id))
    expect_only_places_changed(before, after)
    expect before.without(ids.reversed() + ids) == after
    expect after.without([]) == after and after.without(ids) == after

    reversed = reversed.without(ids)
    expect reversed.ids() == after.ids()
    before = after
  }
}

test "like items share a place, whatever is asked for and whatever is withdrawn" (seed: u32) {
  var rng = random.new(seed)
  left_out = LeftOut.all[rng.below(LeftOut.all.size)]
  lists = rings(left_out, edit rng)
  alike = like_pairs(lists)
  min_lists = rng.below(4)
  for method in methods {
    for repair in [false, true] {
      var result = consensus.combine(lists, word => word, method, left_out, repair, min_lists)
      for _ in 0..3 {
        expect parted(result, alike) == []
        result = result.without(some_words(edit rng))
      }
    }
  }
}

fn combine(lists: [Ranking<Text>], method: Method, left_out: LeftOut, repair: Bool) -> Words {
  consensus.combine(lists, word => word, method, left_out, repair)
}

fn expect_plain_repair(lists: [Ranking<Text>], left_out: LeftOut) {
  wins = majorities(lists, left_out)
  alike = like_pairs(lists)
  for method in methods {
    by_score = combine(lists, method, left_out, repair: false).ids()
    expect by_score.all(tier => tier.is_sorted())
    expect combine(lists, method, left_out, repair: true).ids()
      == plain_repair(by_score, wins, alike)
  }
}

fn expect_only_places_changed(before: Words, after: Words) {
  originals = Map.of(before.entries(), entry => (entry.id, entry))
  for at, tier in after.tiers {
    place = 1 + after.tiers[..at].sum(above => above.size)
    for entry in tier {
      original = originals.get(entry.id) else panic("it wasn't ranked")
      expect entry == Entry { ..original, place }
    }
  }
}

// Those of the pairs whose words are both ranked, but in different places.
fn parted(result: Words, pairs: Pairs) -> List<(Text, Text)> {
  places = Map.of(result.entries(), entry => (entry.id, entry.place))
  pairs.keys()
    .filter(((a, b)) => places.has(a) and places.has(b) and places.get(a) != places.get(b))
}

fn copy_in(list: Ranking<Text>, word: Text) -> Text? {
  if list.weight > 0 and level(list, word) is not none { word } else { none }
}
