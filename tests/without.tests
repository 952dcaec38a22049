// Withdrawals that were worked out by hand.

import consensus { Ranking, SetAside }
import ./letters {
  Letters, combined, disputes, order, places, positions, ranking, rankings, repaired, scores,
  shares,
}

fn panel() -> Letters {
  combined(rankings(["a b c d", "b a d c", "a c b d"]), :points)
}

test "a withdrawal scores nothing again, and leaves the original as it was" {
  original = panel()
  result = original.without(['b'])
  expect scores(result) == "a=11 c=6 d=4" and places(result) == [1, 2, 3]
  expect positions(result, 'c') == "3 4 2" and shares(result, 'c') == "2 1 3"
  expect disputes(result, 1) == "c=2/3"
  expect scores(original) == "a=11 b=9 c=6 d=4" and places(original) == [1, 2, 3, 4]
}

test "unknown and repeated identities make no difference, and nor does their order" {
  original = panel()
  expect original.without([]) == original and original.without(['z']) == original

  result = original.without(['d', 'b', 'd', 'z'])
  expect order(result) == "a c"
  expect original.without(['b']).without(['d']) == result
}

test "withdrawing everything gives an empty consensus" {
  expect panel().without(['a', 'b', 'c', 'd']) == Letters { tiers: [] }
}

test "places are counted afresh, and a tier that's left empty goes" {
  original = combined(rankings(["a bcd e"]), :points)
  result = original.without(['c'])
  expect order(result) == "a bd e" and places(result) == [1, 2, 2, 4]
  expect scores(result) == "a=5 b=3 d=3 e=1"

  tie_first = original.without(['a', 'c'])
  expect order(tie_first) == "bd e" and places(tie_first) == [1, 1, 3]

  no_tie = original.without(['b', 'c', 'd'])
  expect no_tie.tiers.size == 2 and places(no_tie) == [1, 2]
}

test "an item that was set aside can be withdrawn" {
  lists = [ranking("x a b c", 3), ranking("b a y"), ranking("c b")]
  result = combined(lists, :points, :stretch, min_lists: 2).without(['a', 'x'])
  expect scores(result) == "b=10 c=85/12"
  expect result.set_aside == [SetAside<Char, Char> { id: 'y', copies: [none, some('y'), none] }]
}

test "a withdrawn item is gone from the most disputed" {
  original = combined(rankings(["a b c d e", "b d", "c b a"]), :median, :stretch)
  expect original.most_disputed(2).map(entry => entry.id) == ['a', 'c']

  result = original.without(['a'])
  expect scores(result) == "b=2 c=9/4 d=4 e=5"
  expect disputes(result, 2) == "c=3/4 b=1/3"
}

test "a withdrawn item still counts in the position of one that's left out" {
  result = combined(rankings(["a b c", "b d"]), :reciprocal_rank(60), :no_credit).without(['b'])
  expect scores(result) == "a=1/61 d=1/62 c=1/63"
  expect positions(result, 'a') == "1 5" and shares(result, 'a') == "1/61 0"
}

test "a withdrawal keeps the order that repair gave" {
  lists = [ranking("a b c", 3), ranking("b c"), ranking("bc a")]
  original = repaired(lists, :points, :tied_last)
  expect scores(original.without(['c'])) == "a=11 b=23/2"

  result = original.without(['a'])
  expect scores(result) == "b=23/2 c=15/2" and places(result) == [1, 2]
}

// Majorities prefer a to b, b to c and c to a.
fn circle() -> List<Ranking<Char>> {
  [ranking("a b c", 5), ranking("b c a", 3), ranking("c a b", 3)]
}

test "new neighbors are repaired, but only if repair was asked for" {
  result = repaired(circle(), :points).without(['b'])
  expect scores(result) == "c=20 a=24" and places(result) == [1, 2]
  expect scores(combined(circle(), :points).without(['b'])) == "a=24 c=20"
}

test "equal spreads are listed in the order that a withdrawal leaves" {
  expect disputes(combined(circle(), :points).without(['b']), 2) == "a=8/11 c=8/11"
  expect disputes(repaired(circle(), :points).without(['b']), 2) == "c=8/11 a=8/11"
}

test "new neighbors are judged by weight, even where a median's shares don't show it" {
  lists = [ranking("a b c", 3), ranking("b c a", 2), ranking("c a b", 4), ranking("a b c", 2)]
  original = repaired(lists, :median)
  expect original.tiers[0][0].contributions.map(from => from.weight) == [3, 2, 4, 2]
  expect order(original) == "abc" and order(original.without(['b'])) == "ca"
}

test "piles can make new neighbors clash with no circle" {
  lists = rankings(["a x y z", "c a", "b", "x y z c"])
  original = repaired(lists, :points, :stretch).without(['x', 'y', 'z'])
  expect order(original) == "a b c"
  expect order(original.without(['b'])) == "c a"
}

test "a withdrawal can split a tie, and a second one starts from the order that the first gave" {
  lists = [ranking("a b c e d", 3), ranking("a d e b c", 3), ranking("c d b e a")]
  original = repaired(lists, :points)
  expect order(original) == "a d b ce"

  // A majority prefers c to d, but not e to d.
  expect order(original.without(['b'])) == "a c d e"
  expect order(original.without(['b']).without(['d'])) == "a c e"
  expect order(original.without(['b', 'd'])) == "a ce"
}

test "a withdrawal doesn't fail on a consensus that its caller has cut down" {
  var result = repaired(circle(), :points)
  result.tiers[each(0, 2)][0].contributions.truncate(each(0, 1))
  result.tiers.push([])
  expect order(result.without(['b'])) == "a c"
}
