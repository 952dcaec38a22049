// Withdrawals that were worked out by hand.

import consensus { SetAside }
import ./letters {
  Letters, combined, disputes, order, positions, ranking, rankings, repaired, scores, shares,
}

fn places(result: Letters) -> List<Size> { result.entries().map(entry => entry.place) }

fn panel() -> Letters {
  combined(rankings(["a b c d", "b a d c", "a c b d"]), :points)
}

test "a withdrawal scores nothing again, and leaves the original as it was" {
  original = panel()
  result = original.without(['b'])
  expect scores(result) == "a=11 c=6 d=4" and places(result) == [1, 2, 3]
  expect positions(result, 'c') == "3 4 2" and shares(result, 'c') == "2 1 3"
  expect disputes(result, 1) == "c=2/3"
  expect scores(original) == "a=11 b=9 c=6 d=4" and places(original) == [1, 2, 3, 4]
}

test "unknown and repeated identities make no difference, and nor does their order" {
  original = panel()
  expect original.without([]) == original and original.without(['z']) == original

  result = original.without(['d', 'b', 'd', 'z'])
  expect order(result) == "a c"
  expect original.without(['b']).without(['d']) == result
}

test "withdrawing everything gives an empty consensus" {
  expect panel().without(['a', 'b', 'c', 'd']) == Letters { tiers: [] }
}

test "places are counted afresh, and a tier that's left empty goes" {
  original = combined(rankings(["a bcd e"]), :points)
  result = original.without(['c'])
  expect order(result) == "a bd e" and places(result) == [1, 2, 2, 4]
  expect scores(result) == "a=5 b=3 d=3 e=1"

  tie_first = original.without(['a', 'c'])
  expect order(tie_first) == "bd e" and places(tie_first) == [1, 1, 3]

  no_tie = original.without(['b', 'c', 'd'])
  expect no_tie.tiers.size == 2 and places(no_tie) == [1, 2]
}

test "an item that was set aside can be withdrawn" {
  lists = [ranking("x a b c", 3), ranking("b a y"), ranking("c b")]
  result = combined(lists, :points, :stretch, min_lists: 2).without(['a', 'x'])
  expect scores(result) == "b=10 c=85/12"
  expect result.set_aside == [SetAside<Char, Char> { id: 'y', copies: [none, some('y'), none] }]
}

test "a withdrawn item is gone from the most disputed" {
  original = combined(rankings(["a b c d e", "b d", "c b a"]), :median, :stretch)
  expect original.most_disputed(2).map(entry => entry.id) == ['a', 'c']

  result = original.without(['a'])
  expect scores(result) == "b=2 c=9/4 d=4 e=5"
  expect disputes(result, 2) == "c=3/4 b=1/3"
}

test "a withdrawn item still counts in the position of one that's left out" {
  result = combined(rankings(["a b c", "b d"]), :reciprocal_rank(60), :no_credit).without(['b'])
  expect scores(result) == "a=1/61 d=1/62 c=1/63"
  expect positions(result, 'a') == "1 5" and shares(result, 'a') == "1/61 0"
}

test "a withdrawal keeps the order that repair gave" {
  lists = [ranking("a b c", 3), ranking("b c"), ranking("bc a")]
  original = repaired(lists, :points, :tied_last)
  expect scores(original.without(['c'])) == "a=11 b=23/2"

  result = original.without(['a'])
  expect scores(result) == "b=23/2 c=15/2" and places(result) == [1, 2]
}
