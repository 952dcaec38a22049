// Repairs that were worked out by hand.

import ./letters { combined, order, ranking, rankings, repaired, scores }

test "a majority's favorite rises past an item with more points, and keeps its score" {
  lists = [ranking("a b c", 3), ranking("b c a", 2)]
  expect scores(combined(lists, :points)) == "b=12 a=11 c=7"
  expect scores(repaired(lists, :points)) == "a=11 b=12 c=7"
}

test "an item rises as far as it has to" {
  lists = [ranking("a b c d e f g h", 6), ranking("b c d e f g h a", 5)]
  expect order(combined(lists, :points)) == "b c d a e f g h"
  expect order(repaired(lists, :points)) == "a b c d e f g h"
}

test "an even split swaps nothing" {
  expect order(repaired(rankings(["a b c", "b c a"]), :points)) == "b a c"
}

test "majorities that go round in a circle stay tied, or keep the order of their scores" {
  expect order(repaired(rankings(["a b c", "b c a", "c a b"]), :points)) == "abc"
  lists = [ranking("a b c", 5), ranking("b c a", 3), ranking("c a b", 3)]
  expect scores(repaired(lists, :points)) == "a=24 b=22 c=20"
}

test "a tie moves as one" {
  lists = [ranking("ab c d e", 3), ranking("c d e ab", 2)]
  expect order(combined(lists, :points)) == "c ab d e"
  expect order(repaired(lists, :points)) == "ab c d e"
}

test "a list that abstains about either item is on neither side" {
  lists = [ranking("a b", 3), ranking("b a", 2), ranking("b", 9)]
  expect order(combined(lists, :points, :abstain)) == "b a"
  expect order(repaired(lists, :points, :abstain)) == "a b"
  expect order(repaired(lists, :points, :no_credit)) == "b a"
}

test "a tie stays a tie, but is written out with the majority's favorite first" {
  lists = [ranking("b a c", 2), ranking("a c b", 1)]
  expect order(combined(lists, :points)) == "ab c"
  expect order(repaired(lists, :points)) == "ba c"
}

test "where the lists can't say how to cut a tie, an item's name decides its place" {
  lists = rankings(["a f c e", "c e a f", "ef ac"])
  renamed = rankings(["z f c e", "c e z f", "ef zc"])
  expect order(repaired(lists, :median)) == "e a f c"
  expect order(repaired(renamed, :median)) == "f c e z"

  // Without repair, it only decides how a tie is listed.
  expect order(combined(lists, :median)) == "ef ac"
  expect order(combined(renamed, :median)) == "ef cz"
}
