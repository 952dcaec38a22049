// Cases of `:stretch` that were worked out by hand.

import consensus { Method }
import ./letters {
  combined, disputes, order, positions, ranking, rankings, repaired, scores, shares,
}

test "a short pile is no prize" {
  lists = rankings(["a b c d e", "d e", "b d"])
  result = combined(lists, :points, :stretch)
  expect scores(result) == "a=15 b=12 c=9 d=8 e=9/2"
  expect positions(result, 'd') == "4 2 4" and shares(result, 'd') == "2 4 2"
  expect disputes(result, 9) == "d=2/3 e=1/2"
  expect scores(combined(lists, :points, :abstain)) == "a=15 b=27/2 d=11 c=9 e=15/2"
}

test "a list of one puts its item in the middle" {
  result = combined(rankings(["a b c d", "d"]), :points, :stretch)
  expect positions(result, 'd') == "4 5/2" and positions(result, 'a') == "1 -"
  expect scores(result) == "a=8 b=6 c=4 d=7/2"
}

test "tied items share their position before it's stretched" {
  lists = [ranking("a b c d"), ranking("cb a", 2)]
  result = combined(lists, :reciprocal_rank(0), :stretch)
  expect positions(result, 'b') == "2 15/8" and positions(result, 'c') == "3 15/8"
  expect positions(result, 'a') == "1 15/4"
  expect scores(result) == "b=47/30 a=23/15 c=7/5 d=3/4"
  expect order(repaired(lists, :reciprocal_rank(0), :stretch)) == "b c a d"
}

test "the median is of the stretched positions" {
  result = combined(rankings(["a b c d e", "b d", "c b a"]), :median, :stretch)
  expect scores(result) == "b=2 c=9/4 a=11/4 d=4 e=5"
  expect positions(result, 'b') == "2 2 3" and shares(result, 'b') == "1 1 0"
  expect disputes(result, 9) == "a=7/4 c=3/4 b=1/3"
}

test "among piles, an item can end up below one that all who read both put it above" {
  lists = rankings(["c d b", "c d b", "b a c", "b a d"])
  result = repaired(lists, :points, :stretch, min_lists: 2)
  expect order(result) == "a c d b" and scores(result) == "a=10 c=35/3 d=25/3 b=10"
}

test "complete lists are unchanged" {
  lists = [ranking("a bc d", 2), ranking("d c b a"), ranking("b ad c", 3)]
  method: Method = each(:points, :reciprocal_rank(60), :median)
  expect repaired(lists, method, :stretch) == repaired(lists, method, :refuse)
}

test "an empty list adds its weight, and one that's switched off adds nothing" {
  lists = [ranking("a b c"), ranking("b"), ranking("", 2), ranking("v w x y z z", 0)]
  expect scores(combined(lists, :points, :stretch)) == "a=12 b=8 c=4"
}

test "the largest weights and offset lose nothing" {
  most = Int.max_value()
  lists = [ranking("a b c d", most), ranking("b a", most), ranking("c b a", 1)]
  expect order(combined(lists, :points, :stretch)) == "b a c d"
  expect order(combined(lists, :reciprocal_rank(most), :stretch)) == "b a c d"
  expect scores(combined(lists, :median, :stretch)) == "b=2 c=3 a=10/3 d=4"
}
