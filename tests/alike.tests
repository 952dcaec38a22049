// Two items are alike if each list that's switched on ties them or leaves both out. In these cases,
// repair has to cut a tie that holds such a pair, and its counts can't say where.

import consensus { Fraction }
import ./letters { Letters, order, places, ranking, rankings, repaired, scores }

test "like items go ahead together, so neither wins alone once the leader is withdrawn" {
  result = repaired(rankings(["ab f cd e", "cd e ab f", "ef abcd"]), :median)
  expect order(result) == "e ab f cd" and places(result) == [1, 2, 2, 4, 5, 5]
  expect scores(result) == "e=3 a=9/2 b=9/2 f=3 c=9/2 d=9/2"

  remaining = result.without(['e'])
  expect order(remaining) == "ab f cd" and places(remaining) == [1, 1, 3, 4, 4]
}

test "like items needn't be next to each other in their tie" {
  expect order(repaired(rankings(["zb f cd e", "cd e zb f", "ef zbcd"]), :median)) == "e bz f cd"
}

test "like items go ahead together by points" {
  result = repaired(rankings(["ab e cd g f", "abcdg ef", "fg abcde", "e f cd g ab"]), :points)
  expect order(result) == "g ab e cd f"
  expect scores(result) == "g=33/2 a=16 b=16 e=33/2 c=16 d=16 f=15"
}

test "items are still alike if a list leaves both out, or one that's switched off parts them" {
  lists = rankings(["ab f cd e", "cd e ab f", "ef"]) + [ranking("b a", 0)]
  expect order(repaired(lists, :median, :no_credit)) == "e ab f cd"
}

test "like items go ahead together after a withdrawal" {
  original = repaired(rankings(["ab f cd e", "cd e ab fg", "efg abcd"]), :median, :abstain)
  expect order(original) == "ef g abcd"
  expect order(original.without(['g'])) == "e ab f cd"
}

// Only the first list names x.
fn with_a_stray() -> Letters {
  repaired(rankings(["ab x f cd e", "cd e ab f", "ef abcd"]), :median, :refuse, min_lists: 2)
}

test "like items go ahead together when another is set aside" {
  result = with_a_stray()
  expect result.set_aside.map(item => item.id) == ['x']
  expect order(result) == "e ab f cd" and places(result) == [1, 2, 2, 4, 5, 5]
}

test "withdrawing one of two like items leaves the other" {
  result = with_a_stray().without(['a'])
  expect order(result) == "e b f cd" and places(result) == [1, 2, 3, 4, 4]
  expect result.entries()[1].score == Fraction(9, 2)
  expect result.set_aside.map(item => item.id) == ['x']
}
