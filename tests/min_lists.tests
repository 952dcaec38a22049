// Cases of `min_lists` that were worked out by hand.

import consensus { LeftOut, Ranking, SetAside }
import ./letters { Letters, combined, disputes, positions, ranking, rankings, scores, shares }

fn panel() -> List<Ranking<Char>> {
  [ranking("x a b c", 3), ranking("b a y"), ranking("c b"), ranking("x y", 0)]
}

// Each item's copies, with "-" for a list that has none.
fn set_aside(result: Letters) -> Text {
  copies = result.set_aside.map(item => item.copies.map(found => "{found else '-'}").join(""))
  copies.join(" ")
}

test "an item that one list names is set aside, whatever that list's weight" {
  result = combined(panel(), :points, :stretch, min_lists: 2)
  expect result.set_aside.map(item => item.id) == ['x', 'y']
  expect set_aside(result) == "x--- -y--"
  expect scores(result) == "a=155/12 b=10 c=85/12"
  expect positions(result, 'a') == "1 8/3 - -" and shares(result, 'a') == "45/4 5/3 0 0"
}

test "positions close up, and an item that's set aside isn't disputed" {
  result = combined(panel(), :points, :tied_last, min_lists: 2)
  expect set_aside(result) == "x--- -y--"
  expect scores(result) == "a=12 b=11 c=7"
  expect disputes(result, 9) == "a=3/5 c=2/5 b=1/5"
}

test "a verdict counts for nothing if the rest of its pile is set aside" {
  lists = rankings([each("w x y z a", "a w x y z"), "a b c", "b c"])
  expect scores(combined(lists, :points, :stretch, min_lists: 2)) == "a=15/2 b=7 c=7/2"
}

test "if every item is set aside, the ranking is empty" {
  result = combined(panel(), :points, each(LeftOut.all), min_lists: each(4, Int.max_value()))
  expect result.tiers.is_empty()
  expect result.set_aside.map(item => item.id) == ['a', 'b', 'c', 'x', 'y']
  expect set_aside(result) == "aa-- bbb- c-c- x--- -y--"
}

test ":refuse fails only over an item that's ranked" {
  lists = rankings(["a x b", "a b"])
  result = combined(lists, :points, :refuse, min_lists: 2)
  expect set_aside(result) == "x-" and scores(result) == "a=4 b=2"
  expect combined(lists, :points, :refuse, min_lists: each(0, 1)) fails :left_out(1, 'x')
  expect combined(lists + [ranking("a")], :points, :refuse, min_lists: 2) fails :left_out(2, 'b')
}

test "a list can't name an item twice, even if it would be set aside" {
  lists = rankings(["a b", "x a x b"])
  expect combined(lists, :points, each(LeftOut.all), min_lists: 2) fails :repeated(1, 'x')
}

test "a list that's left empty is like any empty list" {
  lists = rankings(["a b", "a b", "x"])
  expect scores(combined(lists, :points, :stretch, min_lists: 2)) == "a=6 b=3"
  expect scores(combined(lists, :points, :tied_last, min_lists: 2)) == "a=11/2 b=7/2"
  expect combined(lists, :points, :refuse, min_lists: 2) fails :left_out(2, 'a')
}

test "a list of weight 0 isn't read" {
  lists = rankings(["a x", "a"]) + [ranking("? x x", 0)]
  result = consensus.combine(lists, letter => known(letter), :points, :refuse, min_lists: 2)
  expect set_aside(result) == "x--" and scores(result) == "a=2"
}

fn known(letter: Char) -> Char {
  if letter == '?' { panic("it has no identity") } else { letter }
}

test "what's set aside has each list's own copy" {
  lists = rankings(["a x", "a", "X a"])
  result = consensus.combine(lists, letter => letter.lower_ascii(), :median, :abstain, min_lists: 3)
  expect result.set_aside
    == [SetAside<Char, Char> { id: 'x', copies: [some('x'), none, some('X')] }]
}
