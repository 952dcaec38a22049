// Cases that were worked out by hand.

import consensus { Fraction, LeftOut, Ranking }
import ./letters {
  combined, disputes, order, positions, ranking, rankings, repaired, scores, shares,
}

test "points are weighted, and tied items share theirs" {
  result = combined([ranking("a b c", 2), ranking("bc a", 3)], :points)
  expect scores(result) == "b=23/2 c=19/2 a=9"
  expect shares(result, 'b') == "4 15/2"
}

test "equal scores tie, and the place after a tie is skipped" {
  result = combined(rankings(["a c b d", "a b c d"]), :points)
  expect order(result) == "a bc d"
  expect result.entries().map(entry => entry.place) == [1, 2, 2, 4]
}

test "a place counts all the items above it, however large their ties" {
  result = combined(rankings(["abc d efghi jk l"]), :median)
  expect result.entries().map(entry => entry.place) == [1, 1, 1, 4, 5, 5, 5, 5, 5, 10, 10, 12]
}

test "each policy for left-out items gives its own points" {
  lists = rankings(["a b c d", "c a"])
  expect scores(combined(lists, :points, :tied_last)) == "a=7 c=6 b=9/2 d=5/2"
  expect scores(combined(lists, :points, :no_credit)) == "a=7 c=6 b=3 d=1"
  expect scores(combined(lists, :points, :abstain)) == "a=7 b=6 c=6 d=2"
  expect combined(lists, :points, :refuse) fails :left_out(1, 'b')
}

test "a left-out item earns a reciprocal rank if it's tied last, but not if the list abstains" {
  lists = rankings(["a b c d", "c a"])
  tied_last = combined(lists, :reciprocal_rank(0), :tied_last)
  expect order(tied_last) == "a c b d" and scores(tied_last) == "a=3/2 c=4/3 b=11/14 d=15/28"
  expect shares(tied_last, 'b') == "1/2 2/7"

  abstain = combined(lists, :reciprocal_rank(0), :abstain)
  expect order(abstain) == "a c b d" and scores(abstain) == "a=3/2 c=4/3 b=1 d=1/2"
  expect shares(abstain, 'b') == "1 0"
}

test "no credit counts toward a median as one past the last position, and abstaining doesn't" {
  lists = rankings(["a b c d", "c a"])
  no_credit = combined(lists, :median, :no_credit)
  expect order(no_credit) == "a c b d" and scores(no_credit) == "a=3/2 c=2 b=7/2 d=9/2"
  expect positions(no_credit, 'b') == "2 5"

  abstain = combined(lists, :median, :abstain)
  expect order(abstain) == "a bc d" and scores(abstain) == "a=3/2 b=2 c=2 d=4"
}

test "a repeated item is reported before one that an earlier list leaves out" {
  expect combined(rankings(["a b", "a", "b a b"]), :points, :refuse) fails :repeated(2, 'b')
}

test "a list that abstains about an item can lift another past it" {
  lists = rankings(["x y a b", "b"])
  expect scores(combined(lists, :points, :abstain)) == "x=8 y=6 b=5 a=4"
}

test "reciprocal ranks with no credit are the search engines' usual formula" {
  result = combined(rankings(["a b c", "c a"]), :reciprocal_rank(60), :no_credit)
  expect shares(result, 'a') == "1/61 1/62"
  expect shares(result, 'b') == "1/62 0"
  expect scores(result) == "a=123/3782 c=124/3843 b=1/62"
}

test "reciprocal ranks tie where floats wouldn't" {
  expect 1.0 / 3.0 + 1.0 / 4.0 + 1.0 / 5.0 != 1.0 / 5.0 + 1.0 / 3.0 + 1.0 / 4.0
  result = combined(rankings(["a b c", "c a b", "b c a"]), :reciprocal_rank(2))
  expect order(result) == "abc"
}

test "the largest offset still tells positions apart" {
  expect order(combined([ranking("b a", Int.max_value())], :reciprocal_rank(Int.max_value())))
    == "b a"
}

test "the median isn't moved by one list's outlier" {
  lists = rankings(["a b c d e", "a b c d e", "b c d e a"])
  expect order(combined(lists, :points)) == "b a c d e"
  expect scores(combined(lists, :median)) == "a=1 b=2 c=3 d=4 e=5"
}

test "the lists in the middle share the median by weight" {
  odd = combined([ranking("b a c", 1), ranking("c a b", 3), ranking("a b c", 1)], :median)
  expect shares(odd, 'a') == "1/2 3/2 0"

  even = combined([ranking("a b c", 3), ranking("b c a", 1), ranking("c b a", 2)], :median)
  expect scores(even) == "a=2 b=2 c=5/2"
  expect shares(even, 'a') == "1/2 1/2 1"
}

test "searches that overlap little all tie by median, but not by reciprocal rank" {
  lists = rankings(["a b c", "a d e", "f g h", "i j k", "l m n"])
  (left_out, score) = each((LeftOut.no_credit, 15), (LeftOut.tied_last, 9))
  entries = repaired(lists, :median, left_out).entries()
  expect entries.size == 14
  expect entries.all(entry => entry.place == 1 and entry.score == Fraction(score))

  result = repaired(lists, :reciprocal_rank(60), :no_credit)
  expect order(result) == "a fil bdgjm cehkn"
  expect result.tiers.map(tier => "{tier[0].score}").join(" ") == "2/61 1/61 1/62 1/63"
}

test "with nothing to rank, the consensus is empty" {
  lists = each(rankings([]), rankings(["", ""]), [ranking("a b", 0)])
  expect combined(lists, :points, each(LeftOut.all)).tiers.is_empty()
}

test "the largest weights lose nothing" {
  most = Int.max_value()
  lists = [ranking("a b", most), ranking("b a", most), ranking("b a", 1)]
  expect scores(combined(lists, :points)) == "b=27670116110564327423 a=27670116110564327422"
  expect scores(combined(lists, :median)) == "b=1 a=2"
}

test "the most disputed items come first, and those that all agree on are left out" {
  result = combined([ranking("e d c b a", 2), ranking("e c b a d")], :median)
  expect disputes(result, 9) == "d=1 c=1/3 b=1/3 a=1/3"
  expect disputes(result, 2) == "d=1 c=1/3"
  expect disputes(result, 0) == ""
}

test "tied entries can be the most disputed, and the count can end inside their tie" {
  result = combined(rankings(["a b c d e", "a e d c b"]), :points)
  expect order(result) == "a bcde"
  expect disputes(result, 9) == "b=3/2 e=3/2 c=1/2 d=1/2"
  expect disputes(result, 3) == "b=3/2 e=3/2 c=1/2"
}

test "leaving an item out disputes it, unless the list abstains" {
  lists = rankings(["a b c", "a b"])
  expect disputes(combined(lists, :points, :no_credit), 9) == "c=1/2"
  expect disputes(combined(lists, :points, :abstain), 9) == ""
}

data Hit { url: Text, snippet: Text }

test "a contribution has the list's own copy of the item, and the position that was counted" {
  by_title = Hit { url: "/otters", snippet: "Otters" }
  by_body = Hit { url: "/otters", snippet: "They hold hands" }
  other = Hit { url: "/herons", snippet: "Herons" }
  lists = [Ranking.of([by_title]), Ranking<Hit> { tiers: [[other, by_body]] }]
  [otters, herons] = consensus.combine(lists, hit => hit.url, :points, :tied_last).entries() else {
    panic("there are two pages")
  }

  expect otters.items() == [by_title, by_body]
  expect otters.contributions.map(from => from.position) == [some(Fraction(1)), Fraction(3, 2)]
  expect herons.contributions[0].item is none and herons.contributions[0].position == Fraction(2)
}
