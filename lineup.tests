fn lined_up(rankings: [Ranking<Char>], left_out: LeftOut) -> Lineup<Char, Char> {
  line_up(rankings, letter => letter.lower_ascii(), left_out)
}

// What the second list makes of a, b, c and d, when it names only c and a.
fn second_column(left_out: LeftOut) -> List<Halves?> {
  rankings = [Ranking.of(['d', 'c', 'b', 'a']), Ranking.of(['c', 'a'])]
  lined_up(rankings, left_out).grid.rows.map(row => row[1])
}

expect second_column(:tied_last) == [some(4), some(7), some(2), some(7)]
expect second_column(:no_credit) == [some(4), some(10), some(2), some(10)]
expect second_column(:abstain) == [some(4), none, some(2), none]
expect second_column(:stretch) == [some(4), none, some(2), none]
expect second_column(:refuse) fails :left_out(1, 'b')

test "tied items share the mean of their positions, and an empty tier takes up none" {
  ranking = Ranking<Char> { tiers: [['a'], [], ['b', 'c'], ['d']] }
  positions = lined_up([ranking], :refuse).grid.rows.map(row => row[0])
  expect positions == [some(2), some(5), some(5), some(8)]
}

test "items are matched by identity, and each list's own copy is kept" {
  lineup = lined_up([Ranking.of(['b', 'a']), Ranking.of(['A', 'b'])], :refuse)
  expect lineup.candidates.map(candidate => candidate.id) == ['a', 'b']
  expect lineup.candidates[0].mentions.map(mention => mention?.item) == [some('a'), some('A')]
}

test "a list can't name an item twice, even in one tier" {
  twice = each(Ranking.of(['a', 'b', 'A']), Ranking<Char> { tiers: [['a', 'A']] })
  expect lined_up([Ranking.of(['a']), twice], each(LeftOut.all)) fails :repeated(1, 'a')
}

test "a list of weight 0 adds no item, gives no position and isn't refused" {
  lineup = lined_up([Ranking.of(['a']), Ranking.of(['z', 'z'], 0)], each(LeftOut.all))
  expect lineup.grid.rows == [[some(2), none]]
}

expect "{Problem<Char>.repeated(1, 'a')}" == "the list at index 1 has a more than once"
expect "{Problem<Char>.left_out(0, 'b')}" == "the list at index 0 leaves out b"
