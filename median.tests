import ./grid { Halves }

// Of five rows, the lists name 5, 2, 3 and 1. So they count the first row at 3, 2, 3/2 and 3.
fn piles(weights: List<Weight>) -> Grid {
  var rows = List.filled(5, List<Halves?>.filled(4, none))
  rows[0] = [some(6), some(2), some(2), some(2)]
  Grid(weights, rows).stretched([5, 2, 3, 1])
}

test "positions from lists of different sizes are put in order by what they count for" {
  grid = piles([1, 1, 1, 1])
  found = middle(grid, 0)
  expect grid.value(found.low) == Fraction(2) and grid.value(found.high) == Fraction(3)
  expect found.value(grid) == Fraction(5, 2)
}

test "lists of different sizes that count the same position share it" {
  grid = piles([1, 1, 1, 3])
  expect shares(grid, 0, middle(grid, 0))
    == [Fraction(3, 4), Fraction(0), Fraction(0), Fraction(9, 4)]
}
