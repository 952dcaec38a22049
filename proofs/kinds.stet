part of kinds

pub proof fn kinds_keep_majorities(grid: Grid, kinds: [Kind]) {
  require are_kinds(grid, kinds)

  claim every a: Row {
    every b: Row {
      grid.majority_prefers(a, b) == grid.majority_prefers(kind_of(kinds, a), kind_of(kinds, b))
    }
  } by {
    like_rows_fare_the_same(grid, a, kind_of(kinds, a), b)
    like_rows_fare_the_same(grid, b, kind_of(kinds, b), kind_of(kinds, a))
  }
}

proof fn tally_counts(kinds: [Kind], tier: [Row], sizes: Map<Kind, Int>, passes: fn(Kind) -> Bool) {
  require is_tally(kinds, tier, sizes)

  claim tier.count(row => passes(kind_of(kinds, row)))
    == sizes.entry_list().sum(entry => if passes(entry.key) { entry.value } else { 0 })

  spec items = tier.map(row => kind_of(kinds, row))
  counts_add_up(items, sizes, passes)
  prove every entry in sizes.entry_list() { entry.value == items.count_of(entry.key) }
}

proof fn counts_add_up(items: [Kind], sizes: Map<Kind, Int>, passes: fn(Kind) -> Bool) {
  require every kind in items { sizes.has(kind) }
  decreases items.size

  claim items.count(passes) == sizes.entry_list()
    .sum(entry => if passes(entry.key) { items.count_of(entry.key) } else { 0 })

  if items.last() is some(last) {
    spec rest = items[..items.size - 1]
    counts_add_up(rest, sizes, passes)
    if sizes.entry_list().find_where(entry => entry.key == last) is some(at) {
      sum_differs_at(
        sizes.entry_list(),
        at,
        entry => if passes(entry.key) { items.count_of(entry.key) } else { 0 },
        entry => if passes(entry.key) { rest.count_of(entry.key) } else { 0 },
      )
    }
  }
}
