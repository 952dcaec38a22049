part of tie_order

import ../kinds { kinds_keep_majorities }
import ../repair_steps { risen }

spec fn rows_of(blocks: [Block]) -> [Row] {
  blocks.flat_map(block => block.before[..] + [block.last])
}

spec fn lasts_stand_for_all(kinds: [Kind], blocks: [Block]) -> Bool {
  opaque

  every at, block in blocks {
    every row in block.before[..] {
      any later in at..blocks.size { kind_of(kinds, blocks[later].last) == kind_of(kinds, row) }
    }
  }
}

proof fn rises_by_blocks(grid: Grid, kinds: [Kind], blocks: [Block], at: Int, block: Block) {
  spec row = block.last

  require are_kinds(grid, kinds), lasts_stand_for_all(kinds, blocks), 0 <= at <= blocks.size
  require block.before.is_empty(),
    every i in at..blocks.size { grid.majority_prefers(row, blocks[i].last) }
  require at == 0 or not grid.majority_prefers(row, blocks[at - 1].last)

  spec after = blocks[..at] + [block] + blocks[at..]

  claim rows_of(after) == risen(grid, rows_of(blocks), row)
  claim lasts_stand_for_all(kinds, after)

  prove every i in at..blocks.size {
    every other in blocks[i].before[..] { grid.majority_prefers(row, other) }
  } by {
    kinds_keep_majorities(grid, kinds)
  }

  prove rows_of(blocks) == rows_of(blocks[..at]) + rows_of(blocks[at..])
  prove rows_of(after) == rows_of(blocks[..at]) + [row] + rows_of(blocks[at..])
  rises_past(grid, rows_of(blocks[..at]), rows_of(blocks[at..]), row)
}

proof fn rises_past(grid: Grid, above: [Row], passed: [Row], row: Row) {
  require every other in passed { grid.majority_prefers(row, other) }
  require if above.last() is some(last) { not grid.majority_prefers(row, last) }
  decreases passed.size

  claim risen(grid, above + passed, row) == above + [row] + passed

  if passed.size > 0 { rises_past(grid, above, passed[..passed.size - 1], row) }
}

pub proof fn written_out_is_settled(grid: Grid, tier: [Row]) {
  decreases tier.size

  claim is_permutation(written_out(grid, tier), tier)
    and reads_settled(grid, written_out(grid, tier))

  if tier.last() is some(last) {
    spec rest = tier[..tier.size - 1]
    written_out_is_settled(grid, rest)
    risen_is_settled(grid, written_out(grid, rest), last)
  }
}

proof fn risen_is_settled(grid: Grid, order: [Row], row: Row) {
  require reads_settled(grid, order)
  decreases order.size

  spec after = risen(grid, order, row)

  claim is_permutation(after, order + [row]) and reads_settled(grid, after)
  claim after.last() == row or after.last() == order.last()

  if order.size > 0 { risen_is_settled(grid, order[..order.size - 1], row) }
}
