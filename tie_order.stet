// Orders the items within a tie, once repair has settled the tiers. They stay tied, but callers
// often read the result as one list. From left to right, each item rises until it meets one that it
// doesn't beat.

part proofs/tie_order

import ./grid { Grid, Row }
import ./kinds { Kind, are_kinds, kind_of }
import ./repair { reads_settled }
import ./repair_steps { written_out }

// With fewer blocks than this, joining them would take longer than it saves. It affects only speed.
const min_blocks_to_join = 16

// The order so far is kept in blocks. Each item is of the same kind as the last of its own block or
// of a later one. So an item that's rising need only be compared with the last of each block.
pub fn order_tie(grid: Grid, kinds: [Kind], tier: [Row]) -> List<Row> {
  proved require are_kinds(grid, kinds)
  claim is_permutation(result, tier) and reads_settled(grid, result)
  claim result == written_out(grid, tier)

  var blocks = List<Block>(), join_at = min_blocks_to_join
  for next, row in tier {
    invariant rows_of(blocks) == written_out(grid, tier[..next])
      and lasts_stand_for_all(kinds, blocks)

    var at = blocks.size
    while at > 0 and grid.beats(row, blocks[at - 1].last) {
      invariant 0 <= at <= blocks.size

      at -= 1
    }

    block = Block { before: Box.of([]), last: row }
    proof rises_by_blocks(grid, kinds, blocks, at, block)
    blocks.insert(at, block)

    // Joining goes over every block, so it waits until there are twice as many as it left.
    if blocks.size >= join_at {
      blocks = join_blocks(kinds, blocks)
      join_at = max(join_at, 2 * blocks.size)
    }
  }

  proof written_out_is_settled(grid, tier)
  blocks.flat_map(block => block.before[..] + [block.last])
}

// The box keeps a block small, since each one that's passed has to be moved.
data Block { before: Box<List<Row>>, last: Row }

// Joins each block to the next, unless it's the last to end with an item of its kind.
fn join_blocks(kinds: [Kind], take blocks: List<Block>) -> List<Block> {
  proved require lasts_stand_for_all(kinds, blocks)
  claim rows_of(result) == rows_of(old blocks) and lasts_stand_for_all(kinds, result)

  var last_of_kind = Map<Kind, Size>()
  for at, block in blocks {
    invariant every kind, last in last_of_kind {
      last < blocks.size and kind_of(kinds, blocks[last].last) == kind
    }

    last_of_kind[kinds[block.last]] = at
  }

  var joined = List<Block>()
  for at, block in take blocks {
    invariant rows_of(joined) == rows_of((old blocks)[..at])
    invariant lasts_stand_for_all(kinds, joined + (old blocks)[at..])

    if edit joined.last() is some(open) and last_of_kind[kinds[open.last]] >= at {
      open.before.push(open.last)
      open.before.extend(block.before)
      open.last = block.last
    } else {
      joined.push(block)
    }
  }

  joined
}
