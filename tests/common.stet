// What the tests share with test/large.stet. It isn't a .tests file, since a script can't import
// one.

import consensus { Consensus, Method }

pub const methods: List<Method> = [:points, :reciprocal_rank(60), :median]

// What the result should become if the list at each index is replaced by the one at `order[index]`.
pub fn reordered<T: Owned + Copy, Id: Owned>(
  take result: Consensus<T, Id>,
  order: [Int],
) -> Consensus<T, Id> {
  for edit tier in result.tiers {
    for edit entry in tier {
      entry.contributions = order.map(list => entry.contributions[list])
    }
  }

  for edit item in result.set_aside { item.copies = order.map(list => item.copies[list]) }
  result
}

// The order that reverses this many lists.
pub fn last_to_first(count: Size) -> List<Int> { List.filled_by(count, list => count - 1 - list) }
