// A generic function is proved only for Int, and for the types that it's given. This has the claims
// proved for records that are identified by a text too. Importers can't see this file.

import ./consensus { Consensus, Entry, LeftOut, Method, MinLists, Ranking }
import ./poll { poll_of }
import ./reordering { is_order }

pub data Page { url: Text, title: Text }

pub fn combine_in_two_orders(
  rankings: [Ranking<Page>],
  order: [Int],
  shuffled: [Ranking<Page>],
  identity: fn(Page) -> Text,
  method: Method,
  left_out: LeftOut,
  repair: Bool,
  min_lists: MinLists,
) -> (Consensus<Page, Text>?, Consensus<Page, Text>?) {
  proved require is_order(order, rankings.size) and shuffled.size == rankings.size
  proved require every list, from in order { identical(shuffled[list], rankings[from]) }
  claim (result.0 is not none)
    == poll_of(rankings, identity, left_out).with_min_lists(min_lists).is_acceptable()
  claim (result.0 is none) == (result.1 is none)
  claim if result.0 is some(ours) and result.1 is some(theirs) { ours.matches(order, theirs) }

  first = some(consensus.combine(rankings, identity, method, left_out, repair, min_lists)) catch _ {
    none
  }

  second = some(
    consensus.combine(shuffled, identity, method, left_out, repair, min_lists)
  ) catch _ {
    none
  }

  proof consensus.polls_match(rankings, order, shuffled, identity, left_out, min_lists)
  proof if first is some(ours) and second is some(theirs) {
    consensus.results_match(
      rankings, order, shuffled, identity, method, left_out, repair, min_lists, ours, theirs,
    )
  }

  (first, second)
}

pub fn most_disputed_pages(pages: Consensus<Page, Text>, count: Size) -> List<Entry<Page, Text>> {
  pages.most_disputed(count)
}

pub fn read_pages(pages: Consensus<Page, Text>) -> (List<List<Text>>, List<List<Page>>) {
  (pages.ids(), pages.entries().map(entry => entry.items()))
}

// What `combine` claims is enough for `without` to keep the rules on order, time after time.
pub fn combine_and_withdraw_twice(
  rankings: [Ranking<Page>],
  identity: fn(Page) -> Text,
  method: Method,
  left_out: LeftOut,
  repair: Bool,
  min_lists: MinLists,
  first: [Text],
  second: [Text],
) -> Consensus<Page, Text> {
  spec poll = poll_of(rankings, identity, left_out).with_min_lists(min_lists)

  claim succeeds == poll.is_acceptable()
  claim if succeeds {
    result.is_repaired == repair and result.is_fairly_ordered(poll, method)
  }

  pages = consensus.combine(rankings, identity, method, left_out, repair, min_lists)
  pages.without(first).without(second)
}
