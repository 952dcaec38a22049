# consensus
Combines several rankings, which may be partial or tied, into one. Give it the lists of five reviewers or five search methods, and it scores each item in exact fractions, and can then swap neighbors that a majority would put the other way. You get the consensus with its ties, what each list contributed, and the most disputed items.

Add it to your project with `stet add DIR rank/consensus`, where DIR is this folder.

```stet
import rank/consensus { Ranking }

data Page { id: Int, title: Text }

fn main() {
  otters = Page { id: 1, title: "Otters" }
  herons = Page { id: 2, title: "Herons" }
  newts = Page { id: 3, title: "Newts" }
  rankings = [
    Ranking.of([otters, herons, newts], weight: 3),        // Best first.
    Ranking.of([herons, newts]),                           // This one leaves out the otters.
    Ranking<Page> { tiers: [[herons, newts], [otters]] },  // This one has a tie.
  ]

  result = consensus.combine(rankings, page => page.id, :points, :tied_last, repair: true)
  for entry in result.entries() {
    shares = entry.contributions.map(from => "{from.share}").join(" + ")
    Console.print("{entry.place}. {entry.items()[0].title}: {shares} = {entry.score}")
  }

  for entry in result.most_disputed(1) { Console.print("Most disputed: {entry.items()[0].title}") }
}
```
```text
1. Otters: 9 + 1 + 1 = 11
2. Herons: 6 + 3 + 5/2 = 23/2
3. Newts: 3 + 2 + 5/2 = 15/2
Most disputed: Otters
```
The herons have more points, but three of the five votes prefer the otters, so repair swapped them. demo/main.stet is a longer example.

## A panel or a search?
**For a panel** whose reviewers each read a pile, use `:stretch`. A proposal that isn't in a pile wasn't judged, and a short pile shouldn't be a prize. Add `min_lists`, so that a proposal can't win on one review. But that erases a reviewer's verdict on a proposal if the rest of their pile is set aside.

**For a search,** use `:no_credit`, usually with `:reciprocal_rank(60)`. Each method looked at everything and returned its best, so leaving a page out counts against it.

```stet
import rank/consensus { Ranking }

fn main() {
  reviewers = ["Ana", "Ben", "Cho"]
  piles = [
    Ranking.of(["Moths", "Otters", "Herons", "Newts"], weight: 3),  // Ana chairs the panel.
    Ranking.of(["Herons", "Otters", "Voles"]),
    Ranking.of(["Newts", "Herons"]),
  ]

  result = consensus.combine(piles, title => title, :points, :stretch, min_lists: 2)
  for entry in result.entries() { Console.print("{entry.place}. {entry.id}: {entry.score}") }
  for item in result.set_aside {
    for list, own in item.copies {
      if own is not none { Console.print("Set aside: {item.id}, read by {reviewers[list]}") }
    }
  }
}
```
```text
1. Otters: 155/12
2. Herons: 10
3. Newts: 85/12
Set aside: Moths, read by Ana
Set aside: Voles, read by Ben
```
Ana put the moths first, but nobody else read them. That leaves three proposals, so Ben's and Cho's piles of two count as positions 4/3 and 8/3.

## Withdrawing an item
`result.without(ids)` gives a new consensus without those items, and leaves `result` as it was. To go on from the panel above:

```stet
  remaining = result.without(["Otters", "Moths"])
  for entry in remaining.entries() { Console.print("{entry.place}. {entry.id}: {entry.score}") }
```
```text
1. Herons: 10
2. Newts: 85/12
```
Nothing is scored again, so each entry keeps its score, spread and contributions. The ranking closes up, places are counted afresh, and the items are gone from `set_aside` and the most disputed too. An identity that isn't there is ignored, and the call never fails. Withdrawn items still count in the positions, so a reader who sees those, or the scores, may be able to tell that something is hidden.

Closing up makes new neighbors. If you asked for repair, and a majority would put two of them the other way, they're repaired too. So with repair, two readers can see a pair in different orders, and withdrawing in two steps can give a different order than in one.

## What you pass in
`combine(rankings, identity, method, left_out, repair: false, min_lists: 1)`

A weight is a whole number, and is 1 unless you give one. A weight of 3 counts as three copies of the list, except toward `min_lists`, and 0 switches it off. An identity can be a whole number, a text or any other key that can be sorted, but not a float. A list that names an item twice fails with `:repeated(list, id)`.

Positions start at 1, and tied items share the mean of theirs, so a tie for second and third is 2.5. Below, n is the number of different items that are ranked.

| Method | An item's score |
|-|-|
| `:points` | The sum of weight × (n + 1 − position). Higher is better. |
| `:reciprocal_rank(k)` | The sum of weight / (k + position). Higher is better. Search engines mostly use `:reciprocal_rank(60)` with `:no_credit`. |
| `:median` | The weighted median of its positions, or the mean of the middle two. Lower is better. |

By median, searches that overlap little give no ranking: under `:no_credit`, everything that most of the weight leaves out ties for last, and `:tied_last` can do the same. Use `:reciprocal_rank(60)` for those.

| Policy | If a list leaves an item out |
|-|-|
| `:tied_last` | The items that it leaves out tie for all the positions that remain. |
| `:no_credit` | The item earns nothing from that list, and its position counts as n + 1. |
| `:abstain` | That list has no say about the item. A sum is scaled up to the weight of all the lists, so an item that just one list names, in first place, beats or ties every other. |
| `:stretch` | Like `:abstain`, but each list is spread over the whole field. If it names m items, its position p counts as p × (n + 1) / (m + 1), after ties have shared theirs. So a complete list is unchanged, and a list of one puts its item in the middle. |
| `:refuse` | The call fails with `:left_out(list, id)`. |

An item that fewer than `min_lists` lists name is set aside, whatever their weights. It's a whole number that can't be negative, and 0 acts as 1. Those items are struck from the lists before anything is counted, so positions close up, n and m shrink, and `:refuse` doesn't fail over them. Naming one twice still fails. If every item is set aside, the ranking is empty.

`min_lists` can erase a reviewer's verdict. If the rest of a pile is set aside, it no longer matters whether the item that's left was first or last in it.

With `repair: true`, neighbors are swapped while more weight puts the lower one above the upper than the other way round. A tie is split if only some of its items should move, but items that are *alike* always share a place. Two items are alike if each list that's switched on either ties them or leaves both out. Scores don't change, so they may then be out of order.

With repair, an item's name can decide its place: where the majorities don't show how to split a tie, the lowest identity goes first, with any items that are alike with it. Without repair, a name never decides a place.

## What you get back
A `Consensus` has `tiers`, best first, each a list of tied entries. `entries()` gives them as one list, and `ids()` gives the tiers with only the identities. `most_disputed(count)` gives the entries with the widest spread, leaving out those that the lists agree on. `is_repaired` says whether you asked for repair.

| An `Entry` has | |
|-|-|
| `id`, `items()` | Its identity, and each list's own copy of the item. |
| `place` | One more than the number of items above it, so a tie gives 1, 2, 2, 4. |
| `score` | A `Fraction`, which prints as `23/2`, and has `==`, `is_less_than` and `to_float()`. |
| `contributions` | For each list, in your order: its `item`, the `position` that was counted, its `share` and its `weight`. The shares add up to the score. A median is shared by the lists in the middle. |
| `spread` | The weighted mean distance of its positions from their median. |

`set_aside` has the items that weren't ranked, in order of identity. A `SetAside` has its `id`, and `copies`, with each list's own copy or none, in your order.

Time and memory grow with items × lists. Five lists of 100,000 items took under a second and 300 MB, and 300 piles of 5 to 30 among 1,500 items took about 0.2 seconds with `:stretch` and repair. Reciprocal ranks grow a little faster with hundreds of lists, since their fractions get long. `without` copies the entries that remain, and with repair it also sorts each list's positions and repairs again. On those two results, with repair, it took about 0.6 and 0.02 seconds.

Repair also takes time for each pair of items that it swaps, and for each pair in neighboring ties. That's quadratic: 30,000 items that all had far to move took 8 seconds. But each time it splits a tie, it compares the pieces with their neighbors again. So it's cubic if two large ties clash and come apart an item at a time, and 4,000 items that were arranged to do that took 10 seconds. If the lists come from someone you don't trust, limit their size, or call `combine` inside `tasks.isolated` with a limit on CPU time.

Large ties are quick if most of their items are alike with others, since one then stands for the rest. Five lists that each pass or fail 100,000 items took about 0.4 seconds with repair, by any method, and a withdrawal took 0.2.

## What's proved
Two phrases here have a narrow meaning:
- **Every list puts A above B** only if each list that's switched on says so. One that leaves both out doesn't, and under `:abstain` or `:stretch`, nor does one that leaves either out. So that rule seldom applies to a panel with piles, where A can end up below B even though everyone who read both prefers A.
- **A weighted majority prefers A to B** if more weight puts A above B than B above A. Lists that tie the two or have no say aren't counted, so one reviewer can be a majority.

These are proved of `combine`, from your own lists to the entries that it returns, for every method, policy and `min_lists`:
- An item that every list puts strictly above another ends up strictly above it if both are ranked, with or without repair.
- Two ranked items that are alike share a place, with or without repair.
- The order of the lists makes no difference to whether the call fails, to the tiers and the order within them, to any place, score or spread, or to what's set aside. Each list keeps its contribution and its copies.
- After repair, no item sits directly above one that a weighted majority prefers. That holds between all the items of two neighboring tiers, and between neighbors within a tier.
- Without repair, one item is above another exactly when its score is better. With repair, it gets past a better score only if a weighted majority prefers it to that item.
- Repair gives exactly the order that NOTES.md describes, including where it splits a tie. It always ends, even if majorities go round in a circle.
- Each item that a list names is either ranked or set aside, exactly once, and nothing else appears. It's set aside exactly when fewer than `min_lists` lists name it. A list of weight 0 names nothing.
- What's set aside is in order of identity, with each list's own copy. The ranking is that of the lists with those items struck out.
- Under `:stretch`, each list's positions average exactly (n + 1) / 2.
- Each place, score, spread, position and share is exactly what this page says, and the shares add up to the score. A contribution's item is that list's own copy.
- A call fails exactly when a list names an item twice, or under `:refuse` leaves out one that's ranked. The failure names the first such list, and a repeated item comes before a left-out one.

These are proved of `without`, for any result of `combine`, and again for each further withdrawal:
- Each entry that remains keeps its score, spread and contributions.
- No withdrawn item appears. Every other appears exactly once, ranked if it was ranked, and otherwise set aside just as it was.
- No tier is empty, and each place is one more than the number of items above it.
- Two ranked items that are alike still share a place, if both remain.
- If you didn't ask for repair, what remains keeps its order and its ties.
- If you did, there's still no item directly above one that a weighted majority prefers. The order and the ties change only if closing up would break that rule.
- An item that every list puts strictly above another stays strictly above it, and an item gets past a better score only if a weighted majority prefers it.

`Ranking.of` is proved to keep your items, their order and the weight. `entries()` and `ids()` are proved to give just what's in the tiers, in the same order, and `items()` to give each list's copy once.

`most_disputed` is proved to return only entries whose spread isn't 0, each once, and as many as there are, up to your count. The widest come first, and none that's left out is wider than one that's listed.

The claims are in consensus.stet. poll.stet defines what the lists say, quorum.stet what is set aside, repair_steps.stet what repair does, and withdrawal.stet what it is to close up.

### Where the proofs stop
- They say what a call gives if it returns or fails, and suppose that there's enough memory. It isn't proved that a call never panics, and only repair is proved to end.
- They're checked for Int items with Int identities, and for one record type with Text identities (proved.stet), with any identity function that changes nothing and uses no port. Other types run the same code, but have no proof of their own.
- They're about a fraction's value. It's only tested that a fraction is in lowest terms, which `==` relies on.
- Three things are checked on every call, and the proofs rely on them: that the sort put the scores in order and kept the order of ties, that reducing a fraction left no remainder, and that each position and each list's size is in range. If one were false, the call would panic.

## What's only tested
- How `most_disputed` chooses among entries with equal spreads, and orders them. It's compared with a plain version on generated lists.
- The exact order and ties when `without` has to repair again, and that they don't depend on how you order or repeat the identities. They're compared with a plain version of repair.
- That the order of the lists still makes no difference after a withdrawal.
- How long a call takes. test/large.stet holds a conference under `:stretch` to two seconds, and five pass-or-fail lists of 100,000 to five seconds for each call.
- The order of `items()`, and how a fraction or a failure is printed or a fraction becomes a float.

The proved rules are tested too. tests/model.tests is a plain model for up to five items. tests/crowds.tests goes up to 40 items and 12 lists, with weights of any size, and has a plain version of repair. test/large.stet runs large inputs of several shapes, and checks that reversing the lists changes nothing. It and repair.tests limit the work that repair does when items rise among large ties, and when most items are alike with others.
