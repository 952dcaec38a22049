# consensus
This package combines several rankings, which may be partial or tied, into one. Give it the lists of five reviewers or five search methods, and it scores each item in exact fractions. It can then *repair* the ranking, by swapping neighbors that a majority would put the other way. You get the consensus with its ties, what each list contributed, and the most disputed items.

## A first example
If you have no project yet, run `stet new . tool empty` in a new folder. Add the package to it with `stet add DIR rank/consensus`, where DIR is the package's folder. Then save this program as src/main.stet, and run it with `stet run src/main.stet`.

```stet
import rank/consensus { Ranking }

data Page { id: Int, title: Text }

fn main() {
  otters = Page { id: 1, title: "Otters" }
  herons = Page { id: 2, title: "Herons" }
  newts = Page { id: 3, title: "Newts" }
  rankings = [
    Ranking.of([otters, herons, newts], weight: 3),        // Best first.
    Ranking.of([herons, newts]),                           // This one leaves out the otters.
    Ranking<Page> { tiers: [[herons, newts], [otters]] },  // This one has a tie.
  ]

  result = consensus.combine(rankings, page => page.id, :points, :tied_last, repair: true)
  for entry in result.entries() {
    shares = entry.contributions.map(from => "{from.share}").join(" + ")
    Console.print("{entry.place}. {entry.items()[0].title}: {shares} = {entry.score}")
  }

  for entry in result.most_disputed(1) { Console.print("Most disputed: {entry.items()[0].title}") }
}
```
```text
1. Otters: 9 + 1 + 1 = 11
2. Herons: 6 + 3 + 5/2 = 23/2
3. Newts: 3 + 2 + 5/2 = 15/2
Most disputed: Otters
```
The herons have more points, but three of the five votes prefer the otters, so repair swapped them. There's a longer example in demo/main.stet, which you can run from the package's folder with `stet run demo/main.stet`.

## What you pass in
`combine(rankings, identity, method, left_out, repair: false, min_lists: 1)`

### The rankings and the identity
Each `Ranking` is one list, best first. Its weight is a whole number, and is 1 unless you give one. A weight of 3 counts as three copies of the list, except toward `min_lists`. A weight of 0 switches the list off, as if you hadn't supplied it, so an item that only such lists name appears nowhere.

The identity function says which items are the same. An identity can be a whole number, a text or any other key that can be sorted, but not a float. If a list names an item twice, the call fails with `:repeated(list, id)`.

### The method
Positions start at 1, and tied items share the mean of theirs, so a tie for second and third is 2.5. Below, n is the number of different items that are ranked.

| Method | An item's score |
|-|-|
| `:points` | The sum of weight × (n + 1 − position). Higher is better. |
| `:reciprocal_rank(k)` | The sum of weight / (k + position). Higher is better. Search engines mostly use `:reciprocal_rank(60)` with `:no_credit`. |
| `:median` | The weighted median of its positions, or the mean of the middle two. Lower is better. |

**By median, searches that overlap little give no ranking.** Under `:no_credit`, everything that most of the weight leaves out ties for last, and `:tied_last` can do the same. Use `:reciprocal_rank(60)` for those.

### The policy for items that a list leaves out
| Policy | If a list leaves an item out |
|-|-|
| `:tied_last` | The items that it leaves out tie for all the positions that remain. |
| `:no_credit` | The item earns nothing from that list, and its position counts as n + 1. |
| `:abstain` | That list has no say about the item. A sum is scaled up to the weight of all the lists, so an item that just one list names, in first place, beats or ties every other. |
| `:stretch` | Like `:abstain`, but each list is spread over the whole field. If it names m items, its position p counts as p × (n + 1) / (m + 1), after ties have shared theirs. So a complete list is unchanged, and a list of one puts its item in the middle. |
| `:refuse` | The call fails with `:left_out(list, id)`. |

For a search, use `:no_credit`. Each method looked at everything and returned its best, so leaving a page out counts against it. For a panel whose reviewers each read a pile, use `:stretch`. A proposal that isn't in a pile wasn't judged, and a short pile shouldn't be a prize.

**Among piles, A can end up below B even though everyone who read both prefers A.** Their order is only promised if every list puts A above B, and under `:abstain` or `:stretch`, a list that leaves either out doesn't.

### Repair
With `repair: true`, neighbors are swapped while more weight puts the lower one above the upper than the other way round. Scores don't change, so they may then be out of order. A tie is split if only some of its items should move, but items that are *alike* always share a place. Two items are alike if each list that's switched on either ties them or leaves both out.

**With repair, an item's name can decide its place.** Where the majorities don't show how to split a tie, the lowest identity goes first, with any items that are alike with it. Without repair, a name never decides a place.

**Repair can be slow on lists that were made to slow it,** as [Time and memory](#time-and-memory) explains. If the lists come from someone you don't trust, limit their size, or call `combine` inside `tasks.isolated` with a limit on CPU time.

### Setting items aside with `min_lists`
An item that fewer than `min_lists` lists name is set aside, whatever their weights, so that a proposal can't win on one review. It's a whole number that can't be negative, and 0 acts as 1. Those items are struck from the lists before anything is counted, so positions close up, n and m shrink, and `:refuse` doesn't fail over them. Naming one twice still fails. If every item is set aside, the ranking is empty.

**`min_lists` can erase a reviewer's verdict.** If the rest of a pile is set aside, it no longer matters whether the item that's left was first or last in it.

This panel uses `:stretch` and `min_lists` together.

```stet
import rank/consensus { Ranking }

fn main() {
  reviewers = ["Ana", "Ben", "Cho"]
  piles = [
    Ranking.of(["Moths", "Otters", "Herons", "Newts"], weight: 3),  // Ana chairs the panel.
    Ranking.of(["Herons", "Otters", "Voles"]),
    Ranking.of(["Newts", "Herons"]),
  ]

  result = consensus.combine(piles, title => title, :points, :stretch, min_lists: 2)
  for entry in result.entries() { Console.print("{entry.place}. {entry.id}: {entry.score}") }
  for item in result.set_aside {
    for list, own in item.copies {
      if own is not none { Console.print("Set aside: {item.id}, read by {reviewers[list]}") }
    }
  }
}
```
```text
1. Otters: 155/12
2. Herons: 10
3. Newts: 85/12
Set aside: Moths, read by Ana
Set aside: Voles, read by Ben
```
Ana put the moths first, but nobody else read them. That leaves three proposals, so Ben's and Cho's piles of two count as positions 4/3 and 8/3.

## What you get back
A `Consensus` has `tiers`, best first, each a list of tied entries. `entries()` gives them as one list, and `ids()` gives the tiers with only the identities. `most_disputed(count)` gives the entries with the widest spread, leaving out those that the lists agree on. `is_repaired` says whether you asked for repair.

| An `Entry` has | |
|-|-|
| `id`, `items()` | Its identity, and each list's own copy of the item. |
| `place` | One more than the number of items above it, so a tie gives 1, 2, 2, 4. |
| `score` | A `Fraction`, which prints as `23/2`, and has `==`, `is_less_than` and `to_float()`. |
| `contributions` | For each list, in your order: its `item`, the `position` that was counted, its `share` and its `weight`. The shares add up to the score. A median is shared by the lists in the middle. |
| `spread` | The weighted mean distance of its positions from their median. |

`set_aside` has the items that weren't ranked, in order of identity. A `SetAside` has its `id`, and `copies`, with each list's own copy or none, in your order.

## Withdrawing an item
`result.without(ids)` gives a new consensus without those items, and leaves `result` as it was.

```stet
import rank/consensus { Ranking }

fn main() {
  rankings = [
    Ranking.of(["Otters", "Herons", "Newts"], weight: 2),
    Ranking.of(["Otters", "Newts", "Herons"]),
  ]

  result = consensus.combine(rankings, title => title, :points, :refuse)
  remaining = result.without(["Otters"])
  for entry in remaining.entries() { Console.print("{entry.place}. {entry.id}: {entry.score}") }
}
```
```text
1. Herons: 5
2. Newts: 4
```
Nothing is scored again, so each entry keeps its score, spread and contributions. The ranking closes up, places are counted afresh, and the items are gone from `set_aside` and the most disputed too. An identity that isn't there is ignored, and the call never fails.

**A reader may be able to tell that something is hidden,** from the positions or the scores, since withdrawn items still count in those.

**With repair, a withdrawal can reorder what remains.** Closing up makes new neighbors, and if a majority would put two of them the other way, they're repaired too. So two readers can see a pair in different orders, and withdrawing in two steps can give a different order than in one.

## Time and memory
Time and memory grow with items × lists. Reciprocal ranks grow a little faster with hundreds of lists, since their fractions get long. `without` copies the entries that remain, and with repair it also sorts each list's positions and repairs again. These times were measured with repair.

| Lists | `combine` | `without` |
|-|-|-|
| Five lists of 100,000 items | Under a second, and 300 MB | 0.6 seconds |
| A conference: 300 piles of 5 to 30 among 1,500 items, under `:stretch` | 0.2 seconds | 0.02 seconds |
| Five lists that each pass or fail 100,000 items | 0.4 seconds | 0.2 seconds |

Two limits are promised, by any method and with repair. Combining the conference takes two seconds at most. Combining the lists that pass or fail takes five seconds at most, and so does a withdrawal from the result. Their large ties are quick because most of the items are alike with others, and one then stands for the rest.

Repair also takes time for each pair of items that it swaps, and for each pair in neighboring ties. That's quadratic, and 30,000 items that all had far to move took 8 seconds. Each time it splits a tie, it compares the pieces with their neighbors again. So it's cubic if two large ties clash and come apart an item at a time, and 4,000 items that were arranged to do that took 10 seconds.

## What's proved
Two phrases here have a narrow meaning:
- **Every list puts A above B** only if each list that's switched on says so. One that leaves both out doesn't, and under `:abstain` or `:stretch`, nor does one that leaves either out. So that rule seldom applies to a panel with piles.
- **A weighted majority prefers A to B** if more weight puts A above B than B above A. Lists that tie the two or have no say aren't counted, so one reviewer can be a majority.

The proofs go from your own lists to the entries that you get back, for every method, policy and `min_lists`.

These rules hold for the result of `combine`, and still hold after any number of withdrawals:
- An item that every list puts strictly above another is strictly above it, if both are ranked.
- Two ranked items that are alike share a place.
- With repair, no item sits directly above one that a weighted majority prefers. That holds between all the items of two neighboring tiers, and between neighbors within a tier.
- An item gets past one with a better score only if a weighted majority prefers it to that item.
- Each item that a list names is either ranked or set aside, exactly once, unless it's withdrawn. Nothing else appears, and a list of weight 0 names nothing.
- No tier is empty, and each place is one more than the number of items above it.

These are also proved of `combine`:
- The order of the lists makes no difference to whether the call fails, to the tiers and the order within them, to any place, score or spread, or to what's set aside. Each list keeps its contribution and its copies.
- Without repair, one item is above another exactly when its score is better.
- Repair gives exactly the order that NOTES.md describes, including where it splits a tie. It always ends, even if majorities go round in a circle.
- An item is set aside exactly when fewer than `min_lists` lists name it. What's set aside is in order of identity, with each list's own copy, and the ranking is that of the lists with those items struck out.
- Under `:stretch`, each list's positions average exactly (n + 1) / 2.
- Each score, spread, position and share is exactly what this page says, and the shares add up to the score. A contribution's item is that list's own copy.
- A call fails exactly when a list names an item twice, or under `:refuse` leaves out one that's ranked. The failure names the first such list, and a repeated item comes before a left-out one.

These are also proved of `without`:
- No withdrawn item appears. Every other is ranked if it was ranked, and otherwise set aside just as it was.
- Each entry that remains keeps its score, spread and contributions.
- What remains keeps its order and its ties, unless you asked for repair and closing up would put an item directly above one that a weighted majority prefers.

`Ranking.of` is proved to keep your items, their order and the weight. `entries()` and `ids()` are proved to give just what's in the tiers, in the same order, and `items()` to give each list's copy once.

`most_disputed` is proved to return only entries whose spread isn't 0, each once, and as many as there are, up to your count. The widest come first, and none that's left out is wider than one that's listed.

The claims are in consensus.stet, and rules.stet defines the rules that they name. It also has the claim about the order of the lists. poll.stet defines what the lists say, quorum.stet what is set aside, repair_steps.stet what repair does, and withdrawal.stet what it is to close up.

### Where the proofs stop
- They say what a call gives if it returns or fails, and suppose that there's enough memory. It isn't proved that a call never panics, and only repair is proved to end.
- They're checked for Int items with Int identities, and for one record type with Text identities (proved.stet), with any identity function that changes nothing and uses no port. Other types run the same code, but have no proof of their own.
- They're about a fraction's value. It's only tested that a fraction is in lowest terms, which `==` relies on.
- Three things are checked on every call, and the proofs rely on them: that each sort put the scores or the positions in order, and kept the order of tied scores; that reducing a fraction left no remainder; and that each position and each list's size is in range. If one were false, the call would panic.

## What's only tested
- How `most_disputed` chooses among entries with equal spreads, and orders them, is compared with a plain version on generated lists.
- When `without` has to repair again, the exact order and ties are compared with a plain version of repair. The same test checks that they don't depend on how you order or repeat the identities.
- It's only tested that the order of the lists still makes no difference after a withdrawal.
- How long a call takes is only tested. test/large.stet holds the package to the two limits above.
- Examples check the order of `items()`, how a fraction or a failure is printed, and how a fraction becomes a float.

The proved rules are tested too. tests/model.tests is a plain model for up to five items. tests/crowds.tests goes up to 40 items and 12 lists, with weights of any size, and compares repair with the plain version in tests/plain_repair.tests. test/large.stet runs large inputs of several shapes, and checks that reversing the lists changes nothing. It and repair.tests limit the work that repair does when items rise among large ties, and when most items are alike with others.

To check all of this yourself, run `stet prove --thorough` and then `stet test --thorough --scripts` in this folder.
