# Reviews

## 2027-01-07, at 8b754a6
**No bug found.**

### What was tried
- 40,000 drawn calls from an importer, each followed by two withdrawals, against a separate model in exact fractions. They covered every method and policy, repair, up to 25 items and 14 lists, ties, empty tiers and lists, repeated items, and weights, offsets and `min_lists` from 0 to the largest Int. Every tier, place, score, float, spread, contribution, item set aside, most disputed item and failure matched.
- README.md's examples, identities that are tuples, records or odd texts, and items that hold a NaN. Importers with those types passed `stet release`.
- About 230 timed calls with repair: conferences of up to 5,000 items and 1,000 piles, piles that only give grades or pick a winner, searches, star ratings and ballots. None took over 3.1 seconds, and no conference of 1,500 under `:stretch` took over 0.4.

### For the owner to decide
README.md or NOTES.md names each of these, so they aren't counted as bugs. Lists are best first.

1. **Among piles, an item can end up below one that all who read both put it above.** By points with `:stretch`, `min_lists` 2 and repair, `c d b`, `c d b`, `b a c` and `b a d` give a, c, d, b. So a is first and b is last, though their scores are equal and both of a's readers prefer b. Rule 1 promises nothing unless every list names both, which in a panel of piles is almost never. Of 1,000 drawn panels (40 items, 12 piles of 10, the same settings but for `min_lists`), 638 had a pair that two or more reviewers read, all agreed on, and the consensus reversed. Is that what "every list" should mean for a panel?
2. **A withdrawal can reorder a repaired consensus** (the open question in NOTES.md). `a b c` of weight 5, `b c a` of weight 3 and `c a b` of weight 3 give a, b, c, and without b they give c, a. So a third party's withdrawal changes the winner after the scores are out. It isn't rare: in those 1,000 panels, withdrawing one item at random changed the order or the ties of the others in 107, though never who was first.
3. **Repair is slow on some large lists that nobody made to slow it, and `without` can pay that again for each reader.** Both of these are five lists of 100,000, by points:

   | Lists | Call | No repair | Repair |
   |-|-|-|-|
   | Each passes or fails each item at random, so it's two ties | `combine` | 0.5 s | 28 s |
   | | `without` one item | 0.1 s | 17 s |
   | Shuffles, of which one has weight 5 | `combine` | 0.8 s | 67 s |
   | | `without` one item | 0.1 s | 0.8 s |

4. **A reader can tell where a hidden page was.** By `:reciprocal_rank(60)`, two lists `a b c` without b give a 2/61 and c 2/63, so the scores alone show that both lists had something else second. The ticket asks for that, but a search that hides pages shouldn't show scores or positions.

## 2027-01-07, second review, at dedb34c
**One bug found.** It's rare, and needs repair. Lists are best first, and `a=b` is a tie.

### Bug: repair gives different places to two items that every list ties
- **Input:** `a=b f c=d e`, `c=d e a=b f` and `e=f a=b=c=d`, by median with `:refuse` and repair.
- **Right answer:** a and b share a place, as in e, a=b, f, c=d, which keeps every rule that must hold. Each list ties them, they both score 9/2, and each majority treats them alike. NOTES.md has repair split a tie "where it has to", and README.md "if only some of its items should move".
- **What it did:** e, a, b, f, c=d, so a has place 2 and b has place 3. Without e, a wins alone. Rename a to z, and b is the one ahead.
- **By points too:** `a=b e c=d g f`, `a=b=c=d=g e=f`, `f=g a=b=c=d=e` and `e f c=d g a=b` give g, a, b, e, c=d, f, though a and b both score 16.
- **How often:** five lists each gave 200 items one to five stars at random. Such a pair was parted in 25 of 1,000 panels by median, by up to 5 places, in 2 by points, and in none by reciprocal rank. It's rarer with 40 items.

These answers do follow NOTES.md's line on how a tie is cut ("the lowest identity in the lower tier goes first"). It's counted as a bug because that line doesn't say that it can part items which no list tells apart, and no owner would want that.

### What was tried
This review looked where the one above didn't.
- Whether items that every list ties stay tied, and whether renaming the items changes the result, on drawn panels that give grades.
- 120 calls with up to 300 lists or 5,000 items, and weights and offsets up to the largest Int, against a separate exact model, without repair. Every order, score, spread and float matched, with denominators of up to 3,000 digits.
- Many lists: 100,000 ballots, 2,000 full lists of 2,000, sparse star ratings and peer grading. No call took over 7.3 seconds.
- 24,000 repaired calls on 4,000 items, with mixed lists that were graded, reversed, cut short or sharded. None panicked or took over 0.4 seconds. On 48 of the slowest, time grew about quadratically, to 23 seconds at most for 32,000 items.
- Identities that are bytes, Decimals, Moments, i128s, boxed or frozen, or come from a function that uses a port, and items that are optional or have no `==`. That importer passed `stet release` and `stet prove deps`.
- 64 tasks withdrawing from one result at once, `without` on a result that was cut down or joined to another by hand, and README.md's advice on a CPU limit, which stopped a long repair on time.

### For the owner to decide
These follow from rules in README.md or NOTES.md, so they aren't counted as bugs.

1. **With repair, an item's name can decide its place, and nothing in the result shows it.** In 5,000 drawn panels (40 items, five lists of one to five stars), reversing the order of the identities changed some place in 1,064 by median, and who was first in 5. By points it changed a place in 75, and never who was first.
2. **By median with `:no_credit`, searches that overlap little give no ranking.** Everything that fewer than half of the lists name ties at n + 1. `a b c`, `a d e`, `f g h`, `i j k` and `l m n` give all 14 items place 1, even with repair, though two lists put a first. Should README.md warn against that pair?
3. **`min_lists` can erase a reviewer's verdict.** By points with `:stretch` and `min_lists` 2, `w x y z a`, `a b c` and `b c` make a the winner with 15/2. It scores the same if the first reviewer puts it first of five and not last, since the rest of that pile is struck out.
