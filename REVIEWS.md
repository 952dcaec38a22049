# Reviews

## 2027-01-07, at 8b754a6
**No bug found.**

### What was tried
- 40,000 drawn calls from an importer, each followed by two withdrawals, against a separate model in exact fractions. They covered every method and policy, repair, up to 25 items and 14 lists, ties, empty tiers and lists, repeated items, and weights, offsets and `min_lists` from 0 to the largest Int. Every tier, place, score, float, spread, contribution, item set aside, most disputed item and failure matched.
- README.md's examples, identities that are tuples, records or odd texts, and items that hold a NaN. Importers with those types passed `stet release`.
- About 230 timed calls with repair: conferences of up to 5,000 items and 1,000 piles, piles that only give grades or pick a winner, searches, star ratings and ballots. None took over 3.1 seconds, and no conference of 1,500 under `:stretch` took over 0.4.

### For the owner to decide
README.md or NOTES.md names each of these, so they aren't counted as bugs. Lists are best first.

1. **Among piles, an item can end up below one that all who read both put it above.** By points with `:stretch`, `min_lists` 2 and repair, `c d b`, `c d b`, `b a c` and `b a d` give a, c, d, b. So a is first and b is last, though their scores are equal and both of a's readers prefer b. Rule 1 promises nothing unless every list names both, which in a panel of piles is almost never. Of 1,000 drawn panels (40 items, 12 piles of 10, the same settings but for `min_lists`), 638 had a pair that two or more reviewers read, all agreed on, and the consensus reversed. Is that what "every list" should mean for a panel?
2. **A withdrawal can reorder a repaired consensus** (the open question in NOTES.md). `a b c` of weight 5, `b c a` of weight 3 and `c a b` of weight 3 give a, b, c, and without b they give c, a. So a third party's withdrawal changes the winner after the scores are out. It isn't rare: in those 1,000 panels, withdrawing one item at random changed the order or the ties of the others in 107, though never who was first.
3. **Repair is slow on some large lists that nobody made to slow it, and `without` can pay that again for each reader.** Both of these are five lists of 100,000, by points:

   | Lists | Call | No repair | Repair |
   |-|-|-|-|
   | Each passes or fails each item at random, so it's two ties | `combine` | 0.5 s | 28 s |
   | | `without` one item | 0.1 s | 17 s |
   | Shuffles, of which one has weight 5 | `combine` | 0.8 s | 67 s |
   | | `without` one item | 0.1 s | 0.8 s |

4. **A reader can tell where a hidden page was.** By `:reciprocal_rank(60)`, two lists `a b c` without b give a 2/61 and c 2/63, so the scores alone show that both lists had something else second. The ticket asks for that, but a search that hides pages shouldn't show scores or positions.
