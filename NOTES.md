# Notes

## Open questions about the spec
- **What is a majority when some lists have no opinion?** We compare the weight that puts B above A with the weight that puts A above B, so lists that tie the two, or say nothing, are on neither side. The other reading is more than half of all the weight. Rule 3 holds under both, but ours swaps more often.
- **Does "every list" in rule 1 include a list that leaves both items out?** We say yes, so the rule then promises nothing. It can't be kept for just the lists that name both: A > B, B > C and C > A would each be unanimous.
- **Is 0 a weight?** We say yes, and it switches the list off, as if it hadn't been supplied. So an item that only such lists name isn't in the result.
- **What does repair do with ties?** We read rule 3 as covering every item of a tie and every item of the tie below it. So repair splits a tie where it has to.

## Rules that must always hold
1. An item that every list puts strictly above another never ends up below it.
2. The order in which I supply the lists makes no difference.
3. After repair, no item sits directly above one that a weighted majority prefers.
4. Repair puts an item above one with a better score only if a weighted majority prefers it.
5. Every item of every list that counts is in the consensus exactly once.
6. Scores are exact: items tie only if their scores are equal, and the lists' contributions add up to the score.
