# Notes

## Open questions about the spec
- **What is a majority when some lists have no opinion?** We compare the weight that puts B above A with the weight that puts A above B, so lists that tie the two, or say nothing, are on neither side. The other reading is more than half of all the weight. Rule 3 holds under both, but ours swaps more often.
- **Does "every list" in rule 1 include a list that has no opinion on the two items?** That's a list that leaves both out, or under `:abstain` either one. We say yes, so the rule then promises nothing. By points under `:abstain`, the lists `x y a b` and `b` put b above a, though neither says so. The rule can't be kept for just the lists that name both: A > B, B > C and C > A would each be unanimous.
- **Is 0 a weight?** We say yes, and it switches the list off, as if it hadn't been supplied. So an item that only such lists name isn't in the result.
- **What does repair do with ties?** We read rule 3 as covering every item of a tie and every item of the tie below it. So repair splits a tie where it has to.
- **Must repair be quick on lists that were made to slow it?** We say no. The rule below makes one cut at a time, which takes cubic time if two large ties come apart an item at a time. The alternative is to cut such ties into more pieces at once, which would change some results and leave fewer ties.

## Rules that must always hold
1. An item that every list puts strictly above another never ends up below it.
2. The order in which I supply the lists makes no difference.
3. After repair, no item sits directly above one that a weighted majority prefers.
4. Repair puts an item above one with a better score only if a weighted majority prefers it.
5. Every item of every list that counts is in the consensus exactly once.
6. Scores are exact: items tie only if their scores are equal, and the lists' contributions add up to the score.

## Other rules
- Tied entries are listed in order of identity. Repair then reorders them within the tie, so that the entries read as one list keep rule 3 too.
- Repair works from the top down, and leaves the tiers as they are if they all keep rule 3. It never joins tiers.
- When repair has to split a tie, it counts how many items of the upper tier each item of the lower one beats, and those whose counts are nearer the highest than the lowest go first. If those counts are all equal, it splits the upper tier in the same way by its losses, and the most beaten go last. If those are all equal too, the lowest identity in the lower tier goes first.
- Under `:tied_last` and `:no_credit`, a list prefers any item that it names to one that it doesn't, and leaving an item out adds to its spread. Under `:abstain` it does neither.
- A short list's positions aren't stretched to the number of items, so the last of three is still third.
- Each of a median's two middle positions makes up half of it, and the lists that gave that position share the half by weight.
- Entries with equal spreads are listed by `most_disputed` in the order of the consensus.
- An empty tier is ignored, and no lists or no items give an empty consensus.
- A list of weight 0 isn't read, so it can't cause a failure. Its contributions have no item and no position.
- If several lists are at fault, the failure names the first. A repeated item is reported before a left-out one.
