# Notes

## Open questions about the spec
None.

## Rules that must always hold
They hold for every method and policy, and any `min_lists`. README.md says what "every list", "majority" and "alike" mean.

1. An item that every list puts strictly above another never ends up below it.
2. The order in which the lists are supplied makes no difference.
3. After repair, no item sits directly above one that a weighted majority prefers, even once items are withdrawn. That covers every item of a tie and every item of the tie below it.
4. Repair puts an item above one with a better score only if a weighted majority prefers it.
5. Every item of every list that counts is either ranked or set aside, exactly once. It stays as it is, ranked or set aside, until it's withdrawn, and then it appears nowhere.
6. Before any withdrawal, the ranking is just what the lists would give with the items that are set aside struck out.
7. Scores are exact: items tie only if their scores are equal, and the lists' contributions add up to the score.
8. Under `:stretch`, the positions that a list counts for the items that it names average exactly (n + 1) / 2, so no pile has a head start. Withdrawn items still count in that.
9. Withdrawing never changes the score, spread or contributions of an item that remains.
10. Two ranked items that are alike share a place, with or without repair, and after any withdrawals that leave both.

## Other rules
### Lists
- An empty tier is ignored, and no lists or no items give an empty consensus.
- A list that's empty, or left empty by `min_lists`, still counts toward the weight of all the lists, and under `:refuse` it leaves out every item that's ranked.
- A list of weight 0 isn't read, so it can't cause a failure. Its contributions have no item and no position.
- Under `:tied_last` and `:no_credit`, a list prefers any item that it names to one that it doesn't, and leaving an item out adds to its spread. Under `:abstain` and `:stretch` it does neither.

### Entries
- Each of a median's two middle positions makes up half of it, and the lists that gave that position share the half by weight.
- Tied entries are listed in order of identity. Repair then reorders them within the tie, so that the entries read as one list keep rule 3 too.
- Entries with equal spreads are listed by `most_disputed` in the order of the consensus.

### Repair
- Repair works from the top down, and leaves the tiers as they are if they all keep rule 3. It never joins tiers.
- When repair has to split a tie, it counts how many items of the upper tier each item of the lower one beats, and those whose counts are nearer the highest than the lowest go first. If those counts are all equal, it splits the upper tier in the same way by its losses, and the most beaten go last. If those are all equal too, the lowest identity in the lower tier goes first, in one tie with every item that's alike with it.
- After a withdrawal, repair starts from the closed-up ranking, and not from the scores. Where it would pick a tie's lowest identity, it picks the first that's listed, and like items go with that one.
