# Notes

## Open questions about the spec
None.

## Rules that must always hold
1. An item that every list puts strictly above another never ends up below it.
2. The order in which I supply the lists makes no difference.
3. After repair, no item sits directly above one that a weighted majority prefers, even once items are withdrawn.
4. Repair puts an item above one with a better score only if a weighted majority prefers it.
5. Every item of every list that counts is either ranked or set aside, exactly once, unless it's withdrawn. Before any withdrawal, the ranking is just what the lists would give with those set aside struck out.
6. Scores are exact: items tie only if their scores are equal, and the lists' contributions add up to the score.
7. Under `:stretch`, the positions that a list counts for the items that it names average exactly (n + 1) / 2, so no pile has a head start. Withdrawn items still count in that.
8. Withdrawing never changes the score, spread or contributions of an item that remains.
9. No withdrawn item appears. Every other item appears exactly once, ranked if it was ranked, and set aside if it was set aside.
10. Two ranked items that are alike share a place, with or without repair, and after any withdrawals that leave both. They're alike if each list that's switched on either ties them or leaves both out.

They hold for every method and policy, and any `min_lists`.

## Other rules
- A majority prefers B to A if more weight puts B above A than A above B. Lists that tie the two, or say nothing, are on neither side.
- "Every list" in rule 1 includes a list that has no opinion on the two items, and the rule then promises nothing. That's a list that leaves both out, or under `:abstain` or `:stretch` either one. By points under `:abstain`, the lists `x y a b` and `b` put b above a, though neither says so.
- A weight of 0 switches a list off, as if it hadn't been supplied. So an item that only such lists name is neither ranked nor set aside.
- Rule 3 covers every item of a tie and every item of the tie below it, so repair splits a tie where it has to.
- Repair needn't be quick on lists that were made to slow it. It makes one cut at a time, which takes cubic time if two large ties come apart an item at a time.
- Under `:stretch`, 300 piles of 5 to 30 among 1,500 items take two seconds at most, with repair.
- Five lists that each pass or fail 100,000 items take five seconds at most, by any method and with repair, and so does a withdrawal from the result.
- Tied entries are listed in order of identity. Repair then reorders them within the tie, so that the entries read as one list keep rule 3 too.
- Repair works from the top down, and leaves the tiers as they are if they all keep rule 3. It never joins tiers.
- When repair has to split a tie, it counts how many items of the upper tier each item of the lower one beats, and those whose counts are nearer the highest than the lowest go first. If those counts are all equal, it splits the upper tier in the same way by its losses, and the most beaten go last. If those are all equal too, the lowest identity in the lower tier goes first, in one tie with every item that's alike with it.
- Under `:tied_last` and `:no_credit`, a list prefers any item that it names to one that it doesn't, and leaving an item out adds to its spread. Under `:abstain` and `:stretch` it does neither.
- Under `:stretch`, a list that names m of the n items counts its position p as p × (n + 1) / (m + 1), after tied items have shared theirs. Scores, contributions and spreads all use that. Under the other policies, the last of three is still third.
- An item that fewer than `min_lists` lists name is set aside. That counts lists, whatever their weights, and 0 acts as 1. Those items are struck from the lists before anything is counted, and are given in order of identity.
- A list that's empty, or left empty by `min_lists`, still counts toward the weight of all the lists, and under `:refuse` it leaves out every item that's ranked.
- Each of a median's two middle positions makes up half of it, and the lists that gave that position share the half by weight.
- Entries with equal spreads are listed by `most_disputed` in the order of the consensus.
- An empty tier is ignored, and no lists or no items give an empty consensus. The ranking is empty too if every item is set aside.
- A list of weight 0 isn't read, so it can't cause a failure. Its contributions have no item and no position.
- If several lists are at fault, the failure names the first. A repeated item is reported before a left-out one, and even if it would be set aside. `:refuse` fails only over an item that's ranked.
- A withdrawal keeps the order and the ties of what remains, unless the consensus was repaired and that would break rule 3. Repair then starts from the closed-up ranking, and not from the scores. Where it would pick a tie's lowest identity, it picks the first that's listed, and like items go with that one.
