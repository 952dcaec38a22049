// Checks that large ties don't make repair take much longer than one look at each pair of items.

import consensus { Ranking }
import tasks

// Each case needs less than a tenth of this.
const limits = tasks.Limits { cpu: :total(10s) }

fn main() { items_pass_two_ties() }

fn items_pass_two_ties() {
  ties = [numbers(0, 3_000), numbers(3_000, 6_000)]
  singles = Ranking.of(numbers(6_000, 15_000)).tiers
  lists = [
    Ranking { tiers: singles + ties, weight: 6 },
    Ranking { tiers: ties + singles, weight: 5 },
  ]
  repaired = tasks.isolated(limits, () => {
    consensus.combine(lists, number => number, :points, :refuse, repair: true).ids()
  })

  if repaired != singles + ties { panic("the majority's order is lost") }
}

fn numbers(from: Size, to: Size) -> List<Size> { List.filled_by(to - from, at => from + at) }
