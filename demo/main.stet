// Five reviewers each rank some of the talks that were offered to a conference.

import consensus { Entry, Ranking }

data Talk { id: Int, title: Text }

const reviewers: List<Text> = ["Ana", "Ben", "Cho", "Dev", "Eli"]

fn main() {
  caches = Talk { id: 1, title: "Cold caches" }
  clocks = Talk { id: 2, title: "Lying clocks" }
  floats = Talk { id: 3, title: "Why floats drift" }
  queues = Talk { id: 4, title: "Queues that end" }
  rewrite = Talk { id: 5, title: "The big rewrite" }

  rankings = [
    Ranking.of([rewrite, clocks, caches, queues, floats], weight: 2),  // Ana chairs the panel.
    Ranking.of([clocks, caches, queues, floats]),
    Ranking<Talk> { tiers: [[clocks], [floats, queues], [caches]] },  // Cho has a tie.
    Ranking.of([rewrite, clocks, floats]),
    Ranking.of([rewrite, clocks, floats, queues, caches]),
  ]

  by_points = consensus.combine(rankings, talk => talk.id, :points, :tied_last)
  Console.print("By points")
  for entry in by_points.entries() { print_entry(entry) }

  repaired = consensus.combine(rankings, talk => talk.id, :points, :tied_last, repair: true)
  Console.print("After repair")
  for entry in repaired.entries() { print_entry(entry) }

  for entry in repaired.most_disputed(1) {
    Console.print("Most disputed: {entry.items()[0].title}")
    for list, from in entry.contributions {
      position = from.position else continue
      verb = if from.item is none { "left it out, which counts as" } else { "put it at" }
      Console.print(
        "  {reviewers[list]} {verb} {position.to_float()}, and adds {from.share.to_float()}"
      )
    }
  }
}

fn print_entry(entry: Entry<Talk, Int>) {
  Console.print("  {entry.place}. {entry.items()[0].title.pad_end(17)} {entry.score.to_float()}")
}
