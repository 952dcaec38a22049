// Combines large rankings of several shapes, checks the results, and prints how long each
// call took. Some shapes also have a limit on that.

import consensus { Consensus, LeftOut, Method, MinLists, Ranking }
import random
import tasks
import ../tests/common { last_to_first, methods, reordered }

type Numbers = Consensus<Int, Int>

// These limit the CPU time of each call. README.md promises the first two.
const conference_limit = 2s
const pass_or_fail_limit = 5s
const two_ties_limit = 10s  // Repair needs less than a tenth of this.

fn main() {
  var rng = random.new(1)
  run("5 shuffles of 100,000", shuffles(5, 100_000, 100_000, edit rng))
  run("5 searches, each with 2,000 of 10,000", shuffles(5, 10_000, 2_000, edit rng))
  run("5 star ratings of 5,000", star_ratings(5, 5_000, edit rng))
  run("a narrow majority on 5,000", narrow_majority(5_000, edit rng))
  run("500 shuffles of 500", shuffles(500, 500, 500, edit rng))
  run("20,000 shuffles of 10", shuffles(20_000, 10, 10, edit rng))
  items_pass_two_ties()
  bits_pass_or_fail()
  pass_or_fail_at_random(50_000, edit rng)
  pass_or_fail_at_random(10_000, edit rng)
  uneven = List.filled_by(5, list => shuffles(1, 30_000, 5_000 * (list + 1), edit rng)[0])
  run("5 piles of 5,000 to 25,000", uneven, [:stretch])
  conference("close reviewers", piles(5, 30, 200, edit rng))
  conference("reviewers who guess", piles(5, 30, 1_000_000, edit rng))
  conference("piles of 5, which leave large ties", piles(5, 5, 1_000_000, edit rng))
}

// Each list names `named` of the items.
fn shuffles(lists: Size, items: Size, named: Size, edit rng: random.Rng) -> List<Ranking<Int>> {
  var rankings = List<Ranking<Int>>(), order = List.filled_by(items, item => Int(item))
  for _ in 0..lists {
    rng.shuffle(edit order)
    rankings.push(Ranking.of(order[..named]))
  }

  rankings
}

// Each list is five huge ties.
fn star_ratings(lists: Size, items: Size, edit rng: random.Rng) -> List<Ranking<Int>> {
  var rankings = List<Ranking<Int>>()
  for _ in 0..lists {
    var tiers = List.filled(5, List<Int>())
    for item in 0..items { tiers[rng.below(5)].push(item) }
    rankings.push(Ranking { tiers })
  }

  rankings
}

// One list outweighs the other four, so repair has to move each item a long way.
fn narrow_majority(items: Size, edit rng: random.Rng) -> List<Ranking<Int>> {
  var rankings = shuffles(5, items, items, edit rng)
  rankings[0].weight = 5
  rankings
}

// Deals 1,500 items into 300 piles. A reviewer misjudges each item by up to `error` places.
fn piles(least: Size, most: Size, error: Size, edit rng: random.Rng) -> List<Ranking<Int>> {
  var rankings = List<Ranking<Int>>(), deck = List<Int>()
  for _ in 0..300 {
    size = least + rng.below(most - least + 1)
    if deck.size < size {
      deck = numbers(0, 1_500)
      rng.shuffle(edit deck)
    }

    judged = deck.split_off(deck.size - size).map(item => (item + rng.below(error + 1), item))
    rankings.push(Ranking.of(judged.sorted().map(((_, item)) => item)))
  }

  rankings
}

fn conference(shape: Str, rankings: [Ranking<Int>]) {
  for method in methods {
    for min_lists in [1, 4] {
      result = timed_combine(
        "a conference with {shape}",
        rankings,
        method,
        :stretch,
        conference_limit,
        min_lists,
      )
      check(rankings, result)
      if min_lists == 1 { check_reversed(rankings, method, :stretch, result) }
      if method == :points { withdraw_a_tenth(rankings, result) }
    }
  }
}

fn run(shape: Str, rankings: [Ranking<Int>], policies: List<LeftOut> = [:no_credit, :abstain]) {
  for method in methods {
    for left_out in policies {
      result = timed_combine(shape, rankings, method, left_out)
      check(rankings, result)
      if left_out != :no_credit { check_reversed(rankings, method, left_out, result) }
      if method == :points { withdraw_a_tenth(rankings, result) }
    }
  }
}

fn withdraw_a_tenth(rankings: [Ranking<Int>], original: Numbers) {
  ids = original.ids().flat_map(tier => copy tier) + original.set_aside.map(item => item.id)
  withdrawn = ids.filter(id => id % 10 == 0)
  check(rankings, timed_without(original, withdrawn), withdrawn)
}

// This takes minutes if the ties are compared again for each item that passes them.
fn items_pass_two_ties() {
  ties = [numbers(0, 3_000), numbers(3_000, 6_000)]
  singles = Ranking.of(numbers(6_000, 15_000)).tiers
  lists = [
    Ranking { tiers: singles + ties, weight: 6 },
    Ranking { tiers: ties + singles, weight: 5 },
  ]

  result = timed_combine("9,000 items that pass two ties", lists, :points, :refuse, two_ties_limit)
  if result.ids() != singles + ties { panic("the majority's order is lost") }
}

// Each list passes the numbers that have one of the five lowest bits.
fn bits_pass_or_fail() {
  items = numbers(0, 100_000)
  lists = List.filled_by(5, bit => Ranking<Int> {
    tiers: [1, 0].map(wanted => items.filter(item => ((item >> bit) & 1) == wanted)),
  })

  by_passes = [5, 4, 3, 2, 1, 0].map(count => items.filter(item => passes(item) == count))

  // A median makes two ties. A majority prefers the item with more passes, which orders each.
  by_median = by_passes.chunks(3).map(tiers => tiers.flat_map(tier => copy tier))
  for method in methods {
    result = timed_combine("5 bits of 100,000", lists, method, :refuse, pass_or_fail_limit)
    expected = if method == :median { by_median } else { by_passes }
    if result.ids() != expected { panic("the order doesn't follow the passes") }
    if method == :points {
      others = by_passes.map(tier => tier.filter(item => item != 31))
      if timed_without(result, [31], pass_or_fail_limit).ids() != others {
        panic("a withdrawal moved another item")
      }
    }
  }
}

// Each of five lists passes that many of 100,000 items.
fn pass_or_fail_at_random(passed: Size, edit rng: random.Rng) {
  var lists = List<Ranking<Int>>(), items = numbers(0, 100_000)
  for _ in 0..5 {
    rng.shuffle(edit items)
    lists.push(Ranking { tiers: [copy items[..passed], copy items[passed..]] })
  }

  for method in methods {
    result = timed_combine(
      "5 lists that pass {passed} of 100,000",
      lists,
      method,
      :refuse,
      pass_or_fail_limit,
    )
    check(lists, result)
    check(lists, timed_without(result, [31], pass_or_fail_limit), [31])
  }
}

fn check(rankings: [Ranking<Int>], result: Numbers, withdrawn: List<Int> = []) {
  named = Set.of(rankings.flat_map(ranking => ranking.tiers.flat_map(tier => copy tier)))
  entries = result.entries()
  ids = entries.map(entry => entry.id) + result.set_aside.map(item => item.id) + withdrawn
  if ids.sorted() != named.keys().sorted() { panic("an item was lost or repeated") }

  disputed = result.most_disputed(entries.size)
  for at in 1..disputed.size {
    if disputed[at - 1].spread.is_less_than(disputed[at].spread) { panic("the widest isn't first") }
  }

  var above = 0
  for tier in result.tiers {
    if tier.any(entry => entry.place != above + 1) { panic("a place is wrong") }
    above += tier.size
  }

  for at in 1..entries.size {
    var margin = 0
    for list, ranking in rankings {
      upper = entries[at - 1].contributions[list].position else continue
      lower = entries[at].contributions[list].position else continue
      if upper.is_less_than(lower) { margin += ranking.weight }
      if lower.is_less_than(upper) { margin -= ranking.weight }
    }

    if margin < 0 { panic("a majority would swap two neighbors") }
  }
}

fn check_reversed(rankings: [Ranking<Int>], method: Method, left_out: LeftOut, result: Numbers) {
  other = consensus.combine(rankings.reversed(), item => item, method, left_out, repair: true)
  if reordered(other, last_to_first(rankings.size)) != result {
    panic("the order of the lists made a difference")
  }
}

fn timed_combine(
  shape: Str,
  rankings: [Ranking<Int>],
  method: Method,
  left_out: LeftOut,
  limit: Duration? = none,
  min_lists: MinLists = 1,
) -> Numbers {
  timed("{shape}, {method}, {left_out}", limit, () => {
    consensus.combine(rankings, item => item, method, left_out, repair: true, min_lists: min_lists)
  })
}

fn timed_without(original: Numbers, ids: [Int], limit: Duration? = none) -> Numbers {
  timed("  without {ids.size} of them", limit, () => original.without(ids))
}

// Makes a call and prints how long it took, or fails if it uses more CPU time than the limit.
fn timed<E: Copy>(
  label: Str,
  limit: Duration?,
  call: concurrent fn() -> Numbers fails E,
) -> Numbers {
  started = Clock.monotonic()
  result = if limit is some(cpu) {
    tasks.isolated(tasks.Limits { cpu: :total(cpu) }, call)
  } else {
    call()
  }

  elapsed = Clock.monotonic() - started
  Console.print(
    "{label}: {elapsed.ms()} ms, {result.tiers.size} tiers, {result.set_aside.size} set aside"
  )
  result
}

fn passes(item: Int) -> Int { [0, 1, 2, 3, 4].sum(bit => (item >> bit) & 1) }

fn numbers(from: Size, to: Size) -> List<Int> { List.filled_by(to - from, at => from + at) }
