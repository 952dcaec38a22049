// The rules in NOTES.md, on generated lists.

import consensus { Fraction, LeftOut, Method }
import random
import ./common { reordered }
import ./letters { Letters, combined, repaired }
import ./model { Ballot, MinLists, Poll, as_rankings }

const methods: List<Method> = [:points, :reciprocal_rank(0), :reciprocal_rank(3), :median]
const policies: List<LeftOut> = [:tied_last, :no_credit, :abstain, :stretch]

fn place(result: Letters, letter: Char) -> Int {
  entries = result.entries()
  entries.first_where(entry => entry.id == letter)?.place else panic("no such letter")
}

test "scores, ties and spreads agree with the model" (poll: Poll, least: MinLists) {
  for method in methods {
    for left_out in LeftOut.all {
      expect_as_modeled(poll, method, left_out, 1)
      expect_as_modeled(poll, method, left_out, least)
    }
  }
}

fn expect_as_modeled(poll: [Ballot], method: Method, left_out: LeftOut, min_lists: MinLists) {
  left = model.struck_out(poll, min_lists)
  if model.is_refused(left, left_out) {
    expect combined(as_rankings(poll), method, left_out, min_lists) fails :left_out(_, _)
    return
  }

  result = combined(as_rankings(poll), method, left_out, min_lists)
  expect result.set_aside.map(item => item.id) == model.set_aside(poll, min_lists)
  expect result.ids() == model.tiers(left, method, left_out)
  for entry in result.entries() {
    expect entry.score == Fraction(model.score(left, entry.id, method, left_out), model.unit)
    expect entry.spread == Fraction(model.spread(left, entry.id, left_out), model.unit)
    expect Fraction.sum(entry.contributions.map(from => from.share)) == entry.score
  }
}

test "an item that every list puts above another stays above it" (poll: Poll) {
  // Lists seldom agree by chance, so each is made to put e above a.
  agreeing = poll.map(ballot => {
    var levels = ballot.levels
    levels[0] = ballot.levels[0].clamp(1, 3)
    levels[4] = min(ballot.levels[4], levels[0] - 1)
    Ballot { ..ballot, levels }
  })

  for method in methods {
    for left_out in policies {
      expect_agreement_kept(poll, method, left_out)
      expect_agreement_kept(agreeing, method, left_out)
    }
  }
}

fn expect_agreement_kept(poll: [Ballot], method: Method, left_out: LeftOut) {
  result = combined(as_rankings(poll), method, left_out)
  mended = repaired(as_rankings(poll), method, left_out)
  for upper in model.items(poll) {
    for lower in model.items(poll) {
      if model.voters(poll).all(voter => voter.prefers(upper, lower, left_out)) {
        expect place(result, upper) < place(result, lower)
        expect place(mended, upper) < place(mended, lower)
      }
    }
  }
}

test "the order of the lists changes only the order of the contributions" (poll: Poll, seed: u32) {
  var order = List.filled_by(poll.size, list => list), rng = random.new(seed)
  rng.shuffle(edit order)
  lists = as_rankings(poll)
  shuffled = order.map(list => lists[list])
  for method in methods {
    for left_out in policies {
      expect combined(shuffled, method, left_out)
        == reordered(combined(lists, method, left_out), order)
      expect repaired(shuffled, method, left_out)
        == reordered(repaired(lists, method, left_out), order)
    }
  }
}

test "repair satisfies each majority between neighbors, and reverses no other pair" (poll: Poll) {
  for method in methods {
    for left_out in policies { expect_sound_repair(poll, method, left_out) }
  }
}

fn expect_sound_repair(poll: [Ballot], method: Method, left_out: LeftOut) {
  before = combined(as_rankings(poll), method, left_out)
  after = repaired(as_rankings(poll), method, left_out)
  expect after.entries().map(entry => entry.id).sorted() == model.items(poll)
  expect is_settled(poll, after.ids(), left_out)
  expect is_settled(poll, after.entries().map(entry => List.filled(1, entry.id)), left_out)
  if is_settled(poll, before.ids(), left_out) {
    expect after.ids().map(tier => tier.sorted()) == before.ids()
  }

  for a in model.items(poll) {
    for b in model.items(poll) {
      if place(before, a) < place(before, b) and place(after, b) <= place(after, a) {
        expect place(after, b) < place(after, a) and model.majority_prefers(poll, b, a, left_out)
      }
    }
  }
}

fn is_settled(poll: [Ballot], tiers: [List<Char>], left_out: LeftOut) -> Bool {
  for at in 1..tiers.size {
    for upper in tiers[at - 1] {
      if tiers[at].any(lower => model.majority_prefers(poll, lower, upper, left_out)) {
        return false
      }
    }
  }

  true
}
