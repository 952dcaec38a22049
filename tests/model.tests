// A slow, plain version of the rules, for up to five lists of the letters a to e. It calls nothing
// in the package. A weight is that many copies of a list, and a number is a count of 1/unit.

import consensus { LeftOut, Method, Ranking }

pub const alphabet: List<Char> = ['a', 'b', 'c', 'd', 'e']

// Every denominator that can arise divides this.
pub const unit = 720_720 * 360_360 * 3 * 5 * 7 * 17 * 19

// A lower level is better, equal levels tie, and level 4 is left out.
pub type Level = Int where 0 <= it <= 4
pub type Copies = Int where 0 <= it <= 3
pub type MinLists = Int where 0 <= it <= 6
pub data Ballot { levels: [Level; 5], copies: Copies }
pub type Poll = List<Ballot> where it.size <= 5

pub fn Ballot.level(self, letter: Char) -> Level { @levels[Int(letter) - Int('a')] }
pub fn Ballot.names(self, letter: Char) -> Bool { @level(letter) < 4 }

pub fn Ballot.prefers(self, upper: Char, lower: Char, left_out: LeftOut) -> Bool {
  @level(upper) < @level(lower) and (@names(lower) or left_out is not :abstain | :stretch)
}

pub fn as_rankings(poll: [Ballot]) -> List<Ranking<Char>> {
  poll.map(ballot => Ranking<Char> {
    tiers: List.filled_by(4, level => alphabet.filter(letter => ballot.level(letter) == level)),
    weight: ballot.copies,
  })
}

pub fn voters(poll: [Ballot]) -> List<Ballot> {
  poll.flat_map(ballot => List.filled(ballot.copies, ballot))
}

pub fn items(poll: [Ballot]) -> List<Char> {
  alphabet.filter(letter => voters(poll).any(voter => voter.names(letter)))
}

// This counts lists, and not their copies.
pub fn set_aside(poll: [Ballot], min_lists: Int) -> List<Char> {
  items(poll)
    .filter(item => poll.count(ballot => ballot.copies > 0 and ballot.names(item)) < min_lists)
}

pub fn struck_out(poll: [Ballot], min_lists: Int) -> List<Ballot> {
  var left = copy poll
  for letter in set_aside(poll, min_lists) {
    for edit ballot in left { ballot.levels[Int(letter) - Int('a')] = 4 }
  }

  left
}

pub fn is_refused(poll: [Ballot], left_out: LeftOut) -> Bool {
  left_out == :refuse and voters(poll).any(voter => items(poll).any(item => not voter.names(item)))
}

// The position that each voter who has an opinion gives the item.
fn positions(poll: [Ballot], item: Char, left_out: LeftOut) -> List<Int> {
  all = items(poll)
  var found = List<Int>()
  for voter in voters(poll) {
    if voter.names(item) or left_out == :tied_last {
      first = all.count(other => voter.level(other) < voter.level(item)) + 1
      last = all.count(other => voter.level(other) <= voter.level(item))
      position = (first + last) * unit / 2
      named = all.count(other => voter.names(other))
      found.push(
        if left_out == :stretch { position * (all.size + 1) / (named + 1) } else { position }
      )
    } else if left_out == :no_credit {
      found.push((all.size + 1) * unit)
    }
  }

  found
}

pub fn score(poll: [Ballot], item: Char, method: Method, left_out: LeftOut) -> Int {
  given = positions(poll, item, left_out)
  end = (items(poll).size + 1) * unit
  match method {
    :points => given.sum(position => end - position) / given.size * voters(poll).size
    :reciprocal_rank(offset) => {
      earning = given.filter(position => position < end)
      earned = earning.sum(position => Int(i128(unit) * unit / (offset * unit + position)))
      earned / given.size * voters(poll).size
    }
    :median => median(given)
  }
}

pub fn spread(poll: [Ballot], item: Char, left_out: LeftOut) -> Int {
  given = positions(poll, item, left_out)
  given.sum(position => (position - median(given)).abs()) / given.size
}

fn median(numbers: [Int]) -> Int {
  in_order = numbers.sorted()
  (in_order[(numbers.size - 1) / 2] + in_order[numbers.size / 2]) / 2
}

pub fn tiers(poll: [Ballot], method: Method, left_out: LeftOut) -> List<List<Char>> {
  scores = items(poll).map(item => score(poll, item, method, left_out))
  var distinct = Set.of(scores).keys().sorted()
  if method != :median { distinct.reverse() }
  distinct.map(wanted => items(poll).filter(item => score(poll, item, method, left_out) == wanted))
}

pub fn majority_prefers(poll: [Ballot], upper: Char, lower: Char, left_out: LeftOut) -> Bool {
  in_favor = voters(poll).count(voter => voter.prefers(upper, lower, left_out))
  in_favor > voters(poll).count(voter => voter.prefers(lower, upper, left_out))
}
