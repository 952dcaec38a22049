// Writes rankings of letters as text, where "a bc d" puts a first, b and c in a tie, and d last.

import consensus { Consensus, LeftOut, Method, Ranking }

pub type Letters = Consensus<Char, Char>

pub fn ranking(text: Str, weight: consensus.Weight = 1) -> Ranking<Char> {
  Ranking { tiers: text.words().map(tier => tier.char_list()), weight }
}

pub fn rankings(texts: [Str]) -> List<Ranking<Char>> { texts.map(text => ranking(text)) }

pub fn combined(lists: [Ranking<Char>], method: Method, left_out: LeftOut = :refuse) -> Letters {
  consensus.combine(lists, letter => letter, method, left_out)
}

pub fn repaired(lists: [Ranking<Char>], method: Method, left_out: LeftOut = :refuse) -> Letters {
  consensus.combine(lists, letter => letter, method, left_out, repair: true)
}

pub fn order(result: Letters) -> Text {
  result.ids().map(tier => tier.map(letter => "{letter}").join("")).join(" ")
}

pub fn scores(result: Letters) -> Text {
  result.entries().map(entry => "{entry.id}={entry.score}").join(" ")
}

pub fn shares(result: Letters, letter: Char) -> Text {
  entries = result.entries()
  entry = entries.first_where(entry => entry.id == letter) else panic("no such letter")
  entry.contributions.map(contribution => "{contribution.share}").join(" ")
}
