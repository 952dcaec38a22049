// Writes rankings of letters as text, where "a bc d" puts a first, b and c in a tie, and d last.

import consensus { Consensus, Contribution, LeftOut, Method, MinLists, Ranking }

pub type Letters = Consensus<Char, Char>

pub fn ranking(text: Str, weight: consensus.Weight = 1) -> Ranking<Char> {
  Ranking { tiers: text.words().map(tier => tier.char_list()), weight }
}

pub fn rankings(texts: [Str]) -> List<Ranking<Char>> { texts.map(text => ranking(text)) }

pub fn combined(
  lists: [Ranking<Char>],
  method: Method,
  left_out: LeftOut = :refuse,
  min_lists: MinLists = 1,
) -> Letters {
  consensus.combine(lists, letter => letter, method, left_out, min_lists: min_lists)
}

pub fn repaired(
  lists: [Ranking<Char>],
  method: Method,
  left_out: LeftOut = :refuse,
  min_lists: MinLists = 1,
) -> Letters {
  consensus.combine(lists, letter => letter, method, left_out, repair: true, min_lists: min_lists)
}

pub fn order(result: Letters) -> Text {
  result.ids().map(tier => tier.map(letter => "{letter}").join("")).join(" ")
}

pub fn places(result: Letters) -> List<Size> { result.entries().map(entry => entry.place) }

pub fn scores(result: Letters) -> Text {
  result.entries().map(entry => "{entry.id}={entry.score}").join(" ")
}

pub fn shares(result: Letters, letter: Char) -> Text {
  contributions(result, letter).map(from => "{from.share}").join(" ")
}

// A list that has no say is written as "-".
pub fn positions(result: Letters, letter: Char) -> Text {
  contributions(result, letter)
    .map(from => if from.position is some(position) { "{position}" } else { "-" })
    .join(" ")
}

pub fn disputes(result: Letters, count: Size) -> Text {
  result.most_disputed(count).map(entry => "{entry.id}={entry.spread}").join(" ")
}

fn contributions(result: Letters, letter: Char) -> List<Contribution<Char>> {
  entries = result.entries()
  entries.first_where(entry => entry.id == letter)?.contributions else panic("no such letter")
}
