// Counts places, both for a new ranking and for one that has closed up.

// The place that each tier's items share, which is one more than the number of items above them.
pub fn places_of<Item>(tiers: [List<Item>]) -> List<Size> {
  claim result.size == tiers.size
  claim every at, place in result { place == 1 + tiers[..at].sum(above => above.size) }

  var places = List<Size>(), place: Size = 1
  for tier in tiers {
    places.push(place)
    place += tier.size
  }

  places
}

expect places_of([List.filled(1, 'a'), ['b', 'c'], ['d']]) == [1, 2, 4]
