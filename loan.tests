type Place = Int where 0 <= it < 12

// A spread of 1 keeps the positions close together, and one of 1,000 puts them far apart.
test "a list loses just the positions that are removed, however far apart" (removed: List<Place>) {
  spread = each(1, 1000)
  list = List.filled_by(10, n => Size(n * 7 % 10 * spread + spread))
  unwanted = removed.map(place => Size(place * spread))
  expect without(list, unwanted) == list.filter(position => not unwanted.has(position))
}
