fn guesses(hints: Hints, hash: u64, size: Size) -> List<u32> {
  var found = List<u32>()
  hints.guess(hash, size, link => found.push(link))
  found
}

test "a large map's guesses are the lower positions on the way to its hash" (hash: u64) {
  var hints = Hints.new(4 * smallest_map), position: Position = 1, expected = List<u32>()
  for level in 0..64 {
    hints.note(position, u32(level))
    if first_level <= level <= 16 { expected.push(u32(level)) }
    position = (position <<% 1) | ((hash >> (63 - level)) & 1)
  }

  expect guesses(hints, hash, smallest_map) == expected
  expect guesses(hints, hash, 4 * smallest_map) == expected + [17]
  expect guesses(hints, hash, smallest_map - 1).is_empty()
}
