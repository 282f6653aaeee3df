import ./helpers { expect_nothing_lost, map_entries, no_room }

fn map_of(edit heap: CellHeap<Int>, keys: [Int]) -> CellMap<Int> {
  var map = CellMap<Int>.new(edit heap)
  for item, key in keys {
    map.put(edit heap, key, item) catch _ { no_room() }
  }

  map
}

test "a map agrees with a Map, and needs one cell for each key" (
  added: List<Int>,
  removed: List<Int>,
) {
  var heap = CellHeap<Int>.new(Set.of(added).size, 0, id: 0), model = Map<Int, Int>()
  for item, key in added { model[key] = item }
  var map = map_of(edit heap, added)
  for key in removed + added {
    expect Map.of_pairs(map_entries(map, edit heap)) == model
    expect map.get(edit heap, key) == model.get(key)
    item = map.remove(edit heap, key) catch _ { no_room() }
    expect item == model.swap_remove(key)
  }

  map.release(edit heap)
  expect_nothing_lost(edit heap)
}

test "a map of small keys answers in one step, even for a key that it hasn't" {
  var heap = CellHeap<Int>.new(100, 0, id: 0)
  var map = map_of(edit heap, List.filled_by(100, key => key))
  expect map.remove(edit heap, 50) succeeds
  expect map.get(edit heap, 99) == 99 and heap.steps().last == 1
  for absent in [-1, 50, 100] {
    expect map.get(edit heap, absent) is none and heap.steps().last == 1
  }

  map.release(edit heap)
  expect_nothing_lost(edit heap)
}

test "a key whose item is none isn't absent, whether it's cached or not" {
  nothing: Int? = none
  var heap = CellHeap<Int?>.new(2, 0, id: 0)
  var first = CellMap<Int?>.new(edit heap)
  expect first.put(edit heap, 5, nothing) succeeds
  second = first.share(edit heap)
  expect first.get(edit heap, 5) == some(nothing) and first.get(edit heap, 6) is none
  expect second.get(edit heap, 5) == some(nothing) and second.get(edit heap, 6) is none

  expect (first.remove(edit heap, 5) catch _ { no_room() }) == some(nothing)
  expect first.size == 0 and second.size == 1
  expect second.get(edit heap, 5) == some(nothing)
  first.release(edit heap)
  second.release(edit heap)
}

test "keys whose hashes differ only in one half are told apart" (hash: u64) {
  keys = [hash, hash ^ 1, hash ^ (1 << 32)].map(key_of)
  var heap = CellHeap<Int>.new(3, 0, id: 0)
  map = map_of(edit heap, keys)
  uncached = map.share(edit heap)
  for item, key in keys { expect uncached.get(edit heap, key) == item }
  expect uncached.get(edit heap, key_of(hash ^ 2)) is none
  uncached.release(edit heap)
  map.release(edit heap)
}

test "dropping a huge map costs the same as dropping one number" {
  size = each(1, 50_000)
  var heap = CellHeap<Int>.new(size, 0, id: 0)
  map = map_of(edit heap, List.filled_by(size, key => key))
  map.release(edit heap)
  expect heap.steps().last == 1
}

test "a shared map in a full heap refuses each change, and stays as it was" {
  var heap = CellHeap<Int>.new(3, 0, id: 0)
  before = map_of(edit heap, [10, 20, 30])
  var after = before.share(edit heap)
  expect after.put(edit heap, 40, 9) fails Full { .. }
  expect after.put(edit heap, 10, 9) fails Full { needed: 1, available: 0 }
  expect after.remove(edit heap, 10) fails Full { .. }
  expect map_entries(after, edit heap).sorted() == [(10, 0), (20, 1), (30, 2)]

  before.release(edit heap)
  expect after.remove(edit heap, 10) succeeds
  after.release(edit heap)
  expect_nothing_lost(edit heap)
}

// Makes 65 keys that form one chain, as each one's hash has one more bit of `last_hash`.
fn worst_keys(last_hash: u64) -> List<Int> {
  hashes = List.filled_by(64, level => last_hash ^ (u64(1) << (63 - level))) + [last_hash]
  hashes.map(hash => Int.wrap(hash *% inverse_factor))
}

test "the deepest map that there can be is searched, copied and changed" (last_hash: u64) {
  keys = worst_keys(last_hash)
  var heap = CellHeap<Int>.new(2 * 65, 0, id: 0)
  before = map_of(edit heap, keys)
  var model = Map.of_pairs(map_entries(before, edit heap)), after = before.share(edit heap)

  // A new handle has nothing cached, so it has to search.
  expect after.get(edit heap, keys[64]) == 64
  expect heap.steps().last == 65

  if each(true, false) {
    expect after.put(edit heap, keys[64], -1) succeeds
    model[keys[64]] = -1
  }

  expect after.remove(edit heap, keys[0]) succeeds
  expect heap.steps().worst <= 14 * max_levels + 14
  _ = model.swap_remove(keys[0])
  for item, key in keys {
    expect before.get(edit heap, key) == item
    expect after.get(edit heap, key) == model.get(key)
  }

  before.release(edit heap)
  after.release(edit heap)
  expect_nothing_lost(edit heap)
}

// A change that finds plenty of room doesn't count the cells that it needs, and no claim says that
// it's right about that.
test "a change to the deepest map is refused exactly when it has too few cells" {
  spare = each(0..max_levels + 3)
  keys = worst_keys(0)
  var heap = CellHeap<Int>.new(64 + spare, 0, id: 0)
  before = map_of(edit heap, keys[..63] + [keys[64]])
  var after = before.share(edit heap)

  // The missing key goes beneath all 64 cells, which have to be copied.
  if spare < 65 {
    expect after.put(edit heap, keys[63], -1) fails Full { needed: 65, available: spare }
  } else {
    expect after.put(edit heap, keys[63], -1) succeeds
  }

  before.release(edit heap)
  after.release(edit heap)
  expect_nothing_lost(edit heap)
}

test "a cursor goes down the deepest map in a full heap, in one ask" (last_hash: u64) {
  var heap = CellHeap<Int>.new(65, 0, id: 0), walked = List<(Int, Int)>()
  map = map_of(edit heap, worst_keys(each(0, last_hash, ~u64(0))))
  map.each(edit heap, (key, item) => walked.push((key, item)))
  var cursor = map.cursor(edit heap)
  map.release(edit heap)
  for (key, item) in walked {
    expect cursor.next(edit heap) == :entry(key, item) and heap.steps().last <= 66
  }

  expect cursor.next(edit heap) == :finished
  expect_nothing_lost(edit heap)
  cursor.release(edit heap)
}
