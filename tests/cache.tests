// What a program sees of the cache: it changes no answer, and it goes on helping.

import random
import trickle { CellArray, CellHeap, CellMap }
import /src/helpers { no_room }

// README.md promises the cache to this many handles at a time.
const cached_handles = 31

test "a released array gives its place in the cache to the next one" {
  var heap = CellHeap<Int>.new(7, 0, id: 0)
  for round in 0..3 * cached_handles {
    array = CellArray<Int>.filled_by(edit heap, 7, _ => round)
    expect array.get(edit heap, 0) == round and heap.steps().last == 1
    array.release(edit heap)
  }
}

test "a released map gives its place in the cache to the next one" {
  var heap = CellHeap<Int>.new(7, 0, id: 0)
  for round in 0..3 * cached_handles {
    var map = CellMap<Int>.new(edit heap)
    for key in 0..7 { expect map.put(edit heap, key, round) succeeds }
    expect map.get(edit heap, 6) == round and heap.steps().last == 1
    map.release(edit heap)
  }
}

test "31 handles are cached at once, and a refused array takes no place" {
  var heap = CellHeap<Int>.new(10_000, 0, id: 0), arrays = List<CellArray<Int>>()
  for number in 0..=cached_handles {
    CellArray<Int>.filled_by(edit heap, 10_001, _ => 0).release(edit heap) catch _ {}
    arrays.push(CellArray<Int>.filled_by(edit heap, 7, _ => number) catch _ { no_room() })
  }

  for number in 0..=cached_handles {
    expect arrays[number].get(edit heap, 0) == number
    expect heap.steps().last == if number < cached_handles { 1 } else { 3 }
  }

  for array in take arrays { array.release(edit heap) }
}

// Reads all of an array whose items are their own indexes, and returns the steps that took.
fn steps_to_read(edit heap: CellHeap<Int>, array: CellArray<Int>) -> Int {
  heap.reset_steps()
  for index in 0..array.size { expect array.get(edit heap, index) == index }
  heap.steps().total
}

test "an array that's crowded out of the cache gets in as it's read, once the other is released" {
  var heap = CellHeap<Int>.new(100_000, 0, id: 0)
  first = CellArray<Int>.filled_by(edit heap, 55_000, _ => -1)
  second = CellArray<Int>.filled_by(edit heap, 1000, index => index) catch _ { no_room() }
  for _ in 0..2 { expect steps_to_read(edit heap, second) == 8998 }
  first.release(edit heap)
  for steps in [8998, 1000] { expect steps_to_read(edit heap, second) == steps }
  second.release(edit heap)
}

// Keys on either side of a page's edge, and others that compete for the same slots.
const keys = [0, 1, 63, 64, 65, 128, -1, -64, 1 << 32, Int.min_value(), Int.max_value()]

// A new handle has nothing cached, so it reads the cells.
fn expect_same_as_cells(edit heap: CellHeap<Int>, map: CellMap<Int>, key: Int) {
  uncached = map.share(edit heap)
  expect map.get(edit heap, key) == uncached.get(edit heap, key)
  uncached.release(edit heap)
}

test "a map answers as its cells do, through refusals and among too many handles" (seed: u64) {
  var rng = random.new(seed), heap = CellHeap<Int>.new(20 + rng.below(200), 0, id: 0)
  var maps = List<CellMap<Int>>()
  for _ in 0..1 + rng.below(2 * cached_handles) { maps.push(CellMap<Int>.new(edit heap)) }
  for item in 0..600 {
    at = rng.below(maps.size)
    key = keys[rng.below(keys.size)]
    match rng.below(8) {
      0 => {
        shared = maps[rng.below(maps.size)].share(edit heap)
        replace(edit maps[at], take shared).release(edit heap)
      }
      1 | 2 => _ = maps[at].remove(edit heap, key) catch _ { none }
      else => maps[at].put(edit heap, key, item) catch _ {}
    }

    // A read can fill the cache, so reading every key each time would hide what's missing.
    expect_same_as_cells(edit heap, maps[at], key)
    expect_same_as_cells(edit heap, maps[rng.below(maps.size)], keys[rng.below(keys.size)])
  }

  for map in take maps {
    for key in keys { expect_same_as_cells(edit heap, map, key) }
    map.release(edit heap)
  }
}
