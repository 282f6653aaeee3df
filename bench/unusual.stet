// Times work that the cache and the prefetching can't help much, to show that they don't hurt it.

import trickle { CellArray, CellHeap, CellList, CellMap }

const size = 300_000

fn main() {
  time("100,000 tiny heaps", tiny_heaps)
  time("a map with far-apart keys", far_apart_keys)
  time("four large maps at once", () => maps_in_turn(4))
  time("a thousand small maps at once", () => maps_in_turn(1000))
  time("a new version for each change", version_for_each_change)
  time("reading through a shared handle", shared_reads)
  time("items of 256 bytes", large_items)
}

fn time(name: Str, work: fn() -> Int) {
  start = Clock.monotonic()
  answer = work()
  Console.print(
    "{name.pad_end(32)} {"{(Clock.monotonic() - start).ms()}".pad_start(5)} ms  {answer}"
  )
}

fn no_room() -> never { panic("the heap should have had room") }

fn scattered(n: Int) -> Int { n * 104_729 % size }

fn tiny_heaps() -> Int {
  var sum = 0
  for n in 0..100_000 {
    var heap = CellHeap<Int>.new(8, 0, id: 0), list = CellList<Int>.new(edit heap)
    list.push_front(edit heap, n) catch _ { no_room() }
    sum += list.first(edit heap) else 0
    list.release(edit heap)
  }

  sum
}

fn far_apart_keys() -> Int {
  var heap = CellHeap<Int>.new(size, 0, id: 0), map = CellMap<Int>.new(edit heap), sum = 0
  for n in 0..size {
    map.put(edit heap, n * n * 97, n) catch _ { no_room() }
  }

  for n in 0..3 * size {
    sum += map.get(edit heap, scattered(n).pow(2) * 97 + n % 2) else 0
  }

  map.release(edit heap)
  sum
}

fn maps_in_turn(count: Size) -> Int {
  var heap = CellHeap<Int>.new(size, 0, id: 0), maps = List<CellMap<Int>>(), sum = 0
  for _ in 0..count { maps.push(CellMap<Int>.new(edit heap)) }
  for n in 0..size {
    maps[n % count].put(edit heap, n * n, n) catch _ { no_room() }
  }

  for n in 0..3 * size {
    key = scattered(n)
    sum += maps[key % count].get(edit heap, key * key) else 0
  }

  for map in take maps { map.release(edit heap) }
  sum
}

fn version_for_each_change() -> Int {
  var heap = CellHeap<Int>.new(2 * size, 0, id: 0), sum = 0
  var array = CellArray<Int>.filled_by(edit heap, size, n => n) catch _ { no_room() }
  for n in 0..size {
    var next = array.share(edit heap)
    next.set(edit heap, scattered(n), n) catch _ { no_room() }
    sum += next.get(edit heap, scattered(7 * n)) else 0
    replace(edit array, take next).release(edit heap)
  }

  array.release(edit heap)
  sum
}

fn shared_reads() -> Int {
  var heap = CellHeap<Int>.new(size, 0, id: 0), sum = 0
  array = CellArray<Int>.filled_by(edit heap, size, n => n) catch _ { no_room() }
  snapshot = array.share(edit heap)
  for n in 0..3 * size { sum += snapshot.get(edit heap, scattered(n)) else 0 }
  snapshot.release(edit heap)
  array.release(edit heap)
  sum
}

fn large_items() -> Int {
  var heap = CellHeap<[Int; 32]>.new(size, [0; 32], id: 0), sum = 0
  var array = CellArray<[Int; 32]>.filled_by(edit heap, size, n => [n; 32]) catch _ { no_room() }
  for n in 0..size {
    array.set(edit heap, scattered(n), [n; 32]) catch _ { no_room() }
    sum += (array.get(edit heap, scattered(7 * n)) else [0; 32])[n % 32]
  }

  array.release(edit heap)
  sum
}
