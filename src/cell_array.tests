import random
import ./helpers { array_items, cells_under, expect_nothing_lost, no_room }

fn pop(edit array: CellArray<Int>, edit heap: CellHeap<Int>) -> Int? {
  array.pop(edit heap) catch _ { no_room() }
}

test "an array that was never shared can be changed in a full heap" {
  size = each(0..35)
  var heap = CellHeap<Int>.new(size, 0, id: 0)
  var array = CellArray<Int>.filled_by(edit heap, size / 2, index => index)
  for index in size / 2..size {
    array.push(edit heap, index) catch _ { no_room() }
  }

  expect array_items(array, edit heap) == List.filled_by(size, index => index)
  expect array.push(edit heap, 0) fails Full { needed: 1, available: 0 }

  for index in 0..size {
    array.set(edit heap, index, -index) catch _ { no_room() }
  }

  for index in 0..size { expect array.get(edit heap, index) == -index }
  for index in [Int.min_value(), -1, size] { expect array.get(edit heap, index) is none }
  for index in reverse 0..size { expect pop(edit array, edit heap) == -index }

  expect pop(edit array, edit heap) is none
  array.release(edit heap)
  expect_nothing_lost(edit heap)
}

test "a new version copies only the cells on the way to its change" {
  var heap = CellHeap<Int>.new(7 + 3, 0, id: 0)
  before = CellArray<Int>.of(edit heap, [0, 1, 2, 3, 4, 5, 6])
  var after = before.share(edit heap)
  after.set(edit heap, 4, 40) catch _ { no_room() }
  after.set(edit heap, 5, 50) catch _ { no_room() }
  expect array_items(before, edit heap) == [0, 1, 2, 3, 4, 5, 6]
  before.release(edit heap)
  expect heap.tidy(100) == 3
  expect array_items(after, edit heap) == [0, 1, 2, 3, 40, 50, 6]
  after.release(edit heap)
  expect_nothing_lost(edit heap)
}

test "a pop and a set on an array that is shared leave the other version alone" {
  var heap = CellHeap<Int>.new(20, 0, id: 0)
  var first = CellArray<Int>.of(edit heap, [1, 2, 3, 4, 5, 6, 7, 8])
  second = first.share(edit heap)
  expect pop(edit first, edit heap) == 8
  expect first.set(edit heap, 0, 9) succeeds
  expect array_items(first, edit heap) == [9, 2, 3, 4, 5, 6, 7]
  expect array_items(second, edit heap) == [1, 2, 3, 4, 5, 6, 7, 8]
  first.release(edit heap)
  second.release(edit heap)
  expect_nothing_lost(edit heap)
}

test "an array is read in one step through the handle that wrote it, and searched through another" {
  var heap = CellHeap<Int>.new(127 + 7, 0, id: 0)
  var array = CellArray<Int>.filled_by(edit heap, 127, index => index)
  snapshot = array.share(edit heap)
  array.set(edit heap, 0, -1) catch _ { no_room() }
  expect array.get(edit heap, 0) == -1 and heap.steps().last == 1
  expect array.get(edit heap, 126) == 126 and heap.steps().last == 1
  expect snapshot.get(edit heap, 0) == 0 and heap.steps().last == 7
  snapshot.release(edit heap)
  array.release(edit heap)
  expect_nothing_lost(edit heap)
}

test "a change that's a cell short takes none" {
  var heap = CellHeap<Int>.new(7 + 2, 0, id: 0)
  before = CellArray<Int>.filled_by(edit heap, 7, index => index)
  var after = before.share(edit heap)
  expect after.set(edit heap, 4, 40) fails Full { needed: 3, available: 2 }
  expect heap.free_cells() == 2 and after.get(edit heap, 4) == 4
  before.release(edit heap)
  after.release(edit heap)
  expect_nothing_lost(edit heap)
}

test "cells that are shared only with garbage don't make a change fail" {
  var heap = CellHeap<Int>.new(31 + 1, 0, id: 0)
  before = CellArray<Int>.filled_by(edit heap, 31, index => index)
  var after = before.share(edit heap)
  after.set(edit heap, 15, -15) catch _ { no_room() }

  // The old top cell is the only spare one, and it still holds both halves of the array.
  before.release(edit heap)
  expect after.set(edit heap, 0, -1) succeeds
  expect after.get(edit heap, 0) == -1
  after.release(edit heap)
  expect_nothing_lost(edit heap)
}

test "an array that doesn't fit takes nothing, and asks for no items" {
  var heap = CellHeap<Int>.new(4, 0, id: 0)
  size = each(5, 1 << 56)
  array = CellArray<Int>.filled_by(edit heap, size, _ => panic("asked")) catch full {
    expect full == Full { needed: size, available: 4 } and heap.free_cells() == 4
    return
  }

  array.release(edit heap)
  panic("the array shouldn't fit")
}

test "an array asks for each item once, in order" {
  size = each(0..20)
  var heap = CellHeap<Int>.new(size, 0, id: 0), asked = List<Int>()
  array = CellArray<Int>.filled_by(edit heap, size, index => {
    asked.push(index)
    0
  })

  array.release(edit heap)
  expect asked == List.filled_by(size, index => index)
}

// The sides that lead to an index, found a level at a time as the array's shape is described.
fn plain_way_to(index: Int, size: Size) -> List<Int> {
  var sides = List<Int>(), start = 0, end = size
  loop {
    var left_and_top = 1
    while 2 * left_and_top <= end - start { left_and_top *= 2 }
    top = start + left_and_top - 1
    if index == top { return sides }
    sides.push(Int(index > top))
    if index > top { start = top + 1 } else { end = top }
  }
}

// No test can build the largest arrays, so this is all that checks their ways.
test "the way to an index is the plain one, in an array of any size" (one: u32, other: u32) {
  // An index that has the size's highest bits is far down the right edge.
  size = max(Int(one), 1)
  low_bits = (1 << each(0..=32)) - 1
  index = min(size ^ (Int(other) & low_bits), size - 1)
  (sides, cells) = way_to(index, size)
  found = List.filled_by(cells - 1, level => Int((sides >> (63 - level)) & 1))
  expect found == plain_way_to(index, size)
}

// `drop_other` builds and releases another array, so that pushes reuse garbage that has children.
type Change = set(u8) | push | pop | drop_other(u8)

fn check_unshared(size: Size, spare: Size, changes: [Change]) {
  var heap = CellHeap<Int>.new(size + spare, 0, id: 0), plain = List.filled(size, -1)
  var array = CellArray<Int>.of(edit heap, plain) catch _ { no_room() }
  for item, change in changes {
    (size_before, free_before) = (plain.size, heap.free_cells())
    room = heap.capacity() - plain.size
    match change {
      :set(choice) if plain.size > 0 => {
        expect array.set(edit heap, choice % plain.size, item) succeeds
        plain[choice % plain.size] = item
      }
      :push if room > 0 => {
        expect array.push(edit heap, item) succeeds
        plain.push(item)
      }
      :pop => expect pop(edit array, edit heap) == plain.pop()
      :drop_other(choice) => {
        other = CellArray<Int>.filled_by(edit heap, choice % (room + 1), _ => 0) catch _ {
          no_room()
        }

        other.release(edit heap)
        continue
      }
      :set(_) | :push => continue
    }

    levels = u64(max(size_before, plain.size)).bit_width()
    expect heap.steps().last <= 2 * levels + 4
    expect heap.free_cells() >= free_before - Int(change == :push)
    expect array_items(array, edit heap) == plain

    // A second holder would make a later change copy the cell.
    expect cells_under(edit heap, [array.root.link]).all(link => not heap.is_shared(link))
  }

  array.release(edit heap)
  expect_nothing_lost(edit heap)
}

test "a change to a never-shared array takes at most 2 steps for each level and 4 more" (
  size: u8,
  spare: u8,
  changes: List<Change>,
) {
  check_unshared(size, spare, changes)
}

test "long runs of changes keep to that limit as an array gains and loses levels" {
  (size, spare) = (1 << each(0..=8), each(0, 1, 40))
  var rng = random.new(u64(size + spare))
  check_unshared(size, spare, List.filled_by(300, _ => {
    choice = u8(rng.below(256))
    [Change.set(choice), :push, :pop, :drop_other(choice)][rng.below(4)]
  }))
}

test "setting an item straight after a pop copies nothing" {
  var heap = CellHeap<Int>.new(1_048_606, 0, id: 0)
  var array = CellArray<Int>.filled_by(edit heap, 1_048_576, index => index)
  expect pop(edit array, edit heap) == 1_048_575
  expect array.set(edit heap, 0, -1) succeeds
  expect heap.steps().last <= 44
  array.release(edit heap)
  expect_nothing_lost(edit heap)
}

test "a thousand rounds of pop, set and push have no long call" {
  var heap = CellHeap<Int>.new(1100, 0, id: 0)
  var array = CellArray<Int>.filled_by(edit heap, 1024, index => index)
  heap.reset_steps()
  for index in 0..1000 {
    expect pop(edit array, edit heap) == 1023
    expect array.set(edit heap, index, -1) succeeds
    expect array.push(edit heap, 1023) succeeds
  }

  expect heap.steps().worst <= 26
  expect array_items(array, edit heap) == List.filled(1000, -1) + List.filled_by(24, i => 1000 + i)
  array.release(edit heap)
  expect_nothing_lost(edit heap)
}
