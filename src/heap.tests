import ./helpers { cells_under, expect_count_up_to, expect_nothing_lost }

// Builds a full binary tree, which has 2^levels - 1 cells.
fn grow(edit heap: CellHeap<Int>, levels: Int) -> Link {
  if levels == 0 { return no_cell }
  children = [grow(edit heap, levels - 1), grow(edit heap, levels - 1)]
  heap.allocate(Payload<Int>.of_item(levels), children)
}

fn heap_of_garbage(levels: Int) -> CellHeap<Int> {
  var heap = CellHeap<Int>.new((1 << levels) - 1, 0, id: 0)
  top = grow(edit heap, levels)
  heap.reset_steps()
  heap.release(top)
  heap
}

test "a release queues only the top cell" {
  heap = heap_of_garbage(each(1, 12))
  expect heap.steps().total == 1
  expect heap.queued_cells() == 1 and heap.free_cells() == 0
}

test "every cell of a dead tree can be reused, in at most three steps each" {
  var heap = heap_of_garbage(8)
  for n in 0..255 {
    heap.reset_steps()
    heap.make_room(1)
    _ = heap.allocate(Payload<Int>.of_item(n), [no_cell, no_cell])
    expect 1 <= heap.steps().total <= 3
  }

  expect heap.make_room(1) fails Full { needed: 1, available: 0 }
}

test "garbage is reused before a free cell is" {
  var heap = CellHeap<Int>.new(5, 0, id: 0)
  first = grow(edit heap, 1)
  heap.release(first)
  expect grow(edit heap, 1) == first
}

test "a cell that has another holder outlives its parent" {
  var heap = CellHeap<Int>.new(4, 0, id: 0)
  child = grow(edit heap, 2)
  heap.hold(child)
  heap.release(heap.allocate(Payload<Int>.of_item(0), [child, no_cell]))
  expect heap.tidy(100) == 1
  heap.release(child)
  expect heap.tidy(100) == 3
}

test "tidying uses the steps that it's offered, and no more" {
  offered = each(-1..40)
  var heap = heap_of_garbage(6)
  freed = heap.tidy(offered)
  expect offered - 3 < heap.steps().last <= max(offered, 0)
  expect heap.free_cells() == freed
}

test "tidying takes a step for each cell and each link" {
  var heap = heap_of_garbage(6)
  expect heap.tidy(Int.max_value()) == 63
  expect heap.steps().last == 63 + 62
  expect heap.free_cells() == heap.capacity() and heap.queued_cells() == 0
}

test "making room finds the garbage beneath the queue" {
  var heap = heap_of_garbage(4)
  expect heap.make_room(15) succeeds
  expect heap.make_room(16) fails Full { needed: 16, available: 15 }
}

test "all of the garbage is counted, and counting frees none" {
  var heap = heap_of_garbage(5)
  for waiting in reverse 0..=31 {
    queued = heap.queued_cells()
    expect heap.count_garbage() == waiting
    expect heap.steps().last <= 6 * waiting
    expect heap.queued_cells() == queued and heap.free_cells() == 0
    if waiting > 0 { _ = grow(edit heap, 1) }
  }
}

test "a cell that garbage holds twice is counted once, and only if nothing else holds it" {
  var heap = CellHeap<Int>.new(4, 0, id: 0)
  child = grow(edit heap, 2)
  heap.hold(child)
  heap.hold(child)
  heap.release(heap.allocate(Payload<Int>.of_item(0), [child, child]))
  expect heap.count_garbage() == 1
  heap.release(child)
  expect heap.count_garbage() == 4
}

// A cell chooses its children from those that were made before it.
data Drawn { left: u8, right: u8, is_kept: Bool }

test "a count of any cells is true wherever it stops, and leaves them as they were" (
  drawn: List<Drawn>,
  most_kept: u8,
) {
  var heap = CellHeap<Int>.new(drawn.size, 0, id: 0)
  var links: List<Link> = [no_cell]
  var kept = List<Link>()
  for at, cell in drawn {
    children = [links[at - cell.left % links.size], links[at - cell.right % links.size]]
    for child in children { heap.hold(child) }
    links.push(heap.allocate_in_chain(at, children))
  }

  for at, link in links[1..] {
    if drawn[at].is_kept and kept.size < most_kept { kept.push(link) } else { heap.release(link) }
  }

  held = cells_under(edit heap, kept)
  garbage = drawn.size - held.size
  before = copy heap.cells
  for limit in 0..=garbage + 1 {
    expect_count_up_to(edit heap, limit, answer: min(limit, garbage))
    for link, cell in heap.cells {
      expect cell.holders == before[link].holders and cell.children == before[link].children
      expect cell.link_or_hash == before[link].link_or_hash or not held.has(Link(link))
    }
  }

  for link in kept { heap.release(link) }
  expect_nothing_lost(edit heap)
}
