// Makes the same calls on the package and on plain/, a separate version with no tuning, which is
// changed by hand when a rule changes. Every answer and every count of cells has to be the same,
// and no call may take more steps.
//
// plain/ has no cursors, `prepend` or `count_garbage_up_to`, so those aren't compared here.
// src/model.tests checks them.

import random
import trickle { CellArray, CellHeap, CellList, CellMap, CellTree, Full }
import /src/helpers { no_room }
import ./plain/cell_array as plain_array
import ./plain/cell_list as plain_list
import ./plain/cell_map as plain_map
import ./plain/cell_tree as plain_tree
import ./plain/heap as plain_heap

type Kind = list | array | map | tree

type Pair =
  | list(CellList<Int>, plain_list.CellList<Int>)
  | array(CellArray<Int>, plain_array.CellArray<Int>)
  | map(CellMap<Int>, plain_map.CellMap<Int>)
  | tree(CellTree<Int>, plain_tree.CellTree<Int>)

type Heaps { fast: CellHeap<Int>, plain: plain_heap.CellHeap<Int> }

// How a call ended, in a form that both versions share.
type Outcome = done | item(Int?) | full(Int, Int)

fn outcome(call: fn() -> Outcome fails Full) -> Outcome {
  call() catch full { :full(full.needed, full.available) }
}

fn plain_outcome(call: fn() -> Outcome fails plain_heap.Full) -> Outcome {
  call() catch full { :full(full.needed, full.available) }
}

fn Heaps.expect_alike(self) {
  expect @fast.free_cells() == @plain.free_cells()
  expect @fast.queued_cells() == @plain.queued_cells()
  expect @fast.steps().last <= @plain.steps().last
}

fn Heaps.start(edit self, kind: Kind) -> Pair {
  match kind {
    :list => :list(CellList<Int>.new(edit @fast), plain_list.CellList<Int>.new(edit @plain))
    :array => :array(CellArray<Int>.new(edit @fast), plain_array.CellArray<Int>.new(edit @plain))
    :map => :map(CellMap<Int>.new(edit @fast), plain_map.CellMap<Int>.new(edit @plain))
    :tree => :tree(CellTree<Int>.new(edit @fast), plain_tree.CellTree<Int>.new(edit @plain))
  }
}

// Builds a list or an array in one call, or starts an empty one if it won't fit.
fn Heaps.build(edit self, is_list: Bool, size: Size) -> Pair {
  items = List.filled_by(size, i => 7 * i)
  if size > @plain.free_cells() + @plain.count_garbage() {
    return @start(if is_list { :list } else { :array })
  }

  if is_list {
    fast = CellList<Int>.of(edit @fast, items) catch _ { no_room() }
    :list(fast, plain_list.CellList<Int>.of(edit @plain, items) catch _ { no_room() })
  } else {
    fast = CellArray<Int>.of(edit @fast, items) catch _ { no_room() }
    :array(fast, plain_array.CellArray<Int>.of(edit @plain, items) catch _ { no_room() })
  }
}

fn Heaps.share(edit self, pair: Pair) -> Pair {
  match pair {
    :list(fast, plain) => :list(fast.share(edit @fast), plain.share(edit @plain))
    :array(fast, plain) => :array(fast.share(edit @fast), plain.share(edit @plain))
    :map(fast, plain) => :map(fast.share(edit @fast), plain.share(edit @plain))
    :tree(fast, plain) => :tree(fast.share(edit @fast), plain.share(edit @plain))
  }
}

fn Heaps.release(edit self, take pair: Pair) {
  match take pair {
    :list(fast, plain) => {
      fast.release(edit @fast)
      plain.release(edit @plain)
    }
    :array(fast, plain) => {
      fast.release(edit @fast)
      plain.release(edit @plain)
    }
    :map(fast, plain) => {
      fast.release(edit @fast)
      plain.release(edit @plain)
    }
    :tree(fast, plain) => {
      fast.release(edit @fast)
      plain.release(edit @plain)
    }
  }
}

fn Heaps.read(edit self, pair: Pair, key: Int) {
  match pair {
    :list(fast, plain) => expect fast.first(edit @fast) == plain.first(edit @plain)
    :array(fast, plain) => expect fast.get(edit @fast, key) == plain.get(edit @plain, key)
    :map(fast, plain) => expect fast.get(edit @fast, key) == plain.get(edit @plain, key)
    :tree(fast, plain) => expect fast.item(edit @fast) == plain.item(edit @plain)
  }
}

fn Heaps.write(edit self, edit pair: Pair, key: Int, item: Int) {
  match edit pair {
    :list(fast, plain) => expect outcome(() => {
      fast.push_front(edit @fast, item)
      :done
    })
      == plain_outcome(() => {
        plain.push_front(edit @plain, item)
        :done
      })
    :array(fast, plain) => if 0 <= key < plain.size {
      expect outcome(() => {
        fast.set(edit @fast, key, item)
        :done
      })
        == plain_outcome(() => {
          plain.set(edit @plain, key, item)
          :done
        })
    } else {
      expect outcome(() => {
        fast.push(edit @fast, item)
        :done
      })
        == plain_outcome(() => {
          plain.push(edit @plain, item)
          :done
        })
    }
    :map(fast, plain) => expect outcome(() => {
      fast.put(edit @fast, key, item)
      :done
    })
      == plain_outcome(() => {
        plain.put(edit @plain, key, item)
        :done
      })
    :tree(fast, plain) => expect outcome(() => join(edit @fast, edit fast, key, item))
      == plain_outcome(() => plain_join(edit @plain, edit plain, key, item))
  }
}

// Puts a new top on the tree, whose right side is a leaf or a part of the same tree.
fn join(edit heap: CellHeap<Int>, edit tree: CellTree<Int>, key: Int, item: Int) -> Outcome
    fails Full {
  var right = if key % 4 == 0 { tree.share(edit heap) } else { CellTree<Int>.leaf(edit heap, key) }
  if key % 4 == 0 and not right.is_empty() { right.descend(edit heap, :right) }
  left = tree.share(edit heap)
  joined = CellTree<Int>.node(edit heap, take left, item, take right)
  replace(edit tree, take joined).release(edit heap)
  :done
}

type PlainTree = plain_tree.CellTree<Int>

fn plain_join(
  edit heap: plain_heap.CellHeap<Int>,
  edit tree: PlainTree,
  key: Int,
  item: Int,
) -> Outcome fails plain_heap.Full {
  var right = if key % 4 == 0 { tree.share(edit heap) } else { PlainTree.leaf(edit heap, key) }
  if key % 4 == 0 and not right.is_empty() { right.descend(edit heap, :right) }
  left = tree.share(edit heap)
  joined = PlainTree.node(edit heap, take left, item, take right)
  replace(edit tree, take joined).release(edit heap)
  :done
}

fn Heaps.remove(edit self, edit pair: Pair, key: Int) {
  match edit pair {
    :list(fast, plain) => expect fast.pop_front(edit @fast) == plain.pop_front(edit @plain)
    :array(fast, plain) => expect outcome(() => :item(fast.pop(edit @fast)))
      == plain_outcome(() => :item(plain.pop(edit @plain)))
    :map(fast, plain) => expect outcome(() => :item(fast.remove(edit @fast, key)))
      == plain_outcome(() => :item(plain.remove(edit @plain, key)))
    :tree(fast, plain) => if not plain.is_empty() {
      fast.descend(edit @fast, :left)
      plain.descend(edit @plain, :left)
    }
  }
}

fn Heaps.walk(edit self, pair: Pair) {
  var found = List<Int>(), expected = List<Int>()
  match pair {
    :list(fast, plain) => {
      fast.each(edit @fast, item => found.push(item))
      plain.each(edit @plain, item => expected.push(item))
      expect fast.size == plain.size
    }
    :array(fast, plain) => {
      fast.each(edit @fast, item => found.push(item))
      plain.each(edit @plain, item => expected.push(item))
      expect fast.size == plain.size
    }
    :map(fast, plain) => {
      fast.each(edit @fast, (key, item) => found.extend([key, item]))
      plain.each(edit @plain, (key, item) => expected.extend([key, item]))
      expect fast.size == plain.size
    }
    :tree(fast, plain) => {
      fast.each(edit @fast, item => found.push(item))
      plain.each(edit @plain, item => expected.push(item))
    }
  }

  expect found == expected
}

type Slot = Int where 0 <= it < 256

type Action =
  | start(Slot, Kind)
  | build(Slot, Bool, u8)
  | share(Slot, Slot)
  | read(Slot, Int)
  | write(Slot, Int, Int)
  | remove(Slot, Int)
  | walk(Slot)
  | tidy(Int)
  | count_garbage

type World { heaps: Heaps, pairs: List<Pair> }

fn World.new(capacity: Int, kinds: [Kind]) -> World {
  var heaps = Heaps {
    fast: CellHeap<Int>.new(capacity, 0, id: 0),
    plain: plain_heap.CellHeap<Int>.new(capacity, 0, id: 0),
  }

  var pairs = List<Pair>()
  for kind in kinds { pairs.push(heaps.start(kind)) }
  World { heaps, pairs }
}

fn World.act(edit self, action: Action) {
  slots = @pairs.size
  match action {
    :start(slot, kind) => @store(slot % slots, @heaps.start(kind))
    :build(slot, is_list, size) => @store(slot % slots, @heaps.build(is_list, size))
    :share(source, slot) => @store(slot % slots, @heaps.share(@pairs[source % slots]))
    :read(slot, key) => @heaps.read(@pairs[slot % slots], key)
    :write(slot, key, item) => @heaps.write(edit @pairs[slot % slots], key, item)
    :remove(slot, key) => @heaps.remove(edit @pairs[slot % slots], key)
    :walk(slot) => @heaps.walk(@pairs[slot % slots])
    :tidy(offered) => expect @heaps.fast.tidy(offered) == @heaps.plain.tidy(offered)
    :count_garbage => expect @heaps.fast.count_garbage() == @heaps.plain.count_garbage()
  }

  @heaps.expect_alike()
}

fn World.store(edit self, slot: Int, take pair: Pair) {
  @heaps.release(replace(edit @pairs[slot], take pair))
}

fn World.finish(take self) {
  var heaps = take @heaps
  for pair in take @pairs {
    heaps.walk(pair)
    heaps.release(take pair)
  }

  _ = heaps.fast.tidy(Int.max_value())
  expect heaps.fast.free_cells() == heaps.fast.capacity()
}

test "any calls get the plain version's answers" (capacity: u8, actions: List<Action>) {
  var world = World.new(capacity % 32, Kind.all)
  for action in actions { world.act(action) }
  world.finish()
}

// Keys that are close together, far apart, negative, and alike in all but their highest bits.
fn random_key(edit rng: random.Rng, limit: Int) -> Int {
  key = rng.below(limit)
  match rng.below(24) {
    0 => -key
    1 => ((key % 4) << 32) | (key / 4)
    2 => Int.min_value() + key
    3 => key * 1_000_003
    else => key
  }
}

fn random_action(edit rng: random.Rng, key_limit: Int) -> Action {
  slot = rng.below(256)
  key = random_key(edit rng, key_limit)
  if rng.below(key_limit) == 0 { return :start(slot, Kind.all[rng.below(4)]) }
  if rng.below(4 * key_limit) == 0 { return :build(slot, rng.below(3) == 0, u8.wrap(key)) }
  if rng.below(key_limit) < 2 { return :share(rng.below(256), slot) }
  match rng.below(100) {
    0 => :walk(slot)
    1 => :count_garbage
    2 | 3 => :tidy(rng.below(30))
    4..=19 => :remove(slot, key)
    20..=59 => :read(slot, key)
    else => :write(slot, key, rng.below(1_000_000))
  }
}

test "long runs get the plain version's answers, with few structures or many" {
  set_time_limit(120s)
  capacity = each(20, 70, 300, 5000)
  slots = each(3, 8, 150)
  key_limit = each(8, 40, 300)
  var rng = random.new(u64(capacity * slots + key_limit))
  var world = World.new(capacity, List.filled_by(slots, slot => Kind.all[(slot + 1) % 4]))
  for _ in 0..20_000 { world.act(random_action(edit rng, key_limit)) }
  world.finish()
}

test "a robot's control loop gets the plain version's answers" {
  set_time_limit(120s)
  (grid, seen, path, plan, kept_grid, kept_seen) = (0, 1, 2, 3, 4, 5)
  places = 256 * 256
  var world = World.new(250_000, [:array, :map, :list, :tree, :array, :map]), rng = random.new(1)
  for place in 0..places { world.act(:write(grid, place, place)) }
  for tick in 1..=250 {
    for slot in [grid, seen] {
      for _ in 0..50 { world.act(:write(slot, rng.below(places), tick)) }
      for _ in 0..100 { world.act(:read(slot, rng.below(places))) }
    }

    for _ in 0..10 { world.act(:remove(seen, rng.below(places))) }
    for step in 0..200 { world.act(:write(path, 0, step)) }
    for _ in 0..50 { world.act(:remove(path, 0)) }
    for _ in 0..50 { world.act(:write(plan, 1, tick)) }
    world.act(:tidy(500))
    if tick % 10 == 0 {
      world.act(:share(grid, kept_grid))
      world.act(:share(seen, kept_seen))
    }

    if tick % 50 == 0 {
      world.act(:walk(path))
      world.act(:start(path, :list))
      world.act(:start(plan, :tree))
    }

    if tick % 100 == 0 { world.act(:start(seen, :map)) }
  }

  world.finish()
}

test "large structures that are built from garbage get the plain version's answers" {
  set_time_limit(120s)
  size = 80_000
  stride = each(1, 1_000_003)
  var world = World.new(size, [:list]), rng = random.new(2)
  for kind in [Kind.map, :list, :array, :map] {
    world.act(:start(0, kind))
    for i in 0..=size { world.act(:write(0, i * stride, i)) }
    for _ in 0..5000 {
      world.act(:read(0, rng.below(size) * stride))
      world.act(:remove(0, rng.below(size) * stride))
    }
  }

  world.finish()
}
