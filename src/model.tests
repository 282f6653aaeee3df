// Keeps structures and cursors of every kind in one small heap, and checks the rules after each
// action. What's reachable is found by following links from them, without looking at any count.

import random
import ./heap { Cell, CellHeap, Contents, Full, Link }
import ./helpers { cells_under, expect_count_up_to, expect_nothing_lost, no_room }
import ./twin_cursors { TwinCursor }
import ./twins { Kind, Twin, place_count }

const slot_count = 4

type Slot = Int where 0 <= it < slot_count
type Small = Int where 0 <= it < place_count

type Action =
  | build(Slot, Kind, Small)
  | share(Slot, Slot)
  | write(Slot, Small, Int)
  | remove(Slot, Small)
  | prepend(Slot, Slot)
  | walk_to(Slot, Small)
  | tidy(Small)
  | open_cursor(Slot, Slot)
  | share_cursor(Slot, Slot)
  | ask(Slot)

type World { heap: CellHeap<Int>, slots: List<Twin>, cursors: List<TwinCursor> }

fn World.new(capacity: Int) -> World {
  var heap = CellHeap<Int>.new(capacity, 0, id: 0), slots = List<Twin>()
  for kind in Kind.all {
    slots.push(Twin.new(edit heap, kind, []) catch _ { no_room() })
  }

  var cursors = List<TwinCursor>()
  for twin in slots { cursors.push(TwinCursor.open(edit heap, twin)) }
  World { heap, slots, cursors }
}

fn World.finish(take self) {
  var heap = take @heap
  for twin in take @slots { twin.release(edit heap) }
  for cursor in take @cursors { cursor.release(edit heap) }
  expect_nothing_lost(edit heap)
}

fn World.act(edit self, action: Action) fails Full {
  match action {
    :build(slot, kind, size) =>
      @store(slot, Twin.new(edit @heap, kind, List.filled_by(size, i => i)))
    :share(source, slot) => @store(slot, @slots[source].share(edit @heap))
    :write(slot, place, item) => @slots[slot].write(edit @heap, place, item)
    :remove(slot, place) => @slots[slot].remove(edit @heap, place)
    :prepend(source, slot) => if source != slot {
      @slots.edit_two(slot, source, (path, detour) => path.prepend(edit @heap, edit detour))
    }
    :walk_to(slot, place) => @slots[slot].walk_to(edit @heap, place)
    :tidy(offered) => {
      _ = @heap.tidy(offered)
      expect @heap.steps().last <= offered
    }
    :open_cursor(source, slot) => @store_cursor(slot, TwinCursor.open(edit @heap, @slots[source]))
    :share_cursor(source, slot) => @store_cursor(slot, @cursors[source].share(edit @heap))
    :ask(slot) => @cursors[slot].ask(edit @heap)
  }
}

fn World.store(edit self, slot: Slot, take twin: Twin) {
  replace(edit @slots[slot], take twin).release(edit @heap)
}

fn World.store_cursor(edit self, slot: Slot, take cursor: TwinCursor) {
  replace(edit @cursors[slot], take cursor).release(edit @heap)
}

fn World.count_reachable(edit self) -> Int {
  var tops = List<Link>()
  for slot in 0..slot_count { tops.extend([@slots[slot].top(), @cursors[slot].top()]) }
  cells_under(edit @heap, tops).size
}

fn World.snapshot(edit self) -> List<(Cell, Contents<Int>)> {
  List.filled_by(@heap.capacity() + 1, i => (@heap.visit(Link(i)), @heap.contents_of(Link(i))))
}

// How many more cells would be reachable after an action, in a heap that has plenty.
fn growth_with_room(history: [Action], action: Action) -> Int {
  // What a new structure replaces is still held while it's built.
  if action is :build(_, _, size) { return size }

  var world = World.new(200)
  for earlier in history {
    world.act(earlier) catch _ { no_room() }
  }

  before = world.count_reachable()
  world.act(action) catch _ { no_room() }
  after = world.count_reachable()
  world.finish()
  after - before
}

// Takes an action, and checks that no cell changed without a step. Returns the refusal, if any.
fn World.attempt(edit self, action: Action) -> Full? {
  before = @snapshot()
  @heap.reset_steps()
  var refusal: Full? = none
  @act(action) catch full { refusal = full }
  steps = @heap.steps().total

  var changed = 0
  for link, cell in @snapshot() { changed += Int(cell != before[link]) }
  expect changed <= steps
  refusal
}

// Returns how many of the actions were refused.
fn check_rules(capacity: Int, actions: [Action]) -> Int {
  var world = World.new(capacity), accepted = List<Action>()
  for turn, action in actions {
    reachable = world.count_reachable()
    if world.attempt(action) is some(full) {
      expect full.available == capacity - reachable
      expect full.needed == growth_with_room(accepted, action) and full.needed > full.available
      expect world.count_reachable() == reachable
    } else {
      accepted.push(action)
    }

    garbage = capacity - world.heap.free_cells() - world.count_reachable()
    limit = turn % (garbage + 2)
    expect_count_up_to(edit world.heap, limit, answer: min(limit, garbage))
    expect world.heap.count_garbage() == garbage
    expect min(garbage, 1) <= world.heap.queued_cells() <= garbage
    for slot in 0..slot_count {
      world.slots[slot].expect_alike(edit world.heap)
      world.cursors[slot].expect_right_cells(edit world.heap)
    }
  }

  world.finish()
  actions.size - accepted.size
}

test "the rules hold after every action" (capacity: Small, actions: List<Action>) {
  _ = check_rules(capacity, actions)
}

// Checks the rules through a run in each of 50 heaps, and returns how many actions were refused.
// Plenty have to be refused and plenty accepted, or the runs show little.
fn refusals_in_long_runs(length: Size, draw: fn(edit random.Rng) -> Action) -> Int {
  var refused = 0
  for capacity in 10..60 {
    var rng = random.new(u64(capacity))
    refused += check_rules(capacity, List.filled_by(length, _ => draw(edit rng)))
  }

  refused
}

fn random_action(edit rng: random.Rng) -> Action {
  slot = rng.below(slot_count)
  number = rng.below(place_count)
  match rng.below(17) {
    0 | 1 => :build(slot, Kind.all[rng.below(Kind.all.size)], number)
    2 | 3 => :share(rng.below(slot_count), slot)
    4 => :tidy(number)
    5..=7 => :remove(slot, number)
    8 => :walk_to(slot, number)
    else => :write(slot, number, rng.below(1000))
  }
}

test "the rules hold through long runs in a crowded heap" {
  set_time_limit(120s)
  expect 1000 < refusals_in_long_runs(length: 400, random_action) < 10_000
}

// Most are asks, so that cursors often reach their ends before they're replaced.
fn random_action_with_cursors(edit rng: random.Rng) -> Action {
  slot = rng.below(slot_count)
  match rng.below(40) {
    0 | 1 => :open_cursor(rng.below(slot_count), slot)
    2 => :share_cursor(rng.below(slot_count), slot)
    3..=18 => random_action(edit rng)
    else => :ask(slot)
  }
}

test "the rules hold through long runs with cursors" {
  set_time_limit(120s)
  expect 1000 < refusals_in_long_runs(length: 600, random_action_with_cursors) < 10_000
}

// Most slots come to have lists, which share cells with each other, with cursors and with garbage.
fn random_action_with_detours(edit rng: random.Rng) -> Action {
  (source, slot) = (rng.below(slot_count), rng.below(slot_count))
  match rng.below(12) {
    0 | 1 => :build(slot, :list, rng.below(8))
    2 => :share(source, slot)
    3 => :remove(slot, 0)
    4 => :open_cursor(source, slot)
    5..=7 => :prepend(source, slot)
    else => random_action_with_cursors(edit rng)
  }
}

test "the rules hold through long runs with detours" {
  set_time_limit(120s)
  expect 500 < refusals_in_long_runs(length: 400, random_action_with_detours) < 10_000
}
