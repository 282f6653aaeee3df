// A record of who holds each cell. Only proofs read it, and no build keeps it.

import ./heap { Link, is_kept, no_cell }

// A cell is set aside while a call has taken it off a stack, and hasn't yet put it anywhere.
internal type Place = in_use | free | queued | aside

internal type Pair = [Link; 2]

internal const no_children: Pair = [no_cell, no_cell]

// Each list has an item for each cell.
internal spec data Ledger {
  // How many handles hold the cell. A call that's under way counts its own holds here too.
  handles: List<Int>,
  // The cells that it holds. Between calls these are its children, unless it's free.
  holds: List<Pair>,
  // A limit on the levels of the structure that it's the top of, which shows that there's no cycle.
  levels: List<Int>,
  places: List<Place>,
}

internal spec fn Ledger.new(size: Int) -> Ledger {
  links = range_list(0, max(size, 1))
  Ledger {
    handles: links.map(_ => 0),
    holds: links.map(_ => no_children),
    levels: links.map(link => min(link, 1)),
    places: links.map(link => if link == no_cell { Place.aside } else { Place.free }),
  }
}

internal spec fn Ledger.has_size(self, size: Int) -> Bool {
  @handles.size == size and @holds.size == size and @levels.size == size and @places.size == size
}

internal spec fn Ledger.holds_of(self, link: Int) -> Pair { @holds.get(link) else no_children }

internal spec fn Ledger.levels_of(self, link: Int) -> Int { @levels.get(link) else 0 }

// How many cells hold this one. A cell that holds it on both sides counts twice.
internal spec fn parents_of(holds: [Pair], link: Int) -> Int {
  opaque
  holds.sum(pair => times_in(pair, link))
}

internal spec fn times_in(pair: Pair, link: Int) -> Int {
  Int(pair[0] == link) + Int(pair[1] == link)
}

// Each cell has more levels than those that it holds.
internal spec fn is_layered(holds: [Pair], levels: [Int]) -> Bool {
  holds.size == levels.size > 0
    and holds[no_cell] == no_children
    and levels[no_cell] == 0
    and every link in 1..holds.size {
      [left, right] = holds[link]
      left < holds.size
        and right < holds.size
        and 0 <= levels[left] < levels[link]
        and 0 <= levels[right] < levels[link]
    }
}

// Whether the path starts at `top`, and each of its cells holds the next.
internal spec fn is_path(holds: [Pair], levels: [Int], top: Int, path: [Int]) -> Bool {
  opaque

  claim if result {
    path.size > 0
      and path[0] == top
      and 0 < top < levels.size
      and 0 < path[path.size - 1] < levels.size
      and levels[top] >= levels[path[path.size - 1]]
  }

  path.size > 0
    and path[0] == top
    and holds.size == levels.size
    and (every link in path { 0 < link < holds.size })
    and every at in 1..path.size {
      times_in(holds[path[at - 1]], path[at]) > 0
        and levels[path[at - 1]] > levels[path[path.size - 1]]
    }
}

// The counts, with `change` added to this cell's. Nothing counts the holds on no_cell.
internal spec fn added(counts: [Int], link: Int, change: Int) -> [Int] {
  opaque

  claim result.size == counts.size
  claim every at in 0..counts.size {
    result[at] == counts[at] + if at == link and at > 0 { change } else { 0 }
  }

  if 0 < link < counts.size { counts.with_item_at(link, counts[link] + change) } else { counts }
}

internal spec fn replaced<T: Exact>(items: [T], link: Int, item: T) -> [T] {
  if 0 <= link < items.size { items.with_item_at(link, item) } else { items }
}

internal spec fn Ledger.with_handles(self, link: Int, change: Int) -> Ledger {
  Ledger { ..self, handles: added(@handles, link, change) }
}

internal spec fn Ledger.with_place(self, link: Int, place: Place) -> Ledger {
  Ledger { ..self, places: replaced(@places, link, place) }
}

// The call gives a cell its holds on `pair`, and gets those that the cell had.
internal spec fn Ledger.with_holds(self, link: Int, pair: Pair) -> Ledger {
  before = @holds_of(link)
  taken = added(added(@handles, before[0], 1), before[1], 1)
  handles = added(added(taken, pair[0], -1), pair[1], -1)
  Ledger { ..self, handles, holds: replaced(@holds, link, pair) }
}

// A new cell is held by the call, and has one more level than its children. It doesn't hold them
// yet.
internal spec fn Ledger.with_new_cell(self, link: Int, children: Pair) -> Ledger {
  level = 1 + max(@levels_of(children[0]), @levels_of(children[1]))
  Ledger {
    ..@with_handles(link, 1).with_place(link, :in_use),
    levels: replaced(@levels, link, level),
  }
}

// If a cell is to hold a child that has as many levels, all that's at least that high goes up one.
internal spec fn Ledger.with_room_for(self, link: Int, child: Int) -> Ledger {
  level = @levels_of(child)
  if level < @levels_of(link) { return self }
  levels = range_list(0, @levels.size).map(each => {
    @levels_of(each) + Int(each != child and @levels_of(each) >= level)
  })

  Ledger { ..self, levels }
}

internal proof fn room_keeps_layers(ledger: Ledger, link: Int, child: Int) {
  spec after = ledger.with_room_for(link, child)

  require is_layered(ledger.holds, ledger.levels),
    0 < link < ledger.holds.size,
    0 <= child < ledger.holds.size
  require child != link, ledger.levels_of(child) <= ledger.levels_of(link)

  claim is_layered(ledger.holds, after.levels) and after.levels_of(child) < after.levels_of(link)
  claim every each in 0..ledger.levels.size {
    if ledger.levels[each] < ledger.levels[link] { after.levels_of(each) < after.levels_of(link) }
  }

  claim every each in 0..ledger.levels.size {
    if each == child or ledger.levels[each] < ledger.levels[child] {
      after.levels_of(each) == ledger.levels[each]
    }
  }
}

// Each cell that isn't `kept` goes up by this many levels.
internal spec fn Ledger.with_rest_raised(self, kept: [Bool], rise: Int) -> Ledger {
  levels = range_list(0, @levels.size).map(each => {
    @levels_of(each) + if is_kept(kept, each) { 0 } else { rise }
  })

  Ledger { ..self, levels }
}

// The most cells on any way down from this one. The ledger's levels only show that the ways end.
internal spec fn Ledger.height(self, link: Int) -> Int {
  opaque

  decreases max(@levels_of(link), 0)
  claim result >= 0

  [left, right] = @holds_of(link)
  if not 0 <= @levels_of(left) < @levels_of(link) or not 0 <= @levels_of(right) < @levels_of(link) {
    return 0
  }

  1 + max(@height(left), @height(right))
}

// The cells from this one down, from left to right. One that's in several places is there for each.
internal spec fn Ledger.order(self, link: Int) -> [Int] {
  opaque

  decreases max(@levels_of(link), 0)
  claim if link == no_cell { result == [] }

  if link == no_cell { return [] }
  [left, right] = @holds_of(link)
  if not 0 <= @levels_of(left) < @levels_of(link) or not 0 <= @levels_of(right) < @levels_of(link) {
    return []
  }

  @order(left) + [link] + @order(right)
}

// Each of these cells, from the last to the first, followed by those on its right.
internal spec fn Ledger.order_after(self, ancestors: [Link]) -> [Int] {
  last = ancestors.last() else return []
  [Int(last)] + @order(@holds_of(last)[1]) + @order_after(ancestors[..ancestors.size - 1])
}

// With no cycle, the levels never cut an order short.
internal proof fn order_unfolds(ledger: Ledger, link: Int) {
  spec (left, right) = (ledger.holds_of(link)[0], ledger.holds_of(link)[1])

  require is_layered(ledger.holds, ledger.levels)

  claim ledger.order(link)
    == if 0 < link < ledger.holds.size {
      ledger.order(left) + [link] + ledger.order(right)
    } else {
      []
    }
}

internal proof fn order_has_children(ledger: Ledger, top: Int, link: Int) {
  require is_layered(ledger.holds, ledger.levels), ledger.order(top).has(link)
  decreases ledger.levels_of(top)
  claim 0 < link < ledger.holds.size
  claim every child in ledger.holds_of(link) { child == no_cell or ledger.order(top).has(child) }

  // The link is either the top, or on one side of it.
  [left, right] = ledger.holds_of(top)
  order_unfolds(ledger, left)   // The top's left child is in its own order,
  order_unfolds(ledger, right)  // and so is its right.
  if ledger.order(left).has(link) { order_has_children(ledger, left, link) }
  if ledger.order(right).has(link) { order_has_children(ledger, right, link) }
}

internal spec fn Ledger.with_exact_levels(self) -> Ledger {
  Ledger { ..self, levels: range_list(0, @levels.size).map(link => @height(link)) }
}

internal proof fn heights_are_layered(ledger: Ledger) {
  require is_layered(ledger.holds, ledger.levels)
  claim is_layered(ledger.holds, ledger.with_exact_levels().levels)
}

internal proof fn parents_after_change(holds: [Pair], changed: Int, pair: Pair) {
  require 0 <= changed < holds.size
  claim every link in 0..holds.size {
    parents_of(holds.with_item_at(changed, pair), link)
      == parents_of(holds, link) - times_in(holds[changed], link) + times_in(pair, link)
  }
}

internal proof fn parents_are_counted(holds: [Pair], link: Int) {
  claim parents_of(holds, link) >= 0
  claim every parent in 0..holds.size { parents_of(holds, link) >= times_in(holds[parent], link) }
  claim parents_of(holds, link) == 0
    or any parent in 0..holds.size { times_in(holds[parent], link) > 0 }
}

internal proof fn starts_empty(size: Int) {
  require size > 0
  claim every link in 1..size { parents_of(Ledger.new(size).holds, link) == 0 }

  claim Ledger.new(size).places.count(each => each == :free) == size - 1
  claim Ledger.new(size).places.count(each => each == :queued) == 0
}

internal proof fn places_add_up(places: [Place]) {
  claim places.size
    == places.count(each => each == :in_use)
      + places.count(each => each == :free)
      + places.count(each => each == :queued)
      + places.count(each => each == :aside)
}

internal spec fn with_queue_aside(places: [Place]) -> [Place] {
  places.map(place => if place == :queued { Place.aside } else { place })
}

internal proof fn setting_queue_aside(places: [Place]) {
  spec after = with_queue_aside(places)
  claim after.count(each => each == :queued) == 0
  claim after.count(each => each == :free) == places.count(each => each == :free)
  claim after.count(each => each == :aside)
    == places.count(each => each == :aside) + places.count(each => each == :queued)
}

internal proof fn same_count(before: [Place], after: [Place], place: Place) {
  require before.size == after.size
  require every link in 0..before.size { (before[link] == place) == (after[link] == place) }
  claim before.count(each => each == place) == after.count(each => each == place)
}

internal proof fn path_grows(holds: [Pair], levels: [Int], top: Int, path: [Int], next: Int) {
  require is_layered(holds, levels), 0 < next < holds.size
  require if path.is_empty() {
    next == top
  } else {
    is_path(holds, levels, top, path) and times_in(holds[path[path.size - 1]], next) > 0
  }

  claim is_path(holds, levels, top, path + [next])
}

// A path doesn't depend on what its last cell holds, or on any other cell.
internal proof fn path_stays(before: Ledger, after: Ledger, top: Int, path: [Int]) {
  require is_path(before.holds, before.levels, top, path), after.has_size(before.holds.size)
  require every link in path {
    after.levels_of(link) == before.levels_of(link)
      and (link == path[path.size - 1] or after.holds_of(link) == before.holds_of(link))
  }

  claim is_path(after.holds, after.levels, top, path)
}

internal proof fn two_parents_are_counted(holds: [Pair], parent: Int, link: Int) {
  require 0 <= parent < holds.size, 0 < link < holds.size
  claim every other in 0..holds.size {
    other == parent
      or parents_of(holds, link) >= times_in(holds[parent], link) + times_in(holds[other], link)
  }
}
