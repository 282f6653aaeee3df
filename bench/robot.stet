// Times a robot's control loop, and then large structures that are each built from the garbage of
// the one before. The times go to the log, and the answers to standard output, so that two builds
// can be compared. The arguments are how many ticks to run, and how many items a large structure
// has.

import trickle { CellArray, CellHeap, CellList, CellMap, CellTree, Full }

const robot_cells = 250_000
const grid_size = 256 * 256
const rounds = 5

data Point { x: i32, y: i32 }

const origin = Point { x: 0, y: 0 }

fn point(number: Int) -> Point { Point { x: i32(number & 255), y: i32(number >> 8) } }

fn Point.sum(self) -> Int { Int(@x) + @y }

// A cheap source of scattered places, so that the time is the package's own.
type Scatter { state: u64 = 1 }

fn Scatter.below(edit self, limit: Size) -> Int {
  @state = @state *% 6_364_136_223_846_793_005 +% 1_442_695_040_888_963_407
  Int(@state.mul_high(u64(limit)))
}

fn main() -> u8 {
  (ticks, size) = parse_sizes() else {
    Log.line("usage: robot [TICKS ITEMS]")
    return 2
  }

  start = Clock.monotonic()
  drive(ticks) catch _ { panic("the robot should fit") }
  middle = Clock.monotonic()
  recycle(size) catch _ { panic("each structure should fit") }
  Log.line("control loop {middle - start}, large structures {Clock.monotonic() - middle}")
  0
}

fn parse_sizes() -> (Size, u32)? {
  match Env.args() {
    [] => (100_000, 1_000_000)
    [ticks, size] => (try Size.of(try ticks.to_int()), try u32.of(try size.to_int()))
    else => none
  }
}

type Robot {
  grid: CellArray<Point>,
  kept_grid: CellArray<Point>,
  seen: CellMap<Point>,
  kept_seen: CellMap<Point>,
  path: CellList<Point>,
  plan: CellTree<Point>,
  scatter: Scatter = Scatter {},
  sum: Int = 0,
}

fn drive(ticks: Size) fails Full {
  var heap = CellHeap<Point>.new(robot_cells, origin, id: 0)
  grid = CellArray<Point>.filled_by(edit heap, grid_size, index => point(index))
  var robot = Robot {
    grid,
    kept_grid: CellArray<Point>.new(edit heap),
    seen: CellMap<Point>.new(edit heap),
    kept_seen: CellMap<Point>.new(edit heap),
    path: CellList<Point>.new(edit heap),
    plan: CellTree<Point>.new(edit heap),
  }

  for tick in 1..=ticks {
    robot.work(edit heap, point(tick)) catch _ { panic("a tick should fit") }
    robot.drop_old(edit heap, tick)
  }

  Console.print("sum {robot.sum}, {heap.free_cells()} free, {heap.count_garbage()} garbage")
  robot.release(edit heap)
}

fn Robot.work(edit self, edit heap: CellHeap<Point>, here: Point) fails Full {
  for _ in 0..50 { @grid.set(edit heap, @scatter.below(grid_size), here) }
  for _ in 0..100 {
    @sum += (@grid.get(edit heap, @scatter.below(grid_size)) else origin).sum()
  }

  for _ in 0..50 { @seen.put(edit heap, @scatter.below(grid_size), here) }
  for _ in 0..100 {
    @sum += (@seen.get(edit heap, @scatter.below(grid_size)) else origin).sum()
  }

  for _ in 0..10 {
    @sum += (@seen.remove(edit heap, @scatter.below(grid_size)) else origin).sum()
  }

  for step in 0..200 { @path.push_front(edit heap, point(step)) }
  for _ in 0..50 { @sum += (@path.pop_front(edit heap) else origin).sum() }

  for _ in 0..50 {
    leaf = CellTree<Point>.leaf(edit heap, here)
    trunk = replace(edit @plan, CellTree<Point>.new(edit heap))
    joined = CellTree<Point>.node(edit heap, take trunk, here, take leaf)
    replace(edit @plan, take joined).release(edit heap)
  }

  @sum += heap.tidy(500)
}

fn Robot.drop_old(edit self, edit heap: CellHeap<Point>, tick: Int) {
  if tick % 10 == 0 {
    replace(edit @kept_grid, @grid.share(edit heap)).release(edit heap)
    replace(edit @kept_seen, @seen.share(edit heap)).release(edit heap)
  }

  if tick % 50 == 0 {
    var walked = 0
    @path.each(edit heap, waypoint => { walked += waypoint.sum() })
    @sum += walked
    replace(edit @path, CellList<Point>.new(edit heap)).release(edit heap)
    replace(edit @plan, CellTree<Point>.new(edit heap)).release(edit heap)
  }

  if tick % 1000 == 0 {
    replace(edit @seen, CellMap<Point>.new(edit heap)).release(edit heap)
  }
}

fn Robot.release(take self, edit heap: CellHeap<Point>) {
  Robot { grid, kept_grid, seen, kept_seen, path, plan, .. } = take self
  grid.release(edit heap)
  kept_grid.release(edit heap)
  seen.release(edit heap)
  kept_seen.release(edit heap)
  path.release(edit heap)
  plan.release(edit heap)
}

fn recycle(size: u32) fails Full {
  var heap = CellHeap<Point>.new(size, origin, id: 0), scatter = Scatter {}, sum = 0
  for _ in 0..rounds {
    // A list has no index, so it's read from end to end.
    var list = CellList<Point>.new(edit heap)
    for i in 0..size {
      list.push_front(edit heap, point(i)) catch _ { panic("no room") }
    }

    list.each(edit heap, item => { sum += item.sum() })
    list.release(edit heap)

    var array = CellArray<Point>.new(edit heap)
    for i in 0..size {
      array.push(edit heap, point(i)) catch _ { panic("no room") }
    }

    for _ in 0..size {
      sum += (array.get(edit heap, scatter.below(size)) else origin).sum()
    }

    array.release(edit heap)

    var map = CellMap<Point>.new(edit heap)
    for i in 0..size {
      map.put(edit heap, i, point(i)) catch _ { panic("no room") }
    }

    for _ in 0..size {
      sum += (map.get(edit heap, scatter.below(size)) else origin).sum()
    }

    map.release(edit heap)
  }

  Console.print("sum {sum}, {heap.free_cells()} free, {heap.queued_cells()} queued")
}
