// Counts the steps in each call. A step is one visit to one cell, or one answer from the cache.

// The steps of the latest call, of the longest one, and of them all.
pub data Steps { last: Int, worst: Int, total: Int }

// A call's steps are added to the others when the next call starts, so a call has nothing to do
// when it returns or fails.
internal type Meter { pub readonly last: Int = 0, earlier_worst: Int = 0, earlier_total: Int = 0 }

internal fn Meter.new() -> Meter { Meter {} }

internal fn Meter.start_call(edit self) {
  so_far = @steps()
  self = Meter { earlier_worst: so_far.worst, earlier_total: so_far.total }
}

internal fn Meter.count_step(edit self) { @last += 1 }

internal fn Meter.count_steps(edit self, steps: Int) { @last += steps }

internal fn Meter.steps(self) -> Steps {
  Steps { last: @last, worst: max(@earlier_worst, @last), total: @earlier_total + @last }
}

test "the meter shows the latest call, the longest and the total" (calls: List<u8>) {
  var meter = Meter.new()
  for steps in calls {
    meter.start_call()
    for _ in 0..steps { meter.count_step() }
  }

  expect meter.steps()
    == Steps { last: calls.last() else 0, worst: calls.max() else 0, total: calls.sum(n => Int(n)) }
}
