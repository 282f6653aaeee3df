import sim
import tasks
import trickle { CellArray, CellHeap, CellList, CellTree }

type Mistake = release_in_other_heap | join_across_heaps | set_past_end

fn make(mistake: Mistake) {
  var ours = CellHeap<Int>.new(4, 0), theirs = CellHeap<Int>.new(4, 0, id: 1)
  match mistake {
    :release_in_other_heap => CellList<Int>.new(edit ours).release(edit theirs)
    :join_across_heaps => {
      left = CellTree<Int>.new(edit ours)
      right = CellTree<Int>.new(edit theirs)
      tree = CellTree<Int>.node(edit ours, take left, 0, take right)
      tree.release(edit ours)
    }
    :set_past_end => {
      var array = CellArray<Int>.of(edit ours, [1, 2])
      array.set(edit ours, 2, 0) catch _ {}
      array.release(edit ours)
    }
  }
}

test "a mistake that could damage a heap is a panic" {
  sim.allow_panics(1)
  mistake = each(Mistake.all)
  expect tasks.isolated(() => make(mistake)) fails tasks.StopReport { reason: :panic, .. }
}
