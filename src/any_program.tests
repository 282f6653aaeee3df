// The claims say nothing about a call that panics, so this shows that these calls return.
test "a program makes each call, and has every cell back at the end" {
  var program = Program<Int>.new(8, 0, id: 0)
  expect program.start(each(Start.all), [1, 2, 3], 4) succeeds
  program.share(0)
  if not (program.handles[1] is :tree(tree) and tree.is_empty()) {
    program.call(1, each(Call.read, :walk, :add, :remove), 2, 5, :left)
  }

  if program.handles[0] is :tree(_) { expect program.join(0, 6, 0) succeeds }
  if program.handles[0] is :list(_) { program.prepend(0, 0) }
  program.open_cursor(0)
  program.share(program.handles.size - 1)
  program.call(program.handles.size - 1, :read, 2, 5, :left)
  program.look_after_heap(count_limit: 2, max_steps: 3)
  while not program.handles.is_empty() { program.release(0) }
  program.tidy_all()
  expect program.heap.free_cells() == 8
  Program { handles, .. } = take program
  for _ in take handles { panic("every handle was released") }
}
