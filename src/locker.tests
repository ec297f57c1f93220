// Keeps a program of five steps, which is aborted after two.
fn Locker.run_briefly(edit self, id: Int) {
  now = Clock.monotonic()
  sample = Sample { program: id, segment: 1, time: 1, code: 0, potential: 0, current: 0 }
  @keep(1, id, 5)
  for event in [Event.started, :step(sample), :step(sample), :aborted(:requested)] {
    @report(1, id, event, now)
  }
}

test "an aborted program takes the room of its measured steps" {
  var locker = Locker.new()
  locker.run_briefly(1)
  expect locker.kept_steps() == 2
  locker.keep(1, 2, 5)
  expect locker.kept_steps() == 7
}

test "a forgotten program's steps are held just until they've been sent, or the connection ends" {
  var locker = Locker.new()
  locker.hand_to(1)
  locker.run_briefly(1)
  locker.forget(1)
  expect locker.kept_steps() == 0 and locker.dropped.size == 1

  if each(true, false) { expect locker.take_batch(100).size == 4 } else { locker.hand_to(none) }
  expect locker.dropped.is_empty()
}
