import ./grid { Grid }
import ./program { Pulse }
import ./students { ConnectionId }

fn guest(number: Int) -> StudentId { :guest(ConnectionId(number)) }

fn Lineup.add_for(edit self, student: Int) -> Int {
  grid = Grid { compliance: 2000, step: 0.5, bits: 16 }
  pulse = program.compile_pulses(grid, [Pulse { level: :whole(0), width: 1 }]) catch _ {
    panic("it's on the grid")
  }

  @add(
    Student { id: guest(student), name: "ann", connection: ConnectionId(student) },
    Frozen.of(pulse),
  )
}

test "jobs keep their order, and an id is never used twice" {
  var lineup = Lineup.new()
  for student in [1, 2, 1] { _ = lineup.add_for(student) }
  _ = lineup.remove(guest(1), 3)
  _ = lineup.remove(guest(1), 1)
  expect lineup.add_for(1) == 4
  expect lineup.jobs.map(job => job.id) == [2, 4]
  expect lineup.is_first(2) and not lineup.is_first(4)
}

test "only its owner can remove a job, even if another student has the same name" {
  var lineup = Lineup.new()
  id = lineup.add_for(1)
  expect lineup.remove(guest(2), id) fails :not_yours
  expect lineup.remove(guest(1), id).id == id
  expect lineup.remove(guest(1), id) fails :no_such_program
}

test "a removal leaves the same student's other jobs, whether or not it succeeds" {
  var lineup = Lineup.new()
  for student in [1, 1, 2, 1] { _ = lineup.add_for(student) }
  expect lineup.remove(guest(1), 3) fails :not_yours
  expect lineup.remove(guest(1), 9) fails :no_such_program
  expect lineup.remove(guest(1), 2).id == 2
  expect lineup.jobs.map(job => job.id) == [1, 3, 4]
}

test "a student may have 16 jobs, and the queue 256" {
  var lineup = Lineup.new()
  for student in 0..16 {
    for _ in 0..16 { _ = lineup.add_for(student) }
    expect lineup.add_for(student) fails :too_many_programs
  }

  expect lineup.add_for(16) fails :queue_full
  _ = lineup.remove(guest(0), 1)
  expect lineup.add_for(16) == 257
}
