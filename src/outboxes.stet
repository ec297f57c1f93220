// Every student's locker. Replies and measurements all come through here, which keeps them in
// order, and means that the cell never waits for a student's socket.
import tasks
import ./lineup { Denial }
import ./locker { Ended, Locker }
import ./messages { Event, Message, Problem, Summary }
import ./students { ConnectionId, Name, Student, StudentId, StudentKey }

// A session reads its student's commands between batches. Every connection may be stuck in a fetch
// at once, and still has to leave memory for the next, so a student with a key gets smaller ones.
const batch_weight = 1000
const keyed_batch_weight = 100

const max_kept_programs = 1000

const outbox_changed = tasks.Notify.new()

pub shared port Outboxes = Store {
  open,
  close,
  count,
  is_current,
  post,
  backlog,
  weight,
  take_batch,
  can_keep,
  keep,
  report,
  results,
  fetch,
  forget,
  oldest_ended,
}

pub type Store {
  max_kept_steps: Size,
  lockers: Map<StudentId, Locker> = Map(),
  next_id: ConnectionId = 1,
  connection_count: Int = 0,
}
  claim every student, _ in @lockers {
    if student is :guest(id) { id < @next_id }
  }
  // An id is never given out again, so a newcomer can't inherit a program or its measurements.
  claim every method { @next_id >= old @next_id }

// The messages that are waiting for this connection of a student's, oldest first.
spec fn Store.waiting(self, student: Student) -> List<Message> {
  if @is_current(student) { @lockers[student.id].waiting() } else { [] }
}

// Whether everyone else's locker is just as it was.
spec fn Store.differs_only_for(self, before: Store, student: StudentId) -> Bool {
  every other: StudentId {
    other == student or identical(@lockers.get(other), before.lockers.get(other))
  }
}

pub fn new(max_kept_steps: Size) -> Store { Store { max_kept_steps } }

// This is woken when the connection's outbox gets a message, or another connection takes it over.
pub fn notifier(connection: ConnectionId) -> tasks.Notify { outbox_changed.derive(Int(connection)) }

// Gives a new connection an empty outbox. It replaces any that has the same name and key.
fn Store.open(edit self, name: Name, key: StudentKey?) -> Student {
  claim old @next_id <= result.connection < @next_id and result.name == name
  claim result.id
    == if key is some(given) { :keyed(name, given) } else { :guest(result.connection) }
  claim @is_current(result) and @waiting(result).is_empty()
  claim @differs_only_for(old self, result.id)

  connection = @next_id
  @next_id += 1
  @connection_count += 1
  id: StudentId = if key is some(given) { :keyed(name, given) } else { :guest(connection) }
  edit locker = @lockers.get_or_insert(id, Locker.new())
  if locker.connection is some(replaced) { notifier(replaced).wake_all() }
  locker.hand_to(connection)
  Student { id, name, connection }
}

fn Store.close(edit self, student: Student) {
  claim not @is_current(student) and @differs_only_for(old self, student.id)

  // The end of a connection that was replaced doesn't disturb the new one.
  claim (old self).is_current(student) or identical(@lockers, old @lockers)

  @connection_count -= 1
  if not @is_current(student) { return }
  @lockers[student.id].hand_to(none)
  if @lockers[student.id].is_unused() { @lockers.swap_remove(student.id) }
}

// How many connections have said hello and are still open, including any that have been replaced.
fn Store.count(self) -> Int { @connection_count }

// Whether this connection is still open, and hasn't been replaced.
fn Store.is_current(self, student: Student) -> Bool {
  @lockers.get(student.id) is some(locker) and locker.connection == student.connection
}

// A message for a connection that has ended or been replaced is dropped.
fn Store.post(edit self, student: Student, take message: Message) {
  claim @is_current(student) == (old self).is_current(student)
  claim @differs_only_for(old self, student.id)
  claim if @is_current(student) {
    @waiting(student) == (old self).waiting(student) + [message]
  } else {
    identical(self, old self)
  }

  if not @is_current(student) { return }
  @lockers[student.id].post(message)
  notifier(student.connection).wake_all()
}

// How many messages are waiting to be sent.
fn Store.backlog(self, student: Student) -> Int {
  claim result == @waiting(student).size

  if @is_current(student) { @lockers[student.id].backlog() } else { 0 }
}

// How much memory they take, in ordinary lines. A kept program's steps take none of their own.
fn Store.weight(self, student: Student) -> Int {
  if @is_current(student) { @lockers[student.id].weight() } else { 0 }
}

fn Store.take_batch(edit self, student: Student) -> List<Message> {
  claim @is_current(student) == (old self).is_current(student)
  claim @differs_only_for(old self, student.id)
  claim result + @waiting(student) == (old self).waiting(student)
  claim @is_current(student) or identical(self, old self)

  if not @is_current(student) { return [] }
  @lockers[student.id].take_batch(if student.has_key() { keyed_batch_weight } else { batch_weight })
}

// Whether one more program of this many steps fits in the room for kept ones.
fn Store.can_keep(self, step_count: Size) -> Bool {
  var programs = 1, steps: Int = step_count
  for _, locker in @lockers {
    programs += locker.kept_programs()
    steps += locker.kept_steps()
  }

  programs <= max_kept_programs and steps <= @max_kept_steps
}

// Keeps a program that has just been accepted, even if its student has left in the meantime.
fn Store.keep(edit self, student: Student, id: Int, step_count: Size) {
  claim @differs_only_for(old self, student.id)

  @lockers.get_or_insert(student.id, Locker.new()).keep(student.connection, id, step_count)
}

// Tells a student what has happened to one of their programs, and records it if that's kept.
fn Store.report(edit self, student: Student, id: Int, event: Event) {
  claim @differs_only_for(old self, student.id)

  edit locker = @lockers.get(student.id) else return
  locker.report(student.connection, id, event, Clock.monotonic())
  if locker.connection is some(connection) { notifier(connection).wake_all() }
}

fn Store.results(self, student: StudentId) -> List<Summary> {
  @lockers.get(student)?.results() else []
}

// A connection that has been replaced can't have lines sent to the new one.
fn Store.fetch(edit self, student: Student, id: Int, after: Size) fails Problem {
  claim @differs_only_for(old self, student.id)

  if not @is_current(student) { return }
  @lockers[student.id].fetch(id, after)
  notifier(student.connection).wake_all()
}

fn Store.forget(edit self, student: StudentId, id: Int) fails Denial {
  claim @differs_only_for(old self, student)

  edit locker = @lockers.get(student) else fail :no_such_program
  locker.forget(id)
  if locker.is_unused() { @lockers.swap_remove(student) }
}

// The kept program that ended first, and its owner.
fn Store.oldest_ended(self) -> (StudentId, Ended)? {
  @lockers
    .filter_map((student, locker) => (student, try locker.oldest_ended()))
    .min_by(((_, ended)) => ended.at)
}
