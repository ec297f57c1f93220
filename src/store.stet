// The store has every student's locker, with their outbox and their kept programs. Replies and
// measurements all come through here, which keeps them in order, and means that the cell never
// waits for a student's socket.
import tasks
import ./denials { Denial }
import ./locker { Ended, FetchError, Locker }
import ./messages { Event, Message, Sample, Summary }
import ./students { ConnectionId, Name, Student, StudentId, StudentKey }

const max_kept_programs = 1000

const outbox_changed = tasks.Notify.new()

pub shared port Store = Lockers {
  open,
  close,
  count,
  is_current,
  post,
  unsent_messages,
  unsent_steps,
  reply_weight,
  take_batch,
  can_keep,
  keep,
  report,
  results,
  fetch,
  forget,
  oldest_ended,
}

pub type Lockers {
  max_kept_steps: Size,
  by_student: Map<StudentId, Locker> = Map(),
  next_id: ConnectionId = 1,
  connection_count: Int = 0,
}
  claim every student, _ in @by_student {
    if student is :guest(id) { id < @next_id }
  }
  // An id is never given out again, so a newcomer can't inherit a program or its measurements.
  claim every method { @next_id >= old @next_id }

// The messages that are waiting for this connection of a student's, oldest first.
spec fn Lockers.waiting(self, student: Student) -> List<Message> {
  if @is_current(student) { @by_student[student.id].waiting() } else { [] }
}

// The steps that one of a student's programs has measured, or none if they have no such kept one.
spec fn Lockers.measured(self, student: StudentId, id: Int) -> List<Sample>? {
  locker = try @by_student.get(student)
  if locker.keeps(id) { locker.measured(id) } else { none }
}

spec fn Lockers.ended_at(self, student: StudentId, id: Int) -> MonotonicTime? {
  (try @by_student.get(student)).ended_at(id)
}

// Whether the student's connection is sent this kept program's lines as they come.
spec fn Lockers.follows(self, student: StudentId, id: Int) -> Bool {
  @by_student.get(student)?.follows(id) else false
}

// Whether the student's kept programs are as they were, leaving out any that's given.
spec fn Lockers.keeps_the_same(self, before: Lockers, student: StudentId, but: Int?) -> Bool {
  every id: Int {
    id == but
      or (@measured(student, id) == before.measured(student, id)
        and @ended_at(student, id) == before.ended_at(student, id))
  }
}

// Whether the student still follows the same programs, leaving out any that's given.
spec fn Lockers.follows_the_same(self, before: Lockers, student: StudentId, but: Int?) -> Bool {
  every id: Int {
    id == but or @follows(student, id) == before.follows(student, id)
  }
}

// Whether everyone else's locker is just as it was.
spec fn Lockers.differs_only_for(self, before: Lockers, student: StudentId) -> Bool {
  every other: StudentId {
    other == student or identical(@by_student.get(other), before.by_student.get(other))
  }
}

pub fn new(max_kept_steps: Size) -> Lockers { Lockers { max_kept_steps } }

// This is woken when the connection's outbox gets a message, or another connection takes it over.
pub fn notifier(connection: ConnectionId) -> tasks.Notify { outbox_changed.derive(Int(connection)) }

// Gives a new connection an empty outbox. It replaces any that has the same name and key.
fn Lockers.open(edit self, name: Name, key: StudentKey?) -> Student {
  claim old @next_id <= result.connection < @next_id and result.name == name
  claim result.id
    == if key is some(given) { :keyed(name, given) } else { :guest(result.connection) }
  claim @is_current(result) and @waiting(result).is_empty()
  claim @differs_only_for(old self, result.id) and @keeps_the_same(old self, result.id, none)
  claim every id: Int { not @follows(result.id, id) }

  connection = @next_id
  @next_id += 1
  @connection_count += 1
  id: StudentId = if key is some(given) { :keyed(name, given) } else { :guest(connection) }
  edit locker = @by_student.get_or_insert(id, Locker.new())
  if locker.connection is some(replaced) { notifier(replaced).wake_all() }
  locker.hand_to(connection)
  Student { id, name, connection }
}

fn Lockers.close(edit self, student: Student) {
  claim not @is_current(student) and @differs_only_for(old self, student.id)
  claim @keeps_the_same(old self, student.id, none)

  // The end of a connection that was replaced doesn't disturb the new one.
  claim (old self).is_current(student) or identical(@by_student, old @by_student)

  @connection_count -= 1
  if not @is_current(student) { return }
  @by_student[student.id].hand_to(none)
  if @by_student[student.id].is_unused() { @by_student.swap_remove(student.id) }
}

// How many connections have said hello and are still open, including any that have been replaced.
fn Lockers.count(self) -> Int { @connection_count }

// Whether this connection is still open, and hasn't been replaced.
fn Lockers.is_current(self, student: Student) -> Bool {
  @by_student.get(student.id) is some(locker) and locker.connection == student.connection
}

// A message for a connection that has ended or been replaced is dropped.
fn Lockers.post(edit self, student: Student, take message: Message) {
  claim @is_current(student) == (old self).is_current(student)
  claim @differs_only_for(old self, student.id)
  claim @keeps_the_same(old self, student.id, none)
    and @follows_the_same(old self, student.id, none)
  claim if @is_current(student) {
    @waiting(student) == (old self).waiting(student) + [message]
  } else {
    identical(self, old self)
  }

  if not @is_current(student) { return }
  @by_student[student.id].post(message)
  notifier(student.connection).wake_all()
}

// How many messages are waiting to be sent.
fn Lockers.unsent_messages(self, student: Student) -> Int {
  claim result == @waiting(student).size

  if @is_current(student) { @by_student[student.id].unsent_messages() } else { 0 }
}

// How many of them are steps.
fn Lockers.unsent_steps(self, student: Student) -> Int {
  claim result == @waiting(student).count(message => message is :step(_))

  if @is_current(student) { @by_student[student.id].unsent_steps() } else { 0 }
}

// How much memory the others take, in ordinary lines.
fn Lockers.reply_weight(self, student: Student) -> Int {
  if @is_current(student) { @by_student[student.id].reply_weight() } else { 0 }
}

// Takes the oldest messages, until they weigh `full_weight` or there are no more.
fn Lockers.take_batch(edit self, student: Student, full_weight: Size) -> List<Message> {
  claim @is_current(student) == (old self).is_current(student)
  claim @differs_only_for(old self, student.id)
  claim @keeps_the_same(old self, student.id, none)
    and @follows_the_same(old self, student.id, none)
  claim result + @waiting(student) == (old self).waiting(student)
  claim @is_current(student) or identical(self, old self)

  if not @is_current(student) { return [] }
  @by_student[student.id].take_batch(full_weight)
}

// Whether one more program of this many steps fits in the room for kept ones.
fn Lockers.can_keep(self, step_count: Size) -> Bool {
  var programs = 1, steps: Int = step_count
  for _, locker in @by_student {
    programs += locker.kept_programs()
    steps += locker.kept_steps()
  }

  programs <= max_kept_programs and steps <= @max_kept_steps
}

// Keeps a program that has just been accepted, even if its student has left in the meantime.
fn Lockers.keep(edit self, student: Student, id: Int, step_count: Size) {
  require student.has_key()
  claim @differs_only_for(old self, student.id) and @waiting(student) == (old self).waiting(student)
  claim @keeps_the_same(old self, student.id, id) and @follows_the_same(old self, student.id, id)
  claim @measured(student.id, id) is some(steps) and steps.is_empty()
  claim @ended_at(student.id, id) is none and @follows(student.id, id) == @is_current(student)

  @by_student.get_or_insert(student.id, Locker.new()).keep(student.connection, id, step_count)
}

// Tells a student what has happened to one of their programs, and records it if that's kept.
fn Lockers.report(edit self, student: Student, id: Int, event: Event) {
  claim @differs_only_for(old self, student.id)
  claim @keeps_the_same(old self, student.id, id) and @follows_the_same(old self, student.id, none)

  // A kept program's step is added to those before it, whether or not its owner is connected.
  spec before = (old self).measured(student.id, id)
  claim @measured(student.id, id)
    == if before is some(steps) and event is :step(sample) { steps + [sample] } else { before }

  // Its week starts when it ends.
  claim if before is not none and event is :finished | :aborted(_) {
    last Clock.monotonic returned now and @ended_at(student.id, id) == now
  } else {
    @ended_at(student.id, id) == (old self).ended_at(student.id, id)
  }

  // The student's connection is told once if it follows the program. If not, it's only told of its
  // own abort, or of a program that it sent and that isn't kept.
  claim every reader: Student {
    is_asker = reader.connection == student.connection and (event is :aborted(_) or before is none)
    is_told = @is_current(reader) and (is_asker or @follows(student.id, id))
    if reader.id == student.id {
      @waiting(reader)
        == (old self).waiting(reader) + (if is_told { [event.message(id)] } else { [] })
    }
  }

  edit locker = @by_student.get(student.id) else return
  locker.report(student.connection, id, event, Clock.monotonic())
  if locker.connection is some(connection) { notifier(connection).wake_all() }
}

fn Lockers.results(self, student: StudentId) -> List<Summary> {
  @by_student.get(student)?.results() else []
}

// A connection that has been replaced can't have lines sent to the new one.
fn Lockers.fetch(edit self, student: Student, id: Int, after: Size) fails FetchError {
  claim @differs_only_for(old self, student.id)
  claim @keeps_the_same(old self, student.id, none) and @follows_the_same(old self, student.id, id)

  // A student can fetch any of their own kept programs from any step so far, and nothing else.
  spec own = (old self).measured(student.id, id)
  claim if (old self).is_current(student) {
    succeeds == (own is some(steps) and after <= steps.size)
  }

  claim if fails problem { own is not none or problem == :no_such_program }
  claim if succeeds and (old self).is_current(student) {
    own is some(steps)
      and @follows(student.id, id)
      and @waiting(student)
        == (old self).waiting(student)
          + [:fetching(id, after)]
          + steps[after..].map(sample => Message.step(sample))
          + @by_student[student.id].ending(id)
  } else {
    identical(self, old self)
  }

  if not @is_current(student) { return }
  @by_student[student.id].fetch(id, after)
  notifier(student.connection).wake_all()
}

fn Lockers.forget(edit self, student: StudentId, id: Int) fails Denial {
  claim @differs_only_for(old self, student)
  claim @keeps_the_same(old self, student, id) and @follows_the_same(old self, student, id)

  // Only a student's own ended program is dropped, and no line that's waiting is lost with it.
  claim succeeds == ((old self).ended_at(student, id) is not none)
  claim if succeeds { @measured(student, id) is none } else { identical(self, old self) }
  claim every reader: Student { @waiting(reader) == (old self).waiting(reader) }

  edit locker = @by_student.get(student) else fail :no_such_program
  locker.forget(id)
  if locker.is_unused() { @by_student.swap_remove(student) }
}

// The kept program that ended first, and its owner.
fn Lockers.oldest_ended(self) -> (StudentId, Ended)? {
  claim if result is some((student, ended)) { @ended_at(student, ended.program) == ended.at }

  @by_student
    .filter_map((student, locker) => (student, try locker.oldest_ended()))
    .min_by(((_, ended)) => ended.at)
}
