// All that the server holds for one student: their kept programs, and the messages that their
// connection has yet to be sent.
import ./messages { Event, Message, Problem, State, Summary }
import ./outbox { Line, Outbox, Run }
import ./recording { Recording }
import ./students { ConnectionId }

// A session reads its student's commands between batches.
const max_batch_size = 1000

// `is_followed` says whether the student's connection is sent the program's lines as they come.
data Kept { step_count: Size, recording: Recording, state: State = :waiting, is_followed: Bool }

// Records an event. If it's a step, returns its position.
fn Kept.record(edit self, event: Event) -> Size? {
  match event {
    :started => @state = :running
    :step(sample) => {
      @recording.add(sample)
      return @recording.size - 1
    }
    :finished => @state = :finished
    :aborted(_) => {
      @state = :aborted
      @recording.trim()
    }
  }

  none
}

// The line that the program ended with. Only its owner can abort one that's kept.
fn Kept.ending(self, id: Int) -> Message? {
  match @state {
    :waiting | :running => none
    :finished => :finished(id)
    :aborted => :aborted(id, :requested)
  }
}

pub type Locker {
  pub readonly connection: ConnectionId? = none,
  outbox: Outbox = Outbox.new(),
  kept: Map<Int, Kept> = Map(),
}

pub fn Locker.new() -> Locker { Locker {} }

// The messages that are waiting to be sent, oldest first.
pub spec fn Locker.waiting(self) -> List<Message> {
  @outbox.lines().map(line => message_for(line, @kept))
}

fn message_for(take line: Line, kept: Map<Int, Kept>) -> Message {
  match take line {
    :message(message) => message
    :kept_step(id, index) => :step(kept[id].recording.sample(id, index))
  }
}

pub fn Locker.is_unused(self) -> Bool { @connection is none and @kept.is_empty() }

// Hands the locker to a new connection, or to none. Nothing that was meant for the old one is sent.
pub fn Locker.hand_to(edit self, connection: ConnectionId?) {
  claim @connection == connection and @waiting().is_empty()

  @connection = connection
  @outbox = Outbox.new()
  for _, edit kept in @kept { kept.is_followed = false }
}

pub fn Locker.post(edit self, take message: Message) {
  claim @connection == old @connection and @waiting() == (old self).waiting() + [message]

  @outbox.add(message)
}

pub fn Locker.backlog(self) -> Int {
  claim result == @waiting().size

  @outbox.size
}

pub fn Locker.take_batch(edit self) -> List<Message> {
  claim @connection == old @connection and result + @waiting() == (old self).waiting()
  claim result.size == min((old self).waiting().size, max_batch_size)

  var batch = List<Message>()
  while batch.size < max_batch_size and @outbox.take_line() is some(line) {
    batch.push(message_for(line, @kept))
  }

  batch
}

// Sets aside the memory for a program's results. The connection that sent it follows it.
pub fn Locker.keep(edit self, sender: ConnectionId, id: Int, step_count: Size) {
  @kept[id] = Kept {
    step_count,
    recording: Recording.new(step_count),
    is_followed: @connection == sender,
  }
}

// Records what has happened to a kept program, and sends that if the program is being followed.
// `asker` sent the program, or else the abort. It's always told of that, as its reply.
pub fn Locker.report(edit self, asker: ConnectionId, id: Int, event: Event) {
  edit kept = @kept.get(id) else {
    if @connection == asker { @outbox.add(event.message(id)) }
    return
  }

  step = kept.record(event)
  if not (kept.is_followed or (event is :aborted(_) and @connection == asker)) { return }

  if step is some(index) {
    @outbox.add_run(Run { program: id, first: index, last: index })
  } else {
    @outbox.add(event.message(id))
  }
}

// The kept programs, by number.
pub fn Locker.results(self) -> List<Summary> {
  @kept.map((id, kept) => Summary {
    program: id,
    state: kept.state,
    measured: kept.recording.size,
    step_count: kept.step_count,
  })
}

// Sends a kept program's steps after the first `after`, and then follows it to its end.
pub fn Locker.fetch(edit self, id: Int, after: Size) fails Problem {
  edit kept = @kept.get(id) else fail :denied(:no_such_program)
  measured = kept.recording.size
  if after > measured { fail :syntax(:bad_argument(3)) }

  kept.is_followed = true
  @outbox.add(:fetching(id, after))
  if after < measured {
    @outbox.add_run(Run { program: id, first: after, last: measured - 1 })
  }

  if kept.ending(id) is some(message) { @outbox.add(message) }
}
