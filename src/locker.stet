// All that the server holds for one student: their kept programs, and the messages that their
// connection has yet to be sent.
import ./lineup { Denial }
import ./messages { Event, Message, Problem, State, Summary }
import ./outbox { Line, Outbox, Run }
import ./recording { Recording }
import ./students { ConnectionId }

// `is_followed` says whether the student's connection is sent the program's lines as they come.
data Kept {
  step_count: Size,
  recording: Recording,
  state: State = :waiting,
  ended_at: MonotonicTime? = none,
  is_followed: Bool,
}

// Records an event. If it's a step, returns its position.
fn Kept.record(edit self, event: Event, now: MonotonicTime) -> Size? {
  match event {
    :started => @state = :running
    :step(sample) => {
      @recording.add(sample)
      return @recording.size - 1
    }
    :finished => {
      @state = :finished
      @ended_at = now
    }
    :aborted(_) => {
      @state = :aborted
      @ended_at = now
      @recording.trim()
    }
  }

  none
}

// The line that the program ended with. Only its owner can abort one that's kept.
fn Kept.ending(self, id: Int) -> Message? {
  match @state {
    :waiting | :running => none
    :finished => :finished(id)
    :aborted => :aborted(id, :requested)
  }
}

// How much of the server's room for steps it takes.
fn Kept.counted_steps(self) -> Size {
  if @state is :aborted { @recording.size } else { @step_count }
}

pub data Ended { program: Int, at: MonotonicTime }

// `dropped` has the recordings that are no longer kept, but that the outbox may still refer to.
pub type Locker {
  pub readonly connection: ConnectionId? = none,
  outbox: Outbox = Outbox.new(),
  kept: Map<Int, Kept> = Map(),
  dropped: Map<Int, Recording> = Map(),
}

pub fn Locker.new() -> Locker { Locker {} }

// The messages that are waiting to be sent, oldest first.
pub spec fn Locker.waiting(self) -> List<Message> {
  @outbox.lines().map(line => message_for(line, @kept, @dropped))
}

fn message_for(take line: Line, kept: Map<Int, Kept>, dropped: Map<Int, Recording>) -> Message {
  match take line {
    :message(message) => message
    :kept_step(id, index) => match kept.get(id) {
      some(program) => :step(program.recording.sample(id, index))
      none => :step(dropped[id].sample(id, index))
    }
  }
}

pub fn Locker.is_unused(self) -> Bool { @connection is none and @kept.is_empty() }

pub fn Locker.kept_programs(self) -> Size { @kept.size }

pub fn Locker.kept_steps(self) -> Int {
  var total = 0
  for _, kept in @kept { total += kept.counted_steps() }
  total
}

// Hands the locker to a new connection, or to none. Nothing that was meant for the old one is sent.
pub fn Locker.hand_to(edit self, connection: ConnectionId?) {
  claim @connection == connection and @waiting().is_empty()

  @connection = connection
  @outbox = Outbox.new()
  @dropped.clear()
  for _, edit kept in @kept { kept.is_followed = false }
}

pub fn Locker.post(edit self, take message: Message) {
  claim @connection == old @connection and @waiting() == (old self).waiting() + [message]

  @outbox.add(message)
}

pub fn Locker.backlog(self) -> Int {
  claim result == @waiting().size

  @outbox.size
}

pub fn Locker.weight(self) -> Int { @outbox.weight }

// Takes the oldest messages, until they weigh `full_weight` or there are no more.
pub fn Locker.take_batch(edit self, full_weight: Size) -> List<Message> {
  claim @connection == old @connection and result + @waiting() == (old self).waiting()
  claim result.size <= full_weight
  claim @waiting().is_empty() or result.sum(message => message.weight()) >= full_weight

  var batch = List<Message>(), weight = 0
  while weight < full_weight and @outbox.take_line() is some(line) {
    message = message_for(line, @kept, @dropped)
    weight += message.weight()
    batch.push(message)
  }

  if @outbox.size == 0 { @dropped.clear() }
  batch
}

// Sets aside the memory for a program's results. The connection that sent it follows it.
pub fn Locker.keep(edit self, sender: ConnectionId, id: Int, step_count: Size) {
  @kept[id] = Kept {
    step_count,
    recording: Recording.new(step_count),
    is_followed: @connection == sender,
  }
}

// Records what has happened to a kept program, and sends that if the program is being followed.
// `asker` sent the program, or else the abort. It's always told of that, as its reply.
pub fn Locker.report(edit self, asker: ConnectionId, id: Int, event: Event, now: MonotonicTime) {
  edit kept = @kept.get(id) else {
    if @connection == asker { @outbox.add(event.message(id)) }
    return
  }

  step = kept.record(event, now)
  if not (kept.is_followed or (event is :aborted(_) and @connection == asker)) { return }

  if step is some(index) {
    @outbox.add_run(Run { program: id, first: index, last: index })
  } else {
    @outbox.add(event.message(id))
  }
}

// The kept programs, by number.
pub fn Locker.results(self) -> List<Summary> {
  @kept
    .map((id, kept) => Summary {
      program: id,
      state: kept.state,
      measured: kept.recording.size,
      step_count: kept.step_count,
    })
    .sorted_by(summary => summary.program)
}

// Sends a kept program's steps after the first `after`, and then follows it to its end.
pub fn Locker.fetch(edit self, id: Int, after: Size) fails Problem {
  edit kept = @kept.get(id) else fail :denied(:no_such_program)
  measured = kept.recording.size
  if after > measured { fail :syntax(:bad_argument(3)) }

  kept.is_followed = true
  @outbox.add(:fetching(id, after))
  if after < measured {
    @outbox.add_run(Run { program: id, first: after, last: measured - 1 })
  }

  if kept.ending(id) is some(message) { @outbox.add(message) }
}

// Drops an ended program's results. Any of its steps that are waiting will still be sent.
pub fn Locker.forget(edit self, id: Int) fails Denial {
  if (@kept.get(id) else fail :no_such_program).ended_at is none { fail :not_ended }

  kept = @kept.swap_remove(id) else panic("it was just found")
  if @outbox.has_steps_of(id) { @dropped[id] = take kept.recording }
}

pub fn Locker.oldest_ended(self) -> Ended? {
  @kept
    .filter_map((id, kept) => Ended { program: id, at: try kept.ended_at })
    .min_by(ended => ended.at)
}
