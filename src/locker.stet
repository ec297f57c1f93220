// All that the server holds for one student: their kept programs, and the messages that their
// connection has yet to be sent.
import ./denials { Denial }
import ./messages { Event, Message, Sample, State, Summary }
import ./outbox { Pending, Outbox, Run }
import ./recording { Recording }
import ./students { ConnectionId }

// `is_followed` says whether the student's connection is sent the program's lines as they come.
data Kept {
  step_count: Size,
  recording: Recording,
  state: State = :waiting,
  ended_at: MonotonicTime? = none,
  is_followed: Bool,
}

// Records an event. If it's a step, returns its position.
fn Kept.record(edit self, event: Event, now: MonotonicTime) -> Size? {
  match event {
    :started => @state = :running
    :step(sample) => {
      @recording.add(sample)
      return @recording.size - 1
    }
    :finished => {
      @state = :finished
      @ended_at = now
    }
    :aborted(_) => {
      @state = :aborted
      @ended_at = now
      @recording.trim()
    }
  }

  none
}

// The line that the program ended with. Only its owner can abort one that's kept.
fn Kept.ending(self, id: Int) -> Message? {
  match @state {
    :waiting | :running => none
    :finished => :finished(id)
    :aborted => :aborted(id, :requested)
  }
}

// How much of the server's room for steps it takes.
fn Kept.counted_steps(self) -> Size {
  if @state is :aborted { @recording.size } else { @step_count }
}

// A fetch is `past_last_step` if it leaves out more steps than have been measured.
pub type FetchError = no_such_program | past_last_step

pub data Ended { program: Int, at: MonotonicTime }

// `dropped` has the recordings that are no longer kept, but that the outbox may still refer to.
pub type Locker {
  pub readonly connection: ConnectionId? = none,
  outbox: Outbox = Outbox.new(),
  kept: Map<Int, Kept> = Map(),
  dropped: Map<Int, Recording> = Map(),
}
  // Every step that's waiting to be sent is still held.
  claim every pending in @outbox.pending() {
    if pending is :kept_step(id, index) { 0 <= index < held(@kept, @dropped, id).size }
  }

// All the steps of a program that are held, whether it's kept or dropped.
spec fn held(kept: Map<Int, Kept>, dropped: Map<Int, Recording>, id: Int) -> List<Sample> {
  if kept.get(id) is some(program) { return program.recording.samples(id) }
  dropped.get(id)?.samples(id) else []
}

// The message that will be sent. A kept step is always held, as Locker claims.
spec fn meaning(pending: Pending, kept: Map<Int, Kept>, dropped: Map<Int, Recording>) -> Message {
  match pending {
    :message(message) => message
    :kept_step(id, index) => :step(held(kept, dropped, id)[index])
  }
}

// The messages that are waiting to be sent, oldest first.
pub spec fn Locker.waiting(self) -> List<Message> {
  @outbox.pending().map(pending => meaning(pending, @kept, @dropped))
}

pub spec fn Locker.keeps(self, id: Int) -> Bool { @kept.has(id) }
pub spec fn Locker.follows(self, id: Int) -> Bool { @kept.get(id)?.is_followed else false }
pub spec fn Locker.ended_at(self, id: Int) -> MonotonicTime? { (try @kept.get(id)).ended_at }

// The steps that a kept program has measured so far.
pub spec fn Locker.measured(self, id: Int) -> List<Sample> {
  @kept.get(id)?.recording.samples(id) else []
}

// The line that a kept program ended with, if it has.
pub spec fn Locker.ending(self, id: Int) -> List<Message> {
  if @kept.get(id)?.state == :finished { return [:finished(id)] }
  if @kept.get(id)?.state == :aborted { [:aborted(id, :requested)] } else { [] }
}

// Whether this program is just as it was, apart from whether it's followed.
pub spec fn Locker.has_same(self, before: Locker, id: Int) -> Bool {
  @keeps(id) == before.keeps(id)
    and @measured(id) == before.measured(id)
    and @ending(id) == before.ending(id)
    and @ended_at(id) == before.ended_at(id)
}

// Whether the connection is the same, and every kept program is just as it was.
pub spec fn Locker.differs_only_in_outbox(self, before: Locker) -> Bool {
  @connection == before.connection and identical(@kept, before.kept)
}

// The same, but leaving out one program.
pub spec fn Locker.differs_only_for(self, before: Locker, id: Int) -> Bool {
  @connection == before.connection and every other: Int {
    other == id or identical(@kept.get(other), before.kept.get(other))
  }
}

pub fn Locker.new() -> Locker {
  claim result.connection is none and result.waiting().is_empty()
  claim every id: Int { not result.keeps(id) }

  Locker {}
}

fn message_for(
  take pending: Pending,
  kept: Map<Int, Kept>,
  dropped: Map<Int, Recording>,
) -> Message {
  claim result == meaning(pending, kept, dropped)

  match take pending {
    :message(message) => message
    :kept_step(id, index) => match kept.get(id) {
      some(program) => :step(program.recording.sample(id, index))
      none => :step(dropped[id].sample(id, index))
    }
  }
}

pub fn Locker.is_unused(self) -> Bool {
  claim if result {
    @connection is none and every id: Int { not @keeps(id) }
  }

  @connection is none and @kept.is_empty()
}

pub fn Locker.kept_programs(self) -> Size { @kept.size }

pub fn Locker.kept_steps(self) -> Int {
  var total = 0
  for _, kept in @kept { total += kept.counted_steps() }
  total
}

// Hands the locker to a new connection, or to none. Nothing that was meant for the old one is sent.
pub fn Locker.hand_to(edit self, connection: ConnectionId?) {
  claim @connection == connection and @waiting().is_empty()
  claim every id: Int { @has_same(old self, id) and not @follows(id) }

  @connection = connection
  @outbox = Outbox.new()
  @dropped.clear()
  for _, edit kept in @kept { kept.is_followed = false }
}

pub fn Locker.post(edit self, take message: Message) {
  claim @differs_only_in_outbox(old self) and @waiting() == (old self).waiting() + [message]

  @outbox.add(message)
}

pub fn Locker.unsent_messages(self) -> Int {
  claim result == @waiting().size

  @outbox.size
}

pub fn Locker.unsent_steps(self) -> Int {
  claim result == @waiting().count(message => message is :step(_))

  @outbox.step_count
}

pub fn Locker.reply_weight(self) -> Int { @outbox.reply_weight }

// Takes the oldest messages, until they weigh `full_weight` or there are no more.
pub fn Locker.take_batch(edit self, full_weight: Size) -> List<Message> {
  claim @differs_only_in_outbox(old self) and result + @waiting() == (old self).waiting()
  claim result.size <= full_weight
  claim @waiting().is_empty() or result.sum(message => message.weight()) >= full_weight

  var batch = List<Message>(), weight = 0
  while weight < full_weight and @outbox.take_oldest() is some(pending) {
    message = message_for(pending, @kept, @dropped)
    weight += message.weight()
    batch.push(message)
  }

  if @outbox.size == 0 { @dropped.clear() }
  batch
}

// Sets aside the memory for a program's results. The connection that sent it follows it.
pub fn Locker.keep(edit self, sender: ConnectionId, id: Int, step_count: Size) {
  require not @kept.has(id) and not @dropped.has(id)
  claim @differs_only_for(old self, id) and @waiting() == (old self).waiting()
  claim @keeps(id) and @measured(id).is_empty() and @ending(id).is_empty() and @ended_at(id) is none
  claim @follows(id) == (@connection == sender)

  @kept[id] = Kept {
    step_count,
    recording: Recording.new(step_count),
    is_followed: @connection == sender,
  }
}

// Records what has happened to a kept program, and sends that if the program is being followed.
// `asker` sent the program, or else the abort. It's always told of that, as its reply.
pub fn Locker.report(edit self, asker: ConnectionId, id: Int, event: Event, now: MonotonicTime) {
  require if event is :step(sample) { sample.program == id }
  claim @differs_only_for(old self, id)
  claim @keeps(id) == (old self).keeps(id) and @follows(id) == (old self).follows(id)

  // A step is added to those before it, and nothing else changes them.
  claim if @keeps(id) and event is :step(sample) {
    @measured(id) == (old self).measured(id) + [sample]
  } else {
    @measured(id) == (old self).measured(id)
  }

  claim if @keeps(id) and event is :finished | :aborted(_) {
    @ended_at(id) == now
      and @ending(id)
        == [if event is :finished { Message.finished(id) } else { :aborted(id, :requested) }]
  } else {
    @ended_at(id) == (old self).ended_at(id)
  }

  // It's sent once, or else not at all.
  claim if @follows(id) or (@connection == asker and (event is :aborted(_) or not @keeps(id))) {
    @waiting() == (old self).waiting() + [event.message(id)]
  } else {
    @waiting() == (old self).waiting()
  }

  edit kept = @kept.get(id) else {
    if @connection == asker { @outbox.add(event.message(id)) }
    return
  }

  step = kept.record(event, now)
  if not (kept.is_followed or (event is :aborted(_) and @connection == asker)) { return }

  if step is some(index) {
    @outbox.add_run(Run { program: id, first: index, last: index })
  } else {
    @outbox.add(event.message(id))
  }
}

// The kept programs, by number.
pub fn Locker.results(self) -> List<Summary> {
  @kept
    .map((id, kept) => Summary {
      program: id,
      state: kept.state,
      measured: kept.recording.size,
      step_count: kept.step_count,
    })
    .sorted_by(summary => summary.program)
}

// Sends a kept program's steps after the first `after`, and then follows it to its end.
pub fn Locker.fetch(edit self, id: Int, after: Size) fails FetchError {
  claim succeeds == ((old self).keeps(id) and after <= (old self).measured(id).size)
  claim if fails problem {
    identical(self, old self) and (@keeps(id) or problem == :no_such_program)
  }

  claim @differs_only_for(old self, id) and @has_same(old self, id)
  claim if succeeds {
    steps = @measured(id)[after..].map(sample => Message.step(sample))
    @follows(id)
      and @waiting() == (old self).waiting() + [:fetching(id, after)] + steps + @ending(id)
  }

  edit kept = @kept.get(id) else fail :no_such_program
  measured = kept.recording.size
  if after > measured { fail :past_last_step }

  kept.is_followed = true
  @outbox.add(:fetching(id, after))
  if after < measured {
    @outbox.add_run(Run { program: id, first: after, last: measured - 1 })
  }

  if kept.ending(id) is some(message) { @outbox.add(message) }
}

// Drops an ended program's results. Any of its steps that are waiting will still be sent.
pub fn Locker.forget(edit self, id: Int) fails Denial {
  claim succeeds == ((old self).ended_at(id) is not none)
  claim if succeeds { not @keeps(id) } else { identical(self, old self) }
  claim @differs_only_for(old self, id) and @waiting() == (old self).waiting()

  if (@kept.get(id) else fail :no_such_program).ended_at is none { fail :not_ended }

  kept = @kept.swap_remove(id) else panic("it was just found")
  if @outbox.has_steps_of(id) { @dropped[id] = take kept.recording }
}

pub fn Locker.oldest_ended(self) -> Ended? {
  claim if result is some(ended) { @ended_at(ended.program) == ended.at }

  @kept
    .filter_map((id, kept) => Ended { program: id, at: try kept.ended_at })
    .min_by(ended => ended.at)
}
