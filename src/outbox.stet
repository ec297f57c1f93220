// The messages that one connection has yet to be sent, in order. A kept program's steps are only
// referred to, and a run of them takes the room of one, however long it is.
import ./chunked { Chunked }
import ./messages { Message }

// A message that's waiting, or a reference to the step that it will give. `index` counts from 0.
pub type Pending = message(Message) | kept_step(program: Int, index: Int)

pub spec fn Pending.is_step(self) -> Bool { self is :message(:step(_)) | :kept_step(_, _) }

// The steps of a kept program from `first` to `last`, including both.
pub data Run { program: Int, first: Size, last: Size } where first <= last

pub spec fn Run.pending(self) -> List<Pending> {
  List.filled_by(@last - @first + 1, n => Pending.kept_step(@program, @first + n))
}

type Item = message(Message) | run(Run)

spec fn Item.pending(self) -> List<Pending> {
  match self {
    :message(message) => [:message(message)]
    :run(run) => run.pending()
  }
}

// `size` counts the messages, and `step_count` those that are steps. `reply_weight` adds up the
// weights of the others.
pub type Outbox {
  items: Chunked<Item> = Chunked.new(),
  pub readonly size: Int = 0,
  pub readonly step_count: Int = 0,
  pub readonly reply_weight: Int = 0,
}
  claim @size == @pending().size
  claim @step_count == @pending().count(waiting => waiting.is_step())

pub spec fn Outbox.pending(self) -> List<Pending> {
  @items.items().flat_map(item => item.pending())
}

pub fn Outbox.new() -> Outbox {
  claim result.pending().is_empty()

  Outbox {}
}

pub fn Outbox.add(edit self, take message: Message) {
  claim @pending() == (old self).pending() + [:message(message)]

  @size += 1
  if message is :step(_) { @step_count += 1 } else { @reply_weight += message.weight() }
  @items.push_back(:message(message))
}

pub fn Outbox.add_run(edit self, run: Run) {
  claim @pending() == (old self).pending() + run.pending()

  @size += run.last - run.first + 1
  @step_count += run.last - run.first + 1
  if @items.last() is some(:run(before))
      and before.program == run.program
      and before.last + 1 == run.first {
    @items.set_last(:run(Run { ..run, first: before.first }))
  } else {
    @items.push_back(:run(run))
  }
}

pub fn Outbox.has_steps_of(self, program: Int) -> Bool {
  claim result or every waiting in @pending() {
    if waiting is :kept_step(id, _) { id != program }
  }

  @items.any(item => item is :run(run) and run.program == program)
}

pub fn Outbox.take_oldest(edit self) -> Pending? {
  claim if result is some(oldest) {
    [oldest] + @pending() == (old self).pending()
  } else {
    @pending().is_empty() and (old self).pending().is_empty()
  }

  if @items.first() is some(:run(run)) and run.first < run.last {
    @size -= 1
    @step_count -= 1
    oldest = Pending.kept_step(run.program, run.first)
    @items.set_first(:run(Run { ..run, first: run.first + 1 }))
    return oldest
  }

  item = try @items.pop_front()
  @size -= 1
  match take item {
    :message(message) => {
      if message is :step(_) { @step_count -= 1 } else { @reply_weight -= message.weight() }
      :message(message)
    }
    :run(run) => {
      @step_count -= 1
      :kept_step(run.program, run.first)
    }
  }
}
