// The lines that one connection has yet to be sent, in order. A kept program's steps are only
// referred to, and a run of them takes the room of one, however long it is.
import ./chunked { Chunked }
import ./messages { Message }

// `index` counts from 0.
pub type Line = message(Message) | kept_step(program: Int, index: Int)

pub spec fn Line.is_step(self) -> Bool { self is :message(:step(_)) | :kept_step(_, _) }

// The steps of a kept program from `first` to `last`, including both.
pub data Run { program: Int, first: Size, last: Size } where first <= last

pub spec fn Run.lines(self) -> List<Line> {
  List.filled_by(@last - @first + 1, n => Line.kept_step(@program, @first + n))
}

type Item = message(Message) | run(Run)

spec fn Item.lines(self) -> List<Line> {
  match self {
    :message(message) => [:message(message)]
    :run(run) => run.lines()
  }
}

// `size` counts the lines, and `step_count` those that are steps. `reply_weight` adds up the
// weights of the others.
pub type Outbox {
  items: Chunked<Item> = Chunked.new(),
  pub readonly size: Int = 0,
  pub readonly step_count: Int = 0,
  pub readonly reply_weight: Int = 0,
}
  claim @size == @lines().size
  claim @step_count == @lines().count(line => line.is_step())

pub spec fn Outbox.lines(self) -> List<Line> { @items.items().flat_map(item => item.lines()) }

pub fn Outbox.new() -> Outbox {
  claim result.lines().is_empty()

  Outbox {}
}

pub fn Outbox.add(edit self, take message: Message) {
  claim @lines() == (old self).lines() + [:message(message)]

  @size += 1
  if message is :step(_) { @step_count += 1 } else { @reply_weight += message.weight() }
  @items.push_back(:message(message))
}

pub fn Outbox.add_run(edit self, run: Run) {
  claim @lines() == (old self).lines() + run.lines()

  @size += run.last - run.first + 1
  @step_count += run.last - run.first + 1
  if @items.last() is some(:run(before))
      and before.program == run.program
      and before.last + 1 == run.first {
    @items.set_last(:run(Run { ..run, first: before.first }))
  } else {
    @items.push_back(:run(run))
  }
}

pub fn Outbox.has_steps_of(self, program: Int) -> Bool {
  claim result or every line in @lines() {
    if line is :kept_step(id, _) { id != program }
  }

  @items.any(item => item is :run(run) and run.program == program)
}

pub fn Outbox.take_line(edit self) -> Line? {
  claim if result is some(line) {
    [line] + @lines() == (old self).lines()
  } else {
    @lines().is_empty() and (old self).lines().is_empty()
  }

  if @items.first() is some(:run(run)) and run.first < run.last {
    @size -= 1
    @step_count -= 1
    line = Line.kept_step(run.program, run.first)
    @items.set_first(:run(Run { ..run, first: run.first + 1 }))
    return line
  }

  item = try @items.pop_front()
  @size -= 1
  match take item {
    :message(message) => {
      if message is :step(_) { @step_count -= 1 } else { @reply_weight -= message.weight() }
      :message(message)
    }
    :run(run) => {
      @step_count -= 1
      :kept_step(run.program, run.first)
    }
  }
}
