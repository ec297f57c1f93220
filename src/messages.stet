// Everything that a student can be told, and how it's written.
import ./commands { SyntaxError }
import ./denials { Denial }
import ./grid { Code, Grid }
import ./program { Refusal }
import ./students { Name }
import ./units { Microamps, Milliseconds, Millivolts }

pub type Message =
  | welcome(name: Name, grid: Grid)
  | queued(program: Int, place: Size, step_count: Int, duration: Milliseconds)
  | started(program: Int)
  | step(Sample)
  | finished(program: Int)
  | aborted(program: Int, reason: AbortReason)
  | queue(List<Entry>)
  | results(List<Summary>)
  | fetching(program: Int, after: Size)
  | forgotten(program: Int)
  | refused(Refusal)
  | error(Problem)

// The current at the end of a step, which is `time` after the program started.
pub data Sample {
  program: Int,
  segment: Int,
  time: Milliseconds,
  code: Code,
  potential: Millivolts,
  current: Microamps,
}

// What anyone may see of a program in the queue. Its potentials are its owner's business.
pub data Entry { program: Int, owner: Name, is_yours: Bool, duration: Milliseconds }

pub type AbortReason = requested | disconnected | not_reading | shutting_down

// What can happen to a program once it has been accepted.
pub type Event = started | step(Sample) | finished | aborted(AbortReason)

pub fn Event.message(self, program: Int) -> Message {
  match self {
    :started => :started(program)
    :step(sample) => :step(sample)
    :finished => :finished(program)
    :aborted(reason) => :aborted(program, reason)
  }
}

// How far a kept program has got.
pub type State = waiting | running | finished | aborted
pub data Summary { program: Int, state: State, measured: Size, step_count: Size }

pub type Problem = syntax(SyntaxError) | line_too_long | denied(Denial)

// The last line of a connection. It never waits in an outbox, so it isn't a Message.
pub type Goodbye = expected_hello | replaced | timed_out | server_full | shutting_down

pub fn Goodbye.line(self) -> Text { "bye reason={@name}\n" }

// About how many ordinary lines would take as much memory.
pub fn Message.weight(self) -> Int {
  claim result >= 1

  match self {
    :queue(entries) => 1 + entries.size
    :results(summaries) => 1 + summaries.size
    :refused(Refusal { potential: :fine(fine), .. }) => 1 + fine.word.size / 100
    else => 1
  }
}

pub fn text(message: Message) -> Text {
  match message {
    :welcome(name, grid) => "welcome name={name} compliance={units.text(grid.compliance)}"
      + " step={units.text(grid.step)} bits={grid.bits}\n"
    :queued(id, place, step_count, duration) =>
      "queued program={id} place={place}" + " steps={step_count} duration={units.text(duration)}\n"
    :started(id) => "started program={id}\n"
    :step(sample) => "step program={sample.program} segment={sample.segment}"
      + " time={units.text(sample.time)} code={sample.code}"
      + " potential={units.text(sample.potential)} current={units.text(sample.current)}\n"
    :finished(id) => "finished program={id}\n"
    :aborted(id, reason) => "aborted program={id} reason={reason.name}\n"
    :queue(entries) => listing(entries)
    :results(summaries) => "results size={summaries.size}\n" + summaries.map(result_line).join("")
    :fetching(id, after) => "fetching program={id} after={after}\n"
    :forgotten(id) => "forgotten program={id}\n"
    :refused(refusal) => "refused segment={refusal.segment} reason={refusal.reason.name()}"
      + " potential={refusal.potential.text()} nearest={units.text(refusal.nearest)}\n"
    :error(problem) => "error reason={describe(problem)}\n"
  }
}

fn listing(entries: [Entry]) -> Text {
  var lines = "queue size={entries.size}\n"
  for place, entry in entries {
    lines.add("entry place={place} program={entry.program} owner={entry.owner}")
    lines.add(" yours={entry.is_yours} duration={units.text(entry.duration)}\n")
  }

  lines
}

fn result_line(summary: Summary) -> Text {
  "result program={summary.program} state={summary.state.name}"
    + " measured={summary.measured} steps={summary.step_count}\n"
}

fn describe(problem: Problem) -> Text {
  match problem {
    :syntax(:unknown_command) => "unknown_command"
    :syntax(:missing_argument) => "missing_argument"
    :syntax(:bad_argument(word)) => "bad_argument word={word}"
    :line_too_long => "line_too_long"
    :denied(denial) => denial.name
  }
}
