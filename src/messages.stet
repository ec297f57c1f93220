// Everything that a student can be told after `hello`, and how it's written.
import ./commands { Name, SyntaxError }
import ./grid { Grid }
import ./program { Refusal }
import ./units { Milliseconds }

pub type Message =
  | welcome(name: Name, grid: Grid)
  | compiled(step_count: Int, duration: Milliseconds)
  | refused(Refusal)
  | error(Problem)

pub type Problem = syntax(SyntaxError) | line_too_long

pub fn text(message: Message) -> Text {
  match message {
    :welcome(name, grid) => "welcome name={name} compliance={units.text(grid.compliance)}"
      + " step={units.text(grid.step)} bits={grid.bits}\n"
    :compiled(step_count, duration) =>
      "compiled steps={step_count} duration={units.text(duration)}\n"
    :refused(refusal) => "refused segment={refusal.segment} reason={refusal.reason.name()}"
      + " potential={units.text(refusal.potential)} nearest={units.text(refusal.nearest)}\n"
    :error(problem) => "error reason={describe(problem)}\n"
  }
}

fn describe(problem: Problem) -> Text {
  match problem {
    :syntax(:unknown_command) => "unknown_command"
    :syntax(:missing_argument) => "missing_argument"
    :syntax(:bad_argument(word)) => "bad_argument word={word}"
    :line_too_long => "line_too_long"
  }
}
