// Turns one of a student's lines into a request to the controller, or else into an error.
import server/listener
import server/mailbox
import ./admission
import ./commands { Command }
import ./controller { Request, Requests }
import ./grid { Grid }
import ./logs
import ./memory
import ./program { Program, Refusal }
import ./store { Store }
import ./students { Student }

pub fn obey(line: [u8], student: Student, grid: Grid) fails listener.EndReason {
  // What the controller is sent, or the student is refused, is what came of this line.
  claim before request_for(asked, _, _) { commands.parse(line, grid) returned asked }
  claim before mailbox.call<Request, ()>(_, sent, _) {
    request_for returned sent and sent.sender() == student
  }

  claim before Store.post(_, message) {
    if message is :refused(told) { request_for failed told }
  }

  // Each line gets one error or is passed on once. It's passed on if it parses and compiles, unless
  // it's over 1 KiB and memory is short. The size is written out, so that lowering the limit can't
  // shut out `abort` and `queue` unnoticed.
  claim commands.parse failed _
    or request_for failed _
    or mailbox.call called
    or (line.size > 1024 and memory.has_room_for returned false)
  claim if succeeds { Store.post.calls.size + mailbox.call.calls.size == 1 }

  if not memory.has_room_to_compile(line) { return admission.turn_away(student, :queue_full) }

  command = commands.parse(line, grid) catch problem {
    return Store.post(student, :error(:syntax(problem)))
  }

  request = request_for(command, student, grid) catch refusal {
    logs.refused(student, refusal)
    return Store.post(student, :refused(refusal))
  }

  // No check for memory counts the command, so it mustn't be held during the wait.
  _ = take command

  // This only fails if the server is stopping, which cancels the session or the controller.
  mailbox.call(Requests, request) catch _ { fail :draining }
}

// A program is compiled in its student's own task, so that the controller isn't held up.
fn request_for(command: Command, student: Student, grid: Grid) -> Request fails Refusal {
  // A program is compiled from just the numbers in the command.
  claim before program.compile_sweep(_, rate, height, vertices) {
    command is :sweep(asked_rate, asked_height, asked_vertices)
      and rate == asked_rate
      and height == asked_height
      and vertices == asked_vertices
  }

  claim before program.compile_pulses(_, pulses) { command is :pulses(asked) and pulses == asked }
  claim if fails refusal {
    program.compile_sweep failed refusal or program.compile_pulses failed refusal
  }

  claim if succeeds { result.sender() == student }
  claim if succeeds {
    match command {
      :sweep(_, _, _) => result is :submit(owner, sent)
        and owner == student
        and last program.compile_sweep returned compiled
        and sent == compiled
      :pulses(_) => result is :submit(owner, sent)
        and owner == student
        and last program.compile_pulses returned compiled
        and sent == compiled
      :abort(id) => result == :abort(student, id)
      :queue => result == :show_queue(student)
      :results => result == :show_results(student)
      :fetch(id, after) => result == :fetch(student, id, after)
      :forget(id) => result == :forget(student, id)
    }
  }

  match command {
    :sweep(rate, height, vertices) =>
      submission(student, program.compile_sweep(grid, rate, height, vertices))
    :pulses(pulses) => submission(student, program.compile_pulses(grid, pulses))
    :abort(id) => :abort(student, id)
    :queue => :show_queue(student)
    :results => :show_results(student)
    :fetch(id, after) => :fetch(student, id, after)
    :forget(id) => :forget(student, id)
  }
}

fn submission(student: Student, take compiled: Program) -> Request {
  logs.compiled(student, compiled)
  :submit(student, Frozen.of(compiled))
}
