// The memory budget. Near the process's limit, the listener ends any connection that needs more. So
// each connection may hold a fixed amount without asking, and room for that is always left.
// Anything beyond it is only let in after one of the checks below. Memory is short when no more is
// free.
import tasks
import server/config
import server/listener
import ./lineup { max_jobs, max_jobs_per_student }
import ./program { Program }
import ./recording
import ./store { Store }

// The listener's settings that decide how many places there are for connections. It gives them half
// of the memory limit, so there's a place for each 512 KiB.
pub const listener_options: listener.Options = listener.Options {
  files_per_connection: 0,
  memory_per_connection: 256 << 10,
  limits: tasks.Limits { cpu: :per_slice(10s), memory: 32 << 20 },
}

pub const max_line_size = 64 << 10

// A short line needs no check, so `abort` and `queue` work however little memory is left.
pub const max_short_line_size = 1 << 10

// A connection is sent its messages in batches, which end once they weigh this many lines.
pub const batch_weight = 100

// A program with no more steps or segments than this is queued even when memory is short.
const max_small_program_size = 8

// How many lines may wait in an outbox: `assured` in any case, and up to `most` while there's room.
pub data Allowance { assured: Int, most: Int }

// Once this is used up, the student's commands wait.
pub const unsent_replies = Allowance { assured: 300, most: 100_000 }

// Once this is used up, a program that isn't kept is aborted, so that it skips no measurement.
pub const unsent_steps = Allowance { assured: 2000, most: 100_000 }

// The room that's left for every place, taken or not, since a newcomer is welcomed however short
// memory is.
const per_place = 176 << 10

// The room that's left for unsent steps. It's only left for students who are connected, since a
// newcomer has to find room before they can queue more than a small program.
const per_student = 160 << 10

// How the limits above add up to those two. The sizes are estimates in bytes, which memory.tests
// checks where it can. test/short_memory_budget.stet tries the whole budget on the built server.
const task_bytes = 20 << 10
const waiting_line_bytes = 81
const written_line_bytes = 110
const small_program_bytes = 512

// The last message of a batch, or the last reply, may be a listing of the whole queue. One of
// `results` can be longer, but all students together only have 1,000 to list.
const input_bytes = max_line_size + max_short_line_size
const batch_bytes = (batch_weight + max_jobs) * written_line_bytes
const reply_bytes = (unsent_replies.assured + max_jobs) * waiting_line_bytes
const program_bytes = max_jobs_per_student * small_program_bytes

claim task_bytes + input_bytes + batch_bytes + reply_bytes + program_bytes <= per_place
claim unsent_steps.assured * waiting_line_bytes <= per_student

// The room that an outbox needs for each of its lines, in order to grow past what's assured. That's
// more than a line takes, so one student's outbox leaves most of the memory to the others.
const room_per_line = 200

// Parsing and compiling take up to this much memory for each byte of a line.
pub const room_per_byte = 64

// Whether this much more can be held. The library only counts shared and Frozen values, so whatever
// is let in by this has to be one of those before its task next waits.
pub fn has_room_for(bytes: Int) -> Bool {
  places = listener_options.effective_max_connections()
  config.has_memory_for_growth(bytes + places * per_place + Store.count() * per_student)
}

pub fn is_short() -> Bool { not has_room_for(0) }

pub fn Allowance.is_used_up_by(self, lines: Int) -> Bool {
  lines >= @most or (lines >= @assured and not has_room_for(lines * room_per_line))
}

pub fn has_room_to_compile(line: [u8]) -> Bool {
  line.size <= max_short_line_size or has_room_for(line.size * room_per_byte)
}

// The program's own memory is counted already, since it's Frozen. A small one may use the room
// that's left for its place, so it only has to stay clear of the process's limit.
pub fn has_room_to_queue(program: Program) -> Bool {
  is_small = max(program.step_count(), program.segments.size) <= max_small_program_size
  if is_small { config.has_memory_for_growth() } else { not is_short() }
}

pub fn has_room_to_keep(step_count: Size) -> Bool {
  has_room_for(step_count * recording.bytes_per_step)
}
