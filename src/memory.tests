// These tests check the sizes that the budget is added up from.
import bytes
import ./grid { Grid }
import ./lineup { Job }
import ./messages { Entry, Message, Sample }
import ./outbox { Outbox }
import ./program { Pulse }
import ./students { Student }

// These are as long as they get with the default options, up to the ten millionth program.
const long_name = "n".repeat(32)

const long_entry = Entry {
  program: 9_999_999,
  owner: long_name,
  is_yours: false,
  duration: 604_799_999.999999,
}

const long_sample = Sample {
  program: 9_999_999,
  segment: 32_764,
  time: 604_799_999.999999,
  code: 28_769,
  potential: -1999.5,
  current: -3999.999999,
}

const long_listing: Message = :queue(List.filled(max_jobs, long_entry))

fn size_of<T: Owned>(value: T) -> Int { bytes.memory_size(value) else panic("it can be measured") }

test "a batch that ends in a listing fits the budget" {
  steps = messages.text(:step(long_sample)).repeat(batch_weight - 1)
  expect steps.size + messages.text(long_listing).size <= batch_bytes
}

test "the assured replies fit the budget, even if the last is a listing" {
  var outbox = Outbox.new()
  for _ in 1..unsent_replies.assured { outbox.add(:error(:line_too_long)) }
  outbox.add(long_listing)
  expect size_of(outbox) <= reply_bytes
}

test "the assured steps fit the budget" {
  var outbox = Outbox.new()
  for _ in 0..unsent_steps.assured { outbox.add(:step(long_sample)) }
  expect size_of(outbox) <= per_student
}

test "a small program fits the budget" {
  grid = Grid { compliance: 2000, step: 0.5, bits: 16 }
  pulses = List.filled(max_small_program_size, Pulse { level: :whole(0), width: 1 })
  job = Job {
    id: 1,
    owner: Student { id: :guest(1), name: long_name, connection: 1 },
    program: Frozen.of(program.compile_pulses(grid, pulses)),
  }

  expect size_of(job) <= small_program_bytes
}
