// These tests run the controller with several students at once, and watch the cell itself.
import sim
import ./grid { Code, Grid }
import ./messages { Message }
import ./potential { Potential }
import ./program { Pulse }
import ./students { ConnectionId }
import ./units { Microamps, Millivolts }

const usual = Grid { compliance: 2000, step: 1, bits: 16 }
const zero_code = 32768
const pulse_count = 3

// `turns` has the codes that were applied after each `connect`.
shared type WatchedCell { drivers: Int = 0, turns: List<List<Code>> = [] }

WatchedCell is Cell {
  fn connect(edit self) {
    @drivers += 1
    @turns.push([])
  }

  fn apply(edit self, code: Code) {
    expect @drivers == 1
    @turns[@turns.size - 1].push(code)
  }

  fn measure(edit self, _dwell: Milliseconds) -> Microamps {
    expect @drivers == 1
    0
  }

  fn release(edit self) { @drivers -= 1 }
}

with Cell = WatchedCell {}, Store = store.new(1000), Requests = mailbox.new()

// Student 1's levels are 100, 101 and 102 mV, and so on, so a code shows whose program it's from.
fn codes_of(student: Student) -> List<Code> {
  List.filled_by(pulse_count, i => Code(zero_code + 100 * Int(student.connection) + i))
}

fn student_of(code: Code) -> ConnectionId { ConnectionId((code - zero_code) / 100) }

fn submit_pulses() -> Student {
  student = Store.open("ann", none)
  pulses = List.filled_by(pulse_count, i => Pulse {
    level: :whole(Millivolts(100 * Int(student.connection) + i)),
    width: 10,
  })

  mailbox.call(Requests, :submit(student, Frozen.of(program.compile_pulses(usual, pulses))))
  student
}

fn run_usual() { run(usual) }

fn one_program_drives() -> Bool {
  0 <= Cell.drivers <= 1
    and Cell.turns.all(codes => codes.all(code => student_of(code) == student_of(codes[0])))
}

type Act = stay | leave | abort_everything
type Delay = Int where 0 <= it <= 100
data Plan { act: Act, delay_ms: Delay }

// Submits a program, acts on the plan, and returns all that the student was told.
fn follow(plan: Plan) -> (Student, List<Message>) {
  student = submit_pulses()
  _ = tasks.sleep(1ms * plan.delay_ms)
  match plan.act {
    :stay => {}
    :leave => mailbox.call(Requests, :leave(student))
    :abort_everything => for id in 1..=3 { mailbox.call(Requests, :abort(student, id)) }
  }

  _ = tasks.sleep(1m)
  (
    student,
    Store.take_batch(student, memory.batch_weight).filter(message => message is not :error(_)),
  )
}

test "one program drives the cell at a time, whoever aborts or leaves" (plans: [Plan; 3]) {
  outcomes = always(
    one_program_drives,
    () => simulate(only: [], () => tasks.cancel_when(() => tasks.map(plans, follow), run_usual)),
  )
  expect Cell.drivers == 0

  var started = List<(Int, ConnectionId)>()
  for i, (student, told) in outcomes {
    [:queued(id, _, _, _), ..] = told else panic("the first message isn't `queued`")
    codes = told.filter_map(message => if message is :step(sample) { sample.code } else { none })
    expect codes == codes_of(student).first_items(codes.size)

    // A program ends once, and nothing follows. It's only cut short by its own student.
    expect told.count(message => message is :finished(_) | :aborted(_, _)) == 1
    if told.last() == :finished(id) {
      expect codes.size == pulse_count
    } else {
      expect told.last() is some(:aborted(_, _)) and plans[i].act is not :stay
    }

    if told.has(:started(id)) { started.push((id, student.connection)) }
  }

  // The cell saw them in the order that they were accepted.
  expect Cell.turns.map(codes => student_of(codes[0]))
    == started.sorted().map(((_, student)) => student)
}

test "the cell is released when the controller is stopped in the middle of a program" {
  tasks.cancel_when(() => {
    _ = submit_pulses()
    _ = submit_pulses()
    _ = tasks.sleep(5ms)
    expect Cell.drivers == 1
  }, run_usual)

  expect Cell.drivers == 0 and Cell.turns.size == 1
}

test "a program whose owner isn't reading is aborted, and the next one runs" {
  tasks.cancel_when(() => {
    deaf = submit_pulses()
    next = submit_pulses()
    sample = Sample { program: 1, segment: 1, time: 1, code: 0, potential: 0, current: 0 }
    for _ in 0..memory.unsent_steps.most { Store.post(deaf, :step(sample)) }
    _ = tasks.sleep(1m)

    var last: Message? = none
    while Store.unsent_messages(deaf) > 0 {
      last = Store.take_batch(deaf, memory.batch_weight).last()
    }

    expect last == :aborted(1, :not_reading)
    expect Cell.turns == [codes_of(deaf)[..1], codes_of(next)]
  }, run_usual)
}

test "a program that was compiled for other limits never reaches the cell" {
  sim.allow_panics(1)
  stricter = Grid { ..usual, compliance: 50 }
  expect tasks.isolated(
    () => tasks.cancel_when(
      () => {
        _ = submit_pulses()
        _ = tasks.sleep(1m)
      },
      () => run(stricter),
    )
  ) fails tasks.StopReport { .. }

  expect Cell.turns.is_empty()
}

// A cell during whose steps the whole server is held up, as on a machine that's paused or swapping.
// `hold_ups` has how long that lasts at each of the first steps.
shared type StallingCell { hold_ups: List<Duration>, applied_at: List<MonotonicTime> = [] }

StallingCell is Cell {
  fn connect(edit self) {}

  fn apply(edit self, _code: Code) { @applied_at.push(Clock.monotonic()) }

  fn measure(edit self, _dwell: Milliseconds) -> Microamps {
    if @hold_ups.get(@applied_at.size - 1) is some(time) { sim.block_core(time) }
    0
  }

  fn release(edit self) {}
}

fn submit_as_newcomer(take compiled: Program) -> Student {
  student = Store.open("ann", none)
  mailbox.call(Requests, :submit(student, Frozen.of(compiled)))
  student
}

test "a student who reads twice as fast as the sweep runs isn't blamed for a server's hold-up"
    with Cell = StallingCell { hold_ups: [20s] } {
  set_time_limit(120s)
  tasks.cancel_when(() => {
    cycle: List<Potential> = [:whole(-2000), :whole(2000)]
    ann = submit_as_newcomer(program.compile_sweep(usual, 10_000, usual.step, cycle.repeat(15)))
    var told = 0, last: Message? = none
    while last is not some(:finished(_) | :aborted(_, _)) {
      _ = tasks.sleep(5ms)
      batch = Store.take_batch(ann, memory.batch_weight)
      told += batch.size
      last = batch.last()
    }

    // There are 120,001 steps, besides `queued`, `started` and `finished`.
    expect last == :finished(1) and told == 120_004
  }, run_usual)
}

type Millis = Int where 0 <= it <= 5000
data Beat { width_ms: Millis, hold_up_ms: Millis }
type Beats = List<Beat> where it.size <= 12

test "no run of steps is rushed, and only a hold-up makes one late" (beats: Beats) {
  pulses = beats.map(beat => Pulse { level: :whole(0), width: Milliseconds(beat.width_ms + 1) })
  with Cell = StallingCell { hold_ups: beats.map(beat => 1ms * beat.hold_up_ms) } {
    tasks.cancel_when(
      () => {
        _ = submit_as_newcomer(
          program.compile_pulses(usual, pulses + [Pulse { level: :whole(0), width: 1 }])
        )
        _ = tasks.sleep(1h)
      },
      () => run(usual),
    )

    expect Cell.applied_at.size == beats.size + 1
    for end in 1..=beats.size {
      for start in 0..end {
        taken = Cell.applied_at[end] - Cell.applied_at[start]
        planned = 1ms * beats[start..end].sum(beat => beat.width_ms + 1)
        held_up = 1ms * beats[start..end].sum(beat => beat.hold_up_ms)
        expect planned - 100ms <= taken <= planned + held_up
      }
    }
  }
}
