// The one task that owns the cell, its queue and the running program. It answers requests while it
// waits out each dwell time.
import logging
import tasks
import server/config
import server/listener
import server/mailbox
import ./cell { Cell }
import ./grid { Grid }
import ./lineup { Denial, Job, Lineup, Student, StudentId }
import ./messages { AbortReason, Entry, Sample }
import ./outboxes { Outboxes }
import ./program { Program }
import ./units { Milliseconds }

// A program is aborted, and doesn't skip measurements, once its owner is this many messages behind.
const max_backlog = 100_000

// A request's answer goes to the student's outbox, so that it's in order with their measurements.
pub type Request =
  | submit(Student, Frozen<Program>)
  | abort(StudentId, program: Int)
  | show_queue(StudentId)
  | leave(StudentId)

pub shared port Requests = mailbox.Mailbox<Request, ()>

// Runs the queue's programs in turn, until it's canceled.
pub fn run(grid: Grid) {
  // The cell is connected only when the program before has released it.
  claim before Cell.connect() { Cell.release.calls.size == Cell.connect.calls.size }
  claim never uses Cell except [run_job]

  // Whatever is sent to the controller, the cell only gets codes that this grid allows.
  claim before Cell.apply(code) { grid.allows(code) }

  var queue = Lineup.new()
  while not tasks.is_canceled() {
    // In a shutdown, each student's leaving would otherwise start the next one's program.
    if not listener.is_draining() and queue.jobs.first() is some(job) {
      // A proof can't follow a program through the mailbox, so this is checked.
      if job.program.grid != grid { panic("every program is compiled for the cell's own grid") }
      run_job(edit queue, copy job)
    } else {
      serve_one(edit queue, forever)
    }
  }

  Requests.close()
}

// The codes that the cell has been given so far, and how long it held each that it has measured.
spec fn applied() -> List<Int> { Cell.apply.calls.map(call => Int(call.args.code)) }
spec fn held() -> List<Int> { Cell.measure.calls.map(call => call.args.dwell.units) }

// How many measurements have been posted, to anyone.
spec fn reported() -> Int {
  Outboxes.post.calls.count(call => call.args.message is :step(_))
}

spec fn is_played(compiled: Program) -> Bool {
  applied() == program.codes_in(compiled.segments)
    and held() == program.dwells_in(compiled.segments)
    and reported() == Cell.measure.calls.size
}

fn run_job(edit queue: Lineup, job: Job) {
  // A program drives the cell only while it has it, and releases it however it ends.
  claim before Cell.apply(_) { Cell.connect called and not Cell.release called }
  claim Cell.connect.calls.size == 1 and Cell.release.calls.size == 1

  // Whatever the cell is given is a code of the converter's, within the compliance limit.
  claim before Cell.apply(code) { job.program.grid.allows(code) }

  // The cell is given the program's steps once each and in order, and measures each of them for its
  // dwell time before the next. Nobody is told that a program has finished before all that is done.
  claim before Cell.apply(code) {
    Cell.measure.calls.size == Cell.apply.calls.size
      and program.codes_in(job.program.segments).get(Cell.apply.calls.size) == code
  }

  claim before Cell.measure(dwell) {
    Cell.apply.calls.size == Cell.measure.calls.size + 1
      and program.dwells_in(job.program.segments).get(Cell.measure.calls.size) == dwell.units
  }

  claim before Outboxes.post(_, message) {
    if message is :finished(id) { id == job.id and is_played(job.program) }
  }

  // Each measurement is posted once, in order, as it was made, and only to the program's owner.
  claim before Outboxes.post(student, message) {
    if message is :step(sample) {
      student == job.owner.id
        and sample.program == job.id
        and reported() + 1 == Cell.measure.calls.size
        and applied().last() == sample.code
        and sample.potential.units == job.program.grid.nanovolts(sample.code)
        and sample.time.units == held().sum()
        and last Cell.measure returned current
        and current == sample.current
    }
  }

  claim before Cell.apply(_) { reported() == Cell.measure.calls.size }

  Cell.connect()
  Outboxes.post(job.owner.id, :started(job.id))
  is_complete = play(edit queue, job)
  Cell.release()

  if is_complete {
    _ = queue.remove(job.owner.id, job.id) catch _ {
      panic("a job that wasn't aborted is still queued")
    }

    log("finished", job)
    Outboxes.post(job.owner.id, :finished(job.id))
  }
}

// Applies each of the job's steps, and reports its current. Returns false if it had to stop early.
fn play(edit queue: Lineup, job: Job) -> Bool {
  spec segments = job.program.segments
  claim if result { is_played(job.program) }

  // Each deadline is counted from the start, so that late wakes don't add up.
  start = Clock.monotonic()
  var time: Milliseconds = 0
  for i, segment in job.program.segments {
    invariant applied() == program.codes_in(segments[..i])
    invariant held() == program.dwells_in(segments[..i]) and time.units == held().sum()
    invariant reported() == Cell.measure.calls.size == Cell.apply.calls.size

    for index in 0..segment.step_count {
      invariant applied() == program.codes_in(segments[..i]) + segment.codes()[..index]
      invariant held() == program.dwells_in(segments[..i]) + segment.dwells()[..index]
      invariant time.units == held().sum()
      invariant reported() == Cell.measure.calls.size == Cell.apply.calls.size

      if Outboxes.backlog(job.owner.id) >= max_backlog {
        abort(edit queue, job.owner.id, job.id, :not_reading)
        return false
      }

      code = segment.code_at(index)
      Cell.apply(code)
      time += segment.dwell
      if not hold(edit queue, job, start + 1us * time.units.ceil_div(1000)) { return false }

      potential = job.program.grid.potential(code)
      current = Cell.measure(segment.dwell)
      Outboxes.post(job.owner.id, :step(Sample {
        program: job.id,
        segment: i + 1,
        time,
        code,
        potential,
        current,
      }))
    }
  }

  true
}

// Serves requests until the deadline, or returns false if the running job has to stop before then.
// It looks for one even if the deadline has passed, so a program that's behind can't shut them out.
fn hold(edit queue: Lineup, job: Job, deadline: MonotonicTime) -> Bool {
  claim reported() == 0

  loop {
    invariant reported() == 0

    serve_one(edit queue, deadline - Clock.monotonic())
    if not queue.is_first(job.id) or tasks.is_canceled() { return false }
    if Clock.monotonic() >= deadline { return true }
  }
}

// Answers the next request, if there's one within `patience`.
fn serve_one(edit queue: Lineup, patience: Duration) {
  // No request gets anyone a measurement.
  claim reported() == 0

  if not tasks.yield_now() { return }
  received = if patience > 0s {
    tasks.limit_waits(patience, () => mailbox.receive(Requests))
  } else {
    Requests.try_receive()
  }

  (ticket, request) = received else return
  match request {
    :submit(student, program) => submit(edit queue, student, program)
    :abort(student, id) => abort(edit queue, student, id, :requested)
    :show_queue(student) => show_queue(queue, student)
    :leave(student) => for job in queue.jobs.filter(job => job.owner.id == student) {
      abort(edit queue, student, job.id, :disconnected)
    }
  }

  Requests.reply(ticket, ())
}

fn submit(edit queue: Lineup, student: Student, program: Frozen<Program>) {
  // Near the memory limit, the listener would otherwise end the student's connection.
  if not config.has_memory_for_growth() { return turn_away(student, :queue_full) }

  place = queue.jobs.size
  id = queue.add(student, program) catch denial { return turn_away(student, denial) }
  log("queued", queue.jobs[place])
  Outboxes.post(student.id, :queued(id, place, program.step_count(), program.duration))
}

fn turn_away(student: Student, denial: Denial) {
  logging.info("refused", [("student", "{student.name}"), ("reason", "{denial.name}")])
  Outboxes.post(student.id, :error(:denied(denial)))
}

// If the job is running, `hold` sees that it has gone, and the cell is released before the next
// wait.
fn abort(edit queue: Lineup, student: StudentId, id: Int, reason: AbortReason) {
  job = queue.remove(student, id) catch denial {
    return Outboxes.post(student, :error(:denied(denial)))
  }

  log("aborted", job, [("reason", "{reason.name}")])
  Outboxes.post(student, :aborted(id, reason))
}

fn show_queue(queue: Lineup, student: StudentId) {
  entries = queue.jobs.map(job => Entry {
    program: job.id,
    owner: job.owner.name,
    is_yours: job.owner.id == student,
    duration: job.program.duration,
  })

  Outboxes.post(student, :queue(entries))
}

fn log(event: LogLine, job: Job, details: [(LogLine, LogLine)] = []) {
  fields: List<(LogLine, LogLine)> = [("student", "{job.owner.name}"), ("program", "{job.id}")]
  logging.info(event, fields + details)
}
