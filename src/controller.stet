// The one task that owns the cell, its queue and the running program. It answers requests while it
// waits out each dwell time.
import tasks
import server/config
import server/listener
import server/mailbox
import ./admission
import ./cell { Cell }
import ./commands
import ./grid { Grid }
import ./lineup { Job, Lineup }
import ./logs
import ./memory
import ./messages { AbortReason, Entry, Sample }
import ./program { Program }
import ./recording
import ./store { Store }
import ./students { Student, StudentId }
import ./units { Milliseconds }

// How much lost time a program makes up. Any more would rush its steps and flood its owner.
const max_catch_up = 100ms

// A request's answer goes to the student's outbox, so that it's in order with their measurements.
pub type Request =
  | submit(Student, Frozen<Program>)
  | abort(Student, program: Int)
  | show_queue(Student)
  | show_results(Student)
  | fetch(Student, program: Int, after: Size)
  | forget(Student, program: Int)
  | leave(Student)

// The student on whose behalf a request is made.
pub spec fn Request.sender(self) -> Student {
  match self {
    :submit(student, _)
      | :abort(student, _)
      | :show_queue(student)
      | :show_results(student)
      | :fetch(student, _, _)
      | :forget(student, _)
      | :leave(student) => student
  }
}

pub shared port Requests = mailbox.Mailbox<Request, ()>

// Runs the queue's programs in turn, until it's canceled.
pub fn run(grid: Grid) {
  // The cell is connected only when the program before has released it.
  claim before Cell.connect() { Cell.release.calls.size == Cell.connect.calls.size }
  claim never uses Cell except [run_job]
  claim never uses Lineup.remove except [run_job, answer]
  claim never uses Store.keep except [submit]

  // Whatever is sent to the controller, the cell only gets codes that this grid allows.
  claim before Cell.apply(code) { grid.allows(code) }

  var queue = Lineup.new()
  while not is_stopping() {
    // In a shutdown, each student's leaving would otherwise start the next one's program.
    if not listener.is_draining() and queue.jobs.first() is some(job) {
      // A proof can't follow a program through the mailbox, so this is checked.
      if job.program.grid != grid { panic("every program is compiled for the cell's own grid") }
      run_job(edit queue, copy job)
    } else {
      serve_one(edit queue, forever)
    }
  }

  // Kept programs are still queued when their students have gone.
  for job in queue.jobs.filter(job => job.owner.has_key()) { logs.aborted(job, :shutting_down) }

  Requests.close()
}

// A claim can ask what this returned, as it can't of a function in `tasks`.
fn is_stopping() -> Bool { tasks.is_canceled() }

// The codes that the cell has been given so far, and how long it held each that it has measured.
spec fn applied() -> List<Int> { Cell.apply.calls.map(call => Int(call.args.code)) }
spec fn held() -> List<Int> { Cell.measure.calls.map(call => call.args.dwell.units) }

// How many measurements have been reported, to anyone.
spec fn reported() -> Int {
  Store.report.calls.count(call => call.args.event is :step(_))
}

spec fn is_played(compiled: Program) -> Bool {
  applied() == program.codes_in(compiled.segments)
    and held() == program.dwells_in(compiled.segments)
    and reported() == Cell.measure.calls.size
}

spec fn is_deaf(student: Student) -> Bool {
  not student.has_key()
    and last Store.unsent_steps(student) returned behind
    and (behind >= memory.unsent_steps.most
      or (behind >= memory.unsent_steps.assured and last memory.has_room_for returned false))
}

fn run_job(edit queue: Lineup, job: Job) {
  // Only the program at the front runs, and it doesn't stay there to be run again.
  proved require queue.jobs.first() == job
  claim queue.jobs.first()?.id != job.id or is_stopping returned true
  claim Lineup.remove called or is_stopping returned true

  // It's taken out when it has finished or its owner has stopped reading. Any other removal is one
  // that the student has just asked for.
  claim before Lineup.remove(_, student, id) {
    (id == job.id and (is_played(job.program) or is_deaf(job.owner)))
      or (last next_request returned some((_, request)) and withdraws(request, student, id))
  }

  // A program drives the cell only while it has it, and releases it however it ends.
  claim before Cell.apply(_) { Cell.connect called and not Cell.release called }
  claim Cell.connect.calls.size == 1 and Cell.release.calls.size == 1

  // Whatever the cell is given is a code of the converter's, within the compliance limit.
  claim before Cell.apply(code) { job.program.grid.allows(code) }

  // No step is taken unless there's memory for its measurement to wait in. A kept program's was
  // set aside when it was accepted.
  claim before Cell.apply(_) {
    job.owner.has_key()
      or (last Store.unsent_steps(job.owner) returned behind
        and (behind < memory.unsent_steps.assured or last memory.has_room_for returned true))
  }

  // The cell is given the program's steps once each and in order, and measures each of them for its
  // dwell time before the next. Nobody is told that a program has finished before all that is done.
  claim before Cell.apply(code) {
    Cell.measure.calls.size == Cell.apply.calls.size
      and program.codes_in(job.program.segments).get(Cell.apply.calls.size) == code
  }

  claim before Cell.measure(dwell) {
    Cell.apply.calls.size == Cell.measure.calls.size + 1
      and program.dwells_in(job.program.segments).get(Cell.measure.calls.size) == dwell.units
  }

  claim before Store.report(_, id, event) {
    if event is :finished { id == job.id and is_played(job.program) }
  }

  // A program that runs to its end is reported as finished.
  claim not play returned true or Store.report(job.owner, job.id, :finished) called

  // Each measurement is reported once, in order, as it was made, and only to the program's owner.
  claim before Store.post(_, message) { message is not :step(_) | :finished(_) }
  claim before Store.report(student, id, event) {
    if event is :step(sample) {
      student == job.owner
        and id == job.id
        and sample.program == job.id
        and reported() + 1 == Cell.measure.calls.size
        and applied().last() == sample.code
        and sample.potential.units == job.program.grid.nanovolts(sample.code)
        and sample.time.units == held().sum()
        and last Cell.measure returned current
        and current == sample.current
    }
  }

  claim before Cell.apply(_) { reported() == Cell.measure.calls.size }

  Cell.connect()
  Store.report(job.owner, job.id, :started)
  is_complete = play(edit queue, job)
  Cell.release()

  if is_complete {
    _ = queue.remove(job.owner.id, job.id) catch _ {
      panic("a job that wasn't aborted is still queued")
    }

    logs.finished(job)
    Store.report(job.owner, job.id, :finished)
  }
}

// Applies each of the job's steps, and reports its current. Returns false if it had to stop early.
fn play(edit queue: Lineup, job: Job) -> Bool {
  spec segments = job.program.segments
  proved require queue.jobs.first() == job
  claim if result { is_played(job.program) and queue.jobs.first() == job }
  claim result or (Lineup.remove called and not queue.is_first(job.id)) or is_stopping returned true

  // Each deadline is counted from the start, so that late wakes don't add up. A longer hold-up
  // moves the start, and so delays the rest of the program.
  var start = Clock.monotonic(), time: Milliseconds = 0
  for i, segment in job.program.segments {
    invariant applied() == program.codes_in(segments[..i])
    invariant held() == program.dwells_in(segments[..i]) and time.units == held().sum()
    invariant reported() == Cell.measure.calls.size == Cell.apply.calls.size
    invariant queue.jobs.first() == job

    for index in 0..segment.step_count {
      invariant applied() == program.codes_in(segments[..i]) + segment.codes()[..index]
      invariant held() == program.dwells_in(segments[..i]) + segment.dwells()[..index]
      invariant time.units == held().sum()
      invariant reported() == Cell.measure.calls.size == Cell.apply.calls.size
      invariant queue.jobs.first() == job

      if not job.owner.has_key() and is_too_far_behind(job.owner) {
        abort(edit queue, job.owner, job.id, :not_reading)
        return false
      }

      code = segment.code_at(index)
      Cell.apply(code)
      start = max(start, Clock.monotonic() - on_clock(time) - max_catch_up)
      time += segment.dwell
      if not hold(edit queue, job, start + on_clock(time)) { return false }

      potential = job.program.grid.potential(code)
      current = Cell.measure(segment.dwell)
      Store.report(job.owner, job.id, :step(Sample {
        program: job.id,
        segment: i + 1,
        time,
        code,
        potential,
        current,
      }))
    }
  }

  true
}

// Unread replies don't count, since they only hold up commands.
fn is_too_far_behind(student: Student) -> Bool {
  memory.unsent_steps.is_used_up_by(Store.unsent_steps(student))
}

fn on_clock(time: Milliseconds) -> Duration { 1us * time.units.ceil_div(1000) }

// Serves requests until the deadline, or returns false if the running job has to stop before then.
// It looks for one even if the deadline has passed, so a program that's behind can't shut them out.
fn hold(edit queue: Lineup, job: Job, deadline: MonotonicTime) -> Bool {
  proved require queue.jobs.first() == job
  claim if result { queue.jobs.first() == job }
  claim result or (Lineup.remove called and not queue.is_first(job.id)) or is_stopping returned true
  claim reported() == 0

  loop {
    invariant reported() == 0 and queue.jobs.first() == job

    serve_one(edit queue, deadline - Clock.monotonic())
    if not queue.is_first(job.id) or is_stopping() { return false }
    if Clock.monotonic() >= deadline { return true }
  }
}

// Answers the next request, if there's one within `patience`.
fn serve_one(edit queue: Lineup, patience: Duration) {
  claim Lineup.remove called or (old queue).jobs.is_prefix_of(queue.jobs)
  claim reported() == 0

  (ticket, request) = next_request(patience) else return
  answer(edit queue, request)
  Requests.reply(ticket, ())
}

fn next_request(patience: Duration) -> (mailbox.Ticket, Request)? {
  if not tasks.yield_now() { return none }
  if patience > 0s {
    tasks.limit_waits(patience, () => mailbox.receive(Requests))
  } else {
    Requests.try_receive()
  }
}

// Whether the request is this student asking to take this program out of the queue. Leaving only
// counts for a student without a key.
spec fn withdraws(request: Request, student: StudentId, id: Int) -> Bool {
  request.sender().id == student
    and (request == :abort(request.sender(), id) or (request is :leave(_) and student is :guest(_)))
}

// How many replies have been given. A fetch that succeeds gives its own.
spec fn replies() -> Int {
  fetches = if Store.fetch returned _ { Store.fetch.calls.size } else { 0 }
  Store.post.calls.size + Store.report.calls.size + fetches
}

fn answer(edit queue: Lineup, request: Request) {
  // A program leaves the queue if its owner withdraws it, and stays if not.
  claim every job in (old queue).jobs {
    queue.jobs.has(job) == not withdraws(request, job.owner.id, job.id)
  }

  // The only one that joins it is the one that's submitted, and it belongs to its sender.
  claim every job in queue.jobs {
    (old queue).jobs.has(job)
      or (request == :submit(job.owner, job.program) and queue.jobs == (old queue).jobs + [job])
  }

  // A submission is only turned away by the queue's own quotas, or for lack of memory. One that
  // would be kept also needs room, and memory for its results.
  claim if request is :submit(student, compiled) {
    Lineup.add(owner: student, program: compiled) called
      or config.has_memory_for_growth returned false
      or (student.has_key() and Store.can_keep returned false)
  }

  // Whoever asks for the listing gets it, however short memory is.
  claim before Store.post(_, message) {
    if request is :show_queue(_) { message is :queue(_) }
  }

  // The sender is answered and nobody else is told anything. No request makes up a result.
  claim request is :leave(_) or replies() == 1
  claim before Store.fetch(student, id, after) { request == :fetch(student, id, after) }
  claim before Store.forget(student, id) {
    request is :forget(sender, named) and sender.id == student and named == id
  }

  claim before Store.post(student, message) {
    student == request.sender() and message is not :step(_) | :finished(_)
  }

  claim before Store.report(student, _, event) {
    student == request.sender() and event is :aborted(_)
  }

  claim reported() == 0

  match request {
    :submit(student, program) => submit(edit queue, student, program)
    :abort(student, id) => abort(edit queue, student, id, :requested)
    :show_queue(student) => show_queue(queue, student)
    :show_results(student) => Store.post(student, :results(Store.results(student.id)))
    :fetch(student, id, after) => fetch(student, id, after)
    :forget(student, id) => forget(student, id)
    :leave(student) if student.has_key() => {}
    :leave(student) => abort_all(edit queue, student)
  }
}

fn submit(edit queue: Lineup, student: Student, program: Frozen<Program>) {
  claim before Store.post(_, message) {
    if message is :queued(id, place, _, duration) {
      Lineup.add returned id and place == (old queue).jobs.size and duration == program.duration
    }
  }

  // A program is kept for its sender if they have a key, and only if there's room and memory.
  claim before Store.post(_, message) {
    if message is :queued(id, _, step_count, _) {
      student.has_key() == (Store.keep(student, id, step_count) called)
    }
  }

  claim before Store.keep(owner, id, step_count) {
    owner == student
      and Lineup.add returned id
      and Store.can_keep(step_count) returned true
      and last memory.has_room_for(bytes) returned true
      and bytes >= step_count * recording.bytes_per_step
  }

  if admission.lack_of_room(queue, student, program) is some(denial) {
    return admission.turn_away(student, denial)
  }

  place = queue.jobs.size
  id = queue.add(student, program) catch denial { return admission.turn_away(student, denial) }
  if student.has_key() { Store.keep(student, id, program.step_count()) }
  logs.queued(queue.jobs[place])
  Store.post(student, :queued(id, place, program.step_count(), program.duration))
}

// If the job is running, `hold` sees that it has gone, and the cell is released before the next
// wait.
fn abort(edit queue: Lineup, student: Student, id: Int, reason: AbortReason) {
  claim every job in (old queue).jobs {
    queue.jobs.has(job) == (job.id != id or job.owner.id != student.id)
  }

  claim if (old queue).jobs.first() is some(running)
      and running.id == id
      and running.owner.id == student.id {
    not queue.is_first(id)
  }

  job = queue.remove(student.id, id) catch denial {
    return Store.post(student, :error(:denied(denial)))
  }

  logs.aborted(job, reason)
  Store.report(student, id, :aborted(reason))
}

// Aborts the programs of a student who has disconnected.
fn abort_all(edit queue: Lineup, student: Student) {
  owned = queue.jobs.filter(job => job.owner.id == student.id)
  for i, next in owned {
    invariant every job in (old queue).jobs { queue.jobs.has(job) == not owned[..i].has(job) }

    abort(edit queue, student, next.id, :disconnected)
  }
}

fn fetch(student: Student, id: Int, after: Size) {
  // The reply doesn't show whether somebody else has such a program.
  claim before Store.post(_, message) {
    if Store.fetch failed :no_such_program { message == :error(:denied(:no_such_program)) }
  }

  Store.fetch(student, id, after) catch problem {
    Store.post(student, :error(match problem {
      :no_such_program => :denied(:no_such_program)
      :past_last_step => :syntax(commands.bad_fetch_count)
    }))
  }
}

fn forget(student: Student, id: Int) {
  Store.forget(student.id, id) catch denial { return Store.post(student, :error(:denied(denial))) }

  logs.dropped(student.id, id, :forgotten)
  Store.post(student, :forgotten(id))
}

fn show_queue(queue: Lineup, student: Student) {
  // The listing is the whole queue in order, with each program's own duration.
  claim before Store.post(_, message) {
    message is :queue(listed)
      and listed.size == queue.jobs.size
      and every place, job in queue.jobs {
        listed[place].program == job.id
          and listed[place].owner == job.owner.name
          and listed[place].is_yours == (job.owner.id == student.id)
          and listed[place].duration == job.program.duration
      }
  }

  entries = queue.jobs.map(job => Entry {
    program: job.id,
    owner: job.owner.name,
    is_yours: job.owner.id == student.id,
    duration: job.program.duration,
  })

  Store.post(student, :queue(entries))
}
