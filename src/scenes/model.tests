// What five students should be told, worked out from plain lists. It uses none of the server's
// code, and never touches the server. against_model.tests compares the two.

// The last two have Ann's name, and each has a key of their own.
pub table Member | name_given: Str | key: Str? {
  ann            | "ann"           | none
  bo             | "bo"            | none
  cy             | "cy"            | none
  tulip          | "ann"           | "tulip-42x"
  daisy          | "ann"           | "daisy-42x"
}

fn Member.has_key(self) -> Bool { @key is not none }

// The options of the server that's modeled.
pub const compliance = 5000
pub const keep_steps = 7

// Each program is two pulses of an hour, at 100 times its id in millivolts and then at minus that.
data Job { id: Int, owner: Member, is_half_done: Bool = false }

// `lines` has its steps and its ending.
data Result {
  id: Int,
  owner: Member,
  state: Text = "waiting",
  lines: List<Text> = [],
  is_followed: Bool = true,
}

fn Result.measured(self) -> Int { @lines.count(line => line.starts_with("step ")) }

fn Result.room(self) -> Int {
  if @state == "aborted" { @measured() } else { 2 }
}

// `unread` is what each member has yet to be told.
pub type Model {
  jobs: List<Job> = [],
  kept: List<Result> = [],
  last_id: Int = 0,
  running: Int? = none,
  unread: [Text; 5] = ["", "", "", "", ""],
}

pub fn Model.new() -> Model { Model {} }

pub fn Model.next_id(self) -> Int { @last_id + 1 }

// The program at this place in the queue, or one that doesn't exist if there's none.
pub fn Model.queued_id(self, place: Size) -> Int { @jobs.get(place)?.id else @next_id() }

// The same for the kept programs, whoever's they are.
pub fn Model.kept_id(self, place: Size) -> Int { @kept.get(place)?.id else @next_id() }

pub fn Model.take_unread(edit self, member: Member) -> Text {
  replace(edit @unread[Int(member)], "")
}

fn Model.tell(edit self, member: Member, line: Str) { @unread[Int(member)].add("{line}\n") }

// Tells a job's owner a line of it, after which it's in this state.
fn Model.report(edit self, job: Job, state: Str, line: Str) {
  edit result = @kept.first_where(result => result.id == job.id) else return @tell(job.owner, line)
  result.state = state
  if not line.starts_with("started ") { result.lines.push(line) }
  if result.is_followed { @tell(job.owner, line) }
}

// Starts the program at the front of the queue, unless it's running already.
fn Model.start_first(edit self) {
  job = copy @jobs.first() else return
  if @running != job.id { @report(job, "running", "started program={job.id}") }
  @running = job.id
}

pub fn Model.submit(edit self, member: Member) {
  if @jobs.count(job => job.owner == member) == 16 {
    return @tell(member, "error reason=too_many_programs")
  }

  if member.has_key() and @kept.sum(result => result.room()) + 2 > keep_steps {
    return @tell(member, "error reason=store_full")
  }

  @last_id += 1
  if member.has_key() { @kept.push(Result { id: @last_id, owner: member }) }
  @tell(member, "queued program={@last_id} place={@jobs.size} steps=2 duration=7200000")
  @jobs.push(Job { id: @last_id, owner: member })
  @start_first()
}

pub fn Model.abort(edit self, member: Member, id: Int) {
  place =
    @jobs.find_where(job => job.id == id) else return @tell(member, "error reason=no_such_program")
  if @jobs[place].owner != member { return @tell(member, "error reason=not_yours") }

  if edit @kept.first_where(result => result.id == id) is some(result) { result.is_followed = true }
  job = @jobs.remove(place)
  @report(job, "aborted", "aborted program={id} reason=requested")
  @start_first()
}

pub fn Model.show_queue(edit self, member: Member) {
  @tell(member, "queue size={@jobs.size}")
  for place, job in copy @jobs {
    @tell(
      member,
      "entry place={place} program={job.id} owner={job.owner.name_given}"
        + " yours={job.owner == member} duration=7200000",
    )
  }
}

pub fn Model.show_results(edit self, member: Member) {
  own = @kept.filter(result => result.owner == member)
  @tell(member, "results size={own.size}")
  for result in own {
    @tell(
      member,
      "result program={result.id} state={result.state} measured={result.measured()} steps=2",
    )
  }
}

pub fn Model.fetch(edit self, member: Member, id: Int, after: Size) {
  place = @kept.find_where(result => result.id == id and result.owner == member)
    else return @tell(member, "error reason=no_such_program")
  if after > @kept[place].measured() { return @tell(member, "error reason=bad_argument word=3") }

  @kept[place].is_followed = true
  @tell(member, "fetching program={id} after={after}")
  for line in copy @kept[place].lines[after..] { @tell(member, line) }
}

pub fn Model.forget(edit self, member: Member, id: Int) {
  place = @kept.find_where(result => result.id == id and result.owner == member)
    else return @tell(member, "error reason=no_such_program")
  if @jobs.any(job => job.id == id) { return @tell(member, "error reason=not_ended") }

  _ = @kept.remove(place)
  @tell(member, "forgotten program={id}")
}

pub fn Model.reconnect(edit self, member: Member) {
  @jobs.retain(job => job.owner != member or member.has_key())
  for edit result in @kept {
    if result.owner == member { result.is_followed = false }
  }

  @tell(member, "welcome name={member.name_given} compliance={compliance} step=0.5 bits=16")
  @start_first()
}

// That ends the running step. The double layer is then charged, so the current is that of 100 kΩ.
pub fn Model.pass_an_hour(edit self) {
  job = copy @jobs.first() else return
  (segment, current) = if job.is_half_done { (2, -job.id) } else { (1, job.id) }
  @report(
    job,
    "running",
    "step program={job.id} segment={segment} time={segment * 3_600_000}"
      + " code={32768 + 200 * current} potential={100 * current} current={current}",
  )
  @jobs[0].is_half_done = true
  if job.is_half_done {
    @report(job, "finished", "finished program={job.id}")
    _ = @jobs.remove(0)
    @start_first()
  }
}
