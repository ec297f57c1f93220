// These tests run the real main on a simulated network and clock.
import server/scenarios { checkpoint, close, run_command, send_sigterm, wait }
import ./scenes/helpers { ann_key, join, reconnect, send, send_until }

with scenarios

pub fn with_server(options: [Str] = [], scenario: fn()) {
  scenarios.run(main, settings: ["--listen", "127.0.0.1:8090"] + options, scenario)
}

test "the operator chooses the limits" {
  with_server(["--compliance", "1500.5", "--step", "0.0625", "--bits", "18"], () => {
    expect send("ann", "hello ann\n") == "welcome name=ann compliance=1500.5 step=0.0625 bits=18\n"
  })
}

test "the server doesn't start with limits that make no sense" {
  option = each(
    "--compliance 0",
    "--compliance -5",
    "--step 0",
    "--step 0.0000001",
    "--bits 0",
    "--bits 33",
    "--keep-steps -1",
  )
  scenarios.run(main, autostart: false, () => {
    expect run_command("--listen 127.0.0.1:8090 {option}").exit_code == 2
  })
}

test "a second server can't take the first one's address" {
  with_server(() => {
    expect run_command("--listen 127.0.0.1:8090").exit_code == 1
    join("ann")
  })
}

test "the compiler and the cell both go by the operator's limits" {
  with_server(["--compliance", "100", "--step", "4", "--bits", "8"], () => {
    join("ann")
    expect send("ann", "pulses 104:99\nsweep 100 0 -2\n") == """
      refused segment=1 reason=beyond_compliance potential=104 nearest=100
      refused segment=1 reason=off_grid potential=-2 nearest=0

      """

    // This is the current for 100 mV, which the cell only sees if it reads the code in the same
    // way.
    expect send_until("ann", "pulses 100:99\n", "finished")
      .contains(" code=153 potential=100 current=37.420065\n")
  })
}

test "a shutdown aborts every program at once, and tells the students" {
  with_server(() => {
    join("ann")
    join("bo")
    _ = send("ann", each("pulses 0:3600000\n", "sweep 500 -2000 2000\n"))
    _ = send("bo", "pulses 0:1\n")
    since = checkpoint()
    simulate(only: [], () => send_sigterm())

    expect since.exit_codes() == [0]
    expect checkpoint().at - since.at < 1000
    expect send("ann", "").ends_with("bye reason=shutting_down\n")
    expect send("bo", "") == "bye reason=shutting_down\n"
    expect since.was_logged(`aborted student="ann" program=1`)
    expect since.was_logged(`aborted student="bo" program=2`)
  })
}

test "a shutdown aborts kept programs too, whether or not their owner is connected" {
  with_server(() => {
    join("ann", ann_key)
    _ = send("ann", "pulses 0:3600000\npulses 0:1\n")
    is_connected = each(true, false)
    if not is_connected { close("ann") }
    since = checkpoint()
    simulate(only: [], () => send_sigterm())

    expect since.exit_codes() == [0]
    expect checkpoint().at - since.at < 1000
    if is_connected { expect send("ann", "") == "bye reason=shutting_down\n" }
    for id in 1..=2 {
      expect since.was_logged("aborted student=\"ann\" program={id} reason=\"shutting_down\"")
    }
  })
}

// The last two have Ann's name, and each has a key of their own.
table Member | name_given: Str | key: Str {
  ann        | "ann"           | ""
  bo         | "bo"            | ""
  cy         | "cy"            | ""
  tulip      | "ann"           | "tulip-42x"
  daisy      | "ann"           | "daisy-42x"
}

fn Member.hello(self) -> Text { "hello {@name_given} {@key}\n" }

type Place = Int where 0 <= it <= 3

// An abort names the program at a place in the queue, or one that doesn't exist if there's none.
// A fetch or a forget names one of the kept programs in the same way, whoever's it is.
type Action =
  | submit(Member)
  | abort(Member, Place)
  | list(Member)
  | results(Member)
  | fetch(Member, Place, after: Place)
  | forget(Member, Place)
  | reconnect(Member)
  | wait_an_hour

type Actions = List<Action> where it.size <= 40

// Each program is two pulses of an hour, at 100 times its id in millivolts and then at minus that.
data ModelJob { id: Int, owner: Member, is_half_done: Bool = false }

// `lines` has its steps and its ending.
data ModelResult {
  id: Int,
  owner: Member,
  state: Text = "waiting",
  lines: List<Text> = [],
  is_followed: Bool = true,
}

fn ModelResult.measured(self) -> Int { @lines.count(line => line.starts_with("step ")) }

fn ModelResult.room(self) -> Int {
  if @state == "aborted" { @measured() } else { 2 }
}

const model_keep_steps = 7

// `unread` is what each member has yet to be told.
type Model {
  jobs: List<ModelJob> = [],
  kept: List<ModelResult> = [],
  last_id: Int = 0,
  unread: [Text; 5] = ["", "", "", "", ""],
}

fn Model.tell(edit self, member: Member, line: Str) { @unread[Int(member)].add("{line}\n") }

// Tells a job's owner a line of it, after which it's in this state.
fn Model.report(edit self, job: ModelJob, state: Str, line: Str) {
  edit result = @kept.first_where(result => result.id == job.id) else return @tell(job.owner, line)
  result.state = state
  if not line.starts_with("started ") { result.lines.push(line) }
  if result.is_followed { @tell(job.owner, line) }
}

// After an hour the double layer is charged, so the current is that of 100 kΩ.
fn Model.end_step(edit self) {
  job = copy @jobs.first() else return
  (segment, current) = if job.is_half_done { (2, -job.id) } else { (1, job.id) }
  @report(
    job,
    "running",
    "step program={job.id} segment={segment} time={segment * 3_600_000}"
      + " code={32768 + 200 * current} potential={100 * current} current={current}",
  )
  @jobs[0].is_half_done = true
  if job.is_half_done {
    @report(job, "finished", "finished program={job.id}")
    _ = @jobs.remove(0)
  }
}

// Takes the action in the model. If it takes a line to do the same on the server, returns that line
// and who has to send it.
fn Model.act(edit self, action: Action) -> (Member, Text)? {
  match action {
    :submit(member) => {
      level = 100 * (@last_id + 1)
      if @jobs.count(job => job.owner == member) == 16 {
        @tell(member, "error reason=too_many_programs")
      } else if member.key != "" and @kept.sum(result => result.room()) + 2 > model_keep_steps {
        @tell(member, "error reason=store_full")
      } else {
        @last_id += 1
        if member.key != "" { @kept.push(ModelResult { id: @last_id, owner: member }) }
        @tell(member, "queued program={@last_id} place={@jobs.size} steps=2 duration=7200000")
        @jobs.push(ModelJob { id: @last_id, owner: member })
      }

      (member, "pulses {level}:3600000 -{level}:3600000\n")
    }
    :abort(member, place) => {
      id = @jobs.get(place)?.id else @last_id + 1
      if place >= @jobs.size {
        @tell(member, "error reason=no_such_program")
      } else if @jobs[place].owner != member {
        @tell(member, "error reason=not_yours")
      } else {
        job = @jobs.remove(place)
        if edit @kept.first_where(result => result.id == id) is some(result) {
          result.is_followed = true
        }

        @report(job, "aborted", "aborted program={id} reason=requested")
      }

      (member, "abort {id}\n")
    }
    :list(member) => {
      @tell(member, "queue size={@jobs.size}")
      for place, job in copy @jobs {
        @tell(
          member,
          "entry place={place} program={job.id} owner={job.owner.name_given}"
            + " yours={job.owner == member} duration=7200000",
        )
      }

      (member, "queue\n")
    }
    :results(member) => {
      own = @kept.filter(result => result.owner == member)
      @tell(member, "results size={own.size}")
      for result in own {
        @tell(
          member,
          "result program={result.id} state={result.state} measured={result.measured()} steps=2",
        )
      }

      (member, "results\n")
    }
    :fetch(member, place, after) => {
      id = @kept.get(place)?.id else @last_id + 1
      if @kept.get(place)?.owner != member {
        @tell(member, "error reason=no_such_program")
      } else if after > @kept[place].measured() {
        @tell(member, "error reason=bad_argument word=3")
      } else {
        @kept[place].is_followed = true
        @tell(member, "fetching program={id} after={after}")
        for line in copy @kept[place].lines[after..] { @tell(member, line) }
      }

      (member, "fetch {id} {after}\n")
    }
    :forget(member, place) => {
      id = @kept.get(place)?.id else @last_id + 1
      if @kept.get(place)?.owner != member {
        @tell(member, "error reason=no_such_program")
      } else if @jobs.any(job => job.id == id) {
        @tell(member, "error reason=not_ended")
      } else {
        _ = @kept.remove(place)
        @tell(member, "forgotten program={id}")
      }

      (member, "forget {id}\n")
    }
    :reconnect(member) => {
      close(member.name)
      @jobs.retain(job => job.owner != member or member.key != "")
      for edit result in @kept {
        if result.owner == member { result.is_followed = false }
      }

      @tell(member, "welcome name={member.name_given} compliance=5000 step=0.5 bits=16")
      (member, member.hello())
    }
    :wait_an_hour => {
      wait(1h)
      @end_step()
      none
    }
  }
}

test "every student is told just what a plain list of programs says" (actions: Actions) {
  with_server(["--compliance", "5000", "--keep-steps", "{model_keep_steps}"], () => {
    for member in Member.all {
      expect send(member.name, member.hello()).starts_with("welcome ")
    }

    var model = Model {}
    for action in actions {
      running = model.jobs.first()?.id
      sent = model.act(action)
      if model.jobs.first() is some(job) and job.id != running {
        model.report(copy job, "running", "started program={job.id}")
      }

      if sent is some((member, line)) {
        expect send(member.name, line) == replace(edit model.unread[Int(member)], "")
      }

      for member in Member.all {
        expect send(member.name, "") == replace(edit model.unread[Int(member)], "")
      }
    }
  })
}
