// These tests run the real main on a simulated network and clock.
import runtime
import server/scenarios { checkpoint, close, run_command, send_sigterm, wait }
import ./scenes/helpers {
  ann_key, hello, join, reconnect, run_large_sweep, send, send_until, small_staircase, whole_steps,
}

with scenarios

pub fn with_server(options: [Str] = [], scenario: fn()) {
  scenarios.run(main, settings: ["--listen", "127.0.0.1:8090"] + options, scenario)
}

test "the operator chooses the limits" {
  with_server(["--compliance", "1500.5", "--step", "0.0625", "--bits", "18"], () => {
    expect send("ann", "hello ann\n") == "welcome name=ann compliance=1500.5 step=0.0625 bits=18\n"
  })
}

test "the server doesn't start with limits that make no sense" {
  option = each(
    "--compliance 0",
    "--compliance -5",
    "--step 0",
    "--step 0.0000001",
    "--bits 0",
    "--bits 33",
    "--keep-steps -1",
  )
  scenarios.run(main, autostart: false, () => {
    expect run_command("--listen 127.0.0.1:8090 {option}").exit_code == 2
  })
}

test "a second server can't take the first one's address" {
  with_server(() => {
    expect run_command("--listen 127.0.0.1:8090").exit_code == 1
    join("ann")
  })
}

test "the compiler and the cell both go by the operator's limits" {
  with_server(["--compliance", "100", "--step", "4", "--bits", "8"], () => {
    join("ann")
    expect send("ann", "pulses 104:99\nsweep 100 0 -2\n") == """
      refused segment=1 reason=beyond_compliance potential=104 nearest=100
      refused segment=1 reason=off_grid potential=-2 nearest=0

      """

    // This is the current for 100 mV, which the cell only sees if it reads the code in the same
    // way.
    expect send_until("ann", "pulses 100:99\n", "finished")
      .contains(" code=153 potential=100 current=37.420065\n")
  })
}

test "a shutdown aborts every program at once, and tells the students" {
  with_server(() => {
    join("ann")
    join("bo")
    _ = send("ann", each("pulses 0:3600000\n", "sweep 500 -2000 2000\n"))
    _ = send("bo", "pulses 0:1\n")
    since = checkpoint()
    simulate(only: [], () => send_sigterm())

    expect since.exit_codes() == [0]
    expect checkpoint().at - since.at < 1000
    expect send("ann", "").ends_with("bye reason=shutting_down\n")
    expect send("bo", "") == "bye reason=shutting_down\n"
    expect since.was_logged(`aborted student="ann" program=1`)
    expect since.was_logged(`aborted student="bo" program=2`)
  })
}

test "a student's results list their kept programs, and nobody else's" {
  with_server(() => {
    join("ann", ann_key)
    join("bo")
    expect send("ann", "results\n") == "results size=0\n"
    _ = send("ann", "sweep 100 0 1\npulses 0:1 0:3600000\npulses 0:1\npulses 0:1\n")
    _ = send("bo", "pulses 0:1\n")
    reconnect("ann", ann_key)
    expect send("ann", "abort 3\nresults\n") == """
      aborted program=3 reason=requested
      results size=4
      result program=1 state=finished measured=5 steps=5
      result program=2 state=running measured=1 steps=2
      result program=3 state=aborted measured=0 steps=1
      result program=4 state=waiting measured=0 steps=1

      """
    expect send("bo", "results\n") == "results size=0\n"
  })
}

test "a student can leave, and fetch the steps that they haven't got" {
  with_server(() => {
    join("ann", ann_key)
    expect send_until("ann", "sweep 100 0 1\n", "queued", 1s)
      .starts_with("queued program=1 place=0 steps=5 duration=25\n")
    close("ann")
    wait(1s)
    join("ann", ann_key)
    expect send("ann", "results\nfetch 1 3\nfetch 1 5\nfetch 1 6\nabort 1\n") == """
      results size=1
      result program=1 state=finished measured=5 steps=5
      fetching program=1 after=3
      step program=1 segment=2 time=20 code=32769 potential=0.5 current=0.407227
      step program=1 segment=2 time=25 code=32768 potential=0 current=-0.088204
      finished program=1
      fetching program=1 after=5
      finished program=1
      error reason=bad_argument word=3
      error reason=no_such_program

      """
  })
}

test "a kept program can be fetched before it starts" {
  with_server(() => {
    join("bob")
    join("cy")
    join("ann", ann_key)
    _ = send("bob", "pulses 0:3600000\n")
    expect send("ann", "pulses 250:100 0:100\n").starts_with("queued program=2 ")
    close("ann")
    expect send("cy", "pulses 1:1\nabort 2\n")
      == "queued program=3 place=2 steps=1 duration=1\nerror reason=not_yours\n"

    join("ann", ann_key)
    expect send("ann", "queue\n")
      .contains("entry place=1 program=2 owner=ann yours=true duration=200\n")
    expect send("ann", "forget 2\n") == "error reason=not_ended\n"
    expect send("ann", "fetch 2\n") == "fetching program=2 after=0\n"
    close("bob")
    expect send_until("ann", "", "finished") == """
      started program=2
      step program=2 segment=1 time=100 code=33268 potential=250 current=92.635092
      step program=2 segment=2 time=200 code=32768 potential=0 current=-57.309497
      finished program=2

      """
    expect send_until("cy", "", "finished").starts_with("started program=3\n")
  })
}

test "a program that's aborted while it's being fetched ends once, after its last step" {
  with_server(() => {
    join("ann", ann_key, on: "first")
    _ = send_until("first", "pulses 500:10 0:3600000\n", "step ")
    join("ann", ann_key)
    expect send("first", "") == "bye reason=replaced\n"
    expect send("ann", "results\nfetch 1\nabort 1\nresults\nfetch 1 1\n") == """
      results size=1
      result program=1 state=running measured=1 steps=2
      fetching program=1 after=0
      step program=1 segment=1 time=10 code=33768 potential=500 current=452.442332
      aborted program=1 reason=requested
      results size=1
      result program=1 state=aborted measured=1 steps=2
      fetching program=1 after=1
      aborted program=1 reason=requested

      """
  })
}

test "fetching a program that's being sent starts over, and its later steps come once" {
  with_server(() => {
    join("ann", ann_key)
    _ = send_until("ann", "pulses 0:10 0:5000\n", "step ")
    expect send_until("ann", "fetch 1\n", "finished") == """
      fetching program=1 after=0
      step program=1 segment=1 time=10 code=32768 potential=0 current=0
      step program=1 segment=2 time=5010 code=32768 potential=0 current=0
      finished program=1

      """
  })
}

test "forgetting a program doesn't cut its fetch short" {
  with_server(() => {
    lines = run_large_sweep()
    expect send_until("ann", "fetch 1\nforget 1\nresults\n", "results")
      == "fetching program=1 after=0\n{lines}forgotten program=1\nresults size=0\n"
  })
}

test "a kept program counts in full until it's dropped, or by its measured steps once aborted" {
  with_server(["--keep-steps", "10"], () => {
    join("ann", ann_key)
    join("bob")
    since = checkpoint()
    _ = send_until("ann", "sweep 100 0 1\n", "finished")
    expect send("ann", "pulses 0:3600000 0:1 0:1 0:1 0:1\n").starts_with("queued program=2 ")
    expect send("ann", "pulses 0:1\npulses 0.3:1\n") == """
      error reason=store_full
      refused segment=1 reason=off_grid potential=0.3 nearest=0.5

      """
    expect since.was_logged(`refused student="ann" reason="store_full"`)
    expect send("bob", "pulses 0:1\n").starts_with("queued program=3 ")

    expect send("ann", "abort 2\n") == "aborted program=2 reason=requested\n"
    expect send_until("ann", "sweep 100 0 1\n", "finished").starts_with("queued program=4 ")
    expect send("ann", "pulses 0:1\n") == "error reason=store_full\n"
    expect send("ann", "forget 1\npulses 0:1\n")
      .starts_with("forgotten program=1\nqueued program=5 ")
  })
}

test "a kept sweep with a height takes room for its own steps, and only its key fetches it" {
  key = "k".repeat(64)
  with_server(["--keep-steps", "10"], () => {
    join("ann", key)
    expect send("ann", "sweep 100 0 10\n") == "error reason=store_full\n"
    expect send_until("ann", "sweep 100:5 0 10\n", "queued", 1s)
      .starts_with("queued program=1 place=0 steps=5 duration=250\n")
    close("ann")
    wait(1s)
    join("ann", "{key[..63]}K", on: "other")
    expect send("other", "fetch 1\n") == "error reason=no_such_program\n"
    join("ann", key)
    expect send("ann", "fetch 1 3\n").lines()
      == ["fetching program=1 after=3"] + small_staircase.lines()[3..]
  })
}

test "there's room for 5,000,000 steps, unless the operator says otherwise" {
  with_server(() => {
    join("ann", ann_key)
    join("bob")
    _ = send("bob", "pulses 0:3600000\n")
    expect send("ann", "sweep 100{" -1000 1000".repeat(625)}\n") == "error reason=store_full\n"
    expect send("ann", "sweep 100{" -1000 1000".repeat(624)} -1000 999.5\n")
      .starts_with("queued program=2 place=1 steps=4999999 ")
    expect send("ann", "pulses 0:1\n").starts_with("queued program=3 ")
    expect send("ann", "pulses 0:1\n") == "error reason=store_full\n"
  })
}

test "1,000 programs are kept, whoever's they are, and none is dropped to make room" {
  with_server(() => {
    join("ann", ann_key)
    join("bo", "daisy-7-7")
    _ = send("bo", "pulses 0:3600000\n")
    for id in 2..=1000 {
      expect send("ann", "pulses 0:1\nabort {id}\n").starts_with("queued program={id} ")
    }

    expect send("ann", "pulses 0:1\n") == "error reason=store_full\n"
    expect send("ann", "results\n").starts_with("results size=999\nresult program=2 ")
    expect send("ann", "forget 2\npulses 0:1\n").contains("queued program=1001 ")
    expect send("ann", "results\n").starts_with("results size=999\nresult program=3 ")
  })
}

test "a quota on the queue, or a lack of memory, comes ahead of store_full" {
  with_server(["--keep-steps", "16"], () => {
    join("ann", ann_key)
    expect send("ann", "pulses 0:3600000\n".repeat(17)).ends_with("=too_many_programs\n")
    join("bo", "daisy-7-7")
    expect send("bo", "pulses 0:1\n") == "error reason=store_full\n"

    runtime.simulate_memory_shortage(true)
    expect send("bo", "pulses 0:1\n") == "error reason=queue_full\n"
    runtime.simulate_memory_shortage(false)

    for i in 0..15 {
      join("guest-{i}")
      _ = send("guest-{i}", "pulses 0:1\n".repeat(16))
    }

    expect send("bo", "pulses 0:1\n") == "error reason=queue_full\n"
  })
}

// What `results` says when just these programs are kept, and each has finished its one step.
fn finished_results(first: Int, last: Int) -> Text {
  var lines = "results size={last - first + 1}\n"
  for id in first..=last {
    lines.add("result program={id} state=finished measured=1 steps=1\n")
  }

  lines
}

test "results are dropped a week after their program ends" {
  with_server(() => {
    join("ann", ann_key)
    since = checkpoint()
    _ = send("ann", "pulses 0:3600000\n".repeat(16))
    reconnect("ann", ann_key)
    expect send("ann", "pulses 0:3600000\n") == "error reason=too_many_programs\n"
    close("ann")

    // The clock moves in jumps, which have to be short for the first program to end on time.
    wait(2h, jumps: 1000)
    wait(7 * 24h - 90m)
    join("ann", ann_key)
    expect send("ann", "results\n") == finished_results(1, 16)
    close("ann")

    wait(1h)
    expect since.was_logged(`dropped student="ann" program=1 reason="expired"`)
    join("ann", ann_key)
    expect send("ann", "results\n") == finished_results(2, 16)
  })
}

test "an aborted program's week starts at its abort, and ends even during a long step" {
  with_server(() => {
    join("ann", ann_key)
    _ = send("ann", "pulses 0:3600000\npulses 0:604800000\npulses 0:1\nabort 3\n")
    wait(7 * 24h - 1m)
    expect send("ann", "results\n").contains("result program=3 state=aborted ")
    wait(2m)
    expect send("ann", "results\n").starts_with("results size=2\n")
  })
}

test "a shutdown aborts kept programs too, whether or not their owner is connected" {
  with_server(() => {
    join("ann", ann_key)
    _ = send("ann", "pulses 0:3600000\npulses 0:1\n")
    is_connected = each(true, false)
    if not is_connected { close("ann") }
    since = checkpoint()
    simulate(only: [], () => send_sigterm())

    expect since.exit_codes() == [0]
    expect checkpoint().at - since.at < 1000
    if is_connected { expect send("ann", "") == "bye reason=shutting_down\n" }
    for id in 1..=2 {
      expect since.was_logged("aborted student=\"ann\" program={id} reason=\"shutting_down\"")
    }
  })
}

// A script's way to collect: it counts its whole `step` lines, and asks for the rest. It stays for
// each of these times and then drops its connection, or leaves it to be replaced.
type StayMs = Int where 0 <= it <= 900
data Visit { stay_ms: StayMs, away_ms: StayMs, is_closed: Bool }
type Visits = List<Visit> where it.size <= 6

// It doesn't wait for `welcome`, so a visit can end before even that has come.
fn resume_after(steps: [Text]) -> Text { hello("ann", ann_key) + "fetch 1 {steps.size}\n" }

test "a student gets each step once and in order, however often their connection drops" (
  visits: Visits,
  is_memory_short: Bool,
) {
  set_time_limit(120s)
  sweep = "sweep 250 -200 200\n"
  with_server(() => {
    join("ann", ann_key, on: "ann-0")
    var steps = whole_steps(send("ann-0", sweep, 10ms))
    runtime.simulate_memory_shortage(is_memory_short)
    for i, visit in visits {
      if visit.is_closed { close("ann-{i}") }
      wait(1ms * visit.away_ms)
      steps += whole_steps(send("ann-{i + 1}", resume_after(steps), 1ms * visit.stay_ms))
    }

    rest = send_until("last", resume_after(steps), "finished")
    expect rest.ends_with("finished program=1\n")
    steps += whole_steps(rest)

    runtime.simulate_memory_shortage(false)
    join("bob")
    live = send_until("bob", sweep, "finished").replace("program=2", "program=1")
    expect steps.size == 1601 and steps == whole_steps(live)
  })
}

// The last two have Ann's name, and each has a key of their own.
table Member | name_given: Str | key: Str {
  ann        | "ann"           | ""
  bo         | "bo"            | ""
  cy         | "cy"            | ""
  tulip      | "ann"           | "tulip-42x"
  daisy      | "ann"           | "daisy-42x"
}

fn Member.hello(self) -> Text { "hello {@name_given} {@key}\n" }

type Place = Int where 0 <= it <= 3

// An abort names the program at a place in the queue, or one that doesn't exist if there's none.
// A fetch or a forget names one of the kept programs in the same way, whoever's it is.
type Action =
  | submit(Member)
  | abort(Member, Place)
  | list(Member)
  | results(Member)
  | fetch(Member, Place, after: Place)
  | forget(Member, Place)
  | reconnect(Member)
  | wait_an_hour

type Actions = List<Action> where it.size <= 40

// Each program is two pulses of an hour, at 100 times its id in millivolts and then at minus that.
data ModelJob { id: Int, owner: Member, is_half_done: Bool = false }

// `lines` has its steps and its ending.
data ModelResult {
  id: Int,
  owner: Member,
  state: Text = "waiting",
  lines: List<Text> = [],
  is_followed: Bool = true,
}

fn ModelResult.measured(self) -> Int { @lines.count(line => line.starts_with("step ")) }

fn ModelResult.room(self) -> Int {
  if @state == "aborted" { @measured() } else { 2 }
}

const model_keep_steps = 7

// `unread` is what each member has yet to be told.
type Model {
  jobs: List<ModelJob> = [],
  kept: List<ModelResult> = [],
  last_id: Int = 0,
  unread: [Text; 5] = ["", "", "", "", ""],
}

fn Model.tell(edit self, member: Member, line: Str) { @unread[Int(member)].add("{line}\n") }

// Tells a job's owner a line of it, after which it's in this state.
fn Model.report(edit self, job: ModelJob, state: Str, line: Str) {
  edit result = @kept.first_where(result => result.id == job.id) else return @tell(job.owner, line)
  result.state = state
  if not line.starts_with("started ") { result.lines.push(line) }
  if result.is_followed { @tell(job.owner, line) }
}

// After an hour the double layer is charged, so the current is that of 100 kΩ.
fn Model.end_step(edit self) {
  job = copy @jobs.first() else return
  (segment, current) = if job.is_half_done { (2, -job.id) } else { (1, job.id) }
  @report(
    job,
    "running",
    "step program={job.id} segment={segment} time={segment * 3_600_000}"
      + " code={32768 + 200 * current} potential={100 * current} current={current}",
  )
  @jobs[0].is_half_done = true
  if job.is_half_done {
    @report(job, "finished", "finished program={job.id}")
    _ = @jobs.remove(0)
  }
}

// Takes the action in the model. If it takes a line to do the same on the server, returns that line
// and who has to send it.
fn Model.act(edit self, action: Action) -> (Member, Text)? {
  match action {
    :submit(member) => {
      level = 100 * (@last_id + 1)
      if @jobs.count(job => job.owner == member) == 16 {
        @tell(member, "error reason=too_many_programs")
      } else if member.key != "" and @kept.sum(result => result.room()) + 2 > model_keep_steps {
        @tell(member, "error reason=store_full")
      } else {
        @last_id += 1
        if member.key != "" { @kept.push(ModelResult { id: @last_id, owner: member }) }
        @tell(member, "queued program={@last_id} place={@jobs.size} steps=2 duration=7200000")
        @jobs.push(ModelJob { id: @last_id, owner: member })
      }

      (member, "pulses {level}:3600000 -{level}:3600000\n")
    }
    :abort(member, place) => {
      id = @jobs.get(place)?.id else @last_id + 1
      if place >= @jobs.size {
        @tell(member, "error reason=no_such_program")
      } else if @jobs[place].owner != member {
        @tell(member, "error reason=not_yours")
      } else {
        job = @jobs.remove(place)
        if edit @kept.first_where(result => result.id == id) is some(result) {
          result.is_followed = true
        }

        @report(job, "aborted", "aborted program={id} reason=requested")
      }

      (member, "abort {id}\n")
    }
    :list(member) => {
      @tell(member, "queue size={@jobs.size}")
      for place, job in copy @jobs {
        @tell(
          member,
          "entry place={place} program={job.id} owner={job.owner.name_given}"
            + " yours={job.owner == member} duration=7200000",
        )
      }

      (member, "queue\n")
    }
    :results(member) => {
      own = @kept.filter(result => result.owner == member)
      @tell(member, "results size={own.size}")
      for result in own {
        @tell(
          member,
          "result program={result.id} state={result.state} measured={result.measured()} steps=2",
        )
      }

      (member, "results\n")
    }
    :fetch(member, place, after) => {
      id = @kept.get(place)?.id else @last_id + 1
      if @kept.get(place)?.owner != member {
        @tell(member, "error reason=no_such_program")
      } else if after > @kept[place].measured() {
        @tell(member, "error reason=bad_argument word=3")
      } else {
        @kept[place].is_followed = true
        @tell(member, "fetching program={id} after={after}")
        for line in copy @kept[place].lines[after..] { @tell(member, line) }
      }

      (member, "fetch {id} {after}\n")
    }
    :forget(member, place) => {
      id = @kept.get(place)?.id else @last_id + 1
      if @kept.get(place)?.owner != member {
        @tell(member, "error reason=no_such_program")
      } else if @jobs.any(job => job.id == id) {
        @tell(member, "error reason=not_ended")
      } else {
        _ = @kept.remove(place)
        @tell(member, "forgotten program={id}")
      }

      (member, "forget {id}\n")
    }
    :reconnect(member) => {
      close(member.name)
      @jobs.retain(job => job.owner != member or member.key != "")
      for edit result in @kept {
        if result.owner == member { result.is_followed = false }
      }

      @tell(member, "welcome name={member.name_given} compliance=5000 step=0.5 bits=16")
      (member, member.hello())
    }
    :wait_an_hour => {
      wait(1h)
      @end_step()
      none
    }
  }
}

test "every student is told just what a plain list of programs says" (actions: Actions) {
  with_server(["--compliance", "5000", "--keep-steps", "{model_keep_steps}"], () => {
    for member in Member.all {
      expect send(member.name, member.hello()).starts_with("welcome ")
    }

    var model = Model {}
    for action in actions {
      running = model.jobs.first()?.id
      sent = model.act(action)
      if model.jobs.first() is some(job) and job.id != running {
        model.report(copy job, "running", "started program={job.id}")
      }

      if sent is some((member, line)) {
        expect send(member.name, line) == replace(edit model.unread[Int(member)], "")
      }

      for member in Member.all {
        expect send(member.name, "") == replace(edit model.unread[Int(member)], "")
      }
    }
  })
}
