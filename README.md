# Shared potentiostat controller

This server lets a group of students share one electrochemical cell from their own machines. The cell
is simulated. A student sends a *program*, which is a cyclic sweep or a train of pulses. The server
checks it against the cell's limits, compiles it into codes for the converter (the DAC), and runs it
when its turn comes. Its owner is sent the current at every step. A student who gives a key can leave,
and collect the results later.

## Running a first sweep

Run this in bash, from the top of the project. It builds and starts the server, sweeps from 0 to 500
to −500 mV and back at 200 mV/s, saves the steps in tmp/steps.txt, and stops the server. The sweep
takes ten seconds.

```bash
stet build
tmp/main --listen 127.0.0.1:9000 2> tmp/server.log &
sleep 1

exec 3<> /dev/tcp/127.0.0.1/9000
printf 'hello ann\nsweep 200 0 500 -500\n' >&3
sed -E '/^(finished|aborted|refused|error|bye) /q' <&3 > tmp/replies.txt
exec 3>&-
grep '^step ' tmp/replies.txt > tmp/steps.txt

kill $!
```

The file then has 4,001 lines, with times in ms, potentials in mV and currents in µA. It begins:

    step program=1 segment=1 time=2.5 code=32768 potential=0 current=0
    step program=1 segment=1 time=5 code=32769 potential=0.5 current=0.487657

If you change the sweep and get no steps, the last line of tmp/replies.txt says why.

## Running the server

The server needs `--listen`, and its other options have defaults.

| Option | Default | Meaning |
|-|-|-|
| `--listen HOST:PORT` | | Where students connect. Anyone who can reach it may use the cell, so keep it to the lab's network |
| `--compliance MV` | 2000 | The largest potential allowed, in either direction |
| `--step MV` | 0.5 | The converter's step size |
| `--bits N` | 16 | The converter's width. Codes run from 0 to 2^N − 1, and the middle one is 0 mV |
| `--keep-steps N` | 5000000 | How many steps may be kept, for all students together. Each takes 32 bytes of memory |

`--compliance` and `--step` take up to six decimals.

The environment variable `STET_MEMORY` sets the server's memory limit, as in `STET_MEMORY=512M`. Without
it, the limit is that of the container, or else all of the machine's memory.

Compiled, refused, queued, finished, aborted and dropped programs are logged to standard error. Limit
the log's size: every refusal is logged, and one script that kept retrying wrote nearly 3 MB a second.

Stop the server with SIGTERM or SIGINT. **SIGHUP, which closing its terminal sends, ends it without a
goodbye:** students get no `bye`, and no program is logged as aborted.

### When memory is short

The server always leaves enough memory for its connections, so that nobody is cut off for lack of it.
Queued programs, kept results and unread lines share the rest, and **memory is short** when they have
used that up. It stops being short as programs end, results are dropped or students leave.

There's a *place* for one connection in each 512 KiB of the limit. The server uses up to 70% of the
limit, and out of that it leaves 176 KiB for each place, taken or not, and 160 KiB more for each student
who's connected. So with few students about a third of the limit is free for programs and results, and
with every place taken about 4%.

While memory is short, you can still see the queue, abort and fetch. These things change:

- A program gets `queue_full`, unless it's sent without a key and has at most 8 steps and 8 segments.
- A line of over 1 KiB gets `queue_full` without being checked, even if memory was only short while
  part of the line arrived.
- Fewer of your lines may wait unread: 300 lines of replies and, without a key, 2,000 steps.

## The protocol

A student opens a TCP connection, and sends one command on each line. The example above does that
from bash, and any program that can send and read lines of text will do. Without a key, stay connected
until your programs have ended, or they're aborted. Here, `>` marks what the student sends.

    > hello ann
    welcome name=ann compliance=2000 step=0.5 bits=16
    > sweep 100 0 500 -500.3
    refused segment=2 reason=off_grid potential=-500.3 nearest=-500.5
    > sweep 100 0 1
    queued program=1 place=0 steps=5 duration=25
    started program=1
    step program=1 segment=1 time=5 code=32768 potential=0 current=0
    step program=1 segment=1 time=10 code=32769 potential=0.5 current=0.475621
    step program=1 segment=1 time=15 code=32770 potential=1 current=0.928063
    step program=1 segment=2 time=20 code=32769 potential=0.5 current=0.407227
    step program=1 segment=2 time=25 code=32768 potential=0 current=-0.088204
    finished program=1
    > pulses 250:60000 0:1000
    queued program=2 place=0 steps=2 duration=61000
    started program=2
    > queue
    queue size=1
    entry place=0 program=2 owner=ann yours=true duration=61000
    > abort 2
    aborted program=2 reason=requested

A sweep's first step applies its first vertex. It then moves by one converter step at a time, unless
its rate carries a height. This one scans at 100 mV/s in steps of 5 mV:

    > sweep 100:5 0 10
    queued program=3 place=0 steps=5 duration=250
    started program=3
    step program=3 segment=1 time=50 code=32768 potential=0 current=0
    step program=3 segment=1 time=100 code=32778 potential=5 current=3.037202
    step program=3 segment=1 time=150 code=32788 potential=10 current=4.889904
    step program=3 segment=2 time=200 code=32778 potential=5 current=-0.046614
    step program=3 segment=2 time=250 code=32768 potential=0 current=-3.045506
    finished program=3
    > sweep 100:5 0 12
    refused segment=1 reason=off_height potential=12 nearest=10

A height has to be above 0, and a whole number of converter steps. Every step lasts for the height
over the rate, and each vertex has to be a whole number of heights from the first. **With a height, a
suggested potential may be refused in turn,** since only `off_height` takes the height into account.
`sweep 100:5 0 12.2` is told `nearest=12`, and 12 is then `off_height`.

Potentials and heights are in mV, times in ms, scan rates in mV/s and currents in µA, with up to six
decimals. A vertex or a level may have any number of decimals, written out or by an exponent. It's
judged by its exact value and never rounded. If it has a nonzero digit past the sixth decimal it's
always refused, and `potential` repeats it just as it was sent.

| Command | What it does |
|-|-|
| `hello NAME [KEY]` | Comes first. A name is up to 32 ASCII letters, digits, `-`, `_` and `.`, and a key is 8 to 64 of them |
| `sweep RATE[:HEIGHT] VERTEX VERTEX …` | Starts at the first vertex, scans to each of the others in steps of HEIGHT, and returns to the first. Segment n runs from the nth vertex to the next |
| `pulses LEVEL:WIDTH …` | Holds each level for its width. Segment n is the nth pulse |
| `queue` | Lists the queue. Place 0 is the program on the cell |
| `abort PROGRAM` | Aborts a running or waiting program of yours |
| `results` | Lists your kept programs by number, each as `waiting`, `running`, `finished` or `aborted` |
| `fetch PROGRAM [N]` | Sends a kept program's steps after the first N, goes on live, and ends with `finished` or `aborted`. N is from 0, the default, to the number measured |
| `forget PROGRAM` | Drops the results of a kept program that has ended. An earlier fetch still completes |

Each command gets one reply, in order. `started`, `step`, `finished` and `aborted` lines may arrive
between replies. A step's current is measured at the end of its dwell time.

**A command is only sure to count once its reply has come.** A script that sends three aborts and closes
without reading may abort only the first, and its other programs then run.

| Line | Its `reason` |
|-|-|
| `refused` | `off_grid`, `beyond_compliance`, `beyond_converter`, `off_height` (a vertex that the steps would pass over, with the `nearest` that they can land on), `too_fast` (a dwell under 0.1 ms) or `too_long` (a program over a week) |
| `error` | `unknown_command`, `missing_argument`, `bad_argument` (with the first bad `word`, counting from 1), `line_too_long` (over 64 KiB), `too_many_programs` (16 waiting or running for a student), `queue_full` (256 programs, or no memory), `store_full`, `no_such_program`, `not_yours` or `not_ended` |
| `aborted` | `requested`, or `not_reading` if you have no key and fall 100,000 steps behind, or 2,000 when memory is short |
| `bye` | `expected_hello`, `replaced`, `timed_out`, `server_full` or `shutting_down`. The connection then closes |

The cell is a dummy cell: 1 kΩ in series with 99 kΩ and 100 µF in parallel.

## Reading slowly

- Your commands take effect whether or not you're reading, with a key or without, and their replies
  come in order. They only wait once **100,000 lines of replies** are unsent, or **300** when memory is
  short, and go on when you read. Steps don't count toward that, and each entry of a listing does.
- Once unread lines have filled your connection, you're disconnected after **ten minutes** without any
  sign of reading. Without a key, the steps that you hadn't been sent are lost.
- **100 steps a second is a safe pace.** Your system only shows that you're reading each time you've
  emptied about a sixteenth of its receive buffer. That buffer grows when you read fast, and this pace
  allows for one of 32 MB. 20 steps a second is safe if you read that slowly from the start.
- Without a key, a program that gets too far ahead of you is aborted as `not_reading`, at any pace.
  You still get every step that it measured.

## Leaving and collecting

Say hello with a key of your own choosing, and every program that's accepted from you is kept. It
holds its place and runs, however your connection ends.

    > hello ann tulip-42x
    welcome name=ann compliance=2000 step=0.5 bits=16
    > sweep 100 0 1
    queued program=1 place=0 steps=5 duration=25

Ann disconnects here, with three steps saved. When she comes back, she's sent nothing until she asks.

    > hello ann tulip-42x
    welcome name=ann compliance=2000 step=0.5 bits=16
    > results
    results size=1
    result program=1 state=finished measured=5 steps=5
    > fetch 1 3
    fetching program=1 after=3
    step program=1 segment=2 time=20 code=32769 potential=0.5 current=0.407227
    step program=1 segment=2 time=25 code=32768 potential=0 current=-0.088204
    finished program=1
    > forget 1
    forgotten program=1

- **Keys travel unencrypted, and can't be recovered.** Anyone who can watch the network can read
  yours, so don't use a password. If you lose it, nobody can collect or abort your programs.
- **A script must keep its sending side open until its fetch ends.** Closing only that side, as
  `shutdown(SHUT_WR)` or `nc -N` does, counts as disconnecting. One script that did so got 99 of its
  16,001 steps. Read up to `finished` or `aborted` first. If you were cut off, fetch again.
- Your name and key together identify you, and there's no registration. A mistyped key is somebody
  else, who has no results. If you're already connected, the older connection gets
  `bye reason=replaced`.
- After a drop, fetch with the number of whole `step` lines that you have. Fetching a program that's
  already being sent starts over from the new reply. `started` only comes if the program starts after
  the fetch.
- **Don't resume a fetch across a restart of the server.** Program numbers start from 1 again, so you
  could join the steps of two different experiments.
- Your commands take effect during a fetch, but their replies follow the steps already measured.
- Results are dropped a week after their program ends, and never sooner to make room. A restart loses
  everything.
- The server keeps at most 1,000 programs and `--keep-steps` steps. A program counts in full until
  it's dropped, or by its measured steps once it's aborted. One that doesn't fit gets `store_full`,
  unless a refusal, `too_many_programs` or `queue_full` applies. One that fits, but whose results the
  memory couldn't hold, gets `queue_full` when it's sent.

## What's proved and what's tested

A *proved* rule has been shown by the compiler to hold for every input. A *tested* one has been tried
on many examples. For a student, these are proved:

- Your program is compiled to exactly the potentials that you sent, in order, and none is rounded. If
  that can't be done, it's refused, with the first segment at fault and the nearest potential that the
  grid and the limits allow.
- The cell never gets a potential beyond the compliance limit, or a code that the converter lacks. One
  link in that proof is checked at run time, for every program.
- One program drives the cell at a time, in the order they were accepted. An aborted one releases the
  cell before the next starts, and no other student can abort yours.
- Each step that's run is measured once and in order, and no other student is sent the measurement. If
  you gave a key, it's kept for you to fetch.

These are only tested:

- Your text is split into lines and words correctly, a number with over six decimals is read
  correctly, and the server's lines are written correctly and reach you.
- Steps keep to their times on the clock, your program's turn comes, and the currents are right.
- Short memory never costs you your connection, and your abort works while you aren't reading.
- A fetch goes on to your program's end, and slow readers and full servers are handled as described.

`stet prove` checks the proofs, and `stet test --scripts` runs the tests. The rest of this page has the
details. There, the *controller* is the part of the server that runs the queue and the cell. The
*store* is the part that holds kept programs' results, and an *outbox* for each connection, with the
lines that are waiting to be sent to it.

### What's proved

Compiling a program:

- A program is compiled from just the numbers that you sent, in order. None of them is rounded.
- A pulse train's steps are exactly its levels, each for its width. A sweep's are its first vertex
  and then one height at a time on the way round, so it reaches each vertex in a whole number of
  steps.
- A sweep's dwell time is the height over the rate, to the nearest nanosecond. That gives the rate
  that was asked for, to within five parts in a million.
- A sweep without a height is compiled with a height of one converter step, and is never `off_height`.
- A program compiles if all of its potentials are allowed, its steps land on each vertex, no dwell is
  too short and it doesn't run too long. Otherwise it's refused.
- A refusal names the first segment at fault, and gives a true reason. It suggests the nearest
  potential that's on the grid and within the limits. Only `off_height` also takes the height into
  account, and suggests the nearest that the steps can land on. This holds for any number of decimals,
  but reading more than six is only tested.
- A program's `duration`, in its `queued` reply and in the queue's listing, is the sum of its steps'
  dwell times.

The cell:

- The cell, the compiler and the controller all get the limits that the operator set. Every code that
  the cell is given is in the converter's range and within that compliance limit. This rests on one
  check at run time, described below.
- A running program's steps are applied once each and in order, and each is measured once, with its
  own dwell time, before the next. The controller reports it `finished` only after the last.
- A program is cut short only if its owner aborts it, if an owner without a key leaves or falls too
  far behind, or if the server is stopping. Once an owner without a key is 2,000 steps behind, memory
  is checked before each step.
- The cell is connected for one program at a time, is given codes only while it's connected, and is
  released before it's connected again, whether the program finished or was aborted.

The queue, and who is told what:

- A compiled program is queued unless a quota is reached, memory is short or there's no room to keep
  it. The queue stays in the order of acceptance, and only the program at its front runs.
- An abort takes out just the program that it names, and only for its owner. When the controller
  is told that a student has left, it takes out all of their programs if they have no key, none if
  they have one, and nobody else's. A connection sends commands to the controller only as the student
  that it said hello as.
- Once the server has read a valid `abort` or `queue`, on a line of up to 1 KiB, it never turns it
  away for lack of memory. That there's enough left to answer it is only tested, and so is that the
  server reads it while you aren't reading.
- When a command can't be read and gets `bad_argument`, the word that's named is bad or one too many,
  and every argument before it is good.
- Each measurement goes into one outbox at most: that of its owner's connection, if that connection
  sent or fetched the program. It goes in once, in order and as it was measured.
- An outbox keeps its lines in order, a connection is sent only its own, and a new one's starts empty.

Kept programs:

- A program that's queued for a student with a key is kept, and only after the checks for room and
  for memory have passed. Each step that it measures is added to its results, whether or not its owner
  is connected. Connecting, disconnecting and reading change no results.
- You can fetch only your own kept programs, and the store serves any of them, from any step so far.
  It puts exactly the later steps into your outbox, in order, and then each new step once. It adds
  `finished` or `aborted` if it has the program down as ended.
- While the server runs, results are only dropped once the store has their program down as ended, and
  then by their owner's `forget`, or when a week has passed. Dropping them takes nothing out of an
  outbox.
- Nothing that's done under one name and key changes the results or the outbox of another.

### Where the proofs stop

- **Between a connection and the controller.** Each side is proved by itself, and that a request
  arrives as it was sent is left to the library and the tests. So the controller checks at run time
  that each program was compiled for the cell's limits, and stops the server if not.
- **Between the controller and the store.** These are also proved apart. It's only tested that every
  `fetch` reaches the store, and that the store has a program down as ended just when it has ended. So
  it isn't proved that a fetch never ends early, or that a running program's results can't be dropped.
  The store checks at run time that a program's number is new, and that a step belongs to its program
  and has room.
- **At the socket.** The proofs begin once a line has been split into words, and end where a line
  leaves an outbox.
- **At the clock.** The proofs say what happens and in which order, but not when, or that a waiting
  program ever starts.

Arithmetic that isn't proved to fit is checked at run time.

### What's only tested

- Splitting input into lines and words, that a well-formed command is understood, reading `hello` and
  the options, and writing messages to the socket. That includes a step's `segment`, a program's
  `steps`, and the `started`, `aborted` and `error` lines.
- Reading a potential with a nonzero digit past the sixth decimal: its first six, and whether the rest
  come to under, just or over half of the sixth. Whole replies are compared with exact arithmetic,
  for up to 1,100 decimals.
- Which words count as bad, that `missing_argument` comes first, and which of two potentials an
  `off_height` suggests when they're equally near both the vertex and 0 mV.
- That steps keep to their dwell times on the clock, that the next program then starts, and the
  simulated currents themselves. The clock is only good to about 1 ms, and after the server has been
  held up, steps are shortened by up to 100 ms in all.
- That the checks for memory leave enough of it, so that nobody loses their connection to a large
  program, unread lines or an unfinished line, even with every place taken. The budget is proved to
  add up, but only from estimates of what each thing takes.
- The listing in `results`, counting the room for kept programs, and which error comes first. That
  results are dropped soon after their week, and that their memory is really set aside and given back.
- That a replaced connection is told and closed, that a fetch doesn't hold up the cell, and that
  commands take effect while a connection is full. No key is in the log, and the compiler refuses code
  that would print one once it has been read.
- That nothing another student is told depends on a pulse train's levels.
- That a connection without a key gives up its programs when it ends, and the handling of slow readers,
  a full server (where a silent connection gives way to a newcomer), shutdown and the log. The values
  of the quotas and of the limits on timing are tested too.
- All that five students are told, two of them with keys, is compared with a plain model. Students who
  submit, abort and leave at once are tested in simulation. The scripts in test/ run the fastest sweep,
  a full queue of the largest programs, a long sweep through dropped connections, and servers that are
  short of memory or connections through the built program. The one in slow/ runs the ten-minute limit
  and a reader of 20 lines a second. The pace for a large receive buffer was only measured by hand, on
  Linux.
