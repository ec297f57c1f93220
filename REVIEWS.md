# Reviews

## 2027-01-07, of 5cfe46a

A second look at the same code, where the review below didn't look. It found two more bugs. The first
takes a small memory limit and a crowd, and the second is slight. The bug in the review below is still
open. Everything here was seen on the built server, except the expiry of results.

### Bug: a crowd that asks for the queue gets students disconnected, even one who's only reading her sweep

Start the server with `STET_MEMORY=32M` and the default options. Then, in this order:

1. Ann sends `hello ann`, and `sweep 5000` followed by 25 times ` -1000 1000`. It runs for 20 s. She
   reads each line as it comes, and sends nothing more.
2. Bob sends `hello bob tulip-42x`, and `sweep 5000` followed by 84 times ` -1000 1000`, which is
   queued. He stays connected.
3. Nine students with keys, one after another, each queue `pulses 0:1` 16 times and disconnect.
4. Sixty students connect without keys. Each sends `pulses 1000:3600000`, which is queued.
5. Each of the sixty sends 100 `queue` lines in one write, and reads nothing for 4 s.

**The right answer:** Ann gets all 200,001 steps and `finished`. Each of the sixty gets 100 listings,
and keeps their place. Rule 8 in NOTES.md says that a student can see the queue however short memory
is, and README.md that nobody loses their connection to someone else's backlog. Only 62 of the 64
places are taken, and nobody has gone a minute without reading.

**What it did:** in each of 20 runs, 9 to 11 of the sixty were disconnected, and their accepted
programs were logged as `aborted` with `reason="disconnected"`. In 4 of the 20, **Ann's connection was
reset too, and her running sweep was aborted** after 2,700 to 3,700 steps. She got no `aborted` or
`bye` line. The log has `task stopped: Memory`.

Unlike the bug below, this takes no long line from the crowd, and no pause in a line. With 1,000
`queue` lines each it also happened when the sixty read their replies as they came. A similar crowd of
120 lost 9 to 11 connections at 64M. It didn't happen with 10 `queue` lines each, with 40 students,
without Bob's program, or at 1G.

### Bug: `bad_argument` names a later word than the first bad one, if the command has a word too many

| Input | The right answer | What it did |
|-|-|-|
| `abort program 1` | `error reason=bad_argument word=2` | `word=3` |
| `forget program 1` | `error reason=bad_argument word=2` | `word=3` |
| `fetch program 1 3` | `error reason=bad_argument word=2` | `word=4` |
| `fetch 1 x y` | `error reason=bad_argument word=3` | `word=4` |

NOTES.md says that a word that's no number is a `bad_argument`, and that the first such word is the
one that's named. In the first three, the student is pointed to a number that's right.

### For the owner to decide

- **A script that reads slowly but steadily is disconnected,** as one that redraws a plot for each step
  might be. NOTES.md only warns those who "read nothing for a minute". With `sweep 5000` and 5 times
  ` -2000 2000`, readers of 5, 10 and 20 lines a second were dropped after 61 to 138 s, with a key or
  without. At 20 lines a second and without a key, the student got under 2,500 of the 80,001 steps and
  then a reset, and the rest can't be fetched. Readers of 30 and 50 lines a second lasted the 200 s
  that were tried.
- **A script with a key that aborts several programs and closes without reading aborts only the first.**
  With three kept `pulses 2000:3600000`, it sent `hello` and three `abort`s in one write. In all 30
  runs the second program then took the cell. The review below saw sweeps lost in the same way.
- **A stray space costs a student without a key their programs,** if their client sends each keystroke.
  It counts as the middle of a line, so a minute later they got `bye reason=timed_out` during a pulse.
- **SIGHUP, which closing the server's terminal sends, ends it at once.** Students get no `bye`, and
  no program is logged as aborted. SIGINT and SIGTERM do both.

### Tried, with no bug found

- The pace of a 50 V/s sweep while up to four scripts sent blank lines, junk, `queue`, refused programs
  or the longest lines without waiting for replies, or queued and aborted kept sweeps of 4,800,001
  steps. Also with 10,000 idle connections, and while they were reset.
- Leaks: 120,000 connections of each of seven kinds at 32M, and 640 of the largest programs queued and
  aborted on one connection, with a key and without.
- Reconnecting, fetching and aborting with a key, while crowds had used up the memory at 16M to 128M.
  No program without a key stayed in the queue after its connection was stopped for memory.
- One `abort` followed at once by a close or a half-close, with steps unread. All 660 took effect.
- Exponents of 4 to 19 digits, at the ends of 32 and 64 bits, and thousands of them on a line. A byte
  order mark, a NUL, a bare CR, a Unicode minus and a decimal comma.
- A log on a full device, and on a pipe that nobody reads. Neither held up the cell.
- Expiry, in a scratch copy with the week cut to 6 s: 1,000 programs expired during a fast sweep and
  three unread fetches. The sweep kept its pace, the fetches were whole, and the room came back.

## 2027-01-07, of bc989ea

One bug, which takes a small memory limit and a crowd. Everything here was seen on the built server.

### Bug: students are disconnected, and lose their queued programs, while their long lines arrive

Start the server with `STET_MEMORY=32M` and the default options. Then, in this order:

1. Ann sends `hello ann` and `pulses 0:3600000`, and stays connected.
2. Bob sends `hello bob tulip-42x`. He sends `sweep 5000` followed by 20 times ` -1000 1000` until he
   gets `queue_full` (four are queued), and then the same with 4 times ` -1000 1000` (one is queued).
3. Twenty students connect without keys. Each sends `pulses 0:1`, which is queued.
4. Each of the twenty sends `sweep 1` followed by 16,382 times ` 0 1`, without the newline. After
   0.2 s, each sends the newline.

**The right answer:** all twenty get `error reason=queue_full`, and keep their connections and their
places. NOTES.md says that when memory is short a line of over 1 KiB gets `queue_full`, and README.md
that nobody loses their connection to a large program. `server_full` is for a newcomer, or for a
connection that gives way to one, and only 22 of the 64 places are taken.

**What it did:** twelve got `queue_full`. Eight got `bye reason=server_full` and were disconnected,
and their accepted programs were logged as `aborted` with `reason="disconnected"`.

With the memory filled in the same way, 29 of 50 students were disconnected by lines of 16 KB at 32M,
5 of 30 by the longest lines at 64M, and 9 of 60 at 128M. It didn't happen with 16 students, with
lines that arrived without a pause, or when the students connected before Bob's programs were sent.

### For the owner to decide

README.md or NOTES.md allows each of these, but each could hurt a student.

- **An abort can wait while the program goes on driving the cell.** Without a key, a student who
  hadn't read `sweep 500 -2000 2000 …` for 12 s sent `abort 1`, and it ran for 53 s more. For slow
  readers (5 and 20 KB/s) the wait was 3 to 5 s. With a key and short memory, an `abort` behind five
  unread fetches and twenty `queue`s did nothing until the student read again, and the cell stayed at
  2000 mV. Rule 8 in NOTES.md reads as if it couldn't wait.
- **Results don't show that the server was held up.** Stopped for 2 s during `pulses 2000:100 0:100`,
  it held 2000 mV for 2 s, and reported `time=100`, `time=200` and `finished`.
- **A script with a key that sends its programs and closes without reading loses most of them.** Of ten
  sweeps sent in one write, two were usually kept. The rest were never acknowledged.
- **A resumed fetch can join two experiments after a restart,** since numbers start from 1 again. Ann
  ran `sweep 100 0 1`, and `sweep 100 0 -1` after a restart. `fetch 1 3` then gave the second's steps.
- **A lost key leaves a program on the cell for up to a week.** Only a restart can stop it, and that
  drops everyone's results.
- **Idle connections can lock a student out of their kept program.** With all 64 places taken at 32M,
  and everyone silent for 70 s, Ann's second connection got `server_full`. So if her first has dropped
  unnoticed, she can't abort or fetch.
- **A suggested potential may be refused in turn.** `sweep 100:3 0 2001` suggests 2000, which is then
  `off_height`. This is already a question in NOTES.md.

### Tried, with no bug found

- 9,000 random sweeps with heights, on six grids from 2 to 32 bits, against a model in exact
  fractions: each refusal's segment, reason and nearest potential, ties included, and each step's line.
- Odd numbers (20-digit exponents, 60,000 digits, the ends of the range), odd `hello`s, extreme
  options, lines on either side of 64 KiB with LF and CR LF, and a line cut short by a disconnect.
- Twelve students at once running 300 kept programs through drops, resets, replaced connections and
  aborts, while strangers with nearly the same key tried `fetch`, `abort` and `forget`.
- A kept sweep of 4,992,001 steps at the fastest pace, through 56 reconnections. It ended on time, and
  a full fetch that was forgotten at once gave the same lines in 7 s.
- The pace of a 50 V/s sweep while up to twenty scripts retried refused programs or polled the queue.
- Slow readers, half-typed commands, 900 connections, a shutdown while busy, and `queue` and `abort`
  with the memory used up.

A week's expiry wasn't tried on the built server.
