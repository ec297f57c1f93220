# Reviews

## 2027-01-07, of bc989ea

One bug, which takes a small memory limit and a crowd. Everything here was seen on the built server.

### Bug: students are disconnected, and lose their queued programs, while their long lines arrive

Start the server with `STET_MEMORY=32M` and the default options. Then, in this order:

1. Ann sends `hello ann` and `pulses 0:3600000`, and stays connected.
2. Bob sends `hello bob tulip-42x`. He sends `sweep 5000` followed by 20 times ` -1000 1000` until he
   gets `queue_full` (four are queued), and then the same with 4 times ` -1000 1000` (one is queued).
3. Twenty students connect without keys. Each sends `pulses 0:1`, which is queued.
4. Each of the twenty sends `sweep 1` followed by 16,382 times ` 0 1`, without the newline. After
   0.2 s, each sends the newline.

**The right answer:** all twenty get `error reason=queue_full`, and keep their connections and their
places. NOTES.md says that when memory is short a line of over 1 KiB gets `queue_full`, and README.md
that nobody loses their connection to a large program. `server_full` is for a newcomer, or for a
connection that gives way to one, and only 22 of the 64 places are taken.

**What it did:** twelve got `queue_full`. Eight got `bye reason=server_full` and were disconnected,
and their accepted programs were logged as `aborted` with `reason="disconnected"`.

With the memory filled in the same way, 29 of 50 students were disconnected by lines of 16 KB at 32M,
5 of 30 by the longest lines at 64M, and 9 of 60 at 128M. It didn't happen with 16 students, with
lines that arrived without a pause, or when the students connected before Bob's programs were sent.

### For the owner to decide

README.md or NOTES.md allows each of these, but each could hurt a student.

- **An abort can wait while the program goes on driving the cell.** Without a key, a student who
  hadn't read `sweep 500 -2000 2000 …` for 12 s sent `abort 1`, and it ran for 53 s more. For slow
  readers (5 and 20 KB/s) the wait was 3 to 5 s. With a key and short memory, an `abort` behind five
  unread fetches and twenty `queue`s did nothing until the student read again, and the cell stayed at
  2000 mV. Rule 8 in NOTES.md reads as if it couldn't wait.
- **Results don't show that the server was held up.** Stopped for 2 s during `pulses 2000:100 0:100`,
  it held 2000 mV for 2 s, and reported `time=100`, `time=200` and `finished`.
- **A script with a key that sends its programs and closes without reading loses most of them.** Of ten
  sweeps sent in one write, two were usually kept. The rest were never acknowledged.
- **A resumed fetch can join two experiments after a restart,** since numbers start from 1 again. Ann
  ran `sweep 100 0 1`, and `sweep 100 0 -1` after a restart. `fetch 1 3` then gave the second's steps.
- **A lost key leaves a program on the cell for up to a week.** Only a restart can stop it, and that
  drops everyone's results.
- **Idle connections can lock a student out of their kept program.** With all 64 places taken at 32M,
  and everyone silent for 70 s, Ann's second connection got `server_full`. So if her first has dropped
  unnoticed, she can't abort or fetch.
- **A suggested potential may be refused in turn.** `sweep 100:3 0 2001` suggests 2000, which is then
  `off_height`. This is already a question in NOTES.md.

### Tried, with no bug found

- 9,000 random sweeps with heights, on six grids from 2 to 32 bits, against a model in exact
  fractions: each refusal's segment, reason and nearest potential, ties included, and each step's line.
- Odd numbers (20-digit exponents, 60,000 digits, the ends of the range), odd `hello`s, extreme
  options, lines on either side of 64 KiB with LF and CR LF, and a line cut short by a disconnect.
- Twelve students at once running 300 kept programs through drops, resets, replaced connections and
  aborts, while strangers with nearly the same key tried `fetch`, `abort` and `forget`.
- A kept sweep of 4,992,001 steps at the fastest pace, through 56 reconnections. It ended on time, and
  a full fetch that was forgotten at once gave the same lines in 7 s.
- The pace of a 50 V/s sweep while up to twenty scripts retried refused programs or polled the queue.
- Slow readers, half-typed commands, 900 connections, a shutdown while busy, and `queue` and `abort`
  with the memory used up.

A week's expiry wasn't tried on the built server.
