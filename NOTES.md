# Notes

## Open questions

None.

## Rules that must always hold

1. The cell gets exactly the vertices and pulse levels that I sent, or my program doesn't run. One
   that is off the DAC's grid is refused, and never rounded.
2. Each segment of my sweep reaches its vertex in a whole number of steps, all of the sweep's
   height. That's a whole number of DAC steps, and one unless I chose it.
3. The cell is never asked for a potential beyond the compliance limit, or for a code that the
   converter doesn't have.
4. However many decimals my potential has, a refusal names my first offending segment and the truly
   nearest allowed potential.
5. Only one program drives the cell at a time, and an aborted one releases it before the next starts.
6. Programs run in the order they were accepted, and nobody else can abort mine.
7. I get the current at every step of my program, in order, and nobody else does.
8. I can abort my program and see the queue, however short of memory the server is.
9. Once my kept program is accepted, I can get every step that it measures, once each and in order,
   however often my connection drops or short memory gets, until it's forgotten, its week is up or
   the server stops.
10. Only someone with my name and key can get a kept program's measurements, abort it or forget it.
11. A sweep with a height scans at the rate that I asked for.
12. A sweep without a height gives just the same lines as one with a height of one DAC step.
13. With a key or without, my abort frees the cell even if I'm not reading my steps.
14. Once I've been welcomed, short memory never costs me my connection, whatever I or other students
    send.
15. I get every step that was measured for me, in order, if I keep reading at the pace that README.md
    calls safe.

## Other rules

- The compliance limit applies to the programmed potential, and one exactly at the limit is allowed.
- If two allowed potentials are equally near, the one closer to 0 mV is suggested.
- An `off_height` refusal suggests the nearest allowed potential that the sweep's steps can land on.
  If two are equally near and equally far from 0 mV, it's the one that the segment reaches first.
- A vertex is only `off_height` if it has no other fault, so a height of one DAC step never gets that.
- Within a segment, a fault in a potential is reported before one in the timing. A refusal for
  timing gives the segment's end as both `potential` and `nearest`.
- These are a `bad_argument`, which is reported ahead of any refusal: a word that's no number, a
  number too large to read (over about 9.2e12), a rate, height or width with a nonzero digit past the
  sixth decimal, a rate or height of 0 or less, and a height that's no whole number of DAC steps. The
  first such word is the one that's named, even if the command also has a word too many. A
  `missing_argument` comes ahead of it.
- A height has no limit of its own, and may be larger than the converter's range.
- A potential's exponent may have any number of digits. That of a rate, height or width may have three.
- A sweep's first step applies its first vertex. A vertex that repeats the one before it, or that
  closes the cycle, adds no step.
- The cell starts each program at rest. `time` and `current` follow the dwell times, so a server that
  was held up gives the same measurements. It makes up 100 ms at most, and the program ends later by
  the rest.
- Steps of under 1 ms may be applied in bursts, about 1 ms apart.
- A program that's sent without a key belongs to its connection, and is aborted when that ends. A name
  without a key is only a label.
- A connection that's replaced may miss lines that it hadn't been sent yet, including replies.
- An `N` in `fetch` that's negative or no integer is a `bad_argument`, whoever's program it is.
- A second `fetch` of a program doesn't cut the first short. Its reply follows the steps that had
  been measured by then. Nor does the end of a program's week cut a fetch short.
- An aborted program's week starts when it's aborted, even if it never ran.
- There's no limit on one person's queued time.
- Everyone sees a program's owner and duration, but never its potentials or currents.
- The server takes a connection for each 512 KiB of its memory limit, if it may open that many files.
  After that, a newcomer gets `bye reason=server_full`, unless it can take the place of one that has
  sent nothing at all, or has spent over a minute on one line. That one's programs are aborted,
  unless they're kept. A student's second connection needs a place before it can replace the first.
- Memory is short once there's only what the connections may need: 176 KiB for each place, taken or
  not, and 160 KiB more for each student who's connected. So with few students about a third of the
  limit is free for programs and results, and with every place taken about 4%.
- When memory is short, a line of over 1 KiB gets `queue_full` without being checked, even if it was
  only short while part of the line arrived. A program gets it too, unless it's sent without a key and
  has at most 8 steps and 8 segments.
- Closing only the sending side of a connection counts as disconnecting.
- A connection that's full when it's replaced or timed out has a minute from then to go on reading, or
  it's reset without its `bye`.
- A connection that's silent for a minute before `hello`, or in the middle of a line, is closed.
  Otherwise it may be silent for any time. Blank lines are ignored after `hello`.
- Nothing is saved. A shutdown aborts every program, kept or not, drops all results, and may drop
  measurements that haven't been sent. Program numbers start from 1 again after a restart.
