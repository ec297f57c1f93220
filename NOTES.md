# Notes

## Rules that must always hold

1. The cell gets exactly the vertices and pulse levels that I sent, or my program doesn't run. One
   that is off the DAC's grid is refused, and never rounded.
2. Each segment of my sweep reaches its vertex in a whole number of DAC steps.
3. The cell is never asked for a potential beyond the compliance limit, or for a code that the
   converter doesn't have.
4. However many decimals my potential has, a refusal names my first offending segment and the truly
   nearest allowed potential.
5. Only one program drives the cell at a time, and an aborted one releases it before the next starts.
6. Programs run in the order they were accepted, and nobody else can abort mine.
7. I get the current at every step of my program, in order, and nobody else does.
8. I can abort my program and see the queue, however short of memory the server is.
9. Once my kept program is accepted, I can get every step that it measures, once each and in order,
   however often my connection drops or short memory gets, until it's forgotten, its week is up or
   the server stops.
10. Only someone with my name and key can get a kept program's measurements, abort it or forget it.

## Other rules

- The compliance limit applies to the programmed potential, and one exactly at the limit is allowed.
- If two allowed potentials are equally near, the one closer to 0 mV is suggested.
- Within a segment, a fault in a potential is reported before one in the timing. A refusal for
  timing gives the segment's end as both `potential` and `nearest`.
- These are a `bad_argument`, which is reported ahead of any refusal: a word that's no number, a
  number too large to read (over about 9.2e12), a rate or width with a nonzero digit past the sixth
  decimal, and a scan rate of 0 or less.
- A potential's exponent may have any number of digits. A rate's or a width's may have three.
- A sweep's first step applies its first vertex. A vertex that repeats the one before it, or that
  closes the cycle, adds no step.
- The cell starts each program at rest. `time` and `current` follow the dwell times, so a server that
  was held up gives the same measurements. It makes up 100 ms at most, and the program ends later by
  the rest.
- Steps of under 1 ms may be applied in bursts, about 1 ms apart.
- A program that's sent without a key belongs to its connection, and is aborted when that ends. A name
  without a key is only a label.
- A connection that's replaced may miss lines that it hadn't been sent yet, including replies.
- An `N` in `fetch` that's negative or no integer is a `bad_argument`, whoever's program it is.
- A second `fetch` of a program doesn't cut the first short. Its reply follows the steps that had
  been measured by then. Nor does the end of a program's week cut a fetch short.
- An aborted program's week starts when it's aborted, even if it never ran.
- There's no limit on one person's queued time.
- Everyone sees a program's owner and duration, but never its potentials or currents.
- The server takes a connection for each 512 KiB of its memory limit, if it may open that many files.
  After that, a newcomer gets `bye reason=server_full`, unless it can take the place of one that has
  sent nothing at all, or has spent over a minute on one line. That one's programs are aborted,
  unless they're kept. A student's second connection needs a place before it can replace the first.
- When memory is short, a line of over 1 KiB gets `queue_full` without being checked.
- Closing only the sending side of a connection counts as disconnecting.
- Once unread output has filled a student's connection, they are disconnected if they read nothing
  for a minute. Without a key, their commands wait until they read again. With one, they only wait
  once 100,000 lines of replies are unsent, or 300 when memory is short.
- A connection that's silent for a minute before `hello`, or in the middle of a line, is closed.
  Otherwise it may be silent for any time. Blank lines are ignored after `hello`.
- Nothing is saved. A shutdown aborts every program, kept or not, drops all results, and may drop
  measurements that haven't been sent. Program numbers start from 1 again after a restart.
