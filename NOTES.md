# Notes

## Rules that must always hold

1. The cell gets exactly the vertices and pulse levels that I sent, or my program doesn't run. One
   that is off the DAC's grid is refused, and never rounded.
2. My sweep scans at the rate that I asked for, and each segment reaches its vertex in a whole number
   of steps, all of the sweep's height. That's a whole number of DAC steps, and giving no height is
   just the same as giving one DAC step.
3. The cell is never asked for a potential beyond the compliance limit, or for a code that the
   converter doesn't have.
4. However many decimals my potential has, a refusal names my first offending segment and the truly
   nearest allowed potential.
5. Only one program drives the cell at a time, and an aborted one releases it before the next starts.
6. Programs run in the order they were accepted.
7. I get every step that's measured for me, once each and in order, if I keep reading at the pace that
   README.md calls safe. If my program is kept, I can get them however often my connection drops or
   short memory gets, until it's forgotten, its week is up or the server stops.
8. Nobody else can get my program's measurements, abort it or forget it. For a kept program, that
   means anyone without both my name and my key.
9. I can see the queue and abort my program, however short of memory the server is. With a key or
   without, my abort frees the cell even if I'm not reading my steps.
10. Once I've been welcomed, short memory never costs me my connection, whatever I or other students
    send.

## Other rules

Refusals and errors:

- The compliance limit applies to the programmed potential, and one exactly at the limit is allowed.
- If two allowed potentials are equally near, the one closer to 0 mV is suggested. If `off_height`
  finds two that are also equally far from 0 mV, it suggests the one that the segment reaches first.
- A vertex is only `off_height` if it has no other fault. Within a segment, a fault in a potential is
  reported before one in the timing. A refusal for timing gives the segment's end as both `potential`
  and `nearest`.
- A `missing_argument` comes ahead of a `bad_argument`, and that comes ahead of any refusal.
- These are a `bad_argument`: a word that's no number, a number too large to read (over about 9.2e12),
  a rate, height or width with a nonzero digit past the sixth decimal, a rate or height of 0 or less,
  and a height that's no whole number of DAC steps. So is an `N` in `fetch` that's negative or no
  integer, whoever's program it is.
- A height may be larger than the converter's range.
- A potential's exponent may have any number of digits. That of a rate, height or width may have three.

Running programs:

- A vertex that repeats the one before it, or that closes the cycle, adds no step.
- The cell starts each program at rest. `time` and `current` follow the dwell times, so a server that
  was held up gives the same measurements. It makes up 100 ms at most, and the program ends later by
  the rest.
- Steps of under 1 ms may be applied in bursts, about 1 ms apart.
- There's no limit on one person's queued time.
- Everyone sees a program's owner and duration, but never its potentials.
- A shutdown aborts every program, kept or not, and may drop measurements that haven't been sent.

Kept programs:

- Neither a second `fetch` of a program nor the end of its week cuts a fetch short.
- An aborted program's week starts when it's aborted, even if it never ran.

Connections:

- A name without a key is only a label, so two connections that give the same one are two students.
- A connection that's silent for a minute before `hello`, or in the middle of a line, is closed.
  Otherwise it may be silent for any time. Blank lines are ignored after `hello`.
- The server has fewer places than its memory allows if it can't open that many files. When all are
  taken, a newcomer gets `bye reason=server_full`. So does a student's second connection, which needs a
  place before it can replace the first.
- On a full server, a connection gives way to a newcomer if it has sent nothing at all, or has spent
  over a minute on one line. Its programs are then aborted, unless they're kept. While memory is short,
  a student who spends over a minute on one line keeps their place.
- A connection that's replaced may miss lines that it hadn't been sent yet, including replies.
- A connection that's full when it's replaced or timed out has a minute from then to go on reading, or
  it's reset without its `bye`.
