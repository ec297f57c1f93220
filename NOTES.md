# Notes

## Open questions about the spec

- **What is the lab's line protocol?** The spec doesn't give it, so README.md defines one.
- **What are the compliance voltage and the converter?** They are options. The defaults are
  ±2000 mV, and 16 bits with a step of 0.5 mV. The compliance limit applies to the programmed
  potential, in both directions, and a potential exactly at the limit is allowed.
- **Does a cyclic sweep return to its first vertex by itself?** Here it does.
- **Who owns a program?** The connection that sent it. There is no sign-in, so a name is only a
  label, and a connection that ends takes its programs with it.
- **May one person hold the cell for months?** Here they can: the quota is for a connection, so 16
  connections fill the queue with programs of a week each, and the operator can only restart. The
  alternative is a limit on queued time, with sign-in or an operator's abort.
- **Are six decimals enough?** A script's `0.30000000000000004` is a `bad_argument`, with no segment
  or nearest potential, and `--step 0.30517578125` (±10 V in 16 bits) is refused. The alternative is
  to refuse the first as `off_grid`, and to keep more decimals.
- **Must a step under 1 ms keep its time on the clock?** Dwells from 0.1 ms are accepted, and their
  simulated currents are right, but they're applied in bursts about 1 ms apart. A real cell would
  need a longer minimum, or a converter that keeps time itself.
- **May others see a program's duration?** They do, and with a sweep's rate it gives away how far it
  scans. The alternative is to show only places.
- **Must every refusal be logged?** Each is, so clients that repeat a bad program can write over
  20 MB of log a second. The alternative is to limit their pace.

## Rules that must always hold

1. The cell gets exactly the vertices and pulse levels that I sent. One that is off the DAC's grid
   is refused, and never rounded.
2. Each segment of my sweep reaches its vertex in a whole number of DAC steps.
3. The cell is never asked for a potential beyond the compliance limit, or for a code that the
   converter doesn't have.
4. A refusal names my first offending segment, and the nearest potential that the grid allows.
5. Only one program drives the cell at a time, and an aborted one releases it before the next starts.
6. Programs run in the order they were accepted, and nobody else can abort mine.
7. I get the current at every step of my program, in order, and nobody else does.

## Other rules

- If two allowed potentials are equally near, the one closer to 0 mV is suggested.
- Within a segment, a fault in a potential is reported before one in the timing. A refusal for
  timing gives the segment's end as both `potential` and `nearest`.
- A number with a nonzero seventh decimal, or a scan rate of 0 or less, is a `bad_argument`.
- A sweep's first step applies its first vertex. A vertex that repeats the one before it, or that
  closes the cycle, adds no step.
- The cell starts each program at rest. `time` and `current` follow the dwell times, so a server that
  was held up gives the same measurements. It makes up 100 ms at most, and the program ends later by
  the rest.
- Everyone sees a program's owner and duration, but never its potentials or currents.
- The server takes a connection for each 512 KiB of its memory limit, if it may open that many files.
  After that, a newcomer gets `bye reason=server_full`, unless it can take the place of one that has
  sent nothing at all, or has spent over a minute on one line. That one's programs are aborted.
- When memory is short, a line of over 1 KiB gets `queue_full` without being checked.
- Closing only the sending side of a connection counts as disconnecting.
- Once unread output has filled a student's connection, their commands wait until they read again,
  and they are disconnected if they read nothing for a minute.
- A connection that's silent for a minute before `hello`, or in the middle of a line, is closed.
  Otherwise it may be silent for any time. Blank lines are ignored after `hello`.
- Nothing is saved. A shutdown aborts every program, and may drop measurements that haven't been sent.
  Program numbers start from 1 again after a restart.
