// Uses up a server's memory, with either of the two things that it holds for long: compiled
// programs, and the room for kept programs' results. The cell has to be busy, or they would run.
import net
import ./lab { bob_with_key, hang_up, is_queued, join, join_with_longest_name, take_cell }
import ./programs { half_range_sweep }

// Students without keys queue this program until one is turned away. Returns their connections,
// which have to stay open, and how many were queued.
pub fn fill_with_programs(port: net.Port, program: Str) -> (List<net.Conn>, Int) {
  var senders = List<net.Conn>(), queued = 0
  loop {
    if queued % 16 == 0 { senders.push(join(port, "sender-{senders.size}")) }
    if not is_queued(senders[senders.size - 1], program) { return (senders, queued) }
    queued += 1
  }
}

// A student with a key queues sweeps of each number of cycles in turn, until one is turned away.
// Returns how many were queued.
pub fn fill_with_results(keeper: net.Conn, cycle_counts: [Int] = [64, 32, 16, 8, 4, 2, 1]) -> Int {
  var queued = 0
  for cycles in cycle_counts {
    while is_queued(keeper, half_range_sweep(cycles)) { queued += 1 }
  }

  queued
}

// Queues up to 176 short programs, for long listings, and then gives the rest of the memory to
// results. The owners have keys, and leave so that their places are free.
pub fn fill_queue_and_memory(port: net.Port) {
  for n in 0..11 {
    keeper = join_with_longest_name(port, n, "daisy-42x")
    for _ in 0..16 { _ = is_queued(keeper, "pulses 0:1\n") }
    hang_up(keeper)
  }

  keeper = join_with_longest_name(port, 0, "tulip-42x")
  _ = fill_with_results(keeper)
  hang_up(keeper)
}

// The students on a server whose memory is short. Ann has the cell, Bob's kept programs are
// numbered from 2, and Cy has sent nothing.
pub data Shortage {
  ann: net.Conn,
  bob: net.Conn,
  bobs_program_count: Int,
  cy: net.Conn,
  others: List<net.Conn>,
}

// Bob takes all the memory that's free, and five more students then need more than is left.
pub fn make_memory_short(port: net.Port) -> Shortage {
  ann = take_cell(port)
  bob = join(port, bob_with_key)
  bobs_program_count = fill_with_results(bob)
  cy = join(port, "cy")
  others = List.filled_by(4, i => join(port, "student-{i}"))
  Shortage { ann, bob, bobs_program_count, cy, others }
}
