// Turns away what there's no room for. The controller does that to programs, and a connection's own
// task to long lines.
import ./denials { Denial }
import ./lineup { Lineup }
import ./logs
import ./memory
import ./program { Program }
import ./store { Store }
import ./students { Student }

// Why there's no room for this program, leaving aside the queue's own quotas. If there are several
// reasons, the order of these checks decides which one the student is told.
pub fn lack_of_room(queue: Lineup, student: Student, program: Program) -> Denial? {
  if not memory.has_room_to_queue(program) { return :queue_full }
  if not student.has_key() { return none }

  // A quota's error comes ahead of the two below, and `Lineup.add` will give it.
  if queue.quota_reached(student.id) is not none { return none }

  if not Store.can_keep(program.step_count()) { return :store_full }
  if memory.has_room_to_keep(program.step_count()) { none } else { :queue_full }
}

pub fn turn_away(student: Student, denial: Denial) {
  logs.turned_away(student, denial)
  Store.post(student, :error(:denied(denial)))
}
