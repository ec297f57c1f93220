// Turns away what there's no room for. The controller does that to programs, and a connection's own
// task to long lines.
import ./denials { Denial }
import ./logs
import ./store { Store }
import ./students { Student }

pub fn turn_away(student: Student, denial: Denial) {
  logs.turned_away(student, denial)
  Store.post(student, :error(:denied(denial)))
}
