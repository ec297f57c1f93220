// Why a well-formed command is turned down, by the queue, the store or a check for memory. Each
// name is the `reason` of an `error` line.
pub type Denial =
  | queue_full
  | too_many_programs
  | store_full
  | no_such_program
  | not_yours
  | not_ended
