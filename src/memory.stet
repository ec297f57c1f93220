// Whether there's memory to spare. Near its limit, the listener ends any connection that needs
// more.
import server/config
import ./outboxes { Outboxes }

// What a connection may hold without asking.
pub const per_connection = 256 << 10

// What an outbox may need for each of its messages, when it doubles.
pub const per_message = 200

// The library only counts long-lived memory, so this leaves room for the connections too.
pub fn has_room_for(bytes: Int) -> Bool {
  config.has_memory_for_growth(bytes + Outboxes.count() * per_connection)
}
