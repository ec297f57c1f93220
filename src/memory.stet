// Whether there's memory to spare. Near its limit, the listener ends any connection that needs
// more, so room is always left for all that the connections may hold without asking.
import server/config
import ./session
import ./store { Store }

// What any connection may hold: its task, 64 KiB of input, the batch that it's being sent, 300
// lines of replies and small programs. A newcomer is welcomed however short memory is, so this is
// left for every place, whether or not it's taken.
const per_place = 176 << 10

// What a student's first 2,000 unread steps take. It's only left for those who are connected, since
// a newcomer has to find room before they can queue more than a small program.
const per_student = 160 << 10

// The room that an outbox needs for each of its lines, in order to grow. That's more than a line
// takes, so one student's outbox leaves most of the memory to the others.
pub const per_message = 200

// Whether this much more can be held. The library only counts shared and Frozen values, so whatever
// is let in by this has to be one of those before its task next waits.
pub fn has_room_for(bytes: Int) -> Bool {
  places = session.options.effective_max_connections()
  config.has_memory_for_growth(bytes + places * per_place + Store.count() * per_student)
}
