// The messages that each student has yet to be sent. Replies and measurements all come through
// here, which keeps them in order, and means that the cell never waits for a student's socket.
import tasks
import ./lineup { StudentId }
import ./messages { Message }

// A session reads its student's commands between batches.
const max_batch_size = 1000

const message_added = tasks.Notify.new()

pub shared port Outboxes = Store { open, close, post, backlog, take_batch }

pub type Store { boxes: Map<StudentId, Deque<Message>> = Map(), next_id: StudentId = 1 }

pub fn new() -> Store { Store {} }

// This is woken when the student's outbox gets a message.
pub fn notifier(student: StudentId) -> tasks.Notify { message_added.derive(Int(student)) }

fn Store.open(edit self) -> StudentId {
  student = @next_id
  @next_id += 1
  @boxes[student] = Deque()
  student
}

fn Store.close(edit self, student: StudentId) { @boxes.swap_remove(student) }

// A message for a student who has left is dropped.
fn Store.post(edit self, student: StudentId, take message: Message) {
  edit box = @boxes.get(student) else return
  box.push_back(message)
  notifier(student).wake_all()
}

// How many messages are waiting to be sent.
fn Store.backlog(self, student: StudentId) -> Size { @boxes.get(student)?.size else 0 }

fn Store.take_batch(edit self, student: StudentId) -> List<Message> {
  edit box = @boxes.get(student) else return []
  var batch = List<Message>()
  while batch.size < max_batch_size and box.pop_front() is some(message) { batch.push(message) }
  batch
}
