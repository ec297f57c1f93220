// The messages that each student has yet to be sent. Replies and measurements all come through
// here, which keeps them in order, and means that the cell never waits for a student's socket.
import tasks
import ./lineup { StudentId }
import ./messages { Message }

// A session reads its student's commands between batches.
const max_batch_size = 1000

const message_added = tasks.Notify.new()

pub shared port Outboxes = Store { open, close, count, post, backlog, take_batch }

pub type Store { boxes: Map<StudentId, Deque<Message>> = Map(), next_id: StudentId = 1 }
  claim every student, _ in @boxes { student < @next_id }
  // An id is never given out again, so a newcomer can't inherit a program or its measurements.
  claim every method { @next_id >= old @next_id }

// The messages that are waiting for a student, oldest first.
spec fn Store.waiting(self, student: StudentId) -> List<Message> {
  @boxes.get(student)?.map(message => message) else []
}

// Whether everyone else's outbox is just as it was.
spec fn Store.differs_only_for(self, before: Store, student: StudentId) -> Bool {
  every other: StudentId {
    other == student or @boxes.get(other) == before.boxes.get(other)
  }
}

pub fn new() -> Store { Store {} }

// This is woken when the student's outbox gets a message.
pub fn notifier(student: StudentId) -> tasks.Notify { message_added.derive(Int(student)) }

fn Store.open(edit self) -> StudentId {
  claim old @next_id <= result < @next_id
  claim @boxes.has(result) and @waiting(result).is_empty() and @differs_only_for(old self, result)

  student = @next_id
  @next_id += 1
  @boxes[student] = Deque()
  student
}

fn Store.close(edit self, student: StudentId) {
  claim not @boxes.has(student) and @differs_only_for(old self, student)

  @boxes.swap_remove(student)
}

fn Store.count(self) -> Size { @boxes.size }

// A message for a student who has left is dropped.
fn Store.post(edit self, student: StudentId, take message: Message) {
  claim @boxes.has(student) == (old @boxes).has(student) and @differs_only_for(old self, student)
  claim if @boxes.has(student) { @waiting(student) == (old self).waiting(student) + [message] }

  edit box = @boxes.get(student) else return
  box.push_back(message)
  notifier(student).wake_all()
}

// How many messages are waiting to be sent.
fn Store.backlog(self, student: StudentId) -> Size {
  claim result == @waiting(student).size

  @boxes.get(student)?.size else 0
}

fn Store.take_batch(edit self, student: StudentId) -> List<Message> {
  claim @boxes.has(student) == (old @boxes).has(student) and @differs_only_for(old self, student)
  claim result + @waiting(student) == (old self).waiting(student)
  claim result.size == min((old self).waiting(student).size, max_batch_size)

  edit box = @boxes.get(student) else return []
  var batch = List<Message>()
  while batch.size < max_batch_size and box.pop_front() is some(message) { batch.push(message) }

  // The room that a backlog took would otherwise be held for as long as the student stays.
  if box.is_empty() { box.shrink_to_fit() }
  batch
}
