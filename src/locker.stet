// All that the server holds for one student: the messages that their connection has yet to be sent.
import ./messages { Message }
import ./students { ConnectionId }

// A session reads its student's commands between batches.
const max_batch_size = 1000

pub type Locker { pub readonly connection: ConnectionId? = none, outbox: Deque<Message> = Deque() }

pub fn Locker.new() -> Locker { Locker {} }

// The messages that are waiting to be sent, oldest first.
pub spec fn Locker.waiting(self) -> List<Message> { @outbox.map(message => message) }

// Hands the locker to a new connection, or to none. Nothing that was meant for the old one is sent.
pub fn Locker.hand_to(edit self, connection: ConnectionId?) {
  claim @connection == connection and @waiting().is_empty()

  @connection = connection
  @outbox = Deque()
}

pub fn Locker.post(edit self, take message: Message) {
  claim @connection == old @connection and @waiting() == (old self).waiting() + [message]

  @outbox.push_back(message)
}

pub fn Locker.backlog(self) -> Size {
  claim result == @waiting().size

  @outbox.size
}

pub fn Locker.take_batch(edit self) -> List<Message> {
  claim @connection == old @connection and result + @waiting() == (old self).waiting()
  claim result.size == min((old self).waiting().size, max_batch_size)

  var batch = List<Message>()
  while batch.size < max_batch_size and @outbox.pop_front() is some(message) { batch.push(message) }

  // The room that a backlog took would otherwise be held for as long as the student stays.
  if @outbox.is_empty() { @outbox.shrink_to_fit() }
  batch
}
