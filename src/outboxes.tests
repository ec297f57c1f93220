with Outboxes = new(1000)

fn numbered(n: Int) -> Message { :error(:syntax(:bad_argument(n))) }

test "a student's messages come out in order, a batch at a time" {
  ann = Outboxes.open("ann", none)
  bo = Outboxes.open("bo", none)
  for n in 0..101 { Outboxes.post(ann, numbered(n)) }

  expect Outboxes.backlog(ann) == 101 and Outboxes.backlog(bo) == 0
  expect Outboxes.take_batch(ann) == List.filled_by(100, n => numbered(n))
  expect Outboxes.take_batch(ann) == [numbered(100)]
  expect Outboxes.backlog(ann) == 0
}

test "a batch has fewer messages if they're long" {
  ann = Outboxes.open("ann", none)
  summary = Summary { program: 1, state: :waiting, measured: 0, step_count: 1 }
  for _ in 0..3 { Outboxes.post(ann, :results(List.filled(49, summary))) }

  expect Outboxes.reply_weight(ann) == 150
  expect Outboxes.take_batch(ann).size == 2 and Outboxes.reply_weight(ann) == 50
}

test "a newcomer doesn't get the messages of a student who has left" {
  ann = Outboxes.open("ann", none)
  Outboxes.close(ann)
  bo = Outboxes.open("bo", none)
  Outboxes.post(ann, numbered(1))
  expect Outboxes.backlog(ann) == 0 and Outboxes.backlog(bo) == 0
  expect Outboxes.take_batch(ann).is_empty() and Outboxes.take_batch(bo).is_empty()
}

test "a connection that's replaced gets no more, and its end doesn't disturb the new one" {
  older = Outboxes.open("ann", StudentKey.read("tulip-42x"))
  Outboxes.post(older, numbered(1))
  newer = Outboxes.open("ann", StudentKey.read("tulip-42x"))
  Outboxes.post(older, numbered(2))
  Outboxes.post(newer, numbered(3))
  expect Outboxes.take_batch(older).is_empty() and Outboxes.count() == 2

  Outboxes.close(older)
  expect Outboxes.take_batch(newer) == [numbered(3)] and Outboxes.count() == 1
}

// Each backlog takes about 2 MB, so the limit has room for one of them and not for all.
test "students who have caught up hold no memory for what they were behind by" {
  tasks.isolated(limits: tasks.Limits { memory: 8 << 20 }, () => {
    var store = new(1000)
    for _ in 0..10 {
      student = store.open("ann", none)
      for n in 0..20_000 { store.post(student, numbered(n)) }
      for _ in 0..200 { expect store.take_batch(student).size == 100 }
    }
  })
}
