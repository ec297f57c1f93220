import ./memory { batch_weight }

with Store = new(1000)

fn numbered(n: Int) -> Message { :error(:syntax(:bad_argument(n))) }

test "a student's messages come out in order, a batch at a time" {
  ann = Store.open("ann", none)
  bo = Store.open("bo", none)
  for n in 0..101 { Store.post(ann, numbered(n)) }

  expect Store.unsent_messages(ann) == 101 and Store.unsent_messages(bo) == 0
  expect Store.take_batch(ann, batch_weight) == List.filled_by(100, n => numbered(n))
  expect Store.take_batch(ann, batch_weight) == [numbered(100)]
  expect Store.unsent_messages(ann) == 0
}

test "a batch has fewer messages if they're long" {
  ann = Store.open("ann", none)
  summary = Summary { program: 1, state: :waiting, measured: 0, step_count: 1 }
  for _ in 0..3 { Store.post(ann, :results(List.filled(49, summary))) }

  expect Store.reply_weight(ann) == 150
  expect Store.take_batch(ann, batch_weight).size == 2 and Store.reply_weight(ann) == 50
}

test "a newcomer doesn't get the messages of a student who has left" {
  ann = Store.open("ann", none)
  Store.close(ann)
  bo = Store.open("bo", none)
  Store.post(ann, numbered(1))
  expect Store.unsent_messages(ann) == 0 and Store.unsent_messages(bo) == 0
  expect Store.take_batch(ann, batch_weight).is_empty()
    and Store.take_batch(bo, batch_weight).is_empty()
}

test "a connection that's replaced gets no more, and its end doesn't disturb the new one" {
  older = Store.open("ann", StudentKey.read("tulip-42x"))
  Store.post(older, numbered(1))
  newer = Store.open("ann", StudentKey.read("tulip-42x"))
  Store.post(older, numbered(2))
  Store.post(newer, numbered(3))
  expect Store.take_batch(older, batch_weight).is_empty() and Store.count() == 2

  Store.close(older)
  expect Store.take_batch(newer, batch_weight) == [numbered(3)] and Store.count() == 1
}

// Each full outbox takes about 2 MB, so the limit has room for one of them and not for all.
test "students who have caught up hold no memory for what they were behind by" {
  tasks.isolated(limits: tasks.Limits { memory: 8 << 20 }, () => {
    var store = new(1000)
    for _ in 0..10 {
      student = store.open("ann", none)
      for n in 0..20_000 { store.post(student, numbered(n)) }
      for _ in 0..200 { expect store.take_batch(student, batch_weight).size == 100 }
    }
  })
}
