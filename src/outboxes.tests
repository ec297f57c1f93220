with Outboxes = new()

fn numbered(n: Int) -> Message { :error(:syntax(:bad_argument(n))) }

test "a student's messages come out in order, a batch at a time" {
  ann = Outboxes.open()
  bo = Outboxes.open()
  for n in 0..1001 { Outboxes.post(ann, numbered(n)) }

  expect Outboxes.backlog(ann) == 1001 and Outboxes.backlog(bo) == 0
  expect Outboxes.take_batch(ann) == List.filled_by(1000, n => numbered(n))
  expect Outboxes.take_batch(ann) == [numbered(1000)]
  expect Outboxes.backlog(ann) == 0
}

test "a newcomer doesn't get the messages of a student who has left" {
  ann = Outboxes.open()
  Outboxes.close(ann)
  bo = Outboxes.open()
  Outboxes.post(ann, numbered(1))
  expect Outboxes.backlog(ann) == 0 and Outboxes.backlog(bo) == 0
  expect Outboxes.take_batch(ann).is_empty() and Outboxes.take_batch(bo).is_empty()
}
