with Outboxes = new()

fn numbered(n: Int) -> Message { :error(:syntax(:bad_argument(n))) }

test "a student's messages come out in order, a batch at a time" {
  ann = Outboxes.open()
  bo = Outboxes.open()
  for n in 0..1001 { Outboxes.post(ann, numbered(n)) }

  expect not Outboxes.has_messages(bo)
  expect Outboxes.take_batch(ann) == List.filled_by(1000, n => numbered(n))
  expect Outboxes.take_batch(ann) == [numbered(1000)]
  expect not Outboxes.has_messages(ann)
}

test "a newcomer doesn't get the messages of a student who has left" {
  ann = Outboxes.open()
  Outboxes.close(ann)
  bo = Outboxes.open()
  Outboxes.post(ann, numbered(1))
  expect not Outboxes.has_messages(ann) and not Outboxes.has_messages(bo)
}
