import ./messages { Sample }

type Small = Int where 0 <= it <= 2
type Change = add | add_step | add_run(program: Small, first: Small, more: Small) | take_oldest

test "lines come out in order, as from a plain list" (changes: List<Change>) {
  var outbox = Outbox.new(), model = Deque<Pending>()
  for i, change in changes + List.filled(3 * changes.size, Change.take_oldest) {
    match change {
      :add => {
        outbox.add(:started(i))
        model.push_back(:message(:started(i)))
      }
      :add_step => {
        sample = Sample { program: i, segment: 1, time: 1, code: 0, potential: 0, current: 0 }
        outbox.add(:step(sample))
        model.push_back(:message(:step(sample)))
      }
      :add_run(program, first, more) => {
        outbox.add_run(Run { program, first, last: first + more })
        for index in first..=first + more { model.push_back(:kept_step(program, index)) }
      }
      :take_oldest => expect outbox.take_oldest() == model.pop_front()
    }

    expect outbox.size == model.size
    expect outbox.reply_weight == model.count(pending => pending is :message(:started(_)))
    expect outbox.step_count == model.size - outbox.reply_weight
  }
}

test "steps that are added one at a time take the room of one" {
  var outbox = Outbox.new()
  for index in 0..1000 {
    outbox.add_run(Run { program: 1, first: index, last: index })
  }

  expect outbox.items.first() == :run(Run { program: 1, first: 0, last: 999 })
  expect outbox.size == 1000
}
