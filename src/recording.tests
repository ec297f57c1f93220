import sim
import tasks

fn numbered(n: Int) -> Sample {
  Sample {
    program: 7,
    segment: n + 1,
    time: Milliseconds.units(n),
    code: (1 << 32) - 1 - n,
    potential: Millivolts.units(-n),
    current: Microamps.units(3 * n),
  }
}

test "every sample reads back as it was added, before and after a trim" {
  count = each(0, 1, chunk_size - 1, chunk_size, chunk_size + 1, 2 * chunk_size + 5)
  var recording = Recording.new(2 * chunk_size + 5)
  for n in 0..count { recording.add(numbered(n)) }
  if each(false, true) { recording.trim() }

  expect recording.size == count
  for n in 0..count { expect recording.sample(7, n) == numbered(n) }
}

// Each one starts at 6.4 MB, so the limit has room for one of them and not for all.
test "a recording that's trimmed holds no memory for the steps that it didn't get" {
  tasks.isolated(limits: tasks.Limits { memory: 8 << 20 }, () => {
    var recordings = List<Recording>()
    for _ in 0..10 {
      var recording = Recording.new(200_000)
      recording.add(numbered(0))
      recording.trim()
      recordings.push(recording)
    }

    expect recordings.size == 10
  })
}

test "a recording takes its memory at the start" {
  sim.allow_panics(1)
  expect tasks.isolated(limits: tasks.Limits { memory: 8 << 20 }, () => {
    Recording.new(1_000_000).size
  }) fails tasks.StopReport { .. }
}
