// Enough items are added or taken at once to cross from one chunk to the next.
type Count = Int where 0 <= it <= 2 * chunk_size
type Change = push(Count) | pop(Count) | set_first | set_last

test "it holds the same items as a plain list" (changes: List<Change>) {
  var queue = Chunked.new<Int>(), model = List<Int>(), next = 0
  for change in changes + [Change.pop(1)] {
    next += 1000
    match change {
      :push(count) => for n in next..next + count {
        queue.push_back(n)
        model.push(n)
      }
      :pop(count) => for _ in 0..count {
        expect queue.pop_front() == if model.is_empty() { none } else { some(model.remove(0)) }
      }
      :set_first | :set_last if model.is_empty() => {}
      :set_first => {
        queue.set_first(next)
        model[0] = next
      }
      :set_last => {
        queue.set_last(next)
        model[model.size - 1] = next
      }
    }

    expect queue.first() == model.first() and queue.last() == model.last()
    expect queue.any(n => n % 1000 == 100) == model.any(n => n % 1000 == 100)
    expect queue.chunks.all(chunk => chunk.size <= chunk_size)
  }
}
