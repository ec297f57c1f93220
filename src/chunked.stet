// A queue that grows and shrinks by a small chunk at a time. A Deque doubles, so one more item can
// take megabytes that nothing has checked for.

const chunk_size = 64

pub type Chunked<T> { chunks: Deque<Deque<T>> = Deque() }
  claim every chunk in @chunks { chunk.size > 0 }

// The items, oldest first.
pub spec fn Chunked.items(self) -> List<T> { @chunks.items().flat_map(chunk => chunk.items()) }

pub fn Chunked.new<T>() -> Chunked<T> {
  claim result.items().is_empty()

  Chunked {}
}

pub fn Chunked.first(self) -> read T? {
  claim identical(result, @items().first())

  chunk = try @chunks.first()

  // The prover has to be shown that the first chunk's items come first.
  prove identical(@chunks.items(), [chunk] + @chunks.items()[1..])
  chunk.first()
}

pub fn Chunked.last(self) -> read T? {
  claim identical(result, @items().last())

  (try @chunks.last()).last()
}

pub fn Chunked.any(self, test: fn(T) -> Bool) -> Bool {
  claim result == @items().any(test)

  @chunks.any(chunk => chunk.any(test))
}

pub fn Chunked.set_first(edit self, take item: T) {
  proved require not @items().is_empty()
  claim identical(@items(), [item] + (old self).items()[1..])

  var chunk = @chunks.pop_front() else panic("there's an item")
  _ = chunk.pop_front()
  chunk.push_front(item)
  @chunks.push_front(chunk)
}

pub fn Chunked.set_last(edit self, take item: T) {
  proved require not @items().is_empty()
  claim identical(@items(), (old self).items()[..(old self).items().size - 1] + [item])

  var chunk = @chunks.pop_back() else panic("there's an item")
  _ = chunk.pop_back()
  chunk.push_back(item)
  @chunks.push_back(chunk)
}

pub fn Chunked.push_back(edit self, take item: T) {
  claim identical(@items(), (old self).items() + [item])

  var chunk = Deque<T>()
  if @chunks.last() is some(last) and last.size < chunk_size {
    chunk = @chunks.pop_back() else panic("it was just found")
  }

  chunk.push_back(item)
  @chunks.push_back(chunk)
}

pub fn Chunked.pop_front(edit self) -> T? {
  claim if result is some(item) {
    identical([item] + @items(), (old self).items())
  } else {
    @items().is_empty() and (old self).items().is_empty()
  }

  var chunk = try @chunks.pop_front()
  item = chunk.pop_front()
  if not chunk.is_empty() { @chunks.push_front(chunk) }

  // The list of chunks would otherwise stay as large as it has ever been.
  if @chunks.is_empty() { @chunks.shrink_to_fit() }
  item
}
