// One program's measurements. Their memory is set aside beforehand, so recording can't run short.
import ./messages { Sample }
import ./units { Microamps, Milliseconds, Millivolts }

// They're held in chunks, so that giving back the unused room never takes a large copy.
const chunk_size = 4096

// A sample without its program's number.
data Point {
  segment: u32,
  code: u32,
  time: Milliseconds,
  potential: Millivolts,
  current: Microamps,
}

pub const bytes_per_step = 32

pub type Recording { chunks: List<List<Point>>, pub readonly size: Size }
  claim every i, chunk in @chunks { chunk.size == (@size - i * chunk_size).clamp(0, chunk_size) }
  claim @size <= @chunks.size * chunk_size

pub fn Recording.new(step_count: Size) -> Recording {
  claim result.size == 0

  chunks = List.filled_by(step_count.ceil_div(chunk_size), i => {
    var chunk = List<Point>()
    chunk.reserve(min(step_count - i * chunk_size, chunk_size))
    chunk
  })

  Recording { chunks, size: 0 }
}

// Returns one of the measurements, counting from 0, as a sample of this program.
pub fn Recording.sample(self, program: Int, index: Size) -> Sample {
  require index < @size

  Point { segment, code, time, potential, current } =
    @chunks[index / chunk_size][index % chunk_size]
  Sample { program, segment, time, code, potential, current }
}

pub spec fn Recording.samples(self, program: Int) -> List<Sample> {
  range_list(0, @size).map(index => @sample(program, index))
}

pub fn Recording.add(edit self, sample: Sample) {
  claim @samples(sample.program) == (old self).samples(sample.program) + [sample]

  @chunks[@size / chunk_size].push(Point {
    segment: u32(sample.segment),
    code: u32(sample.code),
    time: sample.time,
    potential: sample.potential,
    current: sample.current,
  })

  @size += 1
}

// Gives back the room of the steps that will never be measured.
pub fn Recording.trim(edit self) {
  claim every program: Int { @samples(program) == (old self).samples(program) }

  @chunks.truncate(@size.ceil_div(chunk_size))
  @chunks.shrink_to_fit()
  if edit @chunks.last() is some(last) { last.shrink_to_fit() }
}
