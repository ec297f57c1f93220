// Reads the lines that a student sends.
import ./grid { Grid, Height }
import ./potential { Potential }
import ./program { Pulse, ScanRate }
import ./students { Name, StudentKey }
import ./units { Milliseconds, Millivolts, MillivoltsPerSecond }

// Reads `hello NAME` or `hello NAME KEY`, which has to be a connection's first line.
pub fn parse_hello(line: [u8]) -> (Name, StudentKey?)? {
  match (try line.utf8()).words().list() {
    ["hello", name] => (try Name.of(name), none)
    ["hello", name, key] => (try Name.of(name), try StudentKey.read(key))
    else => none
  }
}

pub type Command =
  | sweep(rate: ScanRate, height: Height, vertices: List<Potential>)
  | pulses(List<Pulse>)
  | abort(program: Int)
  | queue
  | results
  | fetch(program: Int, after: Size)
  | forget(program: Int)

// `word` counts from 1, which is the command's own name.
pub type SyntaxError = unknown_command | missing_argument | bad_argument(word: Int)

// The N of `fetch PROGRAM N` is bad. Only the store can tell if it's too large.
pub const bad_fetch_count: SyntaxError = :bad_argument(3)

pub fn parse(line: [u8], grid: Grid) -> Command fails SyntaxError {
  claim if succeeds { parse_words(_, grid) returned result }

  text = line.utf8_lossy()
  parse_words(text.words().list(), grid)
}

// Whether this command may have this word at this position, which counts from 0.
spec fn is_good_word(command: Str, position: Int, word: Str, grid: Grid) -> Bool {
  match command {
    "sweep" => if position == 1 {
      read_scan(word, grid) is not none
    } else {
      potential.read(word) is not none
    }
    "pulses" => read_pulse(word) is not none
    "abort" | "forget" => position == 1 and word.to_int() is not none
    "fetch" => word.to_int() is some(number)
      and (position == 1 or (position == 2 and Size.of(number) is not none))
    else => false
  }
}

fn parse_words(words: [Str], grid: Grid) -> Command fails SyntaxError {
  // The word that's named is bad, and every argument before it is good.
  claim if fails :bad_argument(named) {
    2 <= named <= words.size
      and not is_good_word(words[0], named - 1, words[named - 1], grid)
      and every i in 1..named - 1 { is_good_word(words[0], i, words[i], grid) }
  }

  // A command has the value of every number that was sent, in order, and nothing else.
  claim if succeeds {
    match result {
      :sweep(rate, height, vertices) => words[0] == "sweep"
        and read_scan(words[1], grid) == (rate, height)
        and vertices.size == words.size - 2
        and every i, vertex in vertices { potential.read(words[i + 2]) == vertex }
      :pulses(pulses) => words[0] == "pulses"
        and pulses.size == words.size - 1
        and every i, pulse in pulses { read_pulse(words[i + 1]) == pulse }
      :abort(id) => words.size == 2 and words[0] == "abort" and words[1].to_int() == id
      :forget(id) => words.size == 2 and words[0] == "forget" and words[1].to_int() == id
      :queue => words.size == 1 and words[0] == "queue"
      :results => words.size == 1 and words[0] == "results"
      :fetch(id, after) => words[0] == "fetch"
        and words[1].to_int() == id
        and (if words.size == 2 {
          after == 0
        } else {
          words.size == 3 and words[2].to_int() == after
        })
    }
  }

  match words {
    ["sweep", scan, _, _, ..] => {
      (rate, height) = read_scan(scan, grid) else fail :bad_argument(2)
      :sweep(rate, height, read_each(words, 2, potential.read))
    }
    ["pulses", _, ..] => :pulses(read_each(words, 1, read_pulse))
    ["abort", id, ..] => ending_at(words, 2, :abort(read_program(id)))
    ["forget", id, ..] => ending_at(words, 2, :forget(read_program(id)))
    ["queue", ..] => ending_at(words, 1, :queue)
    ["results", ..] => ending_at(words, 1, :results)
    ["fetch", id] => :fetch(read_program(id), 0)
    ["fetch", id, after, ..] =>
      ending_at(words, 3, :fetch(read_program(id), read_count(after) else fail bad_fetch_count))
    ["sweep" | "pulses" | "abort" | "fetch" | "forget", ..] => fail :missing_argument
    else => fail :unknown_command
  }
}

// Returns a command that was read from the first `count` words, unless there's a word too many.
fn ending_at(words: [Str], count: Size, take command: Command) -> Command fails SyntaxError {
  if words.size > count { fail :bad_argument(count + 1) }
  command
}

fn read_each<T>(words: [Str], first: Size, read_one: fn(Str) -> T?) -> List<T> fails SyntaxError {
  var values = List<T>()
  for i in first..words.size {
    values.push(read_one(words[i]) else fail :bad_argument(i + 1))
  }

  values
}

// A program's number is always the second word.
fn read_program(word: Str) -> Int fails SyntaxError { word.to_int() else fail :bad_argument(2) }

fn read_count(word: Str) -> Size? { Size.of(try word.to_int()) }

// Reads RATE:HEIGHT, or a RATE alone, whose height is one converter step.
fn read_scan(word: Str, grid: Grid) -> (ScanRate, Height)? {
  claim if result is some((rate, height)) {
    (before, after) = word.cut(':')
    MillivoltsPerSecond.read(before) == rate
      and (if after is some(written) {
        Millivolts.read(written) == height
      } else {
        height == grid.step
      })
      and height.units % grid.step.units == 0
  }

  (rate_text, height_text) = word.cut(':')
  rate = try ScanRate.of(try MillivoltsPerSecond.read(rate_text))
  height =
    try Height.of(if height_text is some(text) { try Millivolts.read(text) } else { grid.step })
  if grid.can_step_by(height) { (rate, height) } else { none }
}

// Reads LEVEL:WIDTH.
fn read_pulse(word: Str) -> Pulse? {
  claim if result is some(pulse) {
    word.cut(':') is (level, some(width))
      and potential.read(level) == pulse.level
      and Milliseconds.read(width) == pulse.width
  }

  (level, width) = word.cut(':')
  Pulse { level: try potential.read(level), width: try Milliseconds.read(try width) }
}
