// The programs that the scripts send, and what their steps should be.

// Each of these fills the longest line that the server takes.
pub const full_line_sweep = "sweep 1" + " 0 1".repeat(16_382) + "\n"
pub const full_line_train = "pulses" + " 0:1".repeat(16_382) + "\n"

// Goes from -1000 to 1000 mV and back at the shortest dwell time. It has 8,000 steps for each
// cycle, and one more.
pub fn half_range_sweep(cycles: Int) -> Text { "sweep 5000{" -1000 1000".repeat(cycles)}\n" }

// The same from -2000 to 2000 mV, with 16,000 steps for each cycle.
pub fn full_range_sweep(cycles: Int) -> Text { "sweep 5000{" -2000 2000".repeat(cycles)}\n" }

pub const twenty_second_sweep = half_range_sweep(25)

pub fn steps_in(lines: [Text]) -> List<Text> { lines.filter(line => line.starts_with("step ")) }

pub fn check_full_range_steps(steps: [Text], cycles: Int) {
  if steps.size != 16_000 * cycles + 1 { panic("{cycles} cycles gave {steps.size} steps") }
  for i, line in steps {
    code = 36_768 - (i % 16_000 - 8000).abs()
    if not line.contains(" code={code} ") { panic("step {i} is {line}") }
  }
}

// The sweep has to have been the server's first program.
pub fn check_twenty_second_steps(steps: [Text]) {
  last = "step program=1 segment=50 time=20000.1 code=30768 potential=-1000 current=-482.868803"
  if steps.size != 200_001 or steps.last() != last {
    panic("the sweep gave {steps.size} steps, ending in {steps.last_items(1)}")
  }
}
