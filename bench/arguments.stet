// Reads the one argument that the benchmarks take.

const default_count = 1_000_000

// Returns none unless there's no argument, or just a positive number.
pub fn count() -> Size? {
  match Env.args() {
    [] => default_count
    [text] if text.to_int() is some(number) and number > 0 => Size.of(number)
    else => none
  }
}
