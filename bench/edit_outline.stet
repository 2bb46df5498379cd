// Times the editing of a large outline. The answers go to standard output, so that two builds can
// be compared, and the times go to standard error.
import ./outline { Editor }

const rounds = 30

fn main() -> u8 {
  size = outline_size() else {
    Log.line("usage: edit_outline [ITEMS]")
    return 2
  }

  start = Clock.monotonic()
  var editor = Editor.new(size), walking = 0s
  built = Clock.monotonic()
  for _ in 0..rounds {
    editor.make_calls(size)
    walk_start = Clock.monotonic()
    editor.walk()
    walking += Clock.monotonic() - walk_start
  }

  end = Clock.monotonic()
  if not editor.is_in_step() { panic("the saved labels are wrong") }

  Console.print("{editor.list.size} items, {editor.earlier} earlier, {editor.reports} reports")
  Console.print("digest {editor.digest.hex(16)}")
  Log.line("adding {(built - start).ms()} ms, calls {(end - built - walking).ms()} ms")
  Log.line("walks {walking.ms()} ms, in all {(end - start).ms()} ms")
  0
}

// The number of items to start with, which is also the number of calls between walks.
fn outline_size() -> Size? {
  match Env.args() {
    [] => 1_000_000
    [text] if text.to_int() is some(count) and count > 0 => Size.of(count)
    else => none
  }
}
