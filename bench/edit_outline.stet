// Times the editing of a large outline. The answers go to standard output, so that two builds can
// be compared, and the times go to standard error.
import ./arguments
import ./outline { Editor }

const rounds = 30

fn main() -> u8 {
  // The number of items to start with, which is also the number of calls between walks.
  size = arguments.count() else {
    Log.line("usage: edit_outline [ITEMS]")
    return 2
  }

  start = Clock.monotonic()
  var editor = Editor.new(size), walking = 0s
  built = Clock.monotonic()
  for _ in 0..rounds {
    editor.make_calls(size)
    walk_start = Clock.monotonic()
    editor.walk()
    walking += Clock.monotonic() - walk_start
  }

  end = Clock.monotonic()
  caller = editor.caller
  if not caller.is_in_step() { panic("the saved labels are wrong") }

  Console.print("{caller.list.size} items, {editor.earlier} earlier, {caller.reports()} reports")
  Console.print("digest {editor.digest.hex(16)}")
  Log.line("adding {(built - start).ms()} ms, calls {(end - built - walking).ms()} ms")
  Log.line("walks {walking.ms()} ms, in all {(end - start).ms()} ms")
  0
}
