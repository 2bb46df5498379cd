// Empties lists of a million items. It fails if they keep their memory, or if that takes longer
// than removing the items while at least a tenth are left, and prints the figures.
import precedence { OrderedList }
import unix

const size = 1_000_000

fn main() {
  check_memory()  // This has to be first, since a peak never falls.
  check_time(size)
  check_time(size / 10)
}

fn check_memory() {
  var kept: List<OrderedList> = [emptied_list()]
  once = peak_memory()
  for _ in 1..20 { kept.push(emptied_list()) }
  peak = peak_memory()
  Console.print("peak memory: {once / 1_000_000} MB for one list, {peak / 1_000_000} MB for twenty")
  if peak >= 2 * once { panic("the emptied lists kept their memory") }

  for edit list in kept {
    if list.insert(:last, _ => {}).slot != 1 { panic("the slots didn't start over") }
  }
}

// Times a list that has `left` of its million items. The best of five allows for a busy machine.
fn check_time(left: Size) {
  var clearing = 1h, removing = 1h
  for _ in 0..5 {
    var list = filled_list()
    items = list.items().list()
    for item in items[left..] { list.remove(item) }
    var other = copy list

    start = Clock.monotonic()
    list.clear()
    middle = Clock.monotonic()
    for item in items[..left] { other.remove(item) }
    removing = min(removing, Clock.monotonic() - middle)
    clearing = min(clearing, middle - start)
    if list.size != 0 or other.size != 0 { panic("a list still has items") }
  }

  Console.print("{left} items: {clearing} to empty, {removing} to remove")
  if clearing > removing { panic("emptying took longer than removing the items") }
}

fn filled_list() -> OrderedList {
  var list = OrderedList.new()
  for _ in 0..size {
    _ = list.insert(:last, _ => {})
  }

  list
}

fn emptied_list() -> OrderedList {
  var list = filled_list()
  list.clear()
  list
}

fn peak_memory() -> Int {
  :ok(_, _, bytes) = Process.resource_usage() else panic("the peak memory can't be read")
  bytes
}
