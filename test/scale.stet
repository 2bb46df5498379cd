// Makes a million calls of each workload, and fails if a saved label is wrong or relabelings aren't
// few.
import ../bench/outline { Editor }
import ../bench/workloads { Driver, Workload }

const calls = 1_000_000

table relabelings_allowed_per_call(workload: Workload) -> Int {
  :append or :prepend or :queue   => 0
  :scattered or :move_scattered   => 1
  :after_newest or :before_newest => 2
  :eight_cursors                  => 20
  :zigzag or :move_zigzag         => 20
}

fn main() {
  check_workloads()
  check_long_move()
  check_outline(100_000, 20, (598_612, 2_479_863, 0xaae3_29e5_4872_0490))
  check_outline(1_000_000, 30, (8_991_768, 39_040_483, 0x66ac_b0e0_bbe0_885d))
}

fn check_workloads() {
  for workload in Workload.all {
    var driver = Driver.new(workload, calls)
    driver.run(workload, calls)
    if not driver.caller.is_in_step() { panic("the saved labels are wrong after {workload}") }
    if driver.relabelings() > calls * relabelings_allowed_per_call(workload) {
      panic("{workload} caused {driver.relabelings()} relabelings")
    }
  }
}

// Moves half a million items in one call, into a gap that has no room for them.
fn check_long_move() {
  var driver = Driver.new(:move_zigzag, calls)
  driver.run(:zigzag, 30)
  driver.move_oldest(calls / 2)
  if not driver.caller.is_in_step() { panic("the saved labels are wrong after a long move") }
  if not 1 <= driver.relabelings() <= 1000 {
    panic("a long move relabeled {driver.relabelings()} items that stayed where they were")
  }
}

// Edits an outline with every kind of call, and walks it after each round of `size` calls. The
// answers are those that the first version of the list gave, so they change if any label does.
fn check_outline(size: Size, rounds: Int, answers: (Int, Int, u64)) {
  var editor = Editor.new(size)
  for _ in 0..rounds {
    editor.make_calls(size)
    editor.walk()
  }

  if not editor.caller.is_in_step() { panic("the saved labels are wrong after editing an outline") }
  if (editor.earlier, editor.caller.reports(), editor.digest) != answers {
    panic("editing an outline gave different answers")
  }
}
