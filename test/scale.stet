// Makes a million calls of each workload, and fails if a saved label is wrong or relabelings aren't
// few.
import ../bench/workloads { Caller, Workload }

const calls = 1_000_000

table relabelings_allowed_per_call(workload: Workload) -> Int {
  :append or :prepend or :queue   => 0
  :scattered or :move_scattered   => 1
  :after_newest or :before_newest => 2
  :eight_cursors                  => 20
  :zigzag or :move_zigzag         => 20
}

fn main() {
  check_workloads()
  check_long_move()
}

fn check_workloads() {
  for workload in Workload.all {
    var caller = Caller.new(workload, calls)
    caller.run(workload, calls)
    if not caller.is_in_step() { panic("the saved labels are wrong after {workload}") }
    if caller.relabelings > calls * relabelings_allowed_per_call(workload) {
      panic("{workload} caused {caller.relabelings} relabelings")
    }
  }
}

// Moves half a million items in one call, into a gap that has no room for them.
fn check_long_move() {
  var caller = Caller.new(:move_zigzag, calls)
  caller.run(:zigzag, 30)
  caller.move_oldest(calls / 2)
  if not caller.is_in_step() { panic("the saved labels are wrong after a long move") }
  if not 1 <= caller.relabelings <= 1000 {
    panic("a long move relabeled {caller.relabelings} items that stayed where they were")
  }
}
