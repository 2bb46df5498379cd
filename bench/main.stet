// Times each workload, and counts its relabelings. The argument is the number of calls to make.
import ./workloads { Caller, Workload }

const default_calls = 1_000_000

fn main() -> u8 {
  calls = call_count() else {
    Log.line("usage: bench [CALLS]")
    return 2
  }

  Console.print("workload        ns a call  relabelings a call")
  for workload in Workload.all {
    var caller = Caller.new(workload, calls)
    start = Clock.monotonic()
    caller.run(workload, calls)
    time = nanoseconds_each(Clock.monotonic() - start, calls)
    if not caller.is_in_step() { panic("the saved labels are wrong after {workload}") }

    relabelings = (F64(caller.relabelings) / F64(calls)).to_fixed(2)
    Console.print("{workload.name.pad_end(16)}{time.pad_start(9)}{relabelings.pad_start(20)}")
  }

  time_comparisons(calls)
  0
}

fn call_count() -> Size? {
  match Env.args() {
    [] => default_calls
    [text] if text.to_int() is some(count) and count > 0 => Size.of(count)
    else => none
  }
}

fn time_comparisons(calls: Size) {
  var caller = Caller.new(:scattered, calls), earlier = 0
  caller.run(:scattered, calls)
  pairs = List.filled_by(calls, _ => (caller.random_item(), caller.random_item()))

  start = Clock.monotonic()
  for (a, b) in pairs { earlier += Int(caller.list.precedes(a, b)) }
  time = nanoseconds_each(Clock.monotonic() - start, calls)
  Console.print("precedes takes {time} ns for random items, and was true {earlier} times")
}

fn nanoseconds_each(total: Duration, calls: Size) -> Text {
  (total.float_seconds() * 1e9 / F64(calls)).to_fixed(1)
}
