// Times each workload, and counts its relabelings. The argument is the number of calls to make.
import ./arguments
import ./workloads { Driver, Workload }

fn main() -> u8 {
  calls = arguments.count() else {
    Log.line("usage: bench [CALLS]")
    return 2
  }

  Console.print("workload        ns a call  relabelings a call")
  for workload in Workload.all {
    var driver = Driver.new(workload, calls)
    start = Clock.monotonic()
    driver.run(workload, calls)
    time = nanoseconds_each(Clock.monotonic() - start, calls)
    if not driver.caller.is_in_step() { panic("the saved labels are wrong after {workload}") }

    relabelings = (F64(driver.relabelings()) / F64(calls)).to_fixed(2)
    Console.print("{workload.name.pad_end(16)}{time.pad_start(9)}{relabelings.pad_start(20)}")
  }

  time_comparisons(calls)
  0
}

fn time_comparisons(calls: Size) {
  var driver = Driver.new(:scattered, calls), earlier = 0
  driver.run(:scattered, calls)
  pairs = List.filled_by(calls, _ => (driver.random_item(), driver.random_item()))

  start = Clock.monotonic()
  for (a, b) in pairs { earlier += Int(driver.caller.list.precedes(a, b)) }
  time = nanoseconds_each(Clock.monotonic() - start, calls)
  Console.print("precedes takes {time} ns for random items, and was true {earlier} times")
}

fn nanoseconds_each(total: Duration, calls: Size) -> Text {
  (total.float_seconds() * 1e9 / F64(calls)).to_fixed(1)
}
