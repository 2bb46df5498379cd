// Reopens a million records whose labels repeat or crowd in various ways. It fails if their order
// or a saved label is wrong, if reopening is slow, or if unlabeled records leave too little room to
// grow. It prints the times.
import precedence { Item, Label, OrderedList, Place }
import random
import ../bench/caller { Caller }

const size = 1_000_000

// The gate's build isn't optimized, and may run on a busy machine. So this only catches a cost that
// grows much faster than sorting's.
const time_limit = 10s

type Pattern =
  | shuffled  // 1 to a million.
  | unlabeled
  | all_fives
  | pairs      // 1, 1, 2, 2 and so on.
  | top_pairs  // The same, down from the highest word.
  | highest    // All have the highest word.
  | knots      // Each three are a crowded place, with room around it.
  | growing    // Each label has one more repeat than the one before, so spreads keep running out.
  | scattered  // Random labels, which often repeat.

fn words_of(pattern: Pattern) -> List<u64> {
  var rng = random.new(1)
  var words = List.filled_by(size, record => match pattern {
    :shuffled => u64(record + 1)
    :unlabeled => 0
    :all_fives => 5
    :pairs => u64(record / 2 + 1)
    :top_pairs => u64.max_value() - u64(record / 2)
    :highest => u64.max_value()
    :knots => u64(record / 3 * 64 + 1 + record % 3 / 2)
    :growing => u64((2 * record).isqrt().pow(2) + 1)
    :scattered => u64(rng.below(size))
  })

  if pattern == :shuffled { rng.shuffle(edit words) }
  words
}

fn main() {
  for pattern in Pattern.all {
    var (caller, time) = reopen(words_of(pattern))
    Console.print("{pattern}: {caller.reports()} reports in {time.ms()} ms")
    match pattern {
      :shuffled => check_dense(edit caller)
      :unlabeled => check_gaps(edit caller, size)
      :all_fives => check_gaps(edit caller, size - 1)
      :pairs | :top_pairs | :highest | :knots | :growing | :scattered => check_restart(caller)
    }
  }

  check_growth(:shuffled, :first)
  check_growth(:top_pairs, :last)
  for end in [Place.first, :last] {
    check_imported_queue(size / 10, end)
    check_imported_queue(size, end)
  }

  check_both_ends()
}

fn check_dense(edit caller: Caller) {
  if caller.reports() > 0 { panic("labels that were only close together were changed") }
  _ = caller.insert(:after(caller.list.first() else panic("the list has a million items")))
  if not caller.is_in_step() { panic("the saved labels are wrong after an insertion") }
}

fn check_gaps(edit caller: Caller, reports: Int) {
  if caller.reports() != reports { panic("there were {caller.reports()} reports") }
  for item in caller.list.items().list() { _ = caller.insert(:after(item)) }
  if caller.reports() != reports { panic("the newcomers left no room between them") }
}

fn check_restart(caller: Caller) {
  (again, _) = reopen(caller.list.items().map(item => u64(caller.saved_label(item))))
  if again.reports() > 0 { panic("reopening a list's current labels changed some") }
}

// Relabelings have to stay few on average, even at an end that has no labels left beyond it.
fn check_growth(pattern: Pattern, place: Place) {
  var (caller, _) = reopen(words_of(pattern))
  before = caller.reports()
  for _ in 0..size { _ = caller.insert(place) }
  if not caller.is_in_step() {
    panic("the saved labels are wrong after adding to {pattern}")
  }

  if caller.reports() - before > 20 * size {
    panic("adding to {pattern} caused {caller.reports() - before} relabelings")
  }
}

// Imports unlabeled records, and adds a million items at one end. After every tenth, it inserts one
// after the next record, which ends the streak.
fn check_imported_queue(records: Size, end: Place) {
  var (caller, _) = reopen(List.filled(records, u64(0)))
  if caller.reports() != records { panic("importing made {caller.reports()} reports") }
  for record in caller.list.items().list()[..size / 10] {
    for _ in 0..10 { _ = caller.insert(end) }
    _ = caller.insert(:after(record))
  }

  if caller.reports() > records {
    panic("a queue of {records} imported records made {caller.reports() - records} reports")
  }
}

fn check_both_ends() {
  var (caller, _) = reopen([0])
  for call in 0..size {
    _ = caller.insert(if call % 2 == 0 { :first } else { :last })
  }

  if caller.reports() != 1 {
    panic("growing from one record made {caller.reports() - 1} reports")
  }
}

// Checks a reopening, and returns its caller and the time that it took.
fn reopen(words: [u64]) -> (Caller, Duration) {
  var labels = words.map(word => Label(word)), reports = 0
  start = Clock.monotonic()
  (list, items) = OrderedList.reopen(words.map(word => Label(word)), (record, change) => {
    given = Label(words[record])
    if labels[record] != given or change.from != given or change.to == given {
      panic("record {record} shouldn't have had the report {change}")
    }

    labels[record] = change.to
    reports += 1
  })

  time = Clock.monotonic() - start
  if time > time_limit { panic("reopening took {time}") }
  if list.items().list() != in_order(items, words) { panic("the records are out of order") }

  caller = Caller.of_reopened(list, items, labels, reports)
  if not caller.is_in_step() { panic("the saved labels are wrong after reopening") }
  (caller, time)
}

fn in_order(items: [Item], words: [u64]) -> List<Item> {
  keys = List.filled_by(words.size, record => (words[record] == 0, words[record], record))
  keys.sorted().map(((_, _, record)) => items[record])
}
