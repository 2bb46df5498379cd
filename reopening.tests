// Tests of `reopen`: the order, labels and reports that it gives, and an import's room to grow.
// mending.tests has more cases of which labels are chosen.
import random
import ./crowds { Crowd, Saved }
import ./linked { Linked }
import ./model { Checked, Step, records_by_label }

type ImportSize = Int where 1 <= it <= 3000

// The records' indexes, in the list's order.
fn Reopened.order(self) -> List<Int> { @list.items().filter_map(item => @items.find(item)) }

// Checks a reopening against the plain version and the linked one.
fn checked_reopening(words: [u64]) -> Checked {
  checked = Checked.reopen(words)
  linked = Linked.reopened(records_by_label(words).map(record => words[record]))
  expect checked.list.labels() == linked.labels()
  checked
}

// The number of free labels at each place, from the front of the list to its back.
fn OrderedList.free_labels(self) -> List<u64> {
  labels = [no_label] + @labels()
  List.filled_by(labels.size, at => {
    top = if labels.get(at + 1) is some(next) { next - 1 } else { max_label }
    top - labels[at]
  })
}

test "distinct labels are reopened in their order, and the list takes insertions" {
  var opened = reopened([300, 100, 200])
  expect opened.order() == [1, 2, 0] and opened.list.labels() == [100, 200, 300]
  expect opened.reports.is_empty()

  item = opened.list.insert(:after(opened.items[1]), no_report)
  expect 100 < opened.list.label(item) < 200
}

test "reopening no labels gives an empty list that takes insertions" {
  var opened = reopened([])
  expect opened.items.is_empty() and opened.list.state() == OrderedList.new().state()
  item = opened.list.insert(:last, no_report)
  expect opened.list.items().list() == [item]
}

test "repeats take the free labels after their holder, even with none to spare" {
  opened = reopened([10, 10, 10, 13])
  expect opened.order() == [0, 1, 2, 3] and opened.list.labels() == [10, 11, 12, 13]
  expect opened.reports == [(1, 10, 11), (2, 10, 12)]
}

test "a repeat with no room spreads only the smallest sparse range" {
  opened = reopened([50, 100, 100, 101, 500])
  expect opened.order() == [0, 1, 2, 3, 4] and opened.list.labels() == [50, 99, 104, 109, 500]
  expect opened.reports == [(1, 100, 99), (2, 100, 104), (3, 101, 109)]
}

test "a record that a spread leaves with its saved label isn't reported" {
  holder = reopened([99, 99, 100])
  expect holder.list.labels() == [99, 104, 109] and holder.reports == [(1, 99, 104), (2, 100, 109)]

  repeat = reopened([11, 11, 11, 12])
  expect repeat.list.labels() == [4, 11, 18, 25]
  expect repeat.reports == [(0, 11, 4), (2, 11, 18), (3, 12, 25)]
}

test "unlabeled records come last, after the highest label's repeats" {
  opened = reopened([0, 70, 0, 70])
  labels = opened.list.labels()
  expect opened.order() == [1, 3, 0, 2] and labels == [70, 4294967366, 8589934662, 12884901958]
  expect opened.reports == [(0, 0, labels[2]), (2, 0, labels[3]), (3, 70, labels[1])]
}

test "labels that an earlier version gave three unlabeled records reopen unchanged" {
  words: List<u64> = [1 << 62, 1 << 63, 3 << 62]
  opened = reopened(words)
  expect opened.list.labels() == words and opened.reports.is_empty()
}

test "the lowest and highest labels reopen, and an insertion at each end goes where it's put" {
  var opened = reopened([max_label, 1])
  expect opened.reports.is_empty()

  first = opened.list.insert(:first, _ => {})
  last = opened.list.insert(:last, _ => {})
  expect opened.list.items().list() == [first, opened.items[1], opened.items[0], last]
  expect opened.list.labels() == [2, 5, max_label - 5, max_label - 2]
}

test "a record that comes after the highest word is spread below it" {
  opened = reopened([7, max_label, each(max_label, 0)])
  expect opened.order() == [0, 1, 2] and opened.list.labels() == [7, max_label - 5, max_label - 2]
  expect opened.reports.map(report => report.0) == [1, 2]
}

test "a reopened list's slots go in its order, and the latest to be vacated is used first" {
  var opened = reopened([300, 0, 100, 200])
  expect opened.items.map(item => item.slot) == [3, 4, 1, 2]
  opened.list.remove(opened.items[3])
  opened.list.remove(opened.items[1])
  expect opened.list.add_items(3).map(item => item.slot) == [4, 2, 5]
}

test "unlabeled records have about as much room everywhere as added ones" (size: ImportSize) {
  var built = OrderedList.new()
  _ = built.add_items(size)
  imported = reopened(List.filled(size, no_label)).list.free_labels()
  for at, free in built.free_labels() { expect imported[at] >= free - free / 10 }
}

test "a reopened list agrees with the other versions" (
  crowd: Crowd,
  records: List<Saved>,
  steps: List<Step>,
  seed: u32,
) {
  var checked = checked_reopening(records.map(saved => saved.word(crowd)))
  for step in steps { checked.take_step(step) }
  checked.restart(seed)
  for step in steps { checked.take_step(step) }
}

test "every five records from a few close labels reopen as in the other versions" {
  start = each(u64(1), (1 << 63) - 2, max_label - 4)
  choices = [0, start, start + 1, start + 4]
  for digits in 0..4.pow(5) {
    _ = checked_reopening(List.filled_by(5, record => choices[digits / 4.pow(record) % 4]))
  }
}

// Generated lists are too short for one spread to run into another.
test "records that crowd many places reopen as in the other versions" (seed: u32, crowd: Crowd) {
  var rng = random.new(seed), words = List<u64>()
  width = 1 << rng.between(2, 14)
  for _ in 0..rng.between(1, 12) {
    offset = u64(rng.below(width))
    word = if crowd == :back { max_label - offset } else { crowd.start - 1 + offset }
    words.grow_by(rng.between(1, 1 << rng.below(6)), word)
    if rng.chance(0.7) { words.push(word +% u64(rng.between(1, 3))) }
  }

  rng.shuffle(edit words)
  var checked = checked_reopening(words)
  checked.restart(seed)
}
