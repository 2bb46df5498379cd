// Tests of which labels an insertion or a move gives, and which changes it reports.

// Where there are enough free labels.

test "an item at an end starts a group, and one in between takes a position" {
  var list = OrderedList.new()
  a = list.insert(:last, no_report)
  c = list.insert(:last, no_report)
  b = list.insert(:after(a), no_report)
  halves = [a, b, c].map(item => (list.label(item).group(), list.label(item).position()))
  expect halves == [(0x8000_0000, 0), (0x8000_0000, 0x8000_0000), (0x8000_0001, 0)]
}

test "an item at an end that has less than a group left takes the middle of it" {
  var list = reopened([100, max_label - 100]).list
  _ = list.insert(:first, no_report)
  _ = list.insert(:last, no_report)
  expect list.labels() == [50, 100, max_label - 100, max_label - 50]
}

test "the last free label is used before anything is relabeled" {
  var list = list_with([1000, 1002])
  _ = list.insert(:after(list.at(0)), no_report)
  expect list.labels() == [1000, 1001, 1002]
}

test "a removed item's label is free for the next one" {
  var list = list_with([10, 11, 12])
  list.remove(list.at(1))
  _ = list.insert(:after(list.at(0)), no_report)
  expect list.labels() == [10, 11, 12]
}

test "typing between two items relabels nothing, in either direction" {
  var list = list_with([1 << 32, 2 << 32])
  is_forward = each(true, false)
  place: Place = if is_forward { :before(list.at(1)) } else { :after(list.at(0)) }
  for _ in 0..80_000 { _ = list.insert(place, no_report) }
  expect list.size == 80_002 and list.labels().is_sorted()
}

test "a run that fits in the gap changes only its own labels" {
  var list = list_with([10, 13, 20, 30, 40]), changes = List<Relabeling>()
  [a, b, c, d, e] = list.items().list() else panic("there are five")
  list.move_run(c, d, :after(a), change => changes.push(change))
  expect list.items().list() == [a, c, d, b, e]
  expect changes
    == [Relabeling { item: c, from: 20, to: 11 }, Relabeling { item: d, from: 30, to: 12 }]
}

// Where a range has to be spread.

test "a crowd is spread over the smallest sparse range, and only what changed is reported" {
  // With the new item, 64 to 79 has 4 items in 16 labels, and 64 to 95 has 5 in 32.
  var list = list_with([63, 67, 68, 69, 95, 96]), changes = List<Relabeling>()
  _ = list.insert(:after(list.at(1)), change => changes.push(change))
  expect list.labels() == [63, 67, 73, 79, 85, 91, 96]
  expect changes == [
    Relabeling { item: list.at(3), from: 68, to: 79 },
    Relabeling { item: list.at(4), from: 69, to: 85 },
    Relabeling { item: list.at(5), from: 95, to: 91 },
  ]
}

test "there's room before the lowest label and after the highest" {
  var list = list_with([1, max_label])
  _ = list.insert(:first, _ => {})
  _ = list.insert(:last, _ => {})
  expect list.labels() == [2, 5, max_label - 5, max_label - 2]
}

test "a run that's one label short of fitting is spread out with its new neighbors" {
  var list = list_with([10, 12, 100, 200, 300]), changes = List<Relabeling>()
  [a, b, c, d, e] = list.items().list() else panic("there are five")
  list.move_run(c, d, :after(a), change => changes.push(change))
  expect list.items().list() == [a, c, d, b, e] and list.labels() == [4, 11, 18, 25, 300]
  expect changes.map(change => change.item) == [a, c, d, b]
}

test "a moved item that a spread leaves with its label isn't reported" {
  var list = reopened([8, 10, 11]).list, changes = List<Relabeling>()
  [a, b, c] = list.items().list() else panic("there are three")
  list.move(a, :after(b), change => changes.push(change))
  expect list.items().list() == [b, a, c] and list.labels() == [3, 8, 13]
  expect changes
    == [Relabeling { item: b, from: 10, to: 3 }, Relabeling { item: c, from: 11, to: 13 }]
}
