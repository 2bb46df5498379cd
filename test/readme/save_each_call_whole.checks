// test/readme.sh adds this to README.md's example of saving each call's labels in one transaction.

// What a store held at first, and after each transaction. A program can stop at any of them.
type History { states: List<List<Label>> }

fn History.save(edit self, writes: [Write]) {
  var labels = copy @states[@states.size - 1]
  apply(edit labels, writes)
  @states.push(labels)
}

// Reopens the labels, and returns the records in the list's order and the number of reports.
fn reopened(labels: [Label]) -> (List<Int>, Int) {
  var reports = 0
  (list, items) = OrderedList.reopen(labels, (_, _) => { reports += 1 })
  (list.items().filter_map(item => items.find(item)), reports)
}

fn labels_of(words: [u64]) -> List<Label> { words.map(word => Label(word)) }

test "README: an insertion that relabels four records is saved whole or not at all" {
  before = labels_of([1, 2, 3, 4])
  after = labels_of([3, 15, 21, 27, 9])
  var history = History { states: [before] }
  var panel = Panel.open(before, writes => history.save(writes))
  first = panel.list.first() else panic("there are four")
  panel.insert(:after(first), writes => history.save(writes))

  expect history.states == [before, before, after]
  expect reopened(before) == ([0, 1, 2, 3], 0) and reopened(after) == ([0, 4, 1, 2, 3], 0)

  // This is why. With only the first two reports saved, the second record comes last.
  expect reopened(labels_of([3, 15, 3, 4])).0 == [0, 2, 3, 1]
}

// Every state is reopened, so the time grows quickly with the size.
type Few = List<u8> where it.size <= 30

// The records' labels are close together, so they repeat or are missing, and most calls spread.
test "README: wherever the program stops, the saved records reopen in the list's order" (
  words: Few,
  spots: Few,
) {
  given = labels_of(words.map(word => u64(word % 12)))
  var history = History { states: [given] }, order = reopened(given).0
  var panel = Panel.open(given, writes => history.save(writes))
  for spot in spots {
    at = Int(spot) % (order.size + 1)
    place: Place = if panel.list.items().get(at) is some(next) { :before(next) } else { :last }
    panel.insert(place, writes => history.save(writes))
    order.insert(at, order.size)
  }

  for labels in history.states[1..] {
    expect reopened(labels) == (order.filter(record => record < labels.size), 0)
  }

  saved = history.states[history.states.size - 1]
  current = panel.list.items().map(item => panel.list.label(item))
  expect order.map(record => saved[record]) == current
}
