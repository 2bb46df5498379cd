// A plain version of the list. After each call it checks the order, the refusals, the reports,
// which labels were allowed to change, and that removed items stay removed. It uses only what a
// caller can, and does its arithmetic by division and not by masks.
//
// It doesn't check that relabelings are few on average, README.md's ways of saving, that emptying
// leaves a copy alone, or an import's room to grow. Those rules have tests of their own.
import random
import ./precedence { Item, Label, OrderedList, Place, Refusal, Relabeling }

const label_count: i128 = 1 << 64

// A list, with what its caller knows: the order that it asked for, and its saved labels.
pub type Checked {
  pub readonly list: OrderedList,
  order: List<Item>,
  saved: Map<Item, Label>,
  slots: Int,  // The most items that the list can hold.
  removed: List<Item> = [],
  pub readonly spreads: Int = 0,  // The calls that found no gap.
}

// A place that names its item by an index, which wraps around so that any number will do.
pub type Spot = first | last | before(u16) | after(u16)

// Which of a call's items is replaced by one that has been removed.
pub type Stale = place | first | last

pub type Step =
  | insert(Spot)
  | remove(u16)
  | move_run(u16, u16, Spot)
  | use_removed(u16, Stale, u16, u16, Spot)

pub fn Checked.new(take list: OrderedList, slots: Int = (1 << 32) - 1) -> Checked {
  order = list.items().list()
  var saved = Map<Item, Label>()
  for item in order { saved[item] = list.label(item) }
  Checked { list, order, saved, slots }
}

// Reopens a list from one saved word for each record.
pub fn Checked.reopen(words: [u64]) -> Checked {
  var changes = List<Relabeling>(), reported = List<Int>()
  (list, items) = OrderedList.reopen(words.map(word => Label(word)), (record, change) => {
    reported.push(record)
    changes.push(change)
  })

  expect items.size == words.size and Set.of(items).size == items.size
  expect reported.map(record => items[record]) == changes.map(change => change.item)

  records = records_by_label(words)
  order = records.map(record => items[record])
  var checked = Checked { list, order, saved: Map(), slots: (1 << 32) - 1 }
  for record, item in items { checked.saved[item] = Label(words[record]) }
  checked.apply(changes)
  checked.expect_agreement()
  checked.expect_least_mending(records.map(record => i128(words[record])))
  checked
}

// Saves the labels of the items in a shuffled order, and goes on with the list that they reopen.
pub fn Checked.restart(edit self, seed: u32) {
  var items = copy @order, rng = random.new(seed)
  rng.shuffle(edit items)
  (list, new_items) = OrderedList.reopen(items.map(item => @saved[item]), (record, change) => {
    panic("record {record} had a current label, but there was {change}")
  })

  var reopened = Checked.new(list)
  expect reopened.order == @order.filter_map(item => items.find(item)).map(at => new_items[at])
  expect reopened.words(reopened.order) == @words(@order)
  reopened.expect_agreement()
  self = reopened
}

// This is no Step, since generated steps would then seldom leave a list long or crowded.
pub fn Checked.clear(edit self) {
  @list.clear()
  @removed.append(replace(edit @order, []))
  @saved = Map()
  @expect_agreement()
}

pub fn Checked.take_step(edit self, step: Step) {
  match step {
    :insert(spot) => @insert(spot)
    :remove(n) => if not @order.is_empty() { @remove(Int(n) % @order.size) }
    :move_run(first, last, spot) => if not @order.is_empty() {
      @move_run(Int(first) % @order.size, Int(last) % @order.size, spot)
    }
    :use_removed(n, stale, first, last, spot) => if not @removed.is_empty() {
      @use_removed(@removed[Int(n) % @removed.size], stale, first, last, spot)
    }
  }

  @expect_agreement()
}

fn Checked.insert(edit self, spot: Spot) {
  (place, at) = @resolve(spot)
  others = @words(@order)
  var changes = List<Relabeling>()
  if @order.size == @slots {
    expect @list.insert(place, change => changes.push(change)) fails :full
    expect changes.is_empty()
    return
  }

  item = @list.insert(place, change => changes.push(change))
  expect not @order.has(item) and not @removed.has(item)

  @apply(changes)
  @order.insert(at, item)
  @saved[item] = @list.label(item)
  @expect_least_relabeling(others, at, @words(@order))
}

fn Checked.remove(edit self, at: Int) {
  item = @order.remove(at)
  @list.remove(item)
  _ = @saved.swap_remove(item)
  @removed.push(item)
}

fn Checked.move_run(edit self, first: Int, last: Int, spot: Spot) {
  (place, at) = @resolve(spot)
  var changes = List<Relabeling>(), refusal: Refusal? = none
  @list.move_run(@order[first], @order[last], place, change => changes.push(change)) catch reason {
    refusal = reason
  }

  expected: Refusal? = if last < first {
    :backward_run
  } else if first < at <= last {
    :place_inside_run
  } else {
    none
  }

  expect refusal == expected
  if refusal is not none or at == first or at == last + 1 {
    expect changes.is_empty()
    return
  }

  run = @order[first..last + 1]
  others = @order[..first] + @order[last + 1..]
  new_at = if at < first { at } else { at - run.size }
  before = @words(others)

  @order = others[..new_at] + run + others[new_at..]
  @apply(changes)
  @expect_least_relabeling(before, new_at, @words(@order))
}

// A call that names a removed item is refused for that, whatever else is wrong with it.
fn Checked.use_removed(edit self, gone: Item, stale: Stale, from: u16, to: u16, spot: Spot) {
  beside_gone: Place = if spot is :first | :before(_) { :before(gone) } else { :after(gone) }
  place = if stale == :place { beside_gone } else { @resolve(spot).0 }
  first = if stale == :first or @order.is_empty() { gone } else { @order[Int(from) % @order.size] }
  last = if stale == :last or @order.is_empty() { gone } else { @order[Int(to) % @order.size] }

  var reports = 0
  expect @list.move_run(first, last, place, _ => { reports += 1 }) fails :unknown_item
  expect @list.insert(beside_gone, _ => { reports += 1 }) fails :unknown_item
  expect @list.remove(gone) fails :unknown_item
  expect reports == 0
}

// Returns the place, and the number of items that are before it.
fn Checked.resolve(self, spot: Spot) -> (Place, Int) {
  size = @order.size
  match spot {
    :before(n) if size > 0 => (:before(@order[Int(n) % size]), Int(n) % size)
    :after(n) if size > 0 => (:after(@order[Int(n) % size]), Int(n) % size + 1)
    :last => (:last, size)
    else => (:first, 0)
  }
}

fn Checked.words(self, items: [Item]) -> List<i128> { items.map(item => i128(u64(@saved[item]))) }

// Keeps the saved labels in step, from the reports alone.
fn Checked.apply(edit self, changes: [Relabeling]) {
  expect Set.of(changes.map(change => change.item)).size == changes.size
  for change in changes {
    expect @saved.get(change.item) == change.from and change.to != change.from
    @saved[change.item] = change.to
  }
}

fn Checked.expect_agreement(self) {
  expect @list.items().list() == @order and @list.size == @order.size
  expect @list.first() == @order.first() and @list.last() == @order.last()
  expect not @removed.any(item => @list.has(item))
  for at, item in @order {
    expect @list.label(item) == @saved[item]
    expect @list.previous(item) == @order.get(at - 1) and @list.next(item) == @order.get(at + 1)
    if @order.get(at + 1) is some(next) {
      expect @saved[item] < @saved[next]
      expect @list.precedes(item, next) and not @list.precedes(next, item)
    }
  }
}

// Some items have arrived at index `at`, among others that had the labels `before`. `after` has
// everyone's labels now.
fn Checked.expect_least_relabeling(edit self, before: [i128], at: Int, after: [i128]) {
  arrivals = after.size - before.size
  below: i128 = before.get(at - 1) else 0
  above = before.get(at) else label_count
  if above - below - 1 >= arrivals {
    expect after[..at] + after[at + arrivals..] == before
    return
  }

  @spreads += 1
  var size: i128 = 1
  loop {
    low = below - below % size
    start = before.count(label => label < low)
    end = before.count(label => label < low + size)
    count = end - start + arrivals
    if count * count < size {
      expect after[..start] == before[..start] and after[end + arrivals..] == before[end..]
      expect_even(after[start..end + arrivals], low, size)
      return
    }

    size *= 2
  }
}

// The records' indexes, by rising label and then with none, and otherwise as they were given.
pub fn records_by_label(words: [u64]) -> List<Int> {
  var records = List<Int>()
  for label in Set.of(words.filter(word => word != 0)).keys().sorted() + [0] {
    for record, word in words {
      if word == label { records.push(record) }
    }
  }

  records
}

// The list has just been reopened, and `given` has its items' saved labels, in its order.
fn Checked.expect_least_mending(edit self, given: [i128]) {
  after = @words(@order)
  var held = List<i128>(), starts = List<Int>()
  for at, label in given {
    if label != 0 and not held.has(label) {
      held.push(label)
      starts.push(at)
    }
  }

  var wanting = List<Int>(), is_crowded = false
  for place, label in held {
    newcomers = (starts.get(place + 1) else given.size) - starts[place] - 1
    free = (held.get(place + 1) else label_count) - label - 1
    if newcomers > 0 { wanting.push(place) }
    if newcomers > free { is_crowded = true }
  }

  if not is_crowded { expect starts.map(at => after[at]) == held }
  if wanting is [place] { @expect_least_relabeling(held, place + 1, after) }
}

// The labels are in the range, equally far apart, and about as far apart as it allows.
fn expect_even(labels: [i128], low: i128, size: i128) {
  expect labels.all(label => low <= label < low + size)
  step = labels[1] - labels[0]
  expect step >= size / labels.size - 1
  for at in 1..labels.size { expect labels[at] - labels[at - 1] == step }
}
