// Tests of using slots again, running out of them and emptying a list, through all of which a
// removed item has to stay removed.
import random
import ./crowds { Crowd, Saved, crowded_list }
import ./linked { Change, Linked }
import ./model { Checked, Step }
import ./twins { Twins, plain }

// Ages a slot, as billions of removals would.
fn OrderedList.set_generation(edit self, slot: u32, generation: u32) {
  @ring.nodes[slot].generation = generation
  @ring.pool.top_generation = max(@ring.pool.top_generation, generation)
}

fn OrderedList.expect_empty(self) {
  expect @size == 0 and @first() is none and @last() is none and @items().count() == 0
}

fn OrderedList.expect_new_first_item(edit self) {
  var fresh = OrderedList.new()
  (item, expected) = (@insert(:last, no_report), fresh.insert(:last, no_report))
  expect item.slot == 1 and @label(item) == fresh.label(expected)
}

// Adds two items, and then 200 that each go between the two newest. It returns each call's slot,
// label and reports.
fn OrderedList.zigzag(edit self) -> List<(u32, Label, List<Change>)> {
  var calls = List<(u32, Label, List<Change>)>(), place = Place.last
  for call in 0..202 {
    var changes = List<Change>()
    item = @insert(place, change => changes.push(plain(change)))
    calls.push((item.slot, @label(item), changes))
    if call > 0 {
      place = if call % 2 == 1 { :before(item) } else { :after(item) }
    }
  }

  calls
}

// Using slots again, and running out of them.

test "a removed item is refused, even after its slot has been used again" {
  var list = list_with([10, 20, 30])
  (kept, gone) = (list.at(0), list.at(1))
  list.remove(gone)
  expect list.labels() == [10, 30]
  expect list.insert(:after(kept), no_report).slot == gone.slot

  before = copy list
  expect not list.has(gone)
  expect list.label(gone) fails :unknown_item
  expect list.precedes(gone, kept) fails :unknown_item
  expect list.precedes(kept, gone) fails :unknown_item
  expect list.next(gone) fails :unknown_item
  expect list.previous(gone) fails :unknown_item
  expect list.remove(gone) fails :unknown_item
  expect list.move_run(gone, kept, :last, no_report) fails :unknown_item
  expect list.move_run(kept, gone, :last, no_report) fails :unknown_item
  expect list.move(kept, :after(gone), no_report) fails :unknown_item
  expect list.insert(each(Place.before(gone), Place.after(gone)), no_report) fails :unknown_item
  expect list.state() == before.state()
}

test "an item from a copy of the list isn't found in a vacant slot" {
  var list = list_with([10])
  list.remove(list.at(0))
  var other = copy list
  stranger = other.insert(:last, no_report)
  expect list.remove(stranger) fails :unknown_item
}

test "a steady turnover of items needs no more memory" {
  var list = list_with([10, 20, 30])
  for _ in 0..100 {
    for _ in 0..3 { list.remove(list.at(0)) }
    for _ in 0..3 { _ = list.insert(:last, no_report) }
  }

  expect list.ring.nodes.size == 4 and list.ring.blocks.size == 2
}

// No generated test would get this far, so it starts just short of the limit.
test "a slot is retired before its generation can start over" {
  var list = list_with([10])
  list.set_generation(1, last_generation - 1)
  list.remove(list.at(0))
  expect list.insert(:last, no_report).slot == 2
}

test "a full list refuses an insertion, changes nothing, and takes one again after a removal" {
  var list = list_with([10, 11, 12])
  list.ring.pool.last_slot = 3
  [a, b, c] = list.items().list() else panic("there are three")
  place = each(Place.first, :last, :before(c), :after(a))

  before = copy list
  expect list.insert(place, no_report) fails :full
  expect list.state() == before.state()

  list.move(c, :first, _ => {})
  list.remove(b)
  expect list.insert(place, _ => {}).slot == b.slot
  expect list.insert(:after(b), no_report) fails :unknown_item
  expect list.insert(place, no_report) fails :full
  expect list.size == 3
}

test "a retired slot doesn't make room in a full list" {
  var list = list_with([10, 20])
  list.ring.pool.last_slot = 2
  list.set_generation(1, last_generation - 1)
  list.remove(list.at(0))
  expect list.insert(:last, no_report) fails :full
  expect list.size == 1 and list.labels() == [20]
}

test "a list with few slots agrees with the plain version" (crowd: Crowd, steps: List<Step>) {
  var list = crowded_list(crowd, 0b1111_1111_0000)
  list.ring.pool.last_slot = 5
  var checked = Checked.new(list, slots: 5)
  for step in steps { checked.take_step(step) }
}

// Emptying.

test "an emptied list has no items" {
  var list = OrderedList.new()
  _ = list.add_items(3)
  list.clear()
  list.expect_empty()
}

test "a new list can be emptied twice" {
  var list = OrderedList.new()
  list.clear()
  list.clear()
  expect list.state() == OrderedList.new().state()
  list.expect_new_first_item()
}

test "slots start over, even if the list is emptied just after a removal" {
  var list = OrderedList.new()
  items = list.add_items(100)
  list.remove(items[39])
  list.remove(items[99])
  list.clear()

  a = list.insert(:last, no_report)
  b = list.insert(:last, no_report)
  c = list.insert(:first, no_report)
  expect [a.slot, b.slot, c.slot] == [1, 2, 3] and list.items().list() == [c, a, b]
}

test "an emptied list gives a new one's slots, labels and reports" {
  var list = OrderedList.new(), fresh = OrderedList.new()
  var newest = list.insert(:last, no_report)
  for _ in 1..1000 { newest = list.insert(:after(newest), no_report) }
  list.clear()

  calls = list.zigzag()
  expect calls == fresh.zigzag() and list.labels() == fresh.labels()
  expect calls.any(((_, _, changes)) => not changes.is_empty())
}

test "a reopened list can be emptied" {
  var opened = reopened([10, 10, 10, 13])
  opened.list.clear()
  opened.list.expect_new_first_item()
  expect not opened.items.any(item => opened.list.has(item))
}

test "emptying a list leaves its copy alone" {
  var list = OrderedList.new()
  items = list.add_items(3)
  labels = list.labels()
  other = copy list
  list.clear()
  list.expect_empty()
  expect other.items().list() == items and other.labels() == labels
}

test "an item from before the list was emptied is refused, even once its slot is used again" {
  var list = OrderedList.new(), gone = List<Item>()
  for size in [3, 1, 0, 4] {
    gone.extend(list.add_items(size))
    for _ in 0..size {
      list.remove(list.at(size - 1))
      gone.extend(list.add_items(1))
    }

    list.clear()
  }

  expect Set.of(gone).size == gone.size
  for _ in 0..10 {
    items = list.add_items(4)
    for item in gone { expect list.remove(item) fails :unknown_item }
    for item in items { list.remove(item) }
  }
}

test "a list that's emptied between rounds of steps agrees with the plain version" (
  crowd: Crowd,
  records: List<Saved>,
  rounds: List<List<Step>>,
) {
  var checked = Checked.reopen(records.map(saved => saved.word(crowd)))
  for steps in rounds {
    for step in steps { checked.take_step(step) }
    checked.clear()
  }
}

// Emptying a list that may have worn slots.

test "emptying a list keeps only the slots up to the highest worn one" {
  var list = OrderedList.new()
  _ = list.add_items(100)
  list.set_generation(3, each(worn_generation - 1, worn_generation, last_generation - 2))
  list.set_generation(50, 7)
  gone = list.items().list()
  list.clear()
  list.expect_empty()
  expect list.ring.nodes.size == 4
    and list.ring.blocks.size == 1
    and list.ring.pool.first_generation == 8

  var fresh = OrderedList.new()
  expect list.zigzag() == fresh.zigzag()
  expect not gone.any(item => list.has(item))
}

test "emptying a list retires a slot that has had its last item, and no other" {
  var list = OrderedList.new()
  _ = list.add_items(5)
  list.set_generation(2, last_generation - 1)
  list.set_generation(4, last_generation - 1)
  var gone = list.items().list()
  if each(true, false) { list.remove(list.at(1)) }

  for _ in 0..3 {
    list.clear()
    items = list.add_items(4)
    expect items.map(item => item.slot) == [1, 3, 5, 6]
    expect not gone.any(item => list.has(item))
    gone.extend(items)
  }
}

test "a list that's been emptied two billion times still starts over" {
  generation = worn_generation - 3
  pool = SlotPool { first_generation: generation, top_generation: generation }
  var list = OrderedList { ring: Ring { pool } }
  var gone = List<Item>()
  for size in 1..8 {
    items = list.add_items(size)
    expect items.map(item => item.slot) == List.filled_by(size, index => u32(index + 1))
    expect not gone.any(item => list.has(item))
    gone.extend(items)
    list.clear()
    list.expect_empty()
    expect list.ring.pool.first_generation < worn_generation
  }
}

test "a full list has all its slots again once it's emptied, and no more" (steps: List<Step>) {
  var list = list_with([10, 20, 30])
  list.ring.pool.last_slot = 3
  list.set_generation(2, each(0, worn_generation))
  var checked = Checked.new(list, slots: 3)
  checked.clear()
  for _ in 0..4 { checked.take_step(:insert(:last)) }
  for step in steps { checked.take_step(step) }
}

test "an emptied list gives a new linked one's answers" (seed: u32, size: u8, is_worn: Bool) {
  var twins = Twins.new(Int(size) + 1, 3), rng = random.new(seed), gone = List<Item>()
  if is_worn {
    twins.list.set_generation(twins.slot_at(rng.between(0, size)), worn_generation)
    twins.order = twins.list.items().list()
  }

  for _ in 0..3 {
    for _ in 0..2 {
      gone.extend(twins.order)
      twins.edit_somewhere(edit rng)
    }

    gone.extend(twins.order)
    twins.list.clear()
    twins = Twins { list: twins.list, linked: Linked.with_labels([]), order: [] }
    twins.expect_alike()
    twins.edit_somewhere(edit rng)
    expect not gone.any(item => twins.list.has(item))
  }
}
