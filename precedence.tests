// Tests of the order that the calls keep, of their refusals, and of generated mixes of them all.
//
// The tests of one part of the list are beside it, in labels.tests, ring.tests, reopening.tests and
// generations.tests. They can use the helpers at the top of this file.
import random
import ./crowds { Crowd, crowded_list, step_in }
import ./model { Checked, Spot, Step }
import ./twins { Twins }

// Builds a list whose items have these labels, to reach crowds that would take billions of calls.
pub fn list_with(labels: [u64]) -> OrderedList {
  var list = OrderedList.new()
  for label in labels {
    item = list.insert(:last, _ => {}) catch _ { panic("a short list has room") }
    list.ring.nodes[item.slot].label = label
  }

  list
}

// A reopened list, with each report as the record's index and its old and new labels.
data Reopened { list: OrderedList, items: List<Item>, reports: List<(Int, u64, u64)> }

fn reopened(words: [u64]) -> Reopened {
  var changes = List<(Int, Relabeling)>()
  (list, items) = OrderedList.reopen(words.map(word => Label(word)), (record, change) => {
    changes.push((record, change))
  })

  expect changes.all(((record, change)) => change.item == items[record])
  reports = changes.map(((record, change)) => (record, u64(change.from), u64(change.to)))
  Reopened { list, items, reports }
}

fn no_report(change: Relabeling) { panic("nothing should be relabeled, but there was {change}") }

fn OrderedList.add_items(edit self, count: Size) -> List<Item> {
  var items = List<Item>()
  for _ in 0..count { items.push(@insert(:last, no_report)) }
  items
}

fn OrderedList.labels(self) -> List<u64> { @items().map(item => @ring.nodes[item.slot].label) }

fn OrderedList.at(self, index: Int) -> Item {
  @items().get(index) else panic("the list is shorter than the test expects")
}

// Every field that exists at run time. A list has no `==`, since only proofs can read the others.
data State {
  nodes: List<Node>,
  blocks: List<Block>,
  vacant_block: u32,
  leaving: Leaving,
  vacant: u32,
  last_slot: u32,
  first_generation: u32,
  top_generation: u32,
  size: Size,
  trend: Trend,
}

fn OrderedList.state(self) -> State {
  OrderedList { ring, size, trend } = self
  Ring { nodes, blocks, vacant_block, leaving, pool, .. } = ring
  SlotPool { vacant, last_slot, first_generation, top_generation, .. } = pool
  State {
    nodes,
    blocks,
    vacant_block,
    leaving,
    vacant,
    last_slot,
    first_generation,
    top_generation,
    size,
    trend,
  }
}

// Checks the rules at the top of ring.stet, and that no block has been lost.
pub fn expect_sound_ring(list: OrderedList) {
  ring = list.ring
  expect ring.blocks[rim].size == 0 and ring.blocks[rim].slots.all(slot => slot == ends)
  var previous = rim, count = 1
  while ring.blocks[previous].next != rim {
    number = ring.blocks[previous].next
    block = ring.blocks[number]
    expect block.previous == previous and block.size > 0
    expect previous == rim or max(block.size, ring.blocks[previous].size) >= small_size
    for index, slot in block.slots[..block.size] {
      expect ring.nodes[slot].block == number or ring.is_leaving(Position { block: number, index })
    }

    previous = number
    count += 1
  }

  expect ring.blocks[rim].previous == previous
  var vacant = ring.vacant_block
  while vacant != rim {
    vacant = ring.blocks[vacant].next
    count += 1
  }

  expect count == ring.blocks.size
}

// The order.

test "an empty list has no items" {
  list = OrderedList.new()
  expect list.size == 0 and list.first() is none and list.last() is none
  expect list.items().count() == 0
}

test "items go where they're put" {
  var list = OrderedList.new()
  b = list.insert(:last, no_report)
  e = list.insert(:last, no_report)
  a = list.insert(:first, no_report)
  c = list.insert(:after(b), no_report)
  d = list.insert(:before(e), no_report)

  expect list.items().list() == [a, b, c, d, e] and list.size == 5
  expect list.first() == a and list.last() == e
  expect list.next(b) == c and list.next(e) is none
  expect list.previous(b) == a and list.previous(a) is none
  expect list.precedes(a, d) and not list.precedes(d, a) and not list.precedes(c, c)
}

test "a label's group is its high half, and its position is its low half" {
  labels = [Label(1), Label((1 << 32) - 1), Label(1 << 32), Label(u64.max_value())]
  expect labels.map(label => label.group()) == [0, 0, 1, 4294967295]
  expect labels.map(label => label.position()) == [1, 4294967295, 0, 4294967295]
}

test "one item can be moved to either end" {
  var list = list_with([10, 20, 30])
  [a, b, c] = list.items().list() else panic("there are three")
  list.move(b, :first, _ => {})
  list.move(a, :last, _ => {})
  expect list.items().list() == [b, c, a]
}

test "moving a run to where it already is changes nothing" {
  var list = list_with([10, 20, 30, 40])
  [a, b, c, d] = list.items().list() else panic("there are four")
  before = copy list
  list.move_run(b, c, each(Place.after(a), :before(b), :after(c), :before(d)), no_report)
  list.move_run(a, d, each(Place.first, :last), no_report)
  expect list.state() == before.state()
}

// Refusals.

test "a move that makes no sense is refused, and changes nothing" {
  var list = list_with([10, 20, 30, 40])
  [a, b, c, _] = list.items().list() else panic("there are four")
  before = copy list
  expect list.move_run(b, a, :last, no_report) fails :backward_run
  inside = each(Place.after(a), :before(b), :after(b), :before(c))
  expect list.move_run(a, c, inside, no_report) fails :place_inside_run
  expect list.state() == before.state()
}

test "a removed item is the reason that's given, whatever else is wrong with a move" {
  var list = list_with([10, 20, 30, 40])
  [a, b, c, gone] = list.items().list() else panic("there are four")
  list.remove(gone)
  if each(true, false) { expect list.insert(:last, no_report).slot == gone.slot }

  labels = list.labels()
  expect list.move_run(c, a, each(Place.before(gone), :after(gone)), no_report) fails :unknown_item
  expect list.move_run(gone, a, :after(b), no_report) fails :unknown_item
  expect list.move_run(a, gone, :after(b), no_report) fails :unknown_item
  expect list.move_run(c, a, :after(b), no_report) fails :backward_run
  expect list.labels() == labels
}

test "every refusal has its own message" {
  expect Set.of(Refusal.all.map(refusal => "{refusal}")).size == Refusal.all.size
  expect "{Refusal.unknown_item}" == "the item isn't in the list"
  expect "{Refusal.backward_run}" == "the run's last item comes before its first"
  expect "{Refusal.place_inside_run}" == "a run can't be moved to a place inside itself"
  expect "{Refusal.full}" == "the list has no slots left"
}

test "an item that a list never had is refused" {
  var list = list_with([10]), longer = list_with([10, 20])
  stranger = longer.at(1)
  expect not list.has(stranger)
  expect list.label(stranger) fails :unknown_item
  expect list.insert(:after(stranger), no_report) fails :unknown_item
  expect list.labels() == [10] and list.size == 1
}

// Generated calls, against the plain version and the linked one.

test "a new list agrees with the plain version" (steps: List<Step>) {
  var checked = Checked.new(OrderedList.new())
  for step in steps { checked.take_step(step) }
}

test "a crowded list agrees with the plain version" (crowd: Crowd, holes: u16, steps: List<Step>) {
  var checked = Checked.new(crowded_list(crowd, holes))
  for step in steps { checked.take_step(step) }
}

test "every move in a small crowded list agrees with the plain version" {
  list = crowded_list(each(Crowd.all), 0b1111_0000_1100)
  for first in 0..6 {
    for last in 0..6 {
      for index in 0..6 {
        for spot in [Spot.before(u16(index)), :after(u16(index))] {
          var checked = Checked.new(list)
          checked.take_step(:move_run(u16(first), u16(last), spot))
        }
      }
    }
  }
}

// Generated lists of steps are too short to crowd a range again after it has been spread.
test "a long run of steps in one neighborhood agrees with the plain version" {
  crowd = each(Crowd.all)
  var checked = Checked.new(crowded_list(crowd, 0)), rng = random.new(each(1, 2))
  for _ in 0..250 {
    checked.take_step(step_in(crowd, checked.list.size, edit rng))
  }

  expect checked.spreads >= 10
}

test "the list gives the linked version's answers" (seed: u32, size: u8, is_crowded: Bool) {
  var twins = Twins.new(size, if is_crowded { 1 } else { 1 << 40 }), rng = random.new(seed)
  for _ in 0..4 { twins.edit_somewhere(edit rng) }
}

test "the list still gives the linked version's answers after many edits" {
  var twins = Twins.new(each(0, 150), 3), rng = random.new(each(1, 2))
  for _ in 0..60 { twins.edit_somewhere(edit rng) }
}
