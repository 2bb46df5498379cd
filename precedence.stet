// An ordered list that says which of two items comes first by comparing two 64-bit labels.
//
// A new item takes a free label between its neighbors'. If there's none, the smallest aligned range
// of labels around it that's sparse enough is spread out, and each label that changes is reported.

pub module

part labels, layout, ranks, ring

import ./block { Block, Fill, capacity }
import ./spacing { Count, Gap, Heading, Spacing, Streak, max_label, position_bits, sparse_range }

// Of two items in one list, the one with the lower current label comes first. u64(label) is the
// word itself, which sorts the same way.
pub type Label = distinct u64

// The high half of the word.
pub fn Label.group(self) -> u32 { u32(u64(self) >> position_bits) }

// The low half of the word, which orders the items of one group.
pub fn Label.position(self) -> u32 { u32.wrap(u64(self)) }

// Comparing whole words is the same as comparing groups, and then positions.
claim every a: Label {
  every b: Label {
    (a < b) == (a.group() < b.group() or a.group() == b.group() and a.position() < b.position())
  }
}

// Refers to an item, whatever happens to its label. Use it only with the list that it came from.
//
// No two items in a list share a slot, and slots count up from 1, so a slot can index your own List
// of names or saved labels. A removed item's slot is used again, by an Item that isn't equal to it.
pub type Item { pub readonly slot: u32, generation: u32 }

Item is Equal

// Where to put an item or a run.
pub type Place = first | last | before(Item) | after(Item)

// The report that an item's label has changed.
pub data Relabeling { item: Item, from: Label, to: Label }

// Why a call failed. A call that fails changes nothing and reports nothing.
pub type Refusal = unknown_item | backward_run | place_inside_run | full

Refusal is Shown {
  fn text(self) -> Text {
    match self {
      :unknown_item => "the item isn't in the list"
      :backward_run => "the run's last item comes before its first"
      :place_inside_run => "a run can't be moved to a place inside itself"
      :full => "the list has no slots left"
    }
  }
}

// The node in this slot is no item, and stands for both ends of the list.
const ends: u32 = 0

// The label of a node that isn't in the order. It's below every item's.
const no_label: u64 = 0

// A slot that reaches this generation is never used again, since starting over would revive its old
// items.
const last_generation = u32.max_value()

// How many items `next` and `previous` prefetch.
const lookahead = 6

// The generation counts the items that have been removed from this slot. A vacant slot is in no
// block, and its `block` is the next vacant slot instead. That keeps a node to 16 bytes, so that it
// never spans two cache lines.
type Node { label: u64 = no_label, generation: u32 = 0, block: u32 = rim }

// Two neighboring slots, which items are about to go between.
data Neighbors { previous: u32, next: u32 }

// The slots at the ends of a row of items.
data Run { first: u32, last: u32 }

pub type OrderedList {
  ring: Ring = Ring {},
  vacant: u32 = ends,                // The first slot to use again.
  last_slot: u32 = u32.max_value(),  // Only tests lower this, since a full list takes 100 GB.
  pub readonly size: Size = 0,
  trend: Trend = Trend {},
}

pub fn OrderedList.new() -> OrderedList { OrderedList {} }

pub fn OrderedList.has(self, item: Item) -> Bool {
  @ring.nodes.get(item.slot) is some(node)
    and node.generation == item.generation
    and node.label != no_label
}

// Returns the item's current label. It stays current until a change to it is reported.
pub fn OrderedList.label(self, item: Item) -> Label fails Refusal { Label(@node(item).label) }

// Whether a comes earlier in the list than b. An item doesn't precede itself.
pub fn OrderedList.precedes(self, a: Item, b: Item) -> Bool fails Refusal { @label(a) < @label(b) }

pub fn OrderedList.first(self) -> Item? { @ring.item_ahead(@ring.front()) }
pub fn OrderedList.last(self) -> Item? { @ring.item_behind(@ring.back()) }

// Returns the item that follows this one, or none if this is the last.
pub inline fn OrderedList.next(self, item: Item) -> Item? fails Refusal {
  at = @locate(item)
  @prefetch_items(at.block, at.index + 2, @ring.blocks[at.block].next)
  if at.block != @ring.leaving.block and at.index + 1 < @ring.blocks[at.block].size {
    return @ring.item_in(@ring.slot_at(at.plus(1)))
  }

  @ring.item_ahead(at.plus(1))
}

// Returns the item that's just before this one, or none if this is the first.
pub inline fn OrderedList.previous(self, item: Item) -> Item? fails Refusal {
  at = @locate(item)
  @prefetch_items(at.block, at.index - 1 - lookahead, @ring.blocks[at.block].previous)
  @ring.item_behind(at)
}

// Goes through the items in order, as in "for item in list.items()".
pub fn OrderedList.items(self) -> Items {
  Leaving { block, slot } = @ring.leaving
  skipped = Position { block, index: @ring.blocks[block].index_of(slot) }
  Items { list: self, slots: [], at: 0, rest: @ring.front(), skipped }
}

// The items that are left are those in `slots` from `at` on, and then those past `rest`, apart
// from the leaving slot at `skipped`.
pub type Items { list: read OrderedList, slots: [u32], at: Size, rest: Position, skipped: Position }

pub Items is Iterator {
  fn next(edit self) -> Item? {
    while @at >= @slots.size {
      if @rest.block == rim { return none }
      block = @list.ring.blocks[@rest.block]
      @list.ring.blocks.prefetch(block.next)
      @at = @rest.index
      if @rest.block == @skipped.block and @at == 0 {
        // This block is taken in two parts, on either side of the leaving slot.
        @slots = block.slots[..@skipped.index]
        @rest = @skipped.plus(1)
      } else {
        @slots = block.slots[..block.size]
        @rest = Position { block: block.next, index: 0 }
      }
    }

    slot = @slots[@at]
    @at += 1
    @list.ring.item_in(slot)
  }
}

// Adds an item, and calls report once for each other item whose label changes. The new item had no
// label to change, so it isn't reported.
pub simd fn OrderedList.insert(edit self, place: Place, report: fn(Relabeling)) -> Item
    fails Refusal {
  var at = @position_at(place)
  if @ring.is_near_removal(at.block) {
    @ring.finish_removal()
    at = @position_at(place)
  }

  neighbors = @ring.neighbors_at(at)
  slot = @new_slot()
  @size += 1
  @ring.add_slot(at, slot)

  run = Run { first: slot, last: slot }
  @trend.note(run, neighbors)
  if @ring.gap_between(neighbors).fit(1, @trend.streak) is some(spacing) {
    @ring.nodes[slot].label = spacing.first
  } else {
    @ring.spread_around(run, 1, @ring.nodes[neighbors.previous].label, report)
  }

  @ring.item_in(slot)
}

// Removes an item. No other item's label changes.
pub fn OrderedList.remove(edit self, item: Item) fails Refusal {
  if not @has(item) { fail :unknown_item }
  @ring.start_removal(item.slot)
  @size -= 1

  generation = item.generation + 1
  @ring.nodes[item.slot] = Node { block: @vacant, generation }
  if generation < last_generation { @vacant = item.slot }
}

// Moves the items from first to last, including both, and keeps them in their order. It calls
// report once for each item whose label changes, whether or not that item moved. Moving a run to
// where it already is changes nothing.
pub simd fn OrderedList.move_run(
  edit self,
  first: Item,
  last: Item,
  place: Place,
  report: fn(Relabeling),
) fails Refusal {
  (low, high) = (@node(first).label, @node(last).label)
  @ring.finish_removal()  // A caller can't see this, so it needn't wait for the checks.
  at = @position_at(place)
  neighbors = @ring.neighbors_at(at)
  if high < low { fail :backward_run }
  if low <= @ring.nodes[neighbors.previous].label < high { fail :place_inside_run }
  if neighbors.next == first.slot or neighbors.previous == last.slot { return }

  @ring.nodes.prefetch(neighbors.next)
  @ring.blocks.prefetch(@ring.blocks[at.block].next)  // A split will need it.
  run = Run { first: first.slot, last: last.slot }
  count = @ring.move_slots(run, neighbors.previous)
  @trend.note(run, neighbors)
  if @ring.gap_between(neighbors).fit(count, @trend.streak) is some(spacing) {
    @ring.assign(@ring.position_of(run.first), count, spacing, report)
  } else {
    @ring.spread_around(run, count, @ring.nodes[neighbors.previous].label, report)
  }
}

// Moves one item, as move_run does.
pub fn OrderedList.move(edit self, item: Item, place: Place, report: fn(Relabeling)) fails Refusal {
  @move_run(item, item, place, report)
}

fn OrderedList.node(self, item: Item) -> read Node {
  if not @has(item) { fail Refusal.unknown_item }
  @ring.nodes[item.slot]
}

inline fn OrderedList.locate(self, item: Item) -> Position {
  if not @has(item) { fail Refusal.unknown_item }
  @ring.position_of(item.slot)
}

// A caller that steps to a neighbor usually goes on, and each step needs the last one's node. So
// this starts to load the nodes of the block's slots from `start`, and the block that's past them.
inline fn OrderedList.prefetch_items(self, block: u32, start: Int, beyond: u32) {
  first = start.clamp(0, capacity - lookahead)
  for k in 0..lookahead { @ring.nodes.prefetch(@ring.blocks[block].slots[first + k]) }
  @ring.blocks.prefetch(beyond)
}

inline fn OrderedList.position_at(self, place: Place) -> Position {
  match place {
    :first => @ring.front()
    :last => @ring.back()
    :before(item) => @locate(item)
    :after(item) => @locate(item).plus(1)
  }
}

inline fn OrderedList.new_slot(edit self) -> u32 {
  if @vacant != ends { return replace(edit @vacant, @ring.nodes[@vacant].block) }
  if @ring.nodes.size > @last_slot { fail Refusal.full }
  slot = u32(@ring.nodes.size)
  @ring.nodes.push(Node {})
  slot
}
