// An ordered list that says which of two items comes first by comparing two 64-bit labels.
//
// A new item takes a free label between its neighbors'. If there's none, the smallest aligned range
// of labels around it that's sparse enough is spread out, and each label that changes is reported.

pub module

part ring

import ./block { Block, Fill, capacity }
import ./spacing { Count, Gap, Heading, Spacing, Streak, max_label, position_bits, sparse_range }

// Of two items in one list, the one with the lower current label comes first. u64(label) is the
// word itself, which sorts the same way.
pub type Label = distinct u64

// The high half of the word.
pub fn Label.group(self) -> u32 { u32(u64(self) >> position_bits) }

// The low half of the word, which orders the items of one group.
pub fn Label.position(self) -> u32 { u32.wrap(u64(self)) }

// Comparing whole words is the same as comparing groups, and then positions.
claim every a: Label {
  every b: Label {
    (a < b) == (a.group() < b.group() or a.group() == b.group() and a.position() < b.position())
  }
}

// Refers to an item, whatever happens to its label. Use it only with the list that it came from.
//
// No two items in a list share a slot, and slots count up from 1, so a slot can index your own List
// of names or saved labels. A removed item's slot is used again, by an Item that isn't equal to it.
pub type Item { pub readonly slot: u32, generation: u32 }

Item is Equal

// Where to put an item or a run.
pub type Place = first | last | before(Item) | after(Item)

// The report that an item's label has changed.
pub data Relabeling { item: Item, from: Label, to: Label }

// Why a call failed. A call that fails changes nothing and reports nothing.
pub type Refusal = unknown_item | backward_run | place_inside_run | full

Refusal is Shown {
  fn text(self) -> Text {
    match self {
      :unknown_item => "the item isn't in the list"
      :backward_run => "the run's last item comes before its first"
      :place_inside_run => "a run can't be moved to a place inside itself"
      :full => "the list has no slots left"
    }
  }
}

// The node in this slot is no item, and stands for both ends of the list.
const ends: u32 = 0

// The label of a node that isn't in the order. It's below every item's.
const no_label: u64 = 0

// A slot that reaches this generation is never used again, since starting over would revive its old
// items.
const last_generation = u32.max_value()

// How many items `next` and `previous` prefetch.
const lookahead = 6

// The generation counts the items that have been removed from this slot. A vacant slot is in no
// block, and its `block` is the next vacant slot instead. That keeps a node to 16 bytes, so that it
// never spans two cache lines.
type Node { label: u64 = no_label, generation: u32 = 0, block: u32 = rim }

// Two neighboring slots, which items are about to go between.
data Neighbors { previous: u32, next: u32 }

// The slots at the ends of a row of items.
data Run { first: u32, last: u32 }

pub type OrderedList {
  nodes: List<Node>,
  vacant: u32 = ends,                // The first slot to use again.
  last_slot: u32 = u32.max_value(),  // Only tests lower this, since a full list takes 100 GB.
  blocks: List<Block>,
  vacant_block: u32 = rim,  // The first block to use again. Each one's `next` leads to another.
  leaving: Leaving = Leaving {},
  pub readonly size: Size = 0,

  // These only steer the choice among free labels, so it's harmless if they're out of date.
  latest: Run? = none,
  streak: Streak = Streak {},
}

pub fn OrderedList.new() -> OrderedList { OrderedList { nodes: [Node {}], blocks: [Block {}] } }

pub fn OrderedList.has(self, item: Item) -> Bool {
  @nodes.get(item.slot) is some(node)
    and node.generation == item.generation
    and node.label != no_label
}

// Returns the item's current label. It stays current until a change to it is reported.
pub fn OrderedList.label(self, item: Item) -> Label fails Refusal { Label(@node(item).label) }

// Whether a comes earlier in the list than b. An item doesn't precede itself.
pub fn OrderedList.precedes(self, a: Item, b: Item) -> Bool fails Refusal { @label(a) < @label(b) }

pub fn OrderedList.first(self) -> Item? { @item_ahead(@front()) }
pub fn OrderedList.last(self) -> Item? { @item_behind(@back()) }

// Returns the item that follows this one, or none if this is the last.
pub inline fn OrderedList.next(self, item: Item) -> Item? fails Refusal {
  at = @locate(item)
  @prefetch_items(at.block, at.index + 2, @blocks[at.block].next)
  if at.block != @leaving.block and at.index + 1 < @blocks[at.block].size {
    return @item_in(@slot_at(at.plus(1)))
  }

  @item_ahead(at.plus(1))
}

// Returns the item that's just before this one, or none if this is the first.
pub inline fn OrderedList.previous(self, item: Item) -> Item? fails Refusal {
  at = @locate(item)
  @prefetch_items(at.block, at.index - 1 - lookahead, @blocks[at.block].previous)
  @item_behind(at)
}

// Goes through the items in order, as in "for item in list.items()".
pub fn OrderedList.items(self) -> Items {
  Leaving { block, slot } = @leaving
  skipped = Position { block, index: @blocks[block].index_of(slot) }
  Items { list: self, slots: [], at: 0, rest: @front(), skipped }
}

// The items that are left are those in `slots` from `at` on, and then those past `rest`, apart
// from the leaving slot at `skipped`.
pub type Items { list: read OrderedList, slots: [u32], at: Size, rest: Position, skipped: Position }

pub Items is Iterator {
  fn next(edit self) -> Item? {
    while @at >= @slots.size {
      if @rest.block == rim { return none }
      block = @list.blocks[@rest.block]
      @list.blocks.prefetch(block.next)
      @at = @rest.index
      if @rest.block == @skipped.block and @at == 0 {
        // This block is taken in two parts, on either side of the leaving slot.
        @slots = block.slots[..@skipped.index]
        @rest = @skipped.plus(1)
      } else {
        @slots = block.slots[..block.size]
        @rest = Position { block: block.next, index: 0 }
      }
    }

    slot = @slots[@at]
    @at += 1
    @list.item_in(slot)
  }
}

// Adds an item, and calls report once for each other item whose label changes. The new item had no
// label to change, so it isn't reported.
pub simd fn OrderedList.insert(edit self, place: Place, report: fn(Relabeling)) -> Item
    fails Refusal {
  var at = @position_at(place)
  if @is_near_removal(at.block) {
    @finish_removal()
    at = @position_at(place)
  }

  neighbors = @neighbors_at(at)
  slot = @new_slot()
  @size += 1
  @add_slot(at, slot)

  run = Run { first: slot, last: slot }
  if @choose_labels(run, 1, neighbors) is some(spacing) {
    @nodes[slot].label = spacing.first
  } else {
    @spread_around(run, 1, @nodes[neighbors.previous].label, report)
  }

  @item_in(slot)
}

// Removes an item. No other item's label changes.
pub fn OrderedList.remove(edit self, item: Item) fails Refusal {
  if not @has(item) { fail :unknown_item }
  @start_removal(item.slot)
  @size -= 1

  generation = item.generation + 1
  @nodes[item.slot] = Node { block: @vacant, generation }
  if generation < last_generation { @vacant = item.slot }
}

// Moves the items from first to last, including both, and keeps them in their order. It calls
// report once for each item whose label changes, whether or not that item moved. Moving a run to
// where it already is changes nothing.
pub simd fn OrderedList.move_run(
  edit self,
  first: Item,
  last: Item,
  place: Place,
  report: fn(Relabeling),
) fails Refusal {
  (low, high) = (@node(first).label, @node(last).label)
  @finish_removal()  // A caller can't see this, so it needn't wait for the checks.
  at = @position_at(place)
  neighbors = @neighbors_at(at)
  if high < low { fail :backward_run }
  if low <= @nodes[neighbors.previous].label < high { fail :place_inside_run }
  if neighbors.next == first.slot or neighbors.previous == last.slot { return }

  @nodes.prefetch(neighbors.next)
  @blocks.prefetch(@blocks[at.block].next)  // A split will need it.
  run = Run { first: first.slot, last: last.slot }
  count = @move_slots(run, neighbors.previous)
  if @choose_labels(run, count, neighbors) is some(spacing) {
    @assign(@position_of(run.first), count, spacing, report)
  } else {
    @spread_around(run, count, @nodes[neighbors.previous].label, report)
  }
}

// Moves one item, as move_run does.
pub fn OrderedList.move(edit self, item: Item, place: Place, report: fn(Relabeling)) fails Refusal {
  @move_run(item, item, place, report)
}

fn OrderedList.node(self, item: Item) -> read Node {
  if not @has(item) { fail Refusal.unknown_item }
  @nodes[item.slot]
}

inline fn OrderedList.locate(self, item: Item) -> Position {
  if not @has(item) { fail Refusal.unknown_item }
  @position_of(item.slot)
}

fn OrderedList.item_in(self, slot: u32) -> Item {
  Item { slot, generation: @nodes[slot].generation }
}

// A caller that steps to a neighbor usually goes on, and each step needs the last one's node. So
// this starts to load the nodes of the block's slots from `start`, and the block that's past them.
inline fn OrderedList.prefetch_items(self, block: u32, start: Int, beyond: u32) {
  first = start.clamp(0, capacity - lookahead)
  for k in 0..lookahead { @nodes.prefetch(@blocks[block].slots[first + k]) }
  @blocks.prefetch(beyond)
}

inline fn OrderedList.item_ahead(self, place: Position) -> Item? {
  at = @ahead(place)
  if @is_leaving(at) { @item_at(@ahead(at.plus(1))) } else { @item_at(at) }
}

inline fn OrderedList.item_behind(self, place: Position) -> Item? {
  at = @behind(place)
  if @is_leaving(at) { @item_at(@behind(at)) } else { @item_at(at) }
}

inline fn OrderedList.item_at(self, at: Position) -> Item? {
  if at.block == rim { none } else { @item_in(@slot_at(at)) }
}

inline fn OrderedList.position_at(self, place: Place) -> Position {
  match place {
    :first => @front()
    :last => @back()
    :before(item) => @locate(item)
    :after(item) => @locate(item).plus(1)
  }
}

inline fn OrderedList.neighbors_at(self, at: Position) -> Neighbors {
  Neighbors { previous: @slot_at(@behind(at)), next: @slot_at(@ahead(at)) }
}

inline fn OrderedList.new_slot(edit self) -> u32 {
  if @vacant != ends { return replace(edit @vacant, @nodes[@vacant].block) }
  if @nodes.size > @last_slot { fail Refusal.full }
  slot = u32(@nodes.size)
  @nodes.push(Node {})
  slot
}

// Notes that a run has been put between the neighbors, and returns labels for it if they have room.
inline fn OrderedList.choose_labels(
  edit self,
  run: Run,
  count: Count,
  neighbors: Neighbors,
) -> Spacing? {
  @streak = @streak.followed_by(@heading_to(neighbors))
  @latest = run

  top = if neighbors.next == ends { max_label } else { @nodes[neighbors.next].label - 1 }
  Gap { below: @nodes[neighbors.previous].label, top }.fit(count, @streak)
}

fn OrderedList.heading_to(self, neighbors: Neighbors) -> Heading {
  latest = @latest else return :elsewhere
  if neighbors.previous == latest.last { return :forward }
  if neighbors.next == latest.first { :backward } else { :elsewhere }
}

// Finds the smallest aligned range that holds the label just before the run, and is sparse enough
// for its own items and the run's. Then it spreads them all over it.
simd fn OrderedList.spread_around(
  edit self,
  run: Run,
  arrivals: Count,
  label: u64,
  report: fn(Relabeling),
) {
  @finish_removal()

  // The items between left and right have been counted.
  var left = @position_of(run.first), right = @position_of(run.last).plus(1), count = arrivals
  loop {
    // Widening a range never lowers its count, so any that's too small for the count so far can be
    // skipped.
    range = sparse_range(label, count)
    count += @pass_back(edit left, range.low)
    count += @pass_forward(edit right, range.high())
    if range.is_sparse_for(count) {
      @assign(left, count, range.spread(count), report)
      return
    }
  }
}

// Moves the position back past the items whose labels are at least `low`, and counts them.
inline fn OrderedList.pass_back(self, edit at: Position, low: u64) -> u64 {
  var count: u64 = 0
  loop {
    block = @blocks[at.block]
    @blocks.prefetch(block.previous)
    while at.index > 0 and @nodes[block.slots[at.index - 1]].label >= low {
      at.index -= 1
      count += 1
    }

    if at.index > 0 or block.previous == rim { return count }
    at = @end_of(block.previous)
  }
}

// Moves the position forward past the items whose labels are at most `high`, and counts them.
inline fn OrderedList.pass_forward(self, edit at: Position, high: u64) -> u64 {
  var count: u64 = 0
  loop {
    block = @blocks[at.block]
    @blocks.prefetch(block.next)
    while at.index < block.size and @nodes[block.slots[at.index]].label <= high {
      at.index += 1
      count += 1
    }

    if at.index < block.size or block.next == rim { return count }
    at = Position { block: block.next, index: 0 }
  }
}

// Labels count items in a row. Once an item has a label, it's only changed here, so no change goes
// unreported.
inline fn OrderedList.assign(
  edit self,
  start: Position,
  count: Count,
  spacing: Spacing,
  report: fn(Relabeling),
) {
  var at = start, done: u64 = 0
  while done < count {
    block = @blocks[at.block]
    end = min(Int(block.size), at.index + Int(count - done))
    for slot in block.slots[at.index..end] {
      edit node = @nodes[slot]
      to = spacing.first + done * spacing.step
      from = replace(edit node.label, to)
      if from != to and from != no_label {
        item = Item { slot, generation: node.generation }
        report(Relabeling { item, from: Label(from), to: Label(to) })
      }

      done += 1
    }

    at = Position { block: block.next, index: 0 }
  }
}
