// An ordered list that says which of two items comes first by comparing two 64-bit labels.
//
// A new item takes a free label between its neighbors'. If there's none, the smallest aligned range
// of labels around it that's sparse enough is spread out, and each label that changes is reported.

pub module

import ./spacing { Count, Gap, Heading, Spacing, Streak, max_label, position_bits, sparse_range }

// Of two items in one list, the one with the lower current label comes first. u64(label) is the
// word itself, which sorts the same way.
pub type Label = distinct u64

// The high half of the word.
pub fn Label.group(self) -> u32 { u32(u64(self) >> position_bits) }

// The low half of the word, which orders the items of one group.
pub fn Label.position(self) -> u32 { u32.wrap(u64(self)) }

// Comparing whole words is the same as comparing groups, and then positions.
claim every a: Label {
  every b: Label {
    (a < b) == (a.group() < b.group() or a.group() == b.group() and a.position() < b.position())
  }
}

// Refers to an item, whatever happens to its label. Use it only with the list that it came from.
//
// No two items in a list share a slot, and slots count up from 1, so a slot can index your own List
// of names or saved labels. A removed item's slot is used again, by an Item that isn't equal to it.
pub type Item { pub readonly slot: u32, generation: u32 }

Item is Equal

// Where to put an item or a run.
pub type Place = first | last | before(Item) | after(Item)

// The report that an item's label has changed.
pub data Relabeling { item: Item, from: Label, to: Label }

// Why a call failed. A call that fails changes nothing and reports nothing.
pub type Refusal = unknown_item | backward_run | place_inside_run | full

Refusal is Shown {
  fn text(self) -> Text {
    match self {
      :unknown_item => "the item isn't in the list"
      :backward_run => "the run's last item comes before its first"
      :place_inside_run => "a run can't be moved to a place inside itself"
      :full => "the list has no slots left"
    }
  }
}

// The nodes form a ring. The one in this slot is no item, and stands for both ends of the list.
const ends: u32 = 0

// The label of a node that isn't in the order. It's below every item's.
const no_label: u64 = 0

// A slot that reaches this generation is never used again, since starting over would revive its old
// items.
const last_generation = u32.max_value()

// The generation counts the items that have been removed from this slot.
type Node { label: u64 = no_label, previous: u32 = ends, next: u32 = ends, generation: u32 = 0 }

// Two neighboring nodes, which items are about to go between.
data Neighbors { previous: u32, next: u32 }

// Nodes that are linked to each other, from first to last.
data Run { first: u32, last: u32, count: Count }

pub type OrderedList {
  nodes: List<Node>,
  vacant: u32 = ends,  // The first slot to use again. Each one's `next` leads to another.
  pub readonly size: Size = 0,

  // These only steer the choice among free labels, so it's harmless if they're out of date.
  latest: Run? = none,
  streak: Streak = Streak {},
}

pub fn OrderedList.new() -> OrderedList { OrderedList { nodes: [Node {}] } }

pub fn OrderedList.has(self, item: Item) -> Bool {
  @nodes.get(item.slot) is some(node)
    and node.generation == item.generation
    and node.label != no_label
}

// Returns the item's current label. It stays current until a change to it is reported.
pub fn OrderedList.label(self, item: Item) -> Label fails Refusal { Label(@node(item).label) }

// Whether a comes earlier in the list than b. An item doesn't precede itself.
pub fn OrderedList.precedes(self, a: Item, b: Item) -> Bool fails Refusal { @label(a) < @label(b) }

pub fn OrderedList.first(self) -> Item? { @item_in(@nodes[ends].next) }
pub fn OrderedList.last(self) -> Item? { @item_in(@nodes[ends].previous) }

// Returns the item that follows this one, or none if this is the last.
pub fn OrderedList.next(self, item: Item) -> Item? fails Refusal { @item_in(@node(item).next) }

// Returns the item that's just before this one, or none if this is the first.
pub fn OrderedList.previous(self, item: Item) -> Item? fails Refusal {
  @item_in(@node(item).previous)
}

// Goes through the items in order, as in "for item in list.items()".
pub fn OrderedList.items(self) -> Items { Items { list: self, slot: @nodes[ends].next } }

pub type Items { list: read OrderedList, slot: u32 }

pub Items is Iterator {
  fn next(edit self) -> Item? {
    item = try @list.item_in(@slot)
    @slot = @list.nodes[@slot].next
    item
  }
}

// Adds an item, and calls report once for each other item whose label changes. The new item had no
// label to change, so it isn't reported.
pub fn OrderedList.insert(edit self, place: Place, report: fn(Relabeling)) -> Item fails Refusal {
  neighbors = @neighbors_at(place)
  slot = @new_slot()
  @size += 1
  @put(Run { first: slot, last: slot, count: 1 }, neighbors, report)
  Item { slot, generation: @nodes[slot].generation }
}

// Removes an item. No other item's label changes.
pub fn OrderedList.remove(edit self, item: Item) fails Refusal {
  Node { previous, next, .. } = @node(item)
  @link(previous, next)
  @size -= 1

  generation = item.generation + 1
  @nodes[item.slot] = Node { next: @vacant, generation }
  if generation < last_generation { @vacant = item.slot }
}

// Moves the items from first to last, including both, and keeps them in their order. It calls
// report once for each item whose label changes, whether or not that item moved. Moving a run to
// where it already is changes nothing.
pub fn OrderedList.move_run(
  edit self,
  first: Item,
  last: Item,
  place: Place,
  report: fn(Relabeling),
) fails Refusal {
  (low, high) = (@node(first).label, @node(last).label)
  neighbors = @neighbors_at(place)
  if high < low { fail :backward_run }
  if low <= @nodes[neighbors.previous].label < high { fail :place_inside_run }
  if neighbors.next == first.slot or neighbors.previous == last.slot { return }

  var count: Count = 1, slot = first.slot
  while slot != last.slot {
    slot = @nodes[slot].next
    count += 1
  }

  @link(@nodes[first.slot].previous, @nodes[last.slot].next)
  @put(Run { first: first.slot, last: last.slot, count }, neighbors, report)
}

// Moves one item, as move_run does.
pub fn OrderedList.move(edit self, item: Item, place: Place, report: fn(Relabeling)) fails Refusal {
  @move_run(item, item, place, report)
}

fn OrderedList.node(self, item: Item) -> read Node {
  if not @has(item) { fail Refusal.unknown_item }
  @nodes[item.slot]
}

fn OrderedList.item_in(self, slot: u32) -> Item? {
  if slot == ends { none } else { Item { slot, generation: @nodes[slot].generation } }
}

fn OrderedList.neighbors_at(self, place: Place) -> Neighbors {
  match place {
    :first => Neighbors { previous: ends, next: @nodes[ends].next }
    :last => Neighbors { previous: @nodes[ends].previous, next: ends }
    :before(item) => Neighbors { previous: @node(item).previous, next: item.slot }
    :after(item) => Neighbors { previous: item.slot, next: @node(item).next }
  }
}

fn OrderedList.new_slot(edit self) -> u32 {
  if @vacant != ends { return replace(edit @vacant, @nodes[@vacant].next) }
  slot = u32.of(@nodes.size) else fail Refusal.full
  @nodes.push(Node {})
  slot
}

fn OrderedList.link(edit self, previous: u32, next: u32) {
  @nodes[previous].next = next
  @nodes[next].previous = previous
}

// Links in a run that's outside the ring, and labels it.
fn OrderedList.put(edit self, run: Run, neighbors: Neighbors, report: fn(Relabeling)) {
  Neighbors { previous, next } = neighbors
  top = if next == ends { max_label } else { @nodes[next].label - 1 }
  gap = Gap { below: @nodes[previous].label, top }
  @link(previous, run.first)
  @link(run.last, next)

  @streak = @streak.followed_by(@heading_to(neighbors))
  @latest = run

  if gap.fit(run.count, @streak) is some(spacing) {
    @assign(run.first, run.count, spacing, report)
  } else {
    @spread_around(neighbors, run.count, report)
  }
}

fn OrderedList.heading_to(self, neighbors: Neighbors) -> Heading {
  latest = @latest else return :elsewhere
  if neighbors.previous == latest.last { return :forward }
  if neighbors.next == latest.first { :backward } else { :elsewhere }
}

// Finds the smallest aligned range that holds the previous neighbor's label, and is sparse enough
// for its own items and the arrivals between the neighbors. Then it spreads them all over it.
fn OrderedList.spread_around(
  edit self,
  neighbors: Neighbors,
  arrivals: Count,
  report: fn(Relabeling),
) {
  label = @nodes[neighbors.previous].label

  // The items between left and right have been counted.
  var left = neighbors.previous, right = neighbors.next, count = arrivals
  loop {
    // Widening a range never lowers its count, so any that's too small for the count so far can be
    // skipped.
    range = sparse_range(label, count)
    while left != ends and @nodes[left].label >= range.low {
      left = @nodes[left].previous
      count += 1
    }

    while right != ends and @nodes[right].label <= range.high() {
      right = @nodes[right].next
      count += 1
    }

    if range.is_sparse_for(count) {
      @assign(@nodes[left].next, count, range.spread(count), report)
      return
    }
  }
}

// Labels count nodes in a row. An item's label is only changed here, so no change goes unreported.
fn OrderedList.assign(
  edit self,
  first: u32,
  count: Count,
  spacing: Spacing,
  report: fn(Relabeling),
) {
  var slot = first
  for index in 0..count {
    edit node = @nodes[slot]
    to = spacing.first + index * spacing.step
    from = replace(edit node.label, to)
    if from != to and from != no_label {
      item = Item { slot, generation: node.generation }
      report(Relabeling { item, from: Label(from), to: Label(to) })
    }

    slot = node.next
  }
}
