// An ordered list that says which of two items comes first by comparing two 64-bit labels.
//
// A new item takes a free label between its neighbors'. If there's none, the smallest aligned range
// of labels around it that's sparse enough is spread out, and each label that changes is reported.
//
// promises.stet and generations.stet define the words that the claims here use.

pub module

part generations, items, labels, layout, ordering, promises, ranks, reopening, ring
part proofs/layout, proofs/ordering, proofs/promises, proofs/ranks

import ./block { Block, Fill, capacity }
import ./mending { are_rising, has_free_labels_everywhere, is_holder, leave_room_to_grow, mend }
import ./spacing {
  Count, Gap, Heading, Range, Spacing, Streak, labels_rise, max_label, position_bits, sparse_range,
}
import ./widening { widen }

// Of two items in one list, the one with the lower current label comes first. u64(label) is the
// word itself, which sorts the same way. A saved one needs all 64 bits, unsigned.
pub type Label = distinct u64

// The high half of the word.
pub fn Label.group(self) -> u32 {
  claim never panics
  claim terminates

  u32(u64(self) >> position_bits)
}

// The low half of the word, which orders the items of one group.
pub fn Label.position(self) -> u32 {
  claim never panics
  claim terminates

  u32.wrap(u64(self))
}

// Comparing whole words is the same as comparing groups, and then positions.
claim every a: Label {
  every b: Label {
    (a < b) == (a.group() < b.group() or a.group() == b.group() and a.position() < b.position())
  }
}

// Refers to an item, whatever happens to its label. Use it only with the list that it came from.
//
// No two items in a list share a slot, and slots count up from 1, so a slot can index your own List
// of names or saved labels. A removed item's slot is used again, by an Item that isn't equal to it.
pub type Item { pub readonly slot: u32, generation: u32 }

Item is Equal

// Where to put an item or a run.
pub type Place = first | last | before(Item) | after(Item)

// The report that an item's label has changed.
pub data Relabeling { item: Item, from: Label, to: Label }

// Why a call failed. A call that fails changes nothing and reports nothing.
pub type Refusal = unknown_item | backward_run | place_inside_run | full

Refusal is Shown {
  fn text(self) -> Text {
    match self {
      :unknown_item => "the item isn't in the list"
      :backward_run => "the run's last item comes before its first"
      :place_inside_run => "a run can't be moved to a place inside itself"
      :full => "the list has no slots left"
    }
  }
}

// How many items `next` and `previous` prefetch.
const lookahead = 6

pub type OrderedList { ring: Ring = Ring {}, pub readonly size: Size = 0, trend: Trend = Trend {} }
  // The blocks hold each item once, and the labels rise from the first item to the last.
  claim @ring.is_tidy() and @ring.is_ordered() and @size == @ring.ranks.count
  claim @ring.slots_agree() and @ring.generations_agree()
  claim every pub method { @wear() <= (old self).wear() + 1 }
  // A removed item stays removed.
  claim every pub method {
    every item: Item {
      if (old self).has_expired(item) { @has_expired(item) and @index_of(item) == -1 }
    }
  }

pub fn OrderedList.new() -> OrderedList {
  claim result.size == 0 and result.slots_left() == (1 << 32) - 1 and result.wear() == 0
  claim every item: Item { result.index_of(item) == -1 }
  claim never panics
  claim terminates

  OrderedList {}
}

// Makes a list from one saved label for each record, where 0 means none, and returns it with each
// record's item. Records go by label and the unlabeled come last, with ties in the order given.
//
// It calls report once for each record that ends with another label, with the record's index.
pub fn OrderedList.reopen(saved: [Label], report: fn(Size, Relabeling)) -> (OrderedList, List<Item>)
    fails Refusal {
  claim if saved.size >= 1 << 32 { fails :full and announce never called } else { succeeds }
  claim if succeeds { result.0.has_records(saved, result.1) }
  claim if succeeds { result.0.has_reported_records(saved, result.1) }
  claim if succeeds { result.0.wear() == 0 }

  // Holders keep their labels if every place has enough free ones. A list's own labels need none.
  claim if succeeds and result.0.had_free_labels_for_records(saved, result.1) {
    every record in 0..saved.size {
      if holds_label(saved, record) { result.0.word_of(result.1[record]) == u64(saved[record]) }
    }
  }

  claim if succeeds and every record in 0..saved.size { holds_label(saved, record) } {
    result.0.all_reports().size == 0
      and every record in 0..saved.size { result.0.word_of(result.1[record]) == u64(saved[record]) }
  }

  claim if succeeds and every label in saved { u64(label) == 0 } {
    result.0.has_room_to_grow(result.1)
  }

  if saved.size > u32.max_value() { fail :full }

  records = records_in_order(saved)
  row = records.map(record => u64(saved[record]))
  labels = mend(row)
  var (list, items) = OrderedList.with_labels(labels, records)
  proof records_are_placed(list, saved, items, records, row, labels)
  list.report_records(saved, items, report)
  (list, items)
}

pub fn OrderedList.has(self, item: Item) -> Bool {
  claim result == (@index_of(item) >= 0) and -1 <= @index_of(item) < @size
  claim never panics
  claim terminates

  @ring.nodes.get(item.slot) is some(node) and node.holds(item)
}

// Returns the item's current label. It stays current until a change to it is reported.
pub fn OrderedList.label(self, item: Item) -> Label fails Refusal {
  claim if @has(item) {
    succeeds and 0 < u64(result) == @word_of(item)
  } else {
    fails :unknown_item
  }

  claim never panics
  claim terminates

  Label(@node(item).label)
}

// Whether a comes earlier in the list than b. An item doesn't precede itself.
pub fn OrderedList.precedes(self, a: Item, b: Item) -> Bool fails Refusal {
  claim if @has(a) and @has(b) {
    succeeds and result == (@index_of(a) < @index_of(b)) and result == (@word_of(a) < @word_of(b))
  } else {
    fails :unknown_item
  }

  claim never panics
  claim terminates

  @label(a) < @label(b)
}

pub fn OrderedList.first(self) -> Item? {
  claim @is_at(result, 0)
  claim never panics
  claim terminates

  @ring.item_ahead(@ring.front())
}

pub fn OrderedList.last(self) -> Item? {
  claim @is_at(result, @size - 1)
  claim never panics
  claim terminates

  @ring.item_behind(@ring.back())
}

// Returns the item that follows this one, or none if this is the last.
pub inline fn OrderedList.next(self, item: Item) -> Item? fails Refusal {
  claim if @has(item) {
    succeeds and @is_at(result, @index_of(item) + 1)
  } else {
    fails :unknown_item
  }

  claim never panics
  claim terminates

  at = @locate(item)
  @prefetch_items(at.block, at.index + 2, @ring.blocks[at.block].next)
  if at.block != @ring.leaving.block and at.index + 1 < @ring.blocks[at.block].size {
    return @ring.item_in(@ring.slot_at(at.plus(1)))
  }

  @ring.item_ahead(at.plus(1))
}

// Returns the item that's just before this one, or none if this is the first.
pub inline fn OrderedList.previous(self, item: Item) -> Item? fails Refusal {
  claim if @has(item) {
    succeeds and @is_at(result, @index_of(item) - 1)
  } else {
    fails :unknown_item
  }

  claim never panics
  claim terminates

  at = @locate(item)
  @prefetch_items(at.block, at.index - 1 - lookahead, @ring.blocks[at.block].previous)
  @ring.item_behind(at)
}

// Goes through the items in order, as in "for item in list.items()".
pub fn OrderedList.items(self) -> Items {
  claim result.list == self and result.index() == 0
  claim never panics
  claim terminates

  Items.new(self)
}

// Adds an item, and calls report once for each other item whose label changes. The new item had no
// label to change, so it isn't reported.
pub simd fn OrderedList.insert(edit self, place: Place, report: fn(Relabeling)) -> Item
    fails Refusal {
  spec was = old self
  spec index = was.index_at(place)

  claim if index < 0 {
    fails :unknown_item
  } else if was.slots_left() == 0 {
    fails :full
  } else {
    succeeds
  }

  claim if fails { @is_unchanged(was) }

  // The item is a new one, and goes where it was put. The others keep their order.
  claim if succeeds {
    @size == was.size + 1 and @slots_left() == was.slots_left() - 1
  }

  claim if succeeds {
    was.index_of(result) == -1 and not was.has_expired(result) and @index_of(result) == index
  }

  claim if succeeds {
    every item: Item {
      item == result or @index_of(item) == rank_with(was.index_of(item), index, 1)
    }
  }

  // No other item is relabeled if there was a free label, and otherwise as few as the rule allows.
  claim if succeeds {
    @has_used_free_labels(was, index, 1) and @has_spread_least(was, index, 1)
  }

  claim @has_reported(was)

  var at = @position_at(place)
  if @ring.is_near_removal(at.block) {
    @finish_removal()
    at = @position_at(place)
  }

  neighbors = @ring.neighbors_at(at)
  slot = @ring.add_item(at)
  @size += 1
  spec placed = @ring

  @ring.label_run(:inserted, Run { first: slot, last: slot }, 1, neighbors, edit @trend, report)
  proof labeling_keeps_promises(was, placed, self, index, 1, neighbors)
  @ring.item_in(slot)
}

// Removes an item. No other item's label changes.
pub fn OrderedList.remove(edit self, item: Item) fails Refusal {
  spec was = old self
  spec index = was.index_of(item)

  claim if index < 0 { fails :unknown_item and self == was } else { succeeds }
  claim if succeeds { @has_expired(item) and @size == was.size - 1 }
  claim if succeeds {
    @slots_left() == was.slots_left() + Int(not item.is_last_in_slot())
  }

  claim if succeeds {
    every other: Item {
      @index_of(other) == rank_without(was.index_of(other), index, 1)
        and (other == item or @word_of(other) == was.word_of(other))
    }
  }

  claim never panics
  claim terminates

  if not @has(item) { fail :unknown_item }
  proof ranks_differ(@ring)
  @ring.start_removal(item.slot)
  @size -= 1
  spec unranked = @ring
  prove unranked.generations_agree()

  @ring.vacate(item)
  proof editing_nodes_is_sound(unranked, @ring)
}

// Removes every item, and gives their memory back. Slots and labels start over as in a new list,
// but generations go on, so that an old item isn't mistaken for the next one in its slot.
//
// After 2^31 removals and emptyings, a list may keep some memory, and skip slots that are retired.
pub fn OrderedList.clear(edit self) {
  spec was = old self

  claim succeeds
  claim @has_removed_all(was)
  claim if was.wear() + 1 < wear_limit { @has_started_over(was) }
  claim never panics
  claim terminates

  if @ring.pool.may_be_worn() { @clear_worn() } else { @clear_unworn() }
}

// Moves the items from first to last, including both, and keeps them in their order. It calls
// report once for each item whose label changes, whether or not that item moved. Moving a run to
// where it already is changes nothing.
pub simd fn OrderedList.move_run(
  edit self,
  first: Item,
  last: Item,
  place: Place,
  report: fn(Relabeling),
) fails Refusal {
  spec was = old self
  spec start = was.index_of(first)
  spec count = was.index_of(last) + 1 - start
  spec index = was.index_at(place)
  spec to = start_after_move(start, count, index)

  claim if was.refusal_to_move(first, last, place) is some(reason) {
    fails reason
  } else {
    succeeds
  }

  claim if fails or index == start or index == start + count { @is_unchanged(was) }
  claim if succeeds { @has_moved(was, start, count, to) }
  claim if succeeds {
    @has_used_free_labels(was, to, count) and @has_spread_least(was, to, count)
  }

  claim @has_reported(was)

  (low, high) = (@node(first).label, @node(last).label)
  @finish_removal()  // A caller can't see this, so it needn't wait for the checks.
  at = @position_at(place)
  neighbors = @ring.neighbors_at(at)
  proof ranks_differ(@ring)
  if high < low { fail :backward_run }
  if low <= @ring.nodes[neighbors.previous].label < high { fail :place_inside_run }
  if neighbors.next == first.slot or neighbors.previous == last.slot { return }

  @ring.nodes.prefetch(neighbors.next)
  @ring.blocks.prefetch(@ring.blocks[at.block].next)  // A split will need it.
  run = Run { first: first.slot, last: last.slot }
  spec before = self
  moved = @ring.move_slots(run, neighbors.previous)
  proof move_keeps_ordering(before.ring, @ring, start, count, to)
  spec placed = @ring

  @ring.label_run(:moved, run, moved, neighbors, edit @trend, report)
  proof labeling_keeps_promises(was, placed, self, to, count, neighbors)
}

// Moves one item, as move_run does.
pub fn OrderedList.move(edit self, item: Item, place: Place, report: fn(Relabeling)) fails Refusal {
  spec was = old self
  spec start = was.index_of(item)
  spec index = was.index_at(place)
  spec to = start_after_move(start, 1, index)

  claim if start < 0 or index < 0 { fails :unknown_item } else { succeeds }
  claim if fails or index == start or index == start + 1 { @is_unchanged(was) }
  claim if succeeds { @has_moved(was, start, 1, to) }
  claim if succeeds {
    @has_used_free_labels(was, to, 1) and @has_spread_least(was, to, 1)
  }

  claim @has_reported(was)

  @move_run(item, item, place, report)
}

fn OrderedList.node(self, item: Item) -> read Node {
  if not @has(item) { fail Refusal.unknown_item }
  @ring.nodes[item.slot]
}

inline fn OrderedList.locate(self, item: Item) -> Position {
  if not @has(item) { fail Refusal.unknown_item }
  @ring.position_of(item.slot)
}

// A caller that steps to a neighbor usually goes on, and each step needs the last one's node. So
// this starts to load the nodes of the block's slots from `start`, and the block that's past them.
inline fn OrderedList.prefetch_items(self, block: u32, start: Int, beyond: u32) {
  first = start.clamp(0, capacity - lookahead)
  for k in 0..lookahead { @ring.nodes.prefetch(@ring.blocks[block].slots[first + k]) }
  @ring.blocks.prefetch(beyond)
}

inline fn OrderedList.finish_removal(edit self) {
  claim @is_unchanged(old self) and @ring.is_settled()

  @ring.finish_removal()
  proof same_order_keeps_ordering((old self).ring, @ring, 0, 0)
}

inline fn OrderedList.position_at(self, place: Place) -> Position {
  claim if @index_at(place) < 0 { fails Refusal.unknown_item } else { succeeds }
  claim if succeeds {
    @ring.has_place(result) and @ring.rank_of(result) == @index_at(place)
  }

  match place {
    :first => @ring.front()
    :last => @ring.back()
    :before(item) => @locate(item)
    :after(item) => @locate(item).plus(1)
  }
}
