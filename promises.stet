// The words that the list's public claims are written in, with the definitions that they rest on,
// and two lemmas for callers. None of this is compiled.
//
// The words for removed items and wear are with their explanation, in generations.stet. Those for
// how indexes shift, such as `rank_with`, are in ranks.stet.

part of precedence

// The number of items that come before this one, or -1 if it isn't in the list.
pub spec fn OrderedList.index_of(self, item: Item) -> Int {
  is_current = @ring.nodes.get(item.slot) is some(node) and node.generation == item.generation
  if is_current { @ring.rank(item.slot) } else { -1 }
}

// The item's label, or 0 if it isn't in the list.
pub spec fn OrderedList.word_of(self, item: Item) -> Int {
  if @index_of(item) >= 0 { @ring.nodes[item.slot].label } else { 0 }
}

// The number of items that come before the place, or -1 if its item isn't in the list.
pub spec fn OrderedList.index_at(self, place: Place) -> Int {
  match place {
    :first => 0
    :last => @size
    :before(item) => @index_of(item)
    :after(item) => if @index_of(item) >= 0 { @index_of(item) + 1 } else { -1 }
  }
}

// Whether this is the item at the index, or is none for an index that's past either end.
pub spec fn OrderedList.is_at(self, item: Item?, index: Int) -> Bool {
  if item is some(found) { 0 <= index == @index_of(found) } else { not 0 <= index < @size }
}

// The index of the item that the walk returns next.
pub spec fn Items.index(self) -> Int { @rest_index() - (@slots.size - @at) }

// No index is left out, and no two items share one.
pub proof fn each_index_has_one_item(list: OrderedList, index: Int) {
  require 0 <= index < list.size
  claim any item: Item { list.index_of(item) == index }
  claim every a: Item {
    every b: Item {
      if list.index_of(a) == index and list.index_of(b) == index { a == b }
    }
  }

  ranks_differ(list.ring)
  rank_has_slot(list.ring, index, rim)
  if list.ring.ranks.by_slot.find_where(rank => rank == index) is some(slot) {
    prove list.index_of(list.ring.item_in(u32(slot))) == index
  }
}

// How many more items the list can take.
pub spec fn OrderedList.slots_left(self) -> Int { @ring.slots_left() }

// Whether the two differ only in how the order is divided into blocks, which no call shows. Then
// nothing has been reported either.
pub spec fn OrderedList.is_unchanged(self, was: OrderedList) -> Bool {
  @ring.keeps_order(was.ring)
    and @ring.pool == was.ring.pool
    and self == OrderedList { ..was, ring: @ring }
}

// The reason that a run can't be moved to the place, if there is one.
pub spec fn OrderedList.refusal_to_move(self, first: Item, last: Item, place: Place) -> Refusal? {
  (start, end, index) = (@index_of(first), @index_of(last), @index_at(place))
  if start < 0 or end < 0 or index < 0 { return :unknown_item }
  if end < start { return :backward_run }
  if start < index <= end { :place_inside_run } else { none }
}

// Whether the `count` items that were at `start` are now at `to`, and the rest kept their order.
pub spec fn OrderedList.has_moved(self, was: OrderedList, start: Int, count: Int, to: Int) -> Bool {
  @size == was.size and @slots_left() == was.slots_left() and every item: Item {
    @index_of(item) == rank_moved(was.index_of(item), start, count, to)
  }
}

// Whether every item has kept its label, apart from those that are now at start..end.
pub spec fn OrderedList.keeps_labels_outside(self, was: OrderedList, start: Int, end: Int) -> Bool {
  every item: Item {
    start <= @index_of(item) < end or @word_of(item) == was.word_of(item)
  }
}

// Whether the `count` items at `start` could have had the labels from `low` on, if the others had
// all kept theirs.
pub spec fn OrderedList.had_free_labels(
  self,
  was: OrderedList,
  start: Int,
  count: Int,
  low: Int,
) -> Bool {
  1 <= low <= (1 << 64) - count and every item: Item {
    index = @index_of(item)
    (not 0 <= index < start or was.word_of(item) < low)
      and (index < start + count or was.word_of(item) >= low + count)
  }
}

// Whether the `count` items that have arrived at `start` disturbed no others, if there were free
// labels for them.
pub spec fn OrderedList.has_used_free_labels(
  self,
  was: OrderedList,
  start: Int,
  count: Int,
) -> Bool {
  opaque

  every low: u64 {
    if @had_free_labels(was, start, count, low) { @keeps_labels_outside(was, start, start + count) }
  }
}

// A range of labels, and the items at the indexes start..end.
spec data Window { range: Range, start: Int, end: Int }

// Whether the range is aligned, and is sparse enough for all those items, which include the `count`
// that are arriving at `start`.
spec fn Window.can_take(self, start: Int, count: Int) -> Bool {
  @range.is_aligned()
    and @start <= start
    and start + count <= @end
    and (@end - @start) * (@end - @start) <= @range.mask
}

// Whether the window could take the `count` items that have arrived at `start`. Its range has to
// hold the label just before them, or 0 at the front, and its indexes have to cover every item that
// had a label in that range.
spec fn OrderedList.had_sparse_window(
  self,
  was: OrderedList,
  start: Int,
  count: Int,
  window: Window,
) -> Bool {
  window.can_take(start, count) and (start > 0 or window.range.low == 0) and every item: Item {
    index = @index_of(item)
    is_in_range = window.range.has(was.word_of(item))
    index < 0 or if is_in_range { window.start <= index < window.end } else { index != start - 1 }
  }
}

// Whether nothing was relabeled outside any aligned range that was sparse enough, and so outside
// the smallest.
pub spec fn OrderedList.has_spread_least(self, was: OrderedList, start: Int, count: Int) -> Bool {
  opaque

  every window: Window {
    if @had_sparse_window(was, start, count, window) {
      @keeps_labels_outside(was, window.start, window.end)
    }
  }
}

// What `report` has been given since `was`, in order.
pub spec fn OrderedList.reports_since(self, was: OrderedList) -> [Relabeling] {
  @ring.reports[min(was.ring.reports.size, @ring.reports.size)..]
}

// Whether the item was in the list, and now has another label.
pub spec fn OrderedList.has_relabeled(self, was: OrderedList, item: Item) -> Bool {
  was.index_of(item) >= 0 and @word_of(item) != was.word_of(item)
}

// Whether every changed label has been reported, once, and nothing else has.
pub spec fn OrderedList.has_reported(self, was: OrderedList) -> Bool {
  opaque

  reports = @reports_since(was)
  (every change in reports {
    @has_relabeled(was, change.item)
      and u64(change.from) == was.word_of(change.item)
      and u64(change.to) == @word_of(change.item)
  })
    and (every k in 0..reports.size {
      every j in 0..k { reports[j].item != reports[k].item }
    })
    and every item: Item {
      if @has_relabeled(was, item) {
        any change in reports { change.item == item }
      }
    }
}

// A caller's copy of the item's label, once it has applied each report to it.
pub spec fn saved_word(word: Int, item: Item, reports: [Relabeling]) -> Int {
  change = reports.last() else return word
  if change.item == item {
    Int(u64(change.to))
  } else {
    saved_word(word, item, reports[..reports.size - 1])
  }
}

// A caller that applies the reports never has a label that's out of date.
pub proof fn copies_stay_in_step(was: OrderedList, now: OrderedList, item: Item) {
  require now.has_reported(was), was.index_of(item) >= 0
  claim saved_word(was.word_of(item), item, now.reports_since(was)) == now.word_of(item)

  reports_are_applied(was.word_of(item), now.word_of(item), item, now.reports_since(was))
}

// Whether record a comes before record b in a list that's reopened from these labels.
pub spec fn comes_before(saved: [Label], a: Int, b: Int) -> Bool {
  require 0 <= a < saved.size, 0 <= b < saved.size

  (x, y) = (u64(saved[a]), u64(saved[b]))
  if x == y { a < b } else { x != 0 and (y == 0 or x < y) }
}

// Whether the record has a label, and is the first that was given with it.
pub spec fn holds_label(saved: [Label], record: Int) -> Bool {
  0 <= record < saved.size
    and u64(saved[record]) != 0
    and every earlier in 0..record { saved[earlier] != saved[record] }
}

// Whether the list is just one item for each record, in the order that their saved labels give.
pub spec fn OrderedList.has_records(self, saved: [Label], items: [Item]) -> Bool {
  @size == saved.size == items.size
    and @slots_left() == (1 << 32) - 1 - @size
    and every a in 0..saved.size {
      @index_of(items[a]) >= 0 and every b in 0..saved.size {
        if comes_before(saved, a, b) { @index_of(items[a]) < @index_of(items[b]) }
      }
    }
}

// Whether the saved labels left one for each record that's between two holders, or after the last.
pub spec fn OrderedList.had_free_labels_for_records(self, saved: [Label], items: [Item]) -> Bool {
  saved.size == items.size and every a in 0..saved.size {
    if holds_label(saved, a) {
      (word, index) = (u64(saved[a]), @index_of(items[a]))
      (1 << 64) - word >= @size - index and every b in 0..saved.size {
        if holds_label(saved, b) and word < u64(saved[b]) {
          u64(saved[b]) - word >= @index_of(items[b]) - index
        }
      }
    }
  }
}

// The earlier name for that, which importers' claims may use.
pub spec fn OrderedList.had_room_for_records(self, saved: [Label], items: [Item]) -> Bool {
  @had_free_labels_for_records(saved, items)
}

// Whether these items leave about as much room as those of a list that's built by adding at the
// end: half of all labels before them, a quarter after them, and a group from each to the next.
// More than 2^30 items are closer, as they are in that list.
pub spec fn OrderedList.has_room_to_grow(self, items: [Item]) -> Bool {
  least_step = if items.size <= 1 << 30 { 1 << 32 } else { 1 << 30 }
  every a in 0..items.size {
    1 << 63 <= @word_of(items[a]) < 3 << 62 and every b in 0..items.size {
      if @index_of(items[b]) == @index_of(items[a]) + 1 {
        @word_of(items[b]) - @word_of(items[a]) >= least_step
      }
    }
  }
}

// What `report` has been given since the list was made, in order.
pub spec fn OrderedList.all_reports(self) -> [Relabeling] { @ring.reports }

// Whether every record that has another label than its saved one has been reported, once, and
// nothing else has.
pub spec fn OrderedList.has_reported_records(self, saved: [Label], items: [Item]) -> Bool {
  @are_due(@all_reports(), saved, items, saved.size)
}

// Whether these are the reports that are due for the first `count` records.
spec fn OrderedList.are_due(
  self,
  reports: [Relabeling],
  saved: [Label],
  items: [Item],
  count: Int,
) -> Bool {
  count <= saved.size == items.size
    and (every change in reports {
      change.from != change.to
        and u64(change.to) == @word_of(change.item)
        and any record in 0..count {
          change.item == items[record] and change.from == saved[record]
        }
    })
    and (every k in 0..reports.size {
      every j in 0..k { reports[j].item != reports[k].item }
    })
    and every record in 0..count {
      if @word_of(items[record]) != u64(saved[record]) {
        any change in reports { change.item == items[record] }
      }
    }
}
