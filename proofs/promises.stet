// Why what's true of the ring's slots is true of the list's items, in the words of promises.stet.

part of precedence

// Whether the ring has the list's items under the same labels, and perhaps a new one with none.
spec fn Ring.has_items_of(self, was: OrderedList) -> Bool {
  was.ring.nodes.size <= @nodes.size
    and @reports == was.ring.reports
    and every slot in 0..@nodes.size {
      if slot < was.ring.nodes.size {
        @nodes[slot].label == was.ring.nodes[slot].label
          and @nodes[slot].generation == was.ring.nodes[slot].generation
          and (was.ring.ranks.by_slot[slot] < 0
            or @ranks.by_slot.get(slot) is some(rank) and rank >= 0)
      } else {
        @nodes[slot].label == no_label
      }
    }
}

// `placed` is the ring once the items were in their place, and before they were labeled.
proof fn labeling_keeps_promises(
  was: OrderedList,
  placed: Ring,
  now: OrderedList,
  start: Int,
  count: Int,
  neighbors: Neighbors,
) {
  require placed.has_items_of(was), placed.has_arrivals(start, count, neighbors)
  require now.ring.has_labeled(placed, start, count, neighbors)
  claim now.has_used_free_labels(was, start, count) and now.has_spread_least(was, start, count)
  claim now.has_reported(was)

  free_labels_are_in_gap(was, now, start, count, neighbors, placed)
  least_is_spread(was, now, start, count, neighbors.previous, placed)
}

proof fn least_is_spread(
  was: OrderedList,
  now: OrderedList,
  start: Int,
  count: Int,
  previous: u32,
  placed: Ring,
) {
  require placed.has_items_of(was),
    now.ring.is_relabeling_of(placed),
    placed.is_ordered_except(start, count)
  require start >= 0,
    count >= 1,
    start + count <= placed.ranks.count,
    placed.has_at(start - 1, previous)

  spec label = placed.nodes[previous].label

  require now.ring.has_stayed_in_every_window(placed, start, count, label)
    or now.ring.keeps_labels_outside(placed, start, start + count)

  claim now.has_spread_least(was, start, count)

  words_are_kept(was, placed, now, start, count)
  prove every window: Window {
    if now.had_sparse_window(was, start, count, window) {
      placed.has_sparse_window(start, count, label, window)
    }
  } by {
    prove now.index_of(now.ring.item_in(previous)) == start - 1
    prove every slot in 0..placed.nodes.size {
      rank = placed.ranks.by_slot[slot]
      rank < 0
        or window.start <= rank < window.end
        or not window.range.has(placed.nodes[slot].label)
    } by {
      prove now.index_of(now.ring.item_in(u32(slot))) == placed.ranks.by_slot[slot]
    }
  }
}

// The neighbors' labels show whether there were any free labels.
proof fn free_labels_are_in_gap(
  was: OrderedList,
  now: OrderedList,
  start: Int,
  count: Int,
  neighbors: Neighbors,
  placed: Ring,
) {
  require placed.has_items_of(was),
    now.ring.is_relabeling_of(placed),
    placed.is_ordered_except(start, count)
  require start >= 0, count >= 1, start + count <= placed.ranks.count
  require placed.has_at(start - 1, neighbors.previous), placed.has_at(start + count, neighbors.next)

  spec below = placed.nodes[neighbors.previous].label
  spec top = if neighbors.next == ends { max_label } else { placed.nodes[neighbors.next].label - 1 }

  require top - below < count or now.ring.keeps_labels_outside(placed, start, start + count)

  claim now.has_used_free_labels(was, start, count)

  words_are_kept(was, placed, now, start, count)
  if top - below < count {
    (previous, next) = (now.ring.item_in(neighbors.previous), now.ring.item_in(neighbors.next))
    prove below == if start > 0 { was.word_of(previous) } else { 0 }
    prove neighbors.next == ends or top + 1 == was.word_of(next)
    prove now.index_of(previous) == start - 1
      and (neighbors.next == ends or now.index_of(next) == start + count)
    prove every low: u64 { not now.had_free_labels(was, start, count, low) }
  }
}

// Placing some items changes no other item's label.
proof fn words_are_kept(was: OrderedList, placed: Ring, now: OrderedList, start: Int, count: Int) {
  require placed.has_items_of(was),
    now.ring.is_relabeling_of(placed),
    placed.is_ordered_except(start, count)
  require start >= 0
  claim every item: Item {
    index = now.index_of(item)
    start <= index < start + count
      or was.word_of(item) == if index >= 0 { placed.nodes[item.slot].label } else { 0 }
  }
}

proof fn reports_are_applied(from: Int, to: Int, item: Item, reports: [Relabeling]) {
  require every change in reports { change.item != item or u64(change.to) == to }
  require from == to or any change in reports { change.item == item }
  claim saved_word(from, item, reports) == to

  if reports.last() is some(change) and change.item != item {
    reports_are_applied(from, to, item, reports[..reports.size - 1])
  }
}

// What `mend` says of the row is true of the records.
proof fn records_are_placed(
  list: OrderedList,
  saved: [Label],
  items: [Item],
  records: [u32],
  row: [u64],
  labels: [u64],
) {
  require saved.size == records.size == row.size,
    has_each_index(records),
    follow_saved_labels(saved, records)
  require every k in 0..row.size { row[k] == u64(saved[records[k]]) }
  require list.has_row(labels, records, items, saved.size)
  require if has_free_labels_everywhere(row) {
    every k in 0..row.size {
      if is_holder(row, k) { labels[k] == row[k] }
    }
  }

  claim list.has_records(saved, items)
  claim if list.had_free_labels_for_records(saved, items)
      or every record in 0..saved.size { holds_label(saved, record) } {
    every record in 0..saved.size {
      if holds_label(saved, record) { list.word_of(items[record]) == u64(saved[record]) }
    }
  }

  prove every record in 0..saved.size {
    0 <= list.index_of(items[record]) < saved.size
      and records[list.index_of(items[record])] == record
  }

  prove every k in 0..row.size { is_holder(row, k) == holds_label(saved, records[k]) }

  if every record in 0..saved.size { holds_label(saved, record) } {
    rising_labels_need_no_more(row)
  }
}

proof fn rising_labels_need_no_more(row: [u64]) {
  require are_rising(row)
  claim has_free_labels_everywhere(row)
}
