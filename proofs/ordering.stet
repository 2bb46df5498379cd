// Why placing and relabeling slots keeps the rules in ordering.stet.

part of precedence

proof fn relabeling_is_ordered(
  was: Ring,
  now: Ring,
  start: Int,
  count: Int,
  spacing: Spacing,
  below: Int,
  top: Int,
) {
  require was.is_tidy(), start >= 0, below >= 0, was.is_ordered_except(start, count)
  require was.has_gap(start, count, below, top), spacing.lies_within(count, below, top)
  require now.has_only_new_labels(was), now.has_spacing(was, start, count, spacing)
  claim now.is_relabeling_of(was) and now.is_ordered()

  editing_nodes_is_sound(was, now)
}

// If the slots just outside a row are outside a range of labels, then so are those beyond them.
proof fn outsiders_are_outside(
  ring: Ring,
  start: Int,
  count: Int,
  row_start: Int,
  row_count: Int,
  below: Int,
  top: Int,
) {
  spec end = row_start + row_count

  require ring.is_tidy(), ring.is_ordered_except(start, count)
  require 0 <= row_start <= start, count >= 0, start + count <= end <= ring.ranks.count
  require ring.has_labels(row_start - 1, row_start, 0, below)
  require ring.has_labels(end, end + 1, top + 1, max_label)

  claim ring.is_ordered_except(row_start, row_count)
    and ring.has_gap(row_start, row_count, below, top)

  if row_start > 0 { rank_has_slot(ring, row_start - 1, rim) }
  if end < ring.ranks.count { rank_has_slot(ring, end, rim) }
}

// A row that's in a window stays there when it takes in the rest of its own sparse range.
proof fn widening_stays_in_window(
  ring: Ring,
  start: Int,
  count: Int,
  previous: u32,
  window: Window,
  row: Row,
  wider: Row,
) {
  require ring.is_tidy(), ring.is_ordered_except(start, count), ring.has_at(start - 1, previous)
  require 0 <= wider.start <= row.start <= start, count >= 1
  require start + count <= row.end <= wider.end <= ring.ranks.count < 1 << 32

  spec label = ring.nodes[previous].label
  spec range = sparse_range(label, Count(row.end - row.start))

  require ring.has_labels(wider.start, row.start, range.low, max_label)
  require ring.has_labels(row.end, wider.end, 0, range.high())
  require ring.has_sparse_window(start, count, label, window),
    window.start <= row.start,
    row.end <= window.end

  claim window.start <= wider.start and wider.end <= window.end

  // The window is sparse enough for the row too, so the row's own range is inside it.
  prove window.range.low <= range.low and range.high() <= window.range.high()

  rank_has_slot(ring, wider.start, rim)
  rank_has_slot(ring, wider.end - 1, rim)
}

// The neighbors of the slots that have arrived leave a gap that no other slot's label is in.
proof fn neighbors_leave_gap(ring: Ring, start: Int, count: Int, neighbors: Neighbors) {
  require ring.has_arrivals(start, count, neighbors)

  spec below = ring.nodes[neighbors.previous].label
  spec top = if neighbors.next == ends { max_label } else { ring.nodes[neighbors.next].label - 1 }
  claim below <= top and ring.has_gap(start, count, below, top)
}

proof fn insertion_keeps_ordering(was: Ring, now: Ring, start: Int, slot: u32) {
  require was.is_ordered(), start >= 0, was.ranks.can_take([slot])
  require now.keeps_nodes(was), now.ranks == was.ranks.with_slots(start, [slot])
  claim now.is_ordered_except(start, 1)
    and now.rank(slot) == start
    and now.nodes[slot].label == no_label
  claim every other in 0..now.nodes.size {
    other == slot or now.ranks.by_slot[other] == rank_with(was.ranks.by_slot[other], start, 1)
  }
}

proof fn move_keeps_ordering(was: Ring, now: Ring, start: Int, count: Int, to: Int) {
  require was.is_ordered(), start >= 0, count >= 0, to >= 0
  require now.keeps_nodes(was), now.ranks == was.ranks.moved(start, count, to)
  claim now.is_ordered_except(to, count)
}

proof fn same_order_keeps_ordering(was: Ring, now: Ring, start: Int, count: Int) {
  require was.is_ordered_except(start, count), now.keeps_order(was)
  claim now.is_ordered_except(start, count)
}
