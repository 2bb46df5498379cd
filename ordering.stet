// The rules that tie the labels to the ranks. None of this is compiled.

part of precedence

// Whether the labels rise with the ranks, leaving out the `count` slots at `start`, and only the
// slots in the order have one.
spec fn Ring.is_ordered_except(self, start: Int, count: Int) -> Bool {
  opaque

  ranks = @ranks.by_slot
  ranks.size == @nodes.size
    and (every slot in 0..@nodes.size {
      start <= ranks[slot] < start + count or (ranks[slot] >= 0) == (@nodes[slot].label != no_label)
    })
    and every a in 0..@nodes.size {
      every b in 0..@nodes.size {
        start <= ranks[a] < start + count
          or start <= ranks[b] < start + count
          or not 0 <= ranks[a] < ranks[b]
          or @nodes[a].label < @nodes[b].label
      }
    }
}

spec fn Ring.is_ordered(self) -> Bool { @is_ordered_except(0, 0) }

// Whether each slot whose rank is in start..end has a label from `low` to `high`.
spec fn Ring.has_labels(self, start: Int, end: Int, low: Int, high: Int) -> Bool {
  @ranks.by_slot.size == @nodes.size and every slot in 0..@nodes.size {
    if max(start, 0) <= @ranks.by_slot[slot] < end { low <= @nodes[slot].label <= high }
  }
}

// Whether the `count` slots at `start` could have any labels above `below`, up to `top`.
spec fn Ring.has_gap(self, start: Int, count: Int, below: Int, top: Int) -> Bool {
  @has_labels(0, start, 0, below) and @has_labels(start + count, @ranks.count, top + 1, max_label)
}

spec fn Ring.has_only_new_labels(self, was: Ring) -> Bool {
  @has_blocks_of(was)
    and @ranks == was.ranks
    and @nodes.size == was.nodes.size
    and every slot in 0..@nodes.size {
      @nodes[slot].generation == was.nodes[slot].generation
        and @nodes[slot].block == was.nodes[slot].block
    }
}

// Whether the `count` slots at `start` have the spacing's labels, and the others have kept theirs.
spec fn Ring.has_spacing(self, was: Ring, start: Int, count: Int, spacing: Spacing) -> Bool {
  @nodes.size == was.nodes.size == was.ranks.by_slot.size and every slot in 0..@nodes.size {
    index = was.ranks.by_slot[slot] - start
    @nodes[slot].label
      == if 0 <= index < count { spacing.label(index) } else { Int(was.nodes[slot].label) }
  }
}

spec fn Ring.keeps_labels_outside(self, was: Ring, start: Int, end: Int) -> Bool {
  @nodes.size == was.nodes.size == was.ranks.by_slot.size and every slot in 0..@nodes.size {
    start <= was.ranks.by_slot[slot] < end or @nodes[slot].label == was.nodes[slot].label
  }
}

spec data Row { start: Int, end: Int }

spec fn Ring.row_between(self, left: Position, right: Position) -> Row {
  require @has_position(left), @has_position(right)

  Row { start: @rank_of(left), end: @rank_of(right) }
}

// Whether the window's range has the label, and has no slot whose rank isn't one of the window's.
spec fn Ring.has_sparse_window(self, start: Int, count: Int, label: u64, window: Window) -> Bool {
  opaque

  window.can_take(start, count)
    and window.range.has(label)
    and @ranks.by_slot.size == @nodes.size
    and every slot in 0..@nodes.size {
      rank = @ranks.by_slot[slot]
      rank < 0 or window.start <= rank < window.end or not window.range.has(@nodes[slot].label)
    }
}

// Whether the row's ranks are among those of every window around the label.
spec fn Ring.is_in_every_window(self, start: Int, count: Int, label: u64, row: Row) -> Bool {
  every window: Window {
    if @has_sparse_window(start, count, label, window) {
      window.start <= row.start and row.end <= window.end
    }
  }
}

spec fn Ring.has_stayed_in_every_window(
  self,
  was: Ring,
  start: Int,
  count: Int,
  label: u64,
) -> Bool {
  every window: Window {
    if was.has_sparse_window(start, count, label, window) {
      @keeps_labels_outside(was, window.start, window.end)
    }
  }
}

// Whether a caller would find only the labels changed.
spec fn Ring.is_relabeling_of(self, was: Ring) -> Bool {
  @is_tidy()
    and @ranks == was.ranks
    and @nodes.size == was.nodes.size
    and every slot in 0..@nodes.size {
      @nodes[slot].generation == was.nodes[slot].generation
        and (@ranks.by_slot[slot] >= 0 or @nodes[slot].block == was.nodes[slot].block)
    }
}

// The report that's due for the slot, if it had a label and now has another.
spec fn Ring.change_in(self, was: Ring, slot: Int) -> Relabeling? {
  if not 0 <= slot < min(@nodes.size, was.nodes.size) or slot >= 1 << 32 { return none }
  (from, to) = (was.nodes[slot].label, @nodes[slot].label)
  if from == no_label or from == to { return none }
  item = Item { slot: u32(slot), generation: was.nodes[slot].generation }
  Relabeling { item, from: Label(from), to: Label(to) }
}

// Whether the reports that have been made since `was` are those that are due, once each.
spec fn Ring.has_reported(self, was: Ring) -> Bool {
  opaque

  start = was.reports.size
  start <= @reports.size
    and (every k in start..@reports.size { @change_in(was, @reports[k].item.slot) == @reports[k] })
    and (every k in start..@reports.size {
      every j in start..k { @reports[j].item.slot != @reports[k].item.slot }
    })
    and every slot in 0..was.nodes.size {
      @change_in(was, slot) is none
        or any k in start..@reports.size { @reports[k].item.slot == slot }
    }
}

// Whether `count` slots have been put at `start`, between the neighbors, and only need labels.
spec fn Ring.has_arrivals(self, start: Int, count: Int, neighbors: Neighbors) -> Bool {
  @is_tidy()
    and @is_ordered_except(start, count)
    and 0 <= start < start + count <= @ranks.count < 1 << 32
    and @has_at(start - 1, neighbors.previous)
    and @has_at(start + count, neighbors.next)
}

// Whether those slots now have their labels, with no more relabeling than the rules allow.
spec fn Ring.has_labeled(self, was: Ring, start: Int, count: Int, neighbors: Neighbors) -> Bool {
  require neighbors.previous < was.nodes.size, neighbors.next < was.nodes.size

  below = was.nodes[neighbors.previous].label
  top = if neighbors.next == ends { max_label } else { was.nodes[neighbors.next].label - 1 }
  @is_relabeling_of(was)
    and @is_ordered()
    and @has_reported(was)
    and if top - below >= count {
      @keeps_labels_outside(was, start, start + count)
    } else {
      @has_stayed_in_every_window(was, start, count, below)
    }
}
