// Gives labels to the items that have just been put in the ring, and reports each one that changes.

part of precedence

// Where items were put last. This only steers the choice among free labels, so it's harmless if
// it's out of date.
type Trend { latest: Run? = none, streak: Streak = Streak {} }

// Notes that a run has been put between the neighbors.
inline fn Trend.note(edit self, run: Run, neighbors: Neighbors) {
  @streak = @streak.followed_by(@heading_to(neighbors))
  @latest = run
}

fn Trend.heading_to(self, neighbors: Neighbors) -> Heading {
  latest = @latest else return :elsewhere
  if neighbors.previous == latest.last { return :forward }
  if neighbors.next == latest.first { :backward } else { :elsewhere }
}

inline fn Ring.gap_between(self, neighbors: Neighbors) -> Gap {
  top = if neighbors.next == ends { max_label } else { @nodes[neighbors.next].label - 1 }
  Gap { below: @nodes[neighbors.previous].label, top }
}

// Finds the smallest aligned range that holds the label just before the run, and is sparse enough
// for its own items and the run's. Then it spreads them all over it.
simd fn Ring.spread_around(
  edit self,
  run: Run,
  arrivals: Count,
  label: u64,
  report: fn(Relabeling),
) {
  @finish_removal()

  // The items between left and right have been counted.
  var left = @position_of(run.first), right = @position_of(run.last).plus(1), count = arrivals
  loop {
    // Widening a range never lowers its count, so any that's too small for the count so far can be
    // skipped.
    range = sparse_range(label, count)
    count += @pass_back(edit left, range.low)
    count += @pass_forward(edit right, range.high())
    if range.is_sparse_for(count) {
      @assign(left, count, range.spread(count), report)
      return
    }
  }
}

// Moves the position back past the items whose labels are at least `low`, and counts them.
inline fn Ring.pass_back(self, edit at: Position, low: u64) -> u64 {
  var count: u64 = 0
  loop {
    block = @blocks[at.block]
    @blocks.prefetch(block.previous)
    while at.index > 0 and @nodes[block.slots[at.index - 1]].label >= low {
      at.index -= 1
      count += 1
    }

    if at.index > 0 or block.previous == rim { return count }
    at = @end_of(block.previous)
  }
}

// Moves the position forward past the items whose labels are at most `high`, and counts them.
inline fn Ring.pass_forward(self, edit at: Position, high: u64) -> u64 {
  var count: u64 = 0
  loop {
    block = @blocks[at.block]
    @blocks.prefetch(block.next)
    while at.index < block.size and @nodes[block.slots[at.index]].label <= high {
      at.index += 1
      count += 1
    }

    if at.index < block.size or block.next == rim { return count }
    at = Position { block: block.next, index: 0 }
  }
}

// Labels count items in a row. Once an item has a label, it's only changed here, so no change goes
// unreported.
inline fn Ring.assign(
  edit self,
  start: Position,
  count: Count,
  spacing: Spacing,
  report: fn(Relabeling),
) {
  var at = start, done: u64 = 0
  while done < count {
    block = @blocks[at.block]
    end = min(Int(block.size), at.index + Int(count - done))
    for slot in block.slots[at.index..end] {
      edit node = @nodes[slot]
      to = spacing.first + done * spacing.step
      from = replace(edit node.label, to)
      if from != to and from != no_label {
        item = Item { slot, generation: node.generation }
        report(Relabeling { item, from: Label(from), to: Label(to) })
      }

      done += 1
    }

    at = Position { block: block.next, index: 0 }
  }
}
