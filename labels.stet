// Gives labels to the items that have just been put in the ring, and reports each one that changes.

part of precedence

// Where items were put last. This only steers the choice among free labels, so it's harmless if
// it's out of date.
type Trend { latest: Run? = none, streak: Streak = Streak {} }

// Notes that a run has been put between the neighbors.
inline fn Trend.note(edit self, run: Run, neighbors: Neighbors) {
  @streak = @streak.followed_by(@heading_to(neighbors))
  @latest = run
}

fn Trend.heading_to(self, neighbors: Neighbors) -> Heading {
  latest = @latest else return :elsewhere
  if neighbors.previous == latest.last { return :forward }
  if neighbors.next == latest.first { :backward } else { :elsewhere }
}

// How a run came to its place. One that's inserted is a single new item.
type Arrival = inserted | moved

// Labels the `count` items that have just been put between the neighbors. They take free labels if
// there are enough, and otherwise a range around them is spread.
inline fn Ring.label_run(
  edit self,
  arrival: Arrival,
  run: Run,
  count: Count,
  neighbors: Neighbors,
  edit trend: Trend,
  report: fn(Relabeling),
) {
  spec was = old self
  spec start = was.rank(run.first)
  proved require @has_arrivals(start, count, neighbors) and @rank(run.last) == start + count - 1
  proved require match arrival {
    :inserted => count == 1 and @nodes[run.first].label == no_label
    :moved => @is_settled()
  }

  claim @has_labeled(was, start, count, neighbors)

  proof neighbors_leave_gap(self, start, count, neighbors)
  trend.note(run, neighbors)
  gap = @gap_at(neighbors)
  if gap.fit(count, trend.streak) is some(spacing) {
    match arrival {
      // A new item needs no report, so this skips the search of its block that `assign` needs. The
      // proof below holds both ways to the same result.
      :inserted => @nodes[run.first].label = spacing.first
      :moved => @assign(@position_of(run.first), count, spacing, report)
    }

    prove spacing.first == spacing.label(0)
    proof relabeling_is_ordered(was, self, start, count, spacing, gap.below, gap.top)
  } else {
    @spread_around(run, count, neighbors.previous, report)
  }
}

inline fn Ring.gap_at(self, neighbors: Neighbors) -> Gap {
  below = @nodes[neighbors.previous].label
  if neighbors.next == ends { return Gap.between(below, no_label) }  // This saves reading its node.
  Gap.between(below, @nodes[neighbors.next].label)
}

// Finds the smallest aligned range that holds the label just before the run, and is sparse enough
// for its own items and the run's. Then it spreads them all over it.
simd fn Ring.spread_around(
  edit self,
  run: Run,
  arrivals: Count,
  previous: u32,
  report: fn(Relabeling),
) {
  spec was = old self
  spec start = was.rank(run.first)
  proved require @is_tidy() and @ranks.count < 1 << 32 and @has_at(start - 1, previous)
  proved require start >= 0 and @rank(run.last) == start + arrivals - 1
  proved require @is_ordered_except(start, arrivals)
  claim @is_relabeling_of(was) and @is_ordered() and @has_reported(was)
  claim @has_stayed_in_every_window(was, start, arrivals, was.nodes[previous].label)

  @finish_removal()
  spec settled = self
  label = @nodes[previous].label
  prove every window: Window {
    if was.has_sparse_window(start, arrivals, label, window) {
      @has_sparse_window(start, arrivals, label, window)
    }
  }

  // The items between left and right have been counted.
  var left = @position_of(run.first), right = @position_of(run.last).plus(1), counted = arrivals
  (range, count) = widen(label, arrivals, wider => {
    invariant 0 <= @rank_of(left) <= start and start + arrivals <= @rank_of(right)
    invariant counted == @rank_of(right) - @rank_of(left)
    invariant @is_in_every_window(start, arrivals, label, @row_between(left, right))

    spec row = @row_between(left, right)
    prove wider == sparse_range(label, counted)
    counted += @pass_back(edit left, wider.low)
    counted += @pass_forward(edit right, wider.high())
    spec wider_row = @row_between(left, right)
    prove every window: Window {
      if @has_sparse_window(start, arrivals, label, window) {
        window.start <= wider_row.start and wider_row.end <= window.end
      }
    } by {
      widening_stays_in_window(self, start, arrivals, previous, window, row, wider_row)
    }

    counted
  })

  spec first = @rank_of(left)
  proof outsiders_are_outside(self, start, arrivals, first, count, range.low, range.high())
  spacing = range.spread(count)
  @assign(left, count, spacing, report)
  proof relabeling_is_ordered(settled, self, first, count, spacing, range.low, range.high())
}

// Moves the position back past the items whose labels are at least `low`, and counts them.
inline fn Ring.pass_back(self, edit at: Position, low: u64) -> u64 {
  spec end = @rank_of(old at)
  proved require @is_settled() and @can_edit(at) and @ranks.count < 1 << 32
  claim @can_edit(at) and 0 <= @rank_of(at) == end - result
  claim @has_labels(@rank_of(at), end, low, max_label)
  claim @has_labels(@rank_of(at) - 1, @rank_of(at), 0, low - 1)

  proof ranks_differ(self)
  var count: u64 = 0
  loop {
    invariant @can_edit(at) and @rank_of(at) == end - count
    invariant @has_labels(@rank_of(at), end, low, max_label)

    spec blocks_left = @chain.places[at.block]

    decreases blocks_left

    proof block_agrees(self, at.block)
    block = @blocks[at.block]
    @blocks.prefetch(block.previous)
    while at.index > 0 and @nodes[block.slots[at.index - 1]].label >= low {
      at.index -= 1
      count += 1
    }

    if at.index > 0 or block.previous == rim { return count }
    at = @end_of(block.previous)
  }
}

// Moves the position forward past the items whose labels are at most `high`, and counts them.
inline fn Ring.pass_forward(self, edit at: Position, high: u64) -> u64 {
  spec start = @rank_of(old at)
  proved require @is_settled() and @can_edit(at) and @ranks.count < 1 << 32
  claim @can_edit(at) and start + result == @rank_of(at) <= @ranks.count
  claim @has_labels(start, @rank_of(at), 0, high)
  claim @has_labels(@rank_of(at), @rank_of(at) + 1, high + 1, max_label)

  proof ranks_differ(self)
  var count: u64 = 0
  loop {
    invariant @can_edit(at) and @rank_of(at) == start + count

    spec blocks_left = @chain.blocks_from(at.block)

    decreases blocks_left

    proof block_agrees(self, at.block)
    block = @blocks[at.block]
    @blocks.prefetch(block.next)
    while at.index < block.size and @nodes[block.slots[at.index]].label <= high {
      at.index += 1
      count += 1
    }

    if at.index < block.size or block.next == rim { return count }
    at = Position { block: block.next, index: 0 }
  }
}

// Labels count items in a row. Once an item has a label, it's only changed here, so no change goes
// unreported.
inline fn Ring.assign(
  edit self,
  start: Position,
  count: Count,
  spacing: Spacing,
  report: fn(Relabeling),
) {
  spec was = old self
  spec first = was.rank_of(start)
  proved require @is_settled() and @can_edit(start) and first + count <= @ranks.count
  proved require spacing.lies_within(count, no_label, max_label)
  claim @has_only_new_labels(was) and @has_spacing(was, first, count, spacing)
  claim @has_reported(was)

  var at = start, done: u64 = 0
  while done < count {
    invariant done == count or at.block != rim and was.rank_of(at) == first + done

    spec blocks_left = was.chain.blocks_from(at.block)

    decreases blocks_left

    proof block_agrees(was, at.block)
    block = @blocks[at.block]
    end = min(Int(block.size), at.index + Int(count - done))
    for index, slot in block.slots[at.index..end] {
      invariant @has_only_new_labels(was) and @has_spacing(was, first, done, spacing)
      invariant @has_reported(was)
      invariant first + done == was.rank_of(at) + index  // This slot is the next in the row.

      proof position_agrees(was, at.block, at.index + index)
      edit node = @nodes[slot]
      to = spacing.first + done * spacing.step
      from = replace(edit node.label, to)
      if from != to and from != no_label {
        item = Item { slot, generation: node.generation }
        announce(Relabeling { item, from: Label(from), to: Label(to) }, report, edit @reports)
      }

      done += 1
    }

    at = Position { block: block.next, index: 0 }
  }
}

// A claim can't name the calls of a callback. So they're all made here, and listed for the proofs.
inline fn announce(
  change: Relabeling,
  report: fn(Relabeling),
  edit reports: ProofOnly<List<Relabeling>>,
) {
  report(change)
  reports = proof_only(reports + [change])
}
