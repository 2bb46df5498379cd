// The list as it was first written, with a link each way from every item. The tuned list has to
// give the same slots, labels and reports. This one trusts its caller, since model.tests checks
// refusals.
import ./spacing { Count, Gap, Heading, Spacing, Streak, max_label, sparse_range }

// The nodes form a ring, and the one in this slot stands for both ends of the list.
pub const ends: u32 = 0

pub data Change { slot: u32, from: u64, to: u64 }

type Node { label: u64 = 0, previous: u32 = ends, next: u32 = ends }
data Run { first: u32, last: u32, count: Count }

pub type Linked {
  nodes: List<Node>,
  vacant: List<u32> = [],
  latest: Run? = none,
  streak: Streak = Streak {},
  pub readonly changes: List<Change> = [],  // What the latest call would have reported.
}

pub fn Linked.with_labels(labels: [u64]) -> Linked {
  var list = Linked { nodes: [Node {}] }
  for label in labels {
    slot = list.insert_after(list.previous(ends))
    list.nodes[slot].label = label
  }

  list
}

// Reopens the slow way, from saved labels that are in the list's order. The holders go in first,
// and then each place's newcomers arrive as a run: where there's room, and then where there isn't.
// With no holder, the records are added at the end one by one.
pub fn Linked.reopened(saved: [u64]) -> Linked {
  held = Set.of(saved.filter(label => label != 0)).keys()
  var list = Linked.with_labels(held), crowded = List<(u32, Count)>()
  if held.is_empty() {
    for _ in saved { _ = list.insert_after(list.previous(ends)) }
  }

  for place, label in held {
    repeats = saved.count(other => other == label) - 1
    unlabeled = if place == held.size - 1 { saved.count(other => other == 0) } else { 0 }
    count = Count.of(u64(repeats + unlabeled)) else continue
    top = if held.get(place + 1) is some(next) { next - 1 } else { max_label }
    holder = u32(place + 1)
    if top - label >= count { list.add_run(holder, count) } else { crowded.push((holder, count)) }
  }

  for (holder, count) in crowded { list.add_run(holder, count) }
  list
}

pub fn Linked.labels(self) -> List<u64> {
  var labels = List<u64>(), slot = @next(ends)
  while slot != ends {
    labels.push(@label(slot))
    slot = @next(slot)
  }

  labels
}

pub fn Linked.label(self, slot: u32) -> u64 { @nodes[slot].label }
pub fn Linked.next(self, slot: u32) -> u32 { @nodes[slot].next }
pub fn Linked.previous(self, slot: u32) -> u32 { @nodes[slot].previous }

pub fn Linked.insert_after(edit self, previous: u32) -> u32 {
  @changes.clear()
  slot = @vacant.pop() else u32(@nodes.size)
  @nodes.grow_to(Int(slot) + 1, Node {})
  @put(Run { first: slot, last: slot, count: 1 }, previous)
  slot
}

pub fn Linked.remove(edit self, slot: u32) {
  @changes.clear()
  @link(@previous(slot), @next(slot))
  @nodes[slot] = Node {}
  @vacant.push(slot)
}

pub fn Linked.move_after(edit self, first: u32, last: u32, previous: u32) {
  @changes.clear()
  if @next(previous) == first or previous == last { return }

  var count: Count = 1, slot = first
  while slot != last {
    slot = @next(slot)
    count += 1
  }

  @link(@previous(first), @next(last))
  @put(Run { first, last, count }, previous)
}

// Puts new items after `previous`, together, and as no part of a streak.
fn Linked.add_run(edit self, previous: u32, count: Count) {
  first = u32(@nodes.size)
  last = first + u32(count) - 1
  @nodes.grow_to(Int(last) + 1, Node {})
  for slot in first..last { @link(slot, slot + 1) }
  @latest = none
  @put(Run { first, last, count }, previous)
}

fn Linked.link(edit self, previous: u32, next: u32) {
  @nodes[previous].next = next
  @nodes[next].previous = previous
}

fn Linked.put(edit self, run: Run, previous: u32) {
  next = @next(previous)
  gap = Gap {
    below: @label(previous),
    top: if next == ends { max_label } else { @label(next) - 1 },
  }

  @link(previous, run.first)
  @link(run.last, next)

  @streak = @streak.followed_by(@heading_to(previous, next))
  @latest = run

  if gap.fit(run.count, @streak) is some(spacing) {
    @assign(run.first, run.count, spacing)
  } else {
    @spread_around(previous, next, run.count)
  }
}

fn Linked.heading_to(self, previous: u32, next: u32) -> Heading {
  latest = @latest else return :elsewhere
  if previous == latest.last { return :forward }
  if next == latest.first { :backward } else { :elsewhere }
}

fn Linked.spread_around(edit self, previous: u32, next: u32, arrivals: Count) {
  var left = previous, right = next, count = arrivals
  loop {
    range = sparse_range(@label(previous), count)
    while left != ends and @label(left) >= range.low {
      left = @previous(left)
      count += 1
    }

    while right != ends and @label(right) <= range.high() {
      right = @next(right)
      count += 1
    }

    if range.is_sparse_for(count) {
      @assign(@next(left), count, range.spread(count))
      return
    }
  }
}

fn Linked.assign(edit self, first: u32, count: Count, spacing: Spacing) {
  var slot = first
  for index in 0..count {
    to = spacing.first + index * spacing.step
    from = replace(edit @nodes[slot].label, to)
    if from != to and from != 0 { @changes.push(Change { slot, from, to }) }
    slot = @next(slot)
  }
}
