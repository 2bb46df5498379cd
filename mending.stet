// Turns a row of saved labels, which may repeat or be missing, into labels that rise. It knows
// nothing of the list that they're for.
//
// The row is in the list's order, so the 0s that stand for no label are at its end. The first
// record with each label is its holder, and those from there to the next holder are newcomers at
// its place.

part proofs/mending

import ./spacing { Count, Gap, Spacing, labels_rise, max_label }
import ./widening { widen }

// A record that has a label, and its index in the row.
data Placed { index: Size, label: u64 }

// Whether the labels rise, and none is 0.
pub spec fn are_rising(labels: [u64]) -> Bool {
  every b in 0..labels.size {
    labels[b] > 0 and every a in 0..b { labels[a] < labels[b] }
  }
}

// Whether the record at this index has a label that's higher than any before it.
pub spec fn is_holder(saved: [u64], index: Int) -> Bool {
  0 <= index < saved.size and saved[index] > 0 and every k in 0..index { saved[k] < saved[index] }
}

// Whether each holder has a free label for every newcomer before the next holder, or the end.
pub spec fn has_free_labels_everywhere(saved: [u64]) -> Bool {
  every a in 0..saved.size {
    if is_holder(saved, a) {
      max_label - saved[a] >= saved.size - 1 - a and every b in a..saved.size {
        if is_holder(saved, b) { saved[b] - saved[a] >= b - a }
      }
    }
  }
}

// Whether there's room around and between the labels, as OrderedList.has_room_to_grow says.
pub spec fn leave_room_to_grow(labels: [u64]) -> Bool {
  least_step = if labels.size <= 1 << 30 { 1 << 32 } else { 1 << 30 }
  every b in 0..labels.size {
    1 << 63 <= labels[b] < 3 << 62 and (b == 0 or labels[b] - labels[b - 1] >= least_step)
  }
}

// Whether the indexes and the labels both rise, within a row of this size.
spec fn placements_rise(placed: [Placed], size: Int) -> Bool {
  every b in 0..placed.size {
    placed[b].label > 0 and placed[b].index < size and every a in 0..b {
      placed[a].index < placed[b].index and placed[a].label < placed[b].label
    }
  }
}

// Whether the later labels rise on from the earlier ones.
spec fn labels_follow(earlier: [u64], later: [Placed]) -> Bool {
  every b in 0..later.size {
    (earlier.last() else 0) < later[b].label and every a in 0..b { later[a].label < later[b].label }
  }
}

// Whether the first `size` records have all been placed, and the holders have kept their labels.
spec fn keeps_holders(placed: [Placed], saved: [u64], size: Int) -> Bool {
  placed.size == size <= saved.size and every k in 0..size {
    placed[k].index == k and if is_holder(saved, k) { placed[k].label == saved[k] }
  }
}

// Returns a label for each record in the row.
pub fn mend(saved: [u64]) -> List<u64> {
  proved require saved.size < 1 << 32 and every label in saved { label == 0 or saved[0] > 0 }
  claim result.size == saved.size and are_rising(result)
  claim if has_free_labels_everywhere(saved) {
    every k in 0..saved.size {
      if is_holder(saved, k) { result[k] == saved[k] }
    }
  }

  claim if saved.first() == 0 { leave_room_to_grow(result) }

  // The 0s are at the end, so if one is first, no record has a label.
  if saved.first() == 0 {
    spacing = Spacing.for_import(Count(saved.size))
    return List.filled_by(saved.size, index => spacing.at(index))
  }

  // Places that have enough free labels are filled first, since a spread nearby could take those.
  var placed = place_where_free(saved), labels = List<u64>()
  spec free = placed
  for at in 0..placed.size {
    invariant are_rising(labels) and labels_follow(labels, placed[at..])
    invariant labels.size == if at == 0 { 0 } else { free[at - 1].index + 1 }
    invariant if has_free_labels_everywhere(saved) {
      placed == free and labels.size == at and every k in 0..at { labels[k] == free[k].label }
    }

    proof later_indexes_fit(free, saved.size, at)
    waiting = placed[at].index - labels.size
    if waiting > 0 { arrive(edit labels, Count(waiting), edit placed[at..]) }
    labels.push(placed[at].label)
  }

  if labels.size < saved.size {
    arrive(edit labels, Count(saved.size - labels.size), edit placed[placed.size..])
  }

  labels
}

// Returns the holders, and the newcomers at each place that has a free label for all of its own.
fn place_where_free(saved: [u64]) -> List<Placed> {
  proved require saved.size < 1 << 32 and every label in saved { label == 0 or saved[0] > 0 }
  claim placements_rise(result, saved.size)
  claim if has_free_labels_everywhere(saved) { keeps_holders(result, saved, saved.size) }

  var placed = List<Placed>(), start = 0, below: u64 = 0
  loop {
    // The records before `start` have been seen, and the last of them holds the label `below`.
    invariant 0 <= start <= saved.size and placements_rise(placed, start)
    invariant every k in 0..placed.size { placed[k].label <= below }
    invariant if start == 0 {
      below == 0
    } else {
      is_holder(saved, start - 1) and below == saved[start - 1]
    }

    invariant if has_free_labels_everywhere(saved) { keeps_holders(placed, saved, start) }
    decreases saved.size - start

    var end = start
    while end < saved.size and saved[end] <= below { end += 1 }

    gap = Gap.between(below, saved.get(end) else 0)
    if start < end and gap.fit(Count(end - start)) is some(spacing) {
      for index in start..end {
        placed.push(Placed { index, label: spacing.at(index - start) })
      }
    }

    if end == saved.size { return placed }
    below = saved[end]
    placed.push(Placed { index: end, label: below })
    start = end + 1
  }
}

// Adds labels for the records that arrive between the earlier ones and the later, as a move would.
fn arrive(edit earlier: List<u64>, arrivals: Count, edit later: [Placed]) {
  spec size = (old earlier).size + arrivals
  proved require size + later.size < 1 << 32
  proved require are_rising(earlier) and labels_follow(earlier, later)
  claim earlier.size == size and are_rising(earlier) and labels_follow(earlier, later)
  claim later.size == (old later).size
    and every k in 0..later.size { later[k].index == (old later)[k].index }

  below = earlier.last() else 0

  // An earlier spread may have freed enough labels here.
  gap = Gap.between(below, later.first()?.label else 0)
  if gap.fit(arrivals) is some(spacing) {
    add_labels(edit earlier, spacing, Int(arrivals))
    return
  }

  // The range holds earlier[start..] and later[..end].
  var start: Size = earlier.size, end: Size = 0
  (range, count) = widen(below, arrivals, wider => {
    while start > 0 and earlier[start - 1] >= wider.low { start -= 1 }
    while end < later.size and later[end].label <= wider.high() { end += 1 }
    Count(earlier.size - start + Int(arrivals) + end)
  })

  spacing = range.spread(count)
  first_later = Int(count) - end
  earlier.truncate(start)
  proof labels_rise(spacing, count, range.low, range.high())
  add_labels(edit earlier, spacing, first_later)
  for index in 0..end { later[index].label = spacing.at(first_later + index) }
}

fn add_labels(edit labels: List<u64>, spacing: Spacing, count: Size) {
  spec was = old labels
  proved require are_rising(labels) and spacing.lies_within(count, labels.last() else 0, max_label)
  claim labels.size == was.size + count and are_rising(labels)
  claim count == 0 or labels[labels.size - 1] == spacing.label(count - 1)

  for index in 0..count { labels.push(spacing.at(index)) }
}
