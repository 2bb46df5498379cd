// Turns a row of saved labels, which may repeat or be missing, into labels that rise. It knows
// nothing of the list that they're for.
//
// The row is in the list's order, so the 0s that stand for no label are at its end. The first
// record with each label is its holder, and those from there to the next holder are newcomers at
// its place.

import ./spacing { Count, Gap, max_label, sparse_range }

// A record that has a label, and its index in the row.
data Placed { index: Size, label: u64 }

// Returns a label for each record in the row.
pub fn mend(saved: [u64]) -> List<u64> {
  // Places that have room are filled first, since a spread nearby could take that room away.
  var placed = place_where_free(saved), labels = List<u64>()
  for at in 0..placed.size {
    waiting = placed[at].index - labels.size
    if waiting > 0 { arrive(edit labels, Count(waiting), edit placed[at..]) }
    labels.push(placed[at].label)
  }

  if labels.size < saved.size {
    arrive(edit labels, Count(saved.size - labels.size), edit placed[placed.size..])
  }

  labels
}

// Returns the holders, and the newcomers at each place that has a free label for all of its own.
fn place_where_free(saved: [u64]) -> List<Placed> {
  var placed = List<Placed>(), start = 0, below: u64 = 0
  loop {
    var end = start
    while end < saved.size and saved[end] <= below { end += 1 }

    gap = gap_between(below, saved.get(end))
    if start < end and gap.fit(Count(end - start)) is some(spacing) {
      for index in start..end {
        placed.push(Placed { index, label: spacing.at(index - start) })
      }
    }

    if end == saved.size { return placed }
    below = saved[end]
    placed.push(Placed { index: end, label: below })
    start = end + 1
  }
}

// Adds labels for the records that arrive between the earlier ones and the later, as a move would.
fn arrive(edit earlier: List<u64>, arrivals: Count, edit later: [Placed]) {
  below = earlier.last() else 0

  // An earlier spread may have made room here.
  if gap_between(below, later.first()?.label).fit(arrivals) is some(spacing) {
    for index in 0..Int(arrivals) { earlier.push(spacing.at(index)) }
    return
  }

  // The range is widened as in Ring.spread_around. It holds earlier[start..] and later[..end].
  var start = earlier.size, end = 0, count = arrivals
  loop {
    range = sparse_range(below, count)
    while start > 0 and earlier[start - 1] >= range.low { start -= 1 }
    while end < later.size and later[end].label <= range.high() { end += 1 }
    count = Count(earlier.size - start + Int(arrivals) + end)

    if range.is_sparse_for(count) {
      spacing = range.spread(count)
      first_later = Int(count) - end
      earlier.truncate(start)
      for index in 0..first_later { earlier.push(spacing.at(index)) }
      for index in 0..end { later[index].label = spacing.at(first_later + index) }
      return
    }
  }
}

fn gap_between(below: u64, above: u64?) -> Gap {
  Gap { below, top: if above is some(label) { label - 1 } else { max_label } }
}
