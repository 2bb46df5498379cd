// The rule for which range is spread. labels.stet applies it to the ring, and mending.stet to a row
// of saved labels, so only their ways of counting items differ.
//
// It isn't in spacing.stet, since the `must not panic` there would cover those callers' closures.

import ./spacing { Count, Range, sparse_range }

// Finds the smallest aligned range that holds the label, and is sparse enough for its own items and
// those that are arriving. It returns the range and the number of them all.
//
// `count_in` gives that number for a range. Each range holds the one before it, so it only has to
// look at the items that it hasn't yet counted.
pub inline fn widen(label: u64, arrivals: Count, count_in: fn(Range) -> Count) -> (Range, Count) {
  var count = arrivals
  loop {
    decreases (1 << 32) - count

    // Widening a range never lowers its count, so any that's too small for the count so far can be
    // skipped.
    range = sparse_range(label, count)
    count = count_in(range)
    if range.is_sparse_for(count) { return (range, count) }
  }
}
