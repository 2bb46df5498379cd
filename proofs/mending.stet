// Why the counts in mending.stet stay below the row's size.

part of mending

proof fn later_indexes_fit(placed: [Placed], size: Int, at: Int) {
  require placements_rise(placed, size), 0 <= at < placed.size
  decreases placed.size - at
  claim placed[at].index + placed.size - at <= size

  if at + 1 < placed.size { later_indexes_fit(placed, size, at + 1) }
}
