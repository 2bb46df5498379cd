// Why the counts in mending.stet stay below the row's size.

part of mending

proof fn indexes_leave_room(placed: [Placed], size: Int, at: Int) {
  require are_in_order(placed, size), 0 <= at < placed.size
  decreases placed.size - at
  claim placed[at].index + placed.size - at <= size

  if at + 1 < placed.size { indexes_leave_room(placed, size, at + 1) }
}
