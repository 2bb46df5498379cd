// How the changes in ranks.stet add up.

part of precedence

proof fn row_is_moved(ranks: Ranks, start: Int, slots: [u32], to: Int) {
  require start >= 0, to >= 0, ranks.has_row(start, slots)

  spec rest = ranks.without(start, slots.size)
  claim rest.can_take(slots)
  claim rest.with_slots(to, slots) == ranks.moved(start, slots.size, to)
}

proof fn row_is_put_back(ranks: Ranks, start: Int, slots: [u32]) {
  require start >= 0, ranks.has_row(start, slots)

  spec rest = ranks.without(start, slots.size)
  claim rest.can_take(slots) and rest.with_slots(start, slots) == ranks
}

// Moving a run's first `done` slots, and then its next `more`, is the same as moving them together.
proof fn moves_add_up(ranks: Ranks, start: Int, done: Int, more: Int, place: Int) {
  require start >= 0, done >= 0, more >= 0, 0 <= place <= start or start + done + more <= place

  spec partly = ranks.moved(start, done, start_after_move(start, done, place))
  spec wholly = ranks.moved(start, done + more, start_after_move(start, done + more, place))
  claim wholly
    == if place <= start {
      partly.moved(start + done, more, place + done)
    } else {
      partly.moved(start, more, place - more)
    }
}
