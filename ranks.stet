// The order of the slots, as the proofs see it. None of this is compiled.

part of precedence

// A slot's rank is the number of slots that are before it in the order, or -1 if it isn't in the
// order.
spec data Ranks { by_slot: List<Int> = [-1], count: Int = 0 }

// Where the rank goes when `size` slots are taken out at `start`.
spec fn rank_without(rank: Int, start: Int, size: Int) -> Int {
  if rank < start { rank } else if rank < start + size { -1 } else { rank - size }
}

// Where the rank goes when `size` slots are put in at `start`.
spec fn rank_with(rank: Int, start: Int, size: Int) -> Int {
  if rank < start { rank } else { rank + size }
}

// Where the rank goes when the `size` slots at `start` are moved, so that they start at `to`.
spec fn rank_moved(rank: Int, start: Int, size: Int, to: Int) -> Int {
  if start <= rank < start + size { return rank - start + to }
  rank_with(rank_without(rank, start, size), to, size)
}

// Where a run starts once it's been moved to a place outside it. Both arguments are ranks from
// before the move.
spec fn start_after_move(start: Int, size: Int, place: Int) -> Int {
  if place <= start { place } else { place - size }
}

spec fn Ranks.without(self, start: Int, size: Int) -> Ranks {
  opaque

  claim result.count == @count - size and result.by_slot.size == @by_slot.size
  claim every slot in 0..@by_slot.size {
    result.by_slot[slot] == rank_without(@by_slot[slot], start, size)
  }

  Ranks { by_slot: @by_slot.map(rank => rank_without(rank, start, size)), count: @count - size }
}

spec fn Ranks.moved(self, start: Int, size: Int, to: Int) -> Ranks {
  opaque

  claim result.count == @count and result.by_slot.size == @by_slot.size
  claim every slot in 0..@by_slot.size {
    result.by_slot[slot] == rank_moved(@by_slot[slot], start, size, to)
  }

  Ranks { by_slot: @by_slot.map(rank => rank_moved(rank, start, size, to)), count: @count }
}

// Whether the slots are all different, and none is in the order.
spec fn Ranks.can_take(self, slots: [u32]) -> Bool {
  (every k in 0..slots.size { ends < slots[k] < @by_slot.size and @by_slot[slots[k]] == -1 })
    and every k in 0..slots.size {
      every j in 0..k { slots[j] != slots[k] }
    }
}

// Whether the slots are the ones in the order from `start` on.
spec fn Ranks.has_row(self, start: Int, slots: [u32]) -> Bool {
  (every k in 0..slots.size {
    ends < slots[k] < @by_slot.size and @by_slot[slots[k]] == start + k
  })
    and every slot in 0..@by_slot.size {
      if start <= @by_slot[slot] < start + slots.size { slots[@by_slot[slot] - start] == slot }
    }
}

spec fn Ranks.with_slots(self, start: Int, slots: [u32]) -> Ranks {
  opaque

  claim result.count == @count + slots.size and result.by_slot.size == @by_slot.size
  claim if @can_take(slots) { result.has_row(start, slots) }
  claim if @can_take(slots) {
    every slot in 0..@by_slot.size {
      result.by_slot[slot] == rank_with(@by_slot[slot], start, slots.size)
        or @by_slot[slot] == -1 and start <= result.by_slot[slot] < start + slots.size
    }
  }

  by_slot = range_list(0, @by_slot.size).map(slot => {
    if slots.find_where(other => other == slot) is some(k) {
      start + k
    } else {
      rank_with(@by_slot[slot], start, slots.size)
    }
  })

  Ranks { by_slot, count: @count + slots.size }
}
