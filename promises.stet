// The words that the list's claims are written in. None of this is compiled.

part of precedence

// The number of items that come before this one, or -1 if it isn't in the list.
pub spec fn OrderedList.index_of(self, item: Item) -> Int {
  is_current = @ring.nodes.get(item.slot) is some(node) and node.generation == item.generation
  if is_current { @ring.rank(item.slot) } else { -1 }
}

// The item's label, or 0 if it isn't in the list.
pub spec fn OrderedList.word_of(self, item: Item) -> Int {
  if @index_of(item) >= 0 { @ring.nodes[item.slot].label } else { 0 }
}

// The number of items that come before the place, or -1 if its item isn't in the list.
pub spec fn OrderedList.index_at(self, place: Place) -> Int {
  match place {
    :first => 0
    :last => @size
    :before(item) => @index_of(item)
    :after(item) => if @index_of(item) >= 0 { @index_of(item) + 1 } else { -1 }
  }
}

// Whether this is the item at the index, or is none for an index that's past either end.
pub spec fn OrderedList.is_at(self, item: Item?, index: Int) -> Bool {
  if item is some(found) { 0 <= index == @index_of(found) } else { not 0 <= index < @size }
}

// Whether the item's slot has moved on to a later generation, so that it's never in the list again.
pub spec fn OrderedList.has_expired(self, item: Item) -> Bool {
  @ring.nodes.get(item.slot) is some(node) and item.generation < node.generation
}

// How many more items the list can take.
pub spec fn OrderedList.slots_left(self) -> Int {
  @last_slot + 1 - @ring.nodes.size + @vacancies.size
}

// Whether the two differ only in how the order is divided into blocks, which no call shows.
pub spec fn OrderedList.is_unchanged(self, was: OrderedList) -> Bool {
  @ring.keeps_order(was.ring) and self == OrderedList { ..was, ring: @ring }
}

// The reason that a run can't be moved to the place, if there is one.
pub spec fn OrderedList.refusal_to_move(self, first: Item, last: Item, place: Place) -> Refusal? {
  (start, end, index) = (@index_of(first), @index_of(last), @index_at(place))
  if start < 0 or end < 0 or index < 0 { return :unknown_item }
  if end < start { return :backward_run }
  if start < index <= end { :place_inside_run } else { none }
}

// Whether the `count` items that were at `start` are now at `to`, and the rest kept their order.
pub spec fn OrderedList.has_moved(self, was: OrderedList, start: Int, count: Int, to: Int) -> Bool {
  @size == was.size and @slots_left() == was.slots_left() and every item: Item {
    @index_of(item) == rank_moved(was.index_of(item), start, count, to)
  }
}

// Whether the only change is that this slot has been set aside for a new item.
spec fn OrderedList.has_taken(self, was: OrderedList, slot: u32) -> Bool {
  @ring.has_blocks_of(was.ring)
    and @size == was.size
    and @slots_left() == was.slots_left() - 1
    and @size + @vacancies.size + 1 < @ring.nodes.size
    and @ring.ranks.can_take([slot])
    and @ring.nodes[slot].generation < last_generation
    and (every k in 0..@vacancies.size { @vacancies[k] != slot })
    and (@ring.nodes == was.ring.nodes and @ring.ranks == was.ring.ranks
      or slot == was.ring.nodes.size
        and @ring.nodes == was.ring.nodes + [Node {}]
        and @ring.ranks.by_slot == was.ring.ranks.by_slot + [-1])
}

// The vacant slots, from the last to be used again to the first, are each linked to the one before.
spec fn vacancies_agree(ring: Ring, vacant: u32, vacancies: [u32]) -> Bool {
  opaque

  ring.nodes.size == ring.ranks.by_slot.size
    and ring.ranks.can_take(vacancies)
    and vacant == (vacancies.last() else ends)
    and every k in 0..vacancies.size {
      node = ring.nodes[vacancies[k]]
      node.generation < last_generation
        and node.block == if k == 0 { ends } else { vacancies[k - 1] }
    }
}
