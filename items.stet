// Goes through the items a block at a time, for `OrderedList.items`.

part of precedence

// The items that are left are those in `slots` from `at` on, and then those past `rest`, apart
// from the leaving slot at `skipped`.
pub type Items { list: read OrderedList, slots: [u32], at: Size, rest: Position, skipped: Position }
  claim @is_sound()

fn Items.new(list: OrderedList) -> Items {
  proof leaving_agrees(list.ring)
  Leaving { block, slot } = list.ring.leaving
  skipped = Position { block, index: list.ring.blocks[block].index_of(slot) }
  Items { list, slots: [], at: 0, rest: list.ring.front(), skipped }
}

pub Items is Iterator {
  fn next(edit self) -> Item? {
    claim never panics
    claim terminates
    claim @list == (old self).list and @list.is_at(result, (old self).index())
    claim @index() == (old self).index() + Int(result is not none)

    while @at >= @slots.size {
      invariant @is_sound() and @list == (old self).list and @index() == (old self).index()

      spec parts_left = 2 * @list.ring.chain.blocks_from(@rest.block) + Int(@rest.index == 0)

      decreases parts_left

      proof block_agrees(@list.ring, @rest.block)
      proof leaving_agrees(@list.ring)
      if @rest.block == rim { return none }
      proof slots_agree(@list.ring, @rest.block)
      block = @list.ring.blocks[@rest.block]
      @list.ring.blocks.prefetch(block.next)
      @at = @rest.index
      if @rest.block == @skipped.block and @at == 0 {
        // This block is taken in two parts, on either side of the leaving slot.
        @slots = block.slots[..@skipped.index]
        @rest = @skipped.plus(1)
      } else {
        @slots = block.slots[..block.size]
        @rest = Position { block: block.next, index: 0 }
      }
    }

    slot = @slots[@at]
    @at += 1
    @list.ring.item_in(slot)
  }
}

spec fn Items.rest_index(self) -> Int {
  ring = @list.ring
  if @rest.block == rim or not ring.has_position(@rest) { @list.size } else { ring.rank_of(@rest) }
}

spec fn Items.is_sound(self) -> Bool {
  ring = @list.ring
  ring.has_position(@rest)
    and @skipped.block == ring.leaving.block
    and (@skipped.block == rim or @skipped.index == ring.starts.leaving)
    and (@rest.index == 0 or @rest.block == @skipped.block and @rest.index == @skipped.index + 1)
    and @at <= @slots.size
    and every k in @at..@slots.size { 0 <= ring.rank(@slots[k]) == @index() + k - @at }
}
