// The rules that tie the blocks to the ranks. None of this is compiled.

part of precedence

// Where the blocks are. The rim has place 0, and the `used` blocks after it have 1, 2, 3 and so on.
// The vacant blocks' places count up to -1, since the last of them leads to the rim too.
spec data Chain { places: List<Int> = [0], used: Int = 0 }

// The number of slots in the order that come before each block, and the leaving slot's index.
spec data Starts { by_block: List<Int> = [0], leaving: Int = 0 }

spec fn Chain.is_in_ring(self, block: u32) -> Bool { block < @places.size and @places[block] >= 0 }

// The number of blocks from this one to the rim.
spec fn Chain.blocks_from(self, block: u32) -> Int {
  if block == rim { 0 } else { @used + 1 - (@places.get(block) else 0) }
}

// Adds to the start of each block that's after this one.
spec fn Starts.shifted(self, chain: Chain, block: u32, by: Int) -> Starts {
  opaque

  require block < @by_block.size == chain.places.size
  claim result.leaving == @leaving and result.by_block.size == @by_block.size
  claim every b in 0..@by_block.size {
    result.by_block[b] == @by_block[b] + if chain.places[b] > chain.places[block] { by } else { 0 }
  }

  by_block = range_list(0, @by_block.size).map(b => {
    @by_block[b] + if chain.places[b] > chain.places[block] { by } else { 0 }
  })

  Starts { by_block, leaving: @leaving }
}

spec fn links_agree(blocks: [Block], vacant: u32, chain: Chain) -> Bool {
  opaque

  Chain { places, used } = chain
  lowest = used + 1 - blocks.size
  0 <= used < blocks.size <= 1 << 32
    and places.size == blocks.size
    and places[rim] == 0
    and (vacant < blocks.size and places[vacant] == lowest)
    and (every b in 0..blocks.size {
      lowest <= places[b] <= used
        and blocks[b].next < blocks.size
        and (places[b] < 0 or blocks[b].previous < blocks.size)
    })
    and every b in 0..blocks.size {
      every c in 0..blocks.size {
        (places[b] != places[c] or b == c)
          and (blocks[b].next != c
            or places[c] == if places[b] == used { 0 } else { places[b] + 1 })
          and (places[c] < 0
            or blocks[c].previous != b
            or places[b] == if c == rim { used } else { places[c] - 1 })
      }
    }
}

spec fn Ring.has_sizes(self) -> Bool {
  1 <= @nodes.size <= 1 << 32
    and @nodes.size == @ranks.by_slot.size
    and @blocks.size == @chain.places.size == @starts.by_block.size
    and @leaving.block < @blocks.size
}

spec fn Ring.rank(self, slot: u32) -> Int { @ranks.by_slot.get(slot) else -1 }

// The number of slots in the order that come before this index of the block.
spec fn Ring.rank_at(self, block: Int, index: Int) -> Int {
  require @has_sizes(), 0 <= block < @blocks.size

  is_past_leaving = block == @leaving.block and block != rim and index > @starts.leaving
  @starts.by_block[block] + index - Int(is_past_leaving)
}

spec fn Ring.rank_of(self, at: Position) -> Int {
  require @has_sizes(), at.block < @blocks.size

  @rank_at(at.block, at.index)
}

spec fn Ring.end_rank(self, block: Int) -> Int {
  require @has_sizes(), 0 <= block < @blocks.size

  @starts.by_block[block] + @blocks[block].size - Int(block == @leaving.block and block != rim)
}

// Each block starts where the one before it ends, and only those in the ring have slots.
spec fn Ring.starts_agree(self) -> Bool {
  opaque

  require @has_sizes()

  (places, starts) = (@chain.places, @starts.by_block)
  starts[rim] == 0
    and (every b in 0..@blocks.size {
      (places[b] > 0 or @blocks[b].size == 0)
        and (places[b] < 0 or 0 <= starts[b] <= @end_rank(b) <= @ranks.count)
        and (places[b] != @chain.used or @end_rank(b) == @ranks.count)
    })
    and every b in 0..@blocks.size {
      every c in 0..@blocks.size {
        if 0 <= places[b] < places[c] {
          @end_rank(b) <= starts[c] and (places[c] > places[b] + 1 or @end_rank(b) == starts[c])
        }
      }
    }
}

// Each slot in a block has the rank of its position, and its node names the block.
spec fn Ring.blocks_agree(self) -> Bool {
  opaque

  require @has_sizes()

  every b in 0..@blocks.size {
    every k in 0..@blocks[b].size {
      slot = @blocks[b].slots[k]
      if b == @leaving.block and k == @starts.leaving {
        slot == @leaving.slot
      } else {
        slot < @nodes.size
          and @nodes[slot].block == b
          and @ranks.by_slot[slot] == @rank_at(b, k)
          and (b != @leaving.block or slot != @leaving.slot)
      }
    }
  }
}

// The index that a slot's rank gives it in its block.
spec fn Ring.index_of(self, slot: Int) -> Int {
  require @has_sizes(), 0 <= slot < @nodes.size, @nodes[slot].block < @blocks.size

  block = @nodes[slot].block
  index = @ranks.by_slot[slot] - @starts.by_block[block]
  index + Int(block == @leaving.block and index >= @starts.leaving)
}

// Each slot that has a rank is in the block that its node names.
spec fn Ring.nodes_agree(self) -> Bool {
  opaque

  require @has_sizes()

  every slot in 0..@nodes.size {
    block = @nodes[slot].block
    @ranks.by_slot[slot] == -1
      or @ranks.by_slot[slot] >= 0
        and block < @blocks.size
        and 0 <= @index_of(slot) < @blocks[block].size
        and @blocks[block].slots[@index_of(slot)] == slot
  }
}

// This holds between the steps of a change too, when a block may be empty.
spec fn Ring.is_sound(self) -> Bool {
  @has_sizes()
    and @ranks.by_slot[ends] == -1
    and @blocks[rim].size == 0
    and @blocks[rim].slots == [ends; capacity]
    and (if @leaving.block == rim {
      @leaving.slot == ends
    } else {
      0 <= @starts.leaving < @blocks[@leaving.block].size
    })
    and links_agree(@blocks, @vacant_block, @chain)
    and @starts_agree()
    and @blocks_agree()
    and @nodes_agree()
}

spec fn Ring.has_position(self, at: Position) -> Bool {
  @has_sizes() and @chain.is_in_ring(at.block) and at.index <= @blocks[at.block].size
}

// Whether slots can be put in this block or taken out of it.
spec fn Ring.can_edit(self, at: Position) -> Bool {
  @has_position(at) and at.block != rim and at.block != @leaving.block
}

// Whether the nodes are as they were, apart from the blocks of those that are in the order, and
// nothing has been reported.
spec fn Ring.keeps_nodes(self, was: Ring) -> Bool {
  @nodes.size == was.nodes.size == @ranks.by_slot.size
    and @reports == was.reports
    and every slot in 0..@nodes.size {
      @nodes[slot].label == was.nodes[slot].label
        and @nodes[slot].generation == was.nodes[slot].generation
        and (@ranks.by_slot[slot] >= 0 or @nodes[slot].block == was.nodes[slot].block)
    }
}

// Whether the other blocks are as they were, and this one is in the same place.
spec fn Ring.keeps_blocks(self, was: Ring, except: u32) -> Bool {
  except < @blocks.size == was.blocks.size
    and @chain == was.chain
    and @vacant_block == was.vacant_block
    and @blocks[except].has_links_of(was.blocks[except])
    and every b in 0..@blocks.size { b == except or @blocks[b] == was.blocks[b] }
}

proof fn links_are_kept(was: Ring, now: Ring, block: u32) {
  require links_agree(was.blocks, was.vacant_block, was.chain), now.keeps_blocks(was, block)
  claim links_agree(now.blocks, now.vacant_block, now.chain)
}

proof fn adding_is_sound(was: Ring, now: Ring, at: Position, slots: [u32]) {
  require was.is_sound(), was.can_edit(at), was.ranks.can_take(slots)
  require now.keeps_blocks(was, at.block), now.leaving == was.leaving
  require now.blocks[at.block].is_widened(was.blocks[at.block], at.index, slots.size)
  require every k in at.index..at.index + slots.size {
    now.blocks[at.block].slots[k] == slots[k - at.index]
  }

  require now.ranks == was.ranks.with_slots(was.rank_of(at), slots)
  require now.starts == was.starts.shifted(was.chain, at.block, slots.size)
  require now.nodes.size == was.nodes.size
  require every k in 0..slots.size { now.nodes[slots[k]].block == at.block }
  require every slot in 0..was.nodes.size {
    was.ranks.by_slot[slot] < 0 or now.nodes[slot].block == was.nodes[slot].block
  }

  claim now.is_sound()

  links_are_kept(was, now, at.block)
  prove now.starts_agree()
  prove now.blocks_agree()
  prove now.nodes_agree()
}

proof fn taking_is_sound(was: Ring, now: Ring, at: Position, size: Int) {
  require was.is_sound(), was.can_edit(at)
  require now.keeps_blocks(was, at.block), now.leaving == was.leaving, now.nodes == was.nodes
  require now.blocks[at.block].is_narrowed(was.blocks[at.block], at.index, size)
  require now.ranks == was.ranks.without(was.rank_of(at), size)
  require now.starts == was.starts.shifted(was.chain, at.block, -size)
  claim now.is_sound()

  links_are_kept(was, now, at.block)
  prove now.starts_agree()
  prove now.blocks_agree()
  prove now.nodes_agree()
}

proof fn block_has_row(ring: Ring, at: Position, end: Int) {
  require ring.is_sound(), ring.can_edit(at), at.index <= end <= ring.blocks[at.block].size
  claim ring.rank_of(at) >= 0
  claim ring.ranks.has_row(ring.rank_of(at), ring.blocks[at.block].slots[at.index..end])
}

proof fn ranks_differ(ring: Ring) {
  require ring.is_sound()
  claim every slot in 0..ring.nodes.size { -1 <= ring.ranks.by_slot[slot] < ring.ranks.count }
  claim every a in 0..ring.nodes.size {
    every b in 0..ring.nodes.size {
      if 0 <= ring.ranks.by_slot[a] == ring.ranks.by_slot[b] { a == b }
    }
  }
}

// The vacant blocks are the only empty ones, apart from the rim and perhaps this one.
spec fn Ring.is_filled_except(self, block: u32) -> Bool {
  @is_sound()
    and every b in 0..@blocks.size { b == block or @chain.places[b] <= 0 or @blocks[b].size > 0 }
}

// This holds between changes.
spec fn Ring.is_tidy(self) -> Bool { @is_filled_except(rim) }

spec fn Ring.is_settled(self) -> Bool { @is_tidy() and @leaving.block == rim }

// Whether the position is a place in the order. The only one in the rim is that of an empty ring.
spec fn Ring.has_place(self, at: Position) -> Bool {
  @has_position(at) and (at.block != rim or @chain.used == 0)
}

// Whether the slot has this rank, or is `ends` for a rank that's past either end.
spec fn Ring.has_at(self, rank: Int, slot: u32) -> Bool {
  slot < @nodes.size and if 0 <= rank < @ranks.count { @rank(slot) == rank } else { slot == ends }
}

spec fn Ring.is_clear_of_removal(self, block: u32) -> Bool {
  require block < @blocks.size

  @leaving.block == rim
    or @leaving.block != block
      and @leaving.block != @blocks[block].previous
      and @leaving.block != @blocks[block].next
}

// Whether only the links differ, and this block, which is in just one of the two rings.
spec fn Ring.keeps_slots(self, was: Ring, except: u32) -> Bool {
  @has_sizes()
    and was.has_sizes()
    and @nodes == was.nodes
    and @ranks == was.ranks
    and @leaving == was.leaving
    and @starts.leaving == was.starts.leaving
    and (@blocks.size == was.blocks.size or @blocks.size - 1 == was.blocks.size == except)
    and every b in 0..was.blocks.size {
      b == except
        or @blocks[b].slots == was.blocks[b].slots
          and @blocks[b].size == was.blocks[b].size
          and @starts.by_block[b] == was.starts.by_block[b]
          and (@chain.places[b] > 0) == (was.chain.places[b] > 0)
    }
}

spec fn Ring.has_blocks_of(self, was: Ring) -> Bool {
  @blocks == was.blocks
    and @vacant_block == was.vacant_block
    and @leaving == was.leaving
    and @chain == was.chain
    and @starts == was.starts
}

spec fn Ring.keeps_order(self, was: Ring) -> Bool { @ranks == was.ranks and @keeps_nodes(was) }

// Whether the position has the slot of this rank, or the leaving slot that's just before that one,
// or is in the rim for a rank that's past either end.
spec fn Ring.has_slot_or_rim(self, at: Position, rank: Int) -> Bool {
  @has_position(at)
    and if at.block == rim {
      at.index == 0 and not 0 <= rank < @ranks.count
    } else {
      is_leaving = at.block == @leaving.block and at.index == @starts.leaving
      at.index < @blocks[at.block].size
        and 0 <= rank == @rank_of(at)
        and @is_leaving(at) == is_leaving
        and (is_leaving or rank < @ranks.count and @has_at(rank, @slot_at(at)))
    }
}

spec fn Ring.has_item_at(self, rank: Int, item: Item?) -> Bool {
  match item {
    some(found) => rank >= 0
      and @has_at(rank, found.slot)
      and @rank(found.slot) == rank
      and found.generation == @nodes[found.slot].generation
    none => not 0 <= rank < @ranks.count
  }
}

spec fn Ring.can_merge(self, block: u32) -> Bool {
  @is_filled_except(block) and @leaving.block == rim and @chain.is_in_ring(block) and block != rim
}

spec fn Ring.can_make_room(self, at: Position, count: Int) -> Bool {
  @is_tidy()
    and @has_place(at)
    and @is_clear_of_removal(at.block)
    and 1 <= count <= half
    and @ranks.count < 1 << 32
}

// Whether `to` is the place that was at `from`, and has room for count slots.
spec fn Ring.has_made_room(self, was: Ring, from: Position, count: Int, to: Position) -> Bool {
  was.has_position(from)
    and @is_filled_except(to.block)
    and @keeps_order(was)
    and @leaving == was.leaving
    and @can_edit(to)
    and @blocks[to.block].size + count <= capacity
    and @rank_of(to) == was.rank_of(from)
}

// Puts a vacant block, or one more block, just after `previous`.
spec fn Chain.with_block(self, block: u32, previous: u32) -> Chain {
  opaque

  require previous < @places.size, block <= @places.size

  spec place = @places[previous] + 1
  claim result.used == @used + 1 and result.places.size == max(@places.size, block + 1)
  claim every b in 0..result.places.size {
    result.places[b] == if b == block { place } else { rank_with(@places[b], place, 1) }
  }

  after = @places[previous] + 1
  places = range_list(0, max(@places.size, block + 1)).map(b => {
    if b == block { after } else { rank_with(@places.get(b) else 0, after, 1) }
  })

  Chain { places, used: @used + 1 }
}

// Makes a block the first vacant one.
spec fn Chain.without_block(self, block: u32) -> Chain {
  opaque

  require block < @places.size

  spec (place, lowest) = (@places[block], @used - @places.size)
  claim result.used == @used - 1 and result.places.size == @places.size
  claim every b in 0..@places.size {
    result.places[b]
      == if @places[b] == place { lowest } else { rank_without(@places[b], place, 1) }
  }

  places = @places.map(other => {
    if other == @places[block] {
      @used - @places.size
    } else {
      rank_without(other, @places[block], 1)
    }
  })

  Chain { places, used: @used - 1 }
}

spec fn Starts.with_block(self, block: u32, start: Int) -> Starts {
  require block <= @by_block.size

  by_block = if block < @by_block.size {
    @by_block.with_item_at(block, start)
  } else {
    @by_block + [start]
  }

  Starts { by_block, leaving: @leaving }
}

// What the rules say of one block in the ring.
proof fn block_agrees(ring: Ring, block: u32) {
  require ring.is_sound(), ring.chain.is_in_ring(block)

  spec (previous, next) = (ring.blocks[block].previous, ring.blocks[block].next)
  spec (places, used) = (ring.chain.places, ring.chain.used)
  claim ring.chain.is_in_ring(previous) and ring.chain.is_in_ring(next)
  claim places[block] <= used and (places[block] == 0) == (block == rim)
  claim (next == rim) == (places[block] == used)
    and (next == rim or places[next] == places[block] + 1)
  claim places[previous] == if block == rim { used } else { places[block] - 1 }
  claim (previous == rim) == (places[previous] == 0)
  claim ring.blocks[previous].next == block and ring.blocks[next].previous == block
  claim 0 <= ring.rank_at(block, 0) <= ring.end_rank(block) <= ring.ranks.count
  claim ring.end_rank(block) == if next == rim { ring.ranks.count } else { ring.rank_at(next, 0) }
  claim ring.end_rank(previous)
    == if block == rim { ring.ranks.count } else { ring.rank_at(block, 0) }
  claim ring.rank_at(rim, 0) == 0

  prove ring.chain.is_in_ring(previous) and ring.chain.is_in_ring(next)
  prove ring.blocks[previous].next < places.size and ring.blocks[next].previous < places.size
  prove places[ring.blocks[previous].next] == places[block]
  prove places[ring.blocks[next].previous] == places[block]
}

// What the rules say of one slot in a block.
proof fn position_agrees(ring: Ring, block: u32, index: Int) {
  require ring.is_sound(), block < ring.blocks.size, 0 <= index < ring.blocks[block].size

  spec slot = ring.blocks[block].slots[index]
  spec is_leaving = block == ring.leaving.block and index == ring.starts.leaving
  claim ring.chain.places[block] > 0
  claim is_leaving == (block == ring.leaving.block and slot == ring.leaving.slot)
  claim is_leaving or slot < ring.nodes.size and ring.nodes[slot].block == block
  claim is_leaving or 0 <= ring.rank(slot) == ring.rank_at(block, index)
  claim is_leaving or ring.rank(slot) < ring.ranks.count
}

proof fn slots_agree(ring: Ring, block: u32) {
  require ring.is_sound(), block < ring.blocks.size
  claim every index in 0..ring.blocks[block].size {
    block == ring.leaving.block and index == ring.starts.leaving
      or 0 <= ring.rank_at(block, index) == ring.rank(ring.blocks[block].slots[index])
  }
}

// What the rules say of one slot in the order.
proof fn slot_agrees(ring: Ring, slot: u32) {
  require ring.is_sound(), ring.rank(slot) >= 0

  spec block = ring.nodes[slot].block
  spec index = ring.index_of(slot)
  claim block < ring.blocks.size and ring.chain.places[block] > 0 and block != rim
  claim 0 <= index < ring.blocks[block].size and ring.blocks[block].slots[index] == slot
  claim every k in 0..index { ring.blocks[block].slots[k] != slot }
  claim ring.rank_at(block, index) == ring.rank(slot) < ring.ranks.count
}

proof fn leaving_agrees(ring: Ring) {
  require ring.is_sound()

  spec block = ring.blocks[ring.leaving.block]
  spec index = if ring.leaving.block == rim { 0 } else { ring.starts.leaving }
  claim ring.chain.is_in_ring(ring.leaving.block) and block.slots[index] == ring.leaving.slot
  claim every k in 0..index { block.slots[k] != ring.leaving.slot }
}

proof fn last_is_here_or_later(ring: Ring, run: Run) {
  require ring.is_settled(), 0 <= ring.rank(run.first) <= ring.rank(run.last)

  spec (block, last_block) = (ring.nodes[run.first].block, ring.nodes[run.last].block)
  claim block < ring.blocks.size
    and (last_block == block or ring.end_rank(block) <= ring.rank(run.last))

  slot_agrees(ring, run.first)
  slot_agrees(ring, run.last)
}

proof fn linking_is_sound(was: Ring, now: Ring, block: u32, previous: u32) {
  require was.is_sound(), was.chain.is_in_ring(previous), was.chain.used + 1 < 1 << 32
  require if was.vacant_block == rim {
    block == was.blocks.size and now.vacant_block == rim
  } else {
    block == was.vacant_block < was.blocks.size and now.vacant_block == was.blocks[block].next
  }

  require now.chain == was.chain.with_block(block, previous)
  require now.starts == was.starts.with_block(block, was.end_rank(previous))
  require now.nodes == was.nodes, now.ranks == was.ranks, now.leaving == was.leaving
  require now.blocks.size == max(was.blocks.size, block + 1)

  spec next = was.blocks[previous].next

  require now.blocks[block].previous == previous, now.blocks[block].next == next
  require now.blocks[block].size == 0
  require every b in 0..was.blocks.size {
    b == block
      or now.blocks[b].slots == was.blocks[b].slots
        and now.blocks[b].size == was.blocks[b].size
        and now.blocks[b].next == (if b == previous { block } else { was.blocks[b].next })
        and now.blocks[b].previous == if b == next { block } else { was.blocks[b].previous }
  }

  claim now.is_sound() and now.keeps_slots(was, block)

  block_agrees(was, previous)
  vacancy_agrees(was)
  prove links_agree(now.blocks, now.vacant_block, now.chain)
  prove now.starts_agree()
  prove now.blocks_agree()
  prove now.nodes_agree()
}

proof fn vacancy_agrees(ring: Ring) {
  require ring.is_sound()

  spec block = ring.vacant_block
  claim block < ring.blocks.size and ring.blocks[block].size == 0
  claim if block == rim {
    ring.blocks.size == ring.chain.used + 1
  } else {
    ring.chain.places[block] < 0
  }
}

proof fn unlinking_is_sound(was: Ring, now: Ring, block: u32) {
  require was.is_sound(), was.chain.is_in_ring(block), block != rim, was.blocks[block].size == 0
  require now.chain == was.chain.without_block(block), now.vacant_block == block
  require now.nodes == was.nodes, now.ranks == was.ranks, now.leaving == was.leaving
  require now.starts == was.starts, now.blocks.size == was.blocks.size

  spec (previous, next) = (was.blocks[block].previous, was.blocks[block].next)

  require now.blocks[block].next == was.vacant_block, now.blocks[block].size == 0
  require every b in 0..was.blocks.size {
    b == block
      or now.blocks[b].slots == was.blocks[b].slots
        and now.blocks[b].size == was.blocks[b].size
        and now.blocks[b].next == (if b == previous { next } else { was.blocks[b].next })
        and now.blocks[b].previous == if b == next { previous } else { was.blocks[b].previous }
  }

  claim now.is_sound() and now.keeps_slots(was, block)

  block_agrees(was, block)
  prove links_agree(now.blocks, now.vacant_block, now.chain)
  prove now.starts_agree()
  prove now.blocks_agree()
  prove now.nodes_agree()
}

proof fn starting_removal_is_sound(was: Ring, now: Ring, slot: u32) {
  require was.is_settled(), was.rank(slot) >= 0

  spec block = was.nodes[slot].block

  require block < was.blocks.size, now.leaving == Leaving { block, slot }
  require now.nodes == was.nodes, now.blocks == was.blocks
  require now.chain == was.chain, now.vacant_block == was.vacant_block
  require now.ranks == was.ranks.without(was.rank(slot), 1)
  require now.starts.by_block == was.starts.shifted(was.chain, block, -1).by_block
  require now.starts.leaving == was.index_of(slot)

  claim now.is_tidy()

  slot_agrees(was, slot)
  prove now.starts_agree()
  prove now.blocks_agree()
  prove now.nodes_agree()
}

proof fn finishing_removal_is_sound(was: Ring, now: Ring) {
  spec block = was.leaving.block

  require was.is_tidy(), block != rim, now.leaving == Leaving {}, now.keeps_blocks(was, block)
  require now.blocks[block].is_narrowed(was.blocks[block], was.starts.leaving, 1)
  require now.nodes == was.nodes, now.ranks == was.ranks, now.starts == was.starts

  claim now.is_filled_except(block)

  links_are_kept(was, now, block)
  prove now.starts_agree()
  prove now.blocks_agree()
  prove now.nodes_agree()
}

// The rules only read a node's block, and only if its slot is in the order.
proof fn editing_nodes_is_sound(was: Ring, now: Ring) {
  require was.is_tidy(), now.has_blocks_of(was), was.nodes.size <= now.nodes.size <= 1 << 32
  require now.ranks.count == was.ranks.count, now.ranks.by_slot.size == now.nodes.size
  require every slot in 0..now.nodes.size {
    rank = was.ranks.by_slot.get(slot) else -1
    now.ranks.by_slot[slot] == rank and (rank < 0 or now.nodes[slot].block == was.nodes[slot].block)
  }

  claim now.is_tidy()

  prove now.starts_agree()
  prove now.blocks_agree()
  prove now.nodes_agree()
}

// Every block has a slot, so there can't be more blocks than a u32 can number.
proof fn blocks_are_few(ring: Ring, block: u32) {
  require ring.is_tidy(), ring.chain.is_in_ring(block), block != rim
  claim ring.chain.used + ring.blocks[block].size <= ring.ranks.count + 2

  block_agrees(ring, block)
  blocks_before_are_few(ring, block)
  blocks_after_are_few(ring, block)
}

proof fn blocks_before_are_few(ring: Ring, block: u32) {
  require ring.is_tidy(), ring.chain.is_in_ring(block), block != rim
  decreases ring.chain.places[block]

  spec places = ring.chain.places
  claim places[block] - 1
    <= ring.rank_at(block, 0) + Int(0 < places[ring.leaving.block] < places[block])

  block_agrees(ring, block)
  previous = ring.blocks[block].previous
  if previous != rim { blocks_before_are_few(ring, previous) }
}

proof fn blocks_after_are_few(ring: Ring, block: u32) {
  require ring.is_tidy(), ring.chain.is_in_ring(block), block != rim
  decreases ring.chain.used - ring.chain.places[block]

  spec places = ring.chain.places
  claim ring.chain.used - places[block]
    <= ring.ranks.count - ring.end_rank(block) + Int(places[ring.leaving.block] > places[block])

  block_agrees(ring, block)
  next = ring.blocks[block].next
  if next != rim { blocks_after_are_few(ring, next) }
}

// No rank is left out.
proof fn rank_has_slot(ring: Ring, rank: Int, block: u32) {
  require ring.is_sound(),
    ring.chain.is_in_ring(block),
    ring.rank_at(block, 0) <= rank < ring.ranks.count
  decreases ring.chain.used - ring.chain.places[block]
  claim any slot in 0..ring.nodes.size { ring.ranks.by_slot[slot] == rank }

  block_agrees(ring, block)
  if rank < ring.end_rank(block) {
    index = rank - ring.rank_at(block, 0)
    position_agrees(
      ring,
      block,
      index + Int(block == ring.leaving.block and index >= ring.starts.leaving),
    )
  } else {
    rank_has_slot(ring, rank, ring.blocks[block].next)
  }
}
