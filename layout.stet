// The rules that tie the blocks to the ranks. None of this is compiled.

part of precedence

// Where the blocks are. The rim has place 0, and the `used` blocks after it have 1, 2, 3 and so on.
// The vacant blocks' places count up to -1, since the last of them leads to the rim too.
spec data Chain { places: List<Int> = [0], used: Int = 0 }

// The number of slots in the order that come before each block, and the leaving slot's index.
spec data Starts { by_block: List<Int> = [0], leaving: Int = 0 }

spec fn Chain.is_in_ring(self, block: u32) -> Bool { block < @places.size and @places[block] >= 0 }

// The number of blocks from this one to the rim.
spec fn Chain.blocks_from(self, block: u32) -> Int {
  if block == rim { 0 } else { @used + 1 - (@places.get(block) else 0) }
}

// Adds to the start of each block that's after this one.
spec fn Starts.shifted(self, chain: Chain, block: u32, by: Int) -> Starts {
  opaque

  require block < @by_block.size == chain.places.size
  claim result.leaving == @leaving and result.by_block.size == @by_block.size
  claim every b in 0..@by_block.size {
    result.by_block[b] == @by_block[b] + if chain.places[b] > chain.places[block] { by } else { 0 }
  }

  by_block = range_list(0, @by_block.size).map(b => {
    @by_block[b] + if chain.places[b] > chain.places[block] { by } else { 0 }
  })

  Starts { by_block, leaving: @leaving }
}

spec fn links_agree(blocks: [Block], vacant: u32, chain: Chain) -> Bool {
  opaque

  Chain { places, used } = chain
  lowest = used + 1 - blocks.size
  0 <= used < blocks.size <= 1 << 32
    and places.size == blocks.size
    and places[rim] == 0
    and (vacant < blocks.size and places[vacant] == lowest)
    and (every b in 0..blocks.size {
      lowest <= places[b] <= used
        and blocks[b].next < blocks.size
        and (places[b] < 0 or blocks[b].previous < blocks.size)
    })
    and every b in 0..blocks.size {
      every c in 0..blocks.size {
        (places[b] != places[c] or b == c)
          and (blocks[b].next != c
            or places[c] == if places[b] == used { 0 } else { places[b] + 1 })
          and (places[c] < 0
            or blocks[c].previous != b
            or places[b] == if c == rim { used } else { places[c] - 1 })
      }
    }
}

spec fn Ring.has_sizes(self) -> Bool {
  1 <= @nodes.size <= 1 << 32
    and @nodes.size == @ranks.by_slot.size
    and @blocks.size == @chain.places.size == @starts.by_block.size
    and @leaving.block < @blocks.size
}

spec fn Ring.rank(self, slot: u32) -> Int { @ranks.by_slot.get(slot) else -1 }

// The number of slots in the order that come before this index of the block.
spec fn Ring.rank_at(self, block: Int, index: Int) -> Int {
  require @has_sizes(), 0 <= block < @blocks.size

  is_past_leaving = block == @leaving.block and block != rim and index > @starts.leaving
  @starts.by_block[block] + index - Int(is_past_leaving)
}

spec fn Ring.rank_of(self, at: Position) -> Int {
  require @has_sizes(), at.block < @blocks.size

  @rank_at(at.block, at.index)
}

spec fn Ring.end_rank(self, block: Int) -> Int {
  require @has_sizes(), 0 <= block < @blocks.size

  @starts.by_block[block] + @blocks[block].size - Int(block == @leaving.block and block != rim)
}

// Each block starts where the one before it ends, and only those in the ring have slots.
spec fn Ring.starts_agree(self) -> Bool {
  opaque

  require @has_sizes()

  (places, starts) = (@chain.places, @starts.by_block)
  starts[rim] == 0
    and (every b in 0..@blocks.size {
      (places[b] > 0 or @blocks[b].size == 0)
        and (places[b] < 0 or 0 <= starts[b] <= @end_rank(b) <= @ranks.count)
        and (places[b] != @chain.used or @end_rank(b) == @ranks.count)
    })
    and every b in 0..@blocks.size {
      every c in 0..@blocks.size {
        if 0 <= places[b] < places[c] {
          @end_rank(b) <= starts[c] and (places[c] > places[b] + 1 or @end_rank(b) == starts[c])
        }
      }
    }
}

// Each slot in a block has the rank of its position, and its node names the block.
spec fn Ring.blocks_agree(self) -> Bool {
  opaque

  require @has_sizes()

  every b in 0..@blocks.size {
    every k in 0..@blocks[b].size {
      slot = @blocks[b].slots[k]
      if b == @leaving.block and k == @starts.leaving {
        slot == @leaving.slot
      } else {
        slot < @nodes.size
          and @nodes[slot].block == b
          and @ranks.by_slot[slot] == @rank_at(b, k)
          and (b != @leaving.block or slot != @leaving.slot)
      }
    }
  }
}

// The index that a slot's rank gives it in its block.
spec fn Ring.index_of(self, slot: Int) -> Int {
  require @has_sizes(), 0 <= slot < @nodes.size, @nodes[slot].block < @blocks.size

  block = @nodes[slot].block
  index = @ranks.by_slot[slot] - @starts.by_block[block]
  index + Int(block == @leaving.block and index >= @starts.leaving)
}

// Each slot that has a rank is in the block that its node names.
spec fn Ring.nodes_agree(self) -> Bool {
  opaque

  require @has_sizes()

  every slot in 0..@nodes.size {
    block = @nodes[slot].block
    @ranks.by_slot[slot] == -1
      or @ranks.by_slot[slot] >= 0
        and block < @blocks.size
        and 0 <= @index_of(slot) < @blocks[block].size
        and @blocks[block].slots[@index_of(slot)] == slot
  }
}

// This holds between the steps of a change too, when a block may be empty.
spec fn Ring.is_sound(self) -> Bool {
  @has_sizes()
    and @ranks.by_slot[ends] == -1
    and @blocks[rim].size == 0
    and @blocks[rim].slots == [ends; capacity]
    and (if @leaving.block == rim {
      @leaving.slot == ends
    } else {
      0 <= @starts.leaving < @blocks[@leaving.block].size
    })
    and links_agree(@blocks, @vacant_block, @chain)
    and @starts_agree()
    and @blocks_agree()
    and @nodes_agree()
}

spec fn Ring.has_position(self, at: Position) -> Bool {
  @has_sizes() and @chain.is_in_ring(at.block) and at.index <= @blocks[at.block].size
}

// Whether slots can be put in this block or taken out of it.
spec fn Ring.can_edit(self, at: Position) -> Bool {
  @has_position(at) and at.block != rim and at.block != @leaving.block
}

// Whether the nodes are as they were, apart from the blocks of those that are in the order, and
// nothing has been reported.
spec fn Ring.keeps_nodes(self, was: Ring) -> Bool {
  @nodes.size == was.nodes.size == @ranks.by_slot.size
    and @reports == was.reports
    and every slot in 0..@nodes.size {
      @nodes[slot].label == was.nodes[slot].label
        and @nodes[slot].generation == was.nodes[slot].generation
        and (@ranks.by_slot[slot] >= 0 or @nodes[slot].block == was.nodes[slot].block)
    }
}

// Whether the other blocks are as they were, and this one is in the same place.
spec fn Ring.keeps_blocks(self, was: Ring, except: u32) -> Bool {
  except < @blocks.size == was.blocks.size
    and @chain == was.chain
    and @vacant_block == was.vacant_block
    and @blocks[except].has_links_of(was.blocks[except])
    and every b in 0..@blocks.size { b == except or @blocks[b] == was.blocks[b] }
}

// The vacant blocks are the only empty ones, apart from the rim and perhaps this one.
spec fn Ring.is_filled_except(self, block: u32) -> Bool {
  @is_sound()
    and every b in 0..@blocks.size { b == block or @chain.places[b] <= 0 or @blocks[b].size > 0 }
}

// This holds between changes.
spec fn Ring.is_tidy(self) -> Bool { @is_filled_except(rim) }

spec fn Ring.is_settled(self) -> Bool { @is_tidy() and @leaving.block == rim }

// Whether the position is a place in the order. The only one in the rim is that of an empty ring.
spec fn Ring.has_place(self, at: Position) -> Bool {
  @has_position(at) and (at.block != rim or @chain.used == 0)
}

// Whether the slot has this rank, or is `ends` for a rank that's past either end.
spec fn Ring.has_at(self, rank: Int, slot: u32) -> Bool {
  slot < @nodes.size and if 0 <= rank < @ranks.count { @rank(slot) == rank } else { slot == ends }
}

spec fn Ring.is_clear_of_removal(self, block: u32) -> Bool {
  require block < @blocks.size

  @leaving.block == rim
    or @leaving.block != block
      and @leaving.block != @blocks[block].previous
      and @leaving.block != @blocks[block].next
}

// Whether only the links differ, and this block, which is in just one of the two rings.
spec fn Ring.keeps_slots(self, was: Ring, except: u32) -> Bool {
  @has_sizes()
    and was.has_sizes()
    and @nodes == was.nodes
    and @ranks == was.ranks
    and @leaving == was.leaving
    and @starts.leaving == was.starts.leaving
    and (@blocks.size == was.blocks.size or @blocks.size - 1 == was.blocks.size == except)
    and every b in 0..was.blocks.size {
      b == except
        or @blocks[b].slots == was.blocks[b].slots
          and @blocks[b].size == was.blocks[b].size
          and @starts.by_block[b] == was.starts.by_block[b]
          and (@chain.places[b] > 0) == (was.chain.places[b] > 0)
    }
}

spec fn Ring.has_blocks_of(self, was: Ring) -> Bool {
  @blocks == was.blocks
    and @vacant_block == was.vacant_block
    and @leaving == was.leaving
    and @chain == was.chain
    and @starts == was.starts
}

spec fn Ring.keeps_order(self, was: Ring) -> Bool { @ranks == was.ranks and @keeps_nodes(was) }

// Whether the position has the slot of this rank, or the leaving slot that's just before that one,
// or is in the rim for a rank that's past either end.
spec fn Ring.has_slot_or_rim(self, at: Position, rank: Int) -> Bool {
  @has_position(at)
    and if at.block == rim {
      at.index == 0 and not 0 <= rank < @ranks.count
    } else {
      is_leaving = at.block == @leaving.block and at.index == @starts.leaving
      at.index < @blocks[at.block].size
        and 0 <= rank == @rank_of(at)
        and @is_leaving(at) == is_leaving
        and (is_leaving or rank < @ranks.count and @has_at(rank, @slot_at(at)))
    }
}

spec fn Ring.has_item_at(self, rank: Int, item: Item?) -> Bool {
  match item {
    some(found) => rank >= 0
      and @has_at(rank, found.slot)
      and @rank(found.slot) == rank
      and found.generation == @nodes[found.slot].generation
    none => not 0 <= rank < @ranks.count
  }
}

spec fn Ring.can_merge(self, block: u32) -> Bool {
  @is_filled_except(block) and @leaving.block == rim and @chain.is_in_ring(block) and block != rim
}

spec fn Ring.can_reserve(self, at: Position, count: Int) -> Bool {
  @is_tidy()
    and @has_place(at)
    and @is_clear_of_removal(at.block)
    and 1 <= count <= half
    and @ranks.count < 1 << 32
}

// Whether `to` is the place that was at `from`, and has the capacity for count more slots.
spec fn Ring.has_reserved(self, was: Ring, from: Position, count: Int, to: Position) -> Bool {
  was.has_position(from)
    and @is_filled_except(to.block)
    and @keeps_order(was)
    and @leaving == was.leaving
    and @can_edit(to)
    and @blocks[to.block].size + count <= capacity
    and @rank_of(to) == was.rank_of(from)
}

// Puts a vacant block, or one more block, just after `previous`.
spec fn Chain.with_block(self, block: u32, previous: u32) -> Chain {
  opaque

  require previous < @places.size, block <= @places.size

  spec place = @places[previous] + 1
  claim result.used == @used + 1 and result.places.size == max(@places.size, block + 1)
  claim every b in 0..result.places.size {
    result.places[b] == if b == block { place } else { rank_with(@places[b], place, 1) }
  }

  after = @places[previous] + 1
  places = range_list(0, max(@places.size, block + 1)).map(b => {
    if b == block { after } else { rank_with(@places.get(b) else 0, after, 1) }
  })

  Chain { places, used: @used + 1 }
}

// Makes a block the first vacant one.
spec fn Chain.without_block(self, block: u32) -> Chain {
  opaque

  require block < @places.size

  spec (place, lowest) = (@places[block], @used - @places.size)
  claim result.used == @used - 1 and result.places.size == @places.size
  claim every b in 0..@places.size {
    result.places[b]
      == if @places[b] == place { lowest } else { rank_without(@places[b], place, 1) }
  }

  places = @places.map(other => {
    if other == @places[block] {
      @used - @places.size
    } else {
      rank_without(other, @places[block], 1)
    }
  })

  Chain { places, used: @used - 1 }
}

spec fn Starts.with_block(self, block: u32, start: Int) -> Starts {
  require block <= @by_block.size

  by_block = if block < @by_block.size {
    @by_block.with_item_at(block, start)
  } else {
    @by_block + [start]
  }

  Starts { by_block, leaving: @leaving }
}
