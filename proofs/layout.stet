// Why each step of a change keeps the rules in layout.stet.

part of precedence

proof fn links_are_kept(was: Ring, now: Ring, block: u32) {
  require links_agree(was.blocks, was.vacant_block, was.chain), now.keeps_blocks(was, block)
  claim links_agree(now.blocks, now.vacant_block, now.chain)
}

proof fn adding_is_sound(was: Ring, now: Ring, at: Position, slots: [u32]) {
  require was.is_sound(), was.can_edit(at), was.ranks.can_take(slots)
  require now.keeps_blocks(was, at.block), now.leaving == was.leaving
  require now.blocks[at.block].is_widened(was.blocks[at.block], at.index, slots.size)
  require every k in at.index..at.index + slots.size {
    now.blocks[at.block].slots[k] == slots[k - at.index]
  }

  require now.ranks == was.ranks.with_slots(was.rank_of(at), slots)
  require now.starts == was.starts.shifted(was.chain, at.block, slots.size)
  require now.nodes.size == was.nodes.size
  require every k in 0..slots.size { now.nodes[slots[k]].block == at.block }
  require every slot in 0..was.nodes.size {
    was.ranks.by_slot[slot] < 0 or now.nodes[slot].block == was.nodes[slot].block
  }

  claim now.is_sound()

  links_are_kept(was, now, at.block)
  prove now.starts_agree()
  prove now.blocks_agree()
  prove now.nodes_agree()
}

proof fn taking_is_sound(was: Ring, now: Ring, at: Position, size: Int) {
  require was.is_sound(), was.can_edit(at)
  require now.keeps_blocks(was, at.block), now.leaving == was.leaving, now.nodes == was.nodes
  require now.blocks[at.block].is_narrowed(was.blocks[at.block], at.index, size)
  require now.ranks == was.ranks.without(was.rank_of(at), size)
  require now.starts == was.starts.shifted(was.chain, at.block, -size)
  claim now.is_sound()

  links_are_kept(was, now, at.block)
  prove now.starts_agree()
  prove now.blocks_agree()
}

proof fn ranks_differ(ring: Ring) {
  require ring.is_sound()
  claim every slot in 0..ring.nodes.size { -1 <= ring.ranks.by_slot[slot] < ring.ranks.count }
  claim every a in 0..ring.nodes.size {
    every b in 0..ring.nodes.size {
      if 0 <= ring.ranks.by_slot[a] == ring.ranks.by_slot[b] { a == b }
    }
  }
}

// What the rules say of one block in the ring.
proof fn block_agrees(ring: Ring, block: u32) {
  require ring.is_sound(), ring.chain.is_in_ring(block)

  spec (previous, next) = (ring.blocks[block].previous, ring.blocks[block].next)
  spec (places, used) = (ring.chain.places, ring.chain.used)
  claim ring.chain.is_in_ring(previous) and ring.chain.is_in_ring(next)
  claim places[block] <= used and (places[block] == 0) == (block == rim)
  claim (next == rim) == (places[block] == used)
    and (next == rim or places[next] == places[block] + 1)
  claim places[previous] == if block == rim { used } else { places[block] - 1 }
  claim (previous == rim) == (places[previous] == 0)
  claim ring.blocks[previous].next == block and ring.blocks[next].previous == block
  claim 0 <= ring.rank_at(block, 0) <= ring.end_rank(block) <= ring.ranks.count
  claim ring.end_rank(block) == if next == rim { ring.ranks.count } else { ring.rank_at(next, 0) }
  claim ring.end_rank(previous)
    == if block == rim { ring.ranks.count } else { ring.rank_at(block, 0) }
  claim ring.rank_at(rim, 0) == 0

  prove places[ring.blocks[previous].next] == places[block]
  prove places[ring.blocks[next].previous] == places[block]
}

// What the rules say of one slot in a block.
proof fn position_agrees(ring: Ring, block: u32, index: Int) {
  require ring.is_sound(), block < ring.blocks.size, 0 <= index < ring.blocks[block].size

  spec slot = ring.blocks[block].slots[index]
  spec is_leaving = block == ring.leaving.block and index == ring.starts.leaving
  claim ring.chain.places[block] > 0
  claim is_leaving == (block == ring.leaving.block and slot == ring.leaving.slot)
  claim is_leaving or slot < ring.nodes.size and ring.nodes[slot].block == block
  claim is_leaving or 0 <= ring.rank(slot) == ring.rank_at(block, index)
  claim is_leaving or ring.rank(slot) < ring.ranks.count
}

proof fn slots_agree(ring: Ring, block: u32) {
  require ring.is_sound(), block < ring.blocks.size
  claim every index in 0..ring.blocks[block].size {
    block == ring.leaving.block and index == ring.starts.leaving
      or 0 <= ring.rank_at(block, index) == ring.rank(ring.blocks[block].slots[index])
  }
}

// What the rules say of one slot in the order.
proof fn slot_agrees(ring: Ring, slot: u32) {
  require ring.is_sound(), ring.rank(slot) >= 0

  spec block = ring.nodes[slot].block
  spec index = ring.index_of(slot)
  claim block < ring.blocks.size and ring.chain.places[block] > 0 and block != rim
  claim 0 <= index < ring.blocks[block].size and ring.blocks[block].slots[index] == slot
  claim every k in 0..index { ring.blocks[block].slots[k] != slot }
  claim ring.rank_at(block, index) == ring.rank(slot) < ring.ranks.count
}

proof fn leaving_agrees(ring: Ring) {
  require ring.is_sound()

  spec block = ring.blocks[ring.leaving.block]
  spec index = if ring.leaving.block == rim { 0 } else { ring.starts.leaving }
  claim ring.chain.is_in_ring(ring.leaving.block) and block.slots[index] == ring.leaving.slot
  claim every k in 0..index { block.slots[k] != ring.leaving.slot }
}

proof fn last_is_here_or_later(ring: Ring, run: Run) {
  require ring.is_settled(), 0 <= ring.rank(run.first) <= ring.rank(run.last)

  spec (block, last_block) = (ring.nodes[run.first].block, ring.nodes[run.last].block)
  claim block < ring.blocks.size
    and (last_block == block or ring.end_rank(block) <= ring.rank(run.last))
}

proof fn linking_is_sound(was: Ring, now: Ring, block: u32, previous: u32) {
  require was.is_sound(), was.chain.is_in_ring(previous), was.chain.used + 1 < 1 << 32
  require if was.vacant_block == rim {
    block == was.blocks.size and now.vacant_block == rim
  } else {
    block == was.vacant_block < was.blocks.size and now.vacant_block == was.blocks[block].next
  }

  require now.chain == was.chain.with_block(block, previous)
  require now.starts == was.starts.with_block(block, was.end_rank(previous))
  require now.nodes == was.nodes, now.ranks == was.ranks, now.leaving == was.leaving
  require now.blocks.size == max(was.blocks.size, block + 1)

  spec next = was.blocks[previous].next

  require now.blocks[block].previous == previous, now.blocks[block].next == next
  require now.blocks[block].size == 0
  require every b in 0..was.blocks.size {
    b == block
      or now.blocks[b].slots == was.blocks[b].slots
        and now.blocks[b].size == was.blocks[b].size
        and now.blocks[b].next == (if b == previous { block } else { was.blocks[b].next })
        and now.blocks[b].previous == if b == next { block } else { was.blocks[b].previous }
  }

  claim now.is_sound() and now.keeps_slots(was, block)

  block_agrees(was, previous)
  vacancy_agrees(was)
  prove links_agree(now.blocks, now.vacant_block, now.chain)
  prove now.starts_agree()
  prove now.blocks_agree()
}

proof fn vacancy_agrees(ring: Ring) {
  require ring.is_sound()

  spec block = ring.vacant_block
  claim block < ring.blocks.size and ring.blocks[block].size == 0
  claim if block == rim {
    ring.blocks.size == ring.chain.used + 1
  } else {
    ring.chain.places[block] < 0
  }
}

proof fn unlinking_is_sound(was: Ring, now: Ring, block: u32) {
  require was.is_sound(), was.chain.is_in_ring(block), block != rim, was.blocks[block].size == 0
  require now.chain == was.chain.without_block(block), now.vacant_block == block
  require now.nodes == was.nodes, now.ranks == was.ranks, now.leaving == was.leaving
  require now.starts == was.starts, now.blocks.size == was.blocks.size

  spec (previous, next) = (was.blocks[block].previous, was.blocks[block].next)

  require now.blocks[block].next == was.vacant_block, now.blocks[block].size == 0
  require every b in 0..was.blocks.size {
    b == block
      or now.blocks[b].slots == was.blocks[b].slots
        and now.blocks[b].size == was.blocks[b].size
        and now.blocks[b].next == (if b == previous { next } else { was.blocks[b].next })
        and now.blocks[b].previous == if b == next { previous } else { was.blocks[b].previous }
  }

  claim now.is_sound() and now.keeps_slots(was, block)

  block_agrees(was, block)
  prove links_agree(now.blocks, now.vacant_block, now.chain)
  prove now.starts_agree()
}

proof fn starting_removal_is_sound(was: Ring, now: Ring, slot: u32) {
  require was.is_settled(), was.rank(slot) >= 0

  spec block = was.nodes[slot].block

  require block < was.blocks.size, now.leaving == Leaving { block, slot }
  require now.nodes == was.nodes, now.blocks == was.blocks
  require now.chain == was.chain, now.vacant_block == was.vacant_block
  require now.ranks == was.ranks.without(was.rank(slot), 1)
  require now.starts.by_block == was.starts.shifted(was.chain, block, -1).by_block
  require now.starts.leaving == was.index_of(slot)

  claim now.is_tidy()

  slot_agrees(was, slot)
}

proof fn finishing_removal_is_sound(was: Ring, now: Ring) {
  spec block = was.leaving.block

  require was.is_tidy(), block != rim, now.leaving == Leaving {}, now.keeps_blocks(was, block)
  require now.blocks[block].is_narrowed(was.blocks[block], was.starts.leaving, 1)
  require now.nodes == was.nodes, now.ranks == was.ranks, now.starts == was.starts

  claim now.is_filled_except(block)
}

// The rules only read a node's block, and only if its slot is in the order.
proof fn editing_nodes_is_sound(was: Ring, now: Ring) {
  require was.is_tidy(), now.has_blocks_of(was), was.nodes.size <= now.nodes.size <= 1 << 32
  require now.ranks.count == was.ranks.count, now.ranks.by_slot.size == now.nodes.size
  require every slot in 0..now.nodes.size {
    rank = was.ranks.by_slot.get(slot) else -1
    now.ranks.by_slot[slot] == rank and (rank < 0 or now.nodes[slot].block == was.nodes[slot].block)
  }

  claim now.is_tidy()
}

// Every block has a slot, so there can't be more blocks than a u32 can number.
proof fn blocks_are_few(ring: Ring, block: u32) {
  require ring.is_tidy(), ring.chain.is_in_ring(block), block != rim
  claim ring.chain.used + ring.blocks[block].size <= ring.ranks.count + 2

  blocks_before_are_few(ring, block)
  blocks_after_are_few(ring, block)
}

proof fn blocks_before_are_few(ring: Ring, block: u32) {
  require ring.is_tidy(), ring.chain.is_in_ring(block), block != rim
  decreases ring.chain.places[block]

  spec places = ring.chain.places
  claim places[block] - 1
    <= ring.rank_at(block, 0) + Int(0 < places[ring.leaving.block] < places[block])

  previous = ring.blocks[block].previous
  if previous != rim { blocks_before_are_few(ring, previous) }
}

proof fn blocks_after_are_few(ring: Ring, block: u32) {
  require ring.is_tidy(), ring.chain.is_in_ring(block), block != rim
  decreases ring.chain.used - ring.chain.places[block]

  spec places = ring.chain.places
  claim ring.chain.used - places[block]
    <= ring.ranks.count - ring.end_rank(block) + Int(places[ring.leaving.block] > places[block])

  next = ring.blocks[block].next
  if next != rim { blocks_after_are_few(ring, next) }
}

// No rank is left out.
proof fn rank_has_slot(ring: Ring, rank: Int, block: u32) {
  require ring.is_sound(),
    ring.chain.is_in_ring(block),
    ring.rank_at(block, 0) <= rank < ring.ranks.count
  decreases ring.chain.used - ring.chain.places[block]
  claim any slot in 0..ring.nodes.size { ring.ranks.by_slot[slot] == rank }

  if rank < ring.end_rank(block) {
    index = rank - ring.rank_at(block, 0)
    position_agrees(
      ring,
      block,
      index + Int(block == ring.leaving.block and index >= ring.starts.leaving),
    )
  } else {
    rank_has_slot(ring, rank, ring.blocks[block].next)
  }
}
