// The Ring, which holds each slot's node, and the code that keeps the slots in order in its blocks.
//
// A node has its slot's block, label and generation. The code here changes only the block.
// labels.stet has the Ring's methods for labels and reports, and generations.stet those for
// generations and the pool.
//
// With a link from each item to the next, a walk would wait for memory at every step. Here it waits
// once for each block, and the reads of the block's items overlap.
//
// No block but the rim is empty, no two small blocks are neighbors, and each item's node names the
// block that it's in.
//
// The slot that was removed last may still be in its block. Taking it out at once would wait for
// that block, so the block is only prefetched. Code that reads the ring skips the slot, and code
// that changes the ring near it calls `finish_removal` first.

part of precedence

// The node in this slot is no item, and stands for both ends of the list.
const ends: u32 = 0

// The label of a node that isn't in the order. It's below every item's.
const no_label: u64 = 0

// This block stands for both ends of the ring. Its size is 0, and every slot in it reads as `ends`.
const rim: u32 = 0

// A block with fewer slots than this is small, and joins a neighbor that can hold them.
const small_size = 10

// The most slots that a move puts in a block at once. After one split, this many always fit.
const half = capacity / 2

// What a slot holds. generations.stet explains the generation. A vacant slot is in no block, and
// its `block` is the next vacant slot instead. That keeps a node to 16 bytes, so that it never
// spans two cache lines.
type Node { label: u64 = no_label, generation: u32 = 0, block: u32 = rim }

// Two neighboring slots, which items are about to go between.
data Neighbors { previous: u32, next: u32 }

// The slots at the ends of a row of items.
data Run { first: u32, last: u32 }

// The place just before the slot at this index, or the end of the block if the index is its size.
data Position { block: u32, index: Fill }

// The slot that's been removed, but is still in this block. There's none if that's the rim. A new
// item in another block may have the same slot already.
data Leaving { block: u32 = rim, slot: u32 = ends }

// A change takes several steps, and the list's rules don't hold between them. So the steps are
// methods of this part of the list, and not of the list itself.
type Ring {
  nodes: List<Node> = [Node {}],  // By slot.
  blocks: List<Block> = [Block {}],
  vacant_block: u32 = rim,  // The first block to use again. Each one's `next` leads to another.
  leaving: Leaving = Leaving {},
  pool: SlotPool = SlotPool {},

  // What all that stands for. layout.stet has the rules that tie these to the fields above.
  ranks: ProofOnly<Ranks> = proof_only(Ranks {}),
  chain: ProofOnly<Chain> = proof_only(Chain {}),
  starts: ProofOnly<Starts> = proof_only(Starts {}),

  // Every report that's been made. Only `announce` adds to it.
  reports: ProofOnly<List<Relabeling>> = proof_only([]),
}

fn Position.plus(self, steps: Int) -> Position { Position { block: @block, index: @index + steps } }

fn Ring.front(self) -> Position {
  proved require @is_sound()
  claim @has_place(result) and @rank_of(result) == 0 and result.index == 0

  Position { block: @blocks[rim].next, index: 0 }
}

fn Ring.back(self) -> Position {
  proved require @is_sound()
  claim @has_place(result) and @rank_of(result) == @ranks.count

  @end_of(@blocks[rim].previous)
}

fn Ring.end_of(self, block: u32) -> Position { Position { block, index: @blocks[block].size } }

inline fn Ring.position_of(self, slot: u32) -> Position {
  proved require @is_sound() and @rank(slot) >= 0
  claim @has_position(result) and result.block != rim and result.block == @nodes[slot].block
  claim result.index == @index_of(slot) and result.index < @blocks[result.block].size
  claim @rank_of(result) == @rank(slot)
  claim @rank_at(result.block, result.index + 1) == @rank(slot) + 1

  block = @nodes[slot].block
  Position { block, index: @blocks[block].index_of(slot) }
}

inline fn Ring.slot_at(self, at: Position) -> u32 { @blocks[at.block].slots[at.index] }

fn Ring.item_in(self, slot: u32) -> Item { Item { slot, generation: @nodes[slot].generation } }

// Returns the position of the first slot past this place, which is in the rim if there's none.
inline fn Ring.ahead(self, at: Position) -> Position {
  proved require @is_tidy() and @has_place(at)
  claim @has_slot_or_rim(result, @rank_of(at))
  claim result == at or result.block == @blocks[at.block].next and result.index == 0
  claim result == at or result.block != at.block

  block = @blocks[at.block]
  if at.index < block.size { at } else { Position { block: block.next, index: 0 } }
}

// Returns the position of the last slot before this place, which is in the rim if there's none.
inline fn Ring.behind(self, at: Position) -> Position {
  proved require @is_tidy() and @has_place(at)
  claim @has_slot_or_rim(result, @rank_of(at) - Int(not @is_leaving(result)))
  claim if at.index > 0 {
    result == at.plus(-1)
  } else {
    result.block == @blocks[at.block].previous
  }

  claim at.index > 0 or result.block == rim or result.block != at.block

  if at.index > 0 { return at.plus(-1) }
  block = @blocks[at.block].previous
  if block == rim { Position { block, index: 0 } } else { @end_of(block).plus(-1) }
}

inline fn Ring.item_ahead(self, place: Position) -> Item? {
  proved require @is_tidy() and @has_place(place)
  claim @has_item_at(@rank_of(place), result)

  at = @ahead(place)
  if @is_leaving(at) { @item_at(@ahead(at.plus(1))) } else { @item_at(at) }
}

inline fn Ring.item_behind(self, place: Position) -> Item? {
  proved require @is_tidy() and @has_place(place)
  claim @has_item_at(@rank_of(place) - 1, result)

  at = @behind(place)
  if @is_leaving(at) { @item_at(@behind(at)) } else { @item_at(at) }
}

inline fn Ring.item_at(self, at: Position) -> Item? {
  if at.block == rim { none } else { @item_in(@slot_at(at)) }
}

inline fn Ring.neighbors_at(self, at: Position) -> Neighbors {
  proved require @is_tidy() and @has_place(at) and @is_clear_of_removal(at.block)
  spec rank = @rank_of(at)
  claim 0 <= rank <= @ranks.count
  claim @has_at(rank - 1, result.previous) and @has_at(rank, result.next)

  Neighbors { previous: @slot_at(@behind(at)), next: @slot_at(@ahead(at)) }
}

inline fn Ring.add_slot(edit self, place: Position, slot: u32) {
  proved require @is_tidy() and @has_place(place) and @is_clear_of_removal(place.block)
  proved require @ranks.can_take([slot]) and @ranks.count < 1 << 32
  spec was = old self
  claim @is_tidy() and @keeps_nodes(was)
  claim @ranks == was.ranks.with_slots(was.rank_of(place), [slot])

  at = @reserve(place, 1)
  spec reserved = self
  @blocks[at.block].insert(at.index, slot)
  @nodes[slot].block = at.block
  @ranks = proof_only(reserved.ranks.with_slots(reserved.rank_of(at), [slot]))
  @starts = proof_only(reserved.starts.shifted(reserved.chain, at.block, 1))
  proof adding_is_sound(reserved, self, at, [slot])
}

inline fn Ring.start_removal(edit self, slot: u32) {
  proved require @is_tidy() and @rank(slot) >= 0
  spec was = old self
  claim @is_tidy() and @ranks == was.ranks.without(was.rank(slot), 1)
  claim Ring { ..self, ranks: was.ranks }.keeps_nodes(was)

  @blocks.prefetch(@nodes[slot].block)
  @finish_removal()  // This may move the slot to another block.
  spec settled = self
  block = @nodes[slot].block
  @leaving = Leaving { block, slot }
  @ranks = proof_only(settled.ranks.without(settled.rank(slot), 1))
  @starts = proof_only(
    Starts { ..settled.starts.shifted(settled.chain, block, -1), leaving: settled.index_of(slot) },
  )

  proof starting_removal_is_sound(settled, self, slot)
}

// A position that was found before this call may be wrong after it.
inline fn Ring.finish_removal(edit self) {
  proved require @is_tidy()
  claim @is_settled() and @keeps_order(old self)

  Leaving { block, slot } = replace(edit @leaving, Leaving {})
  if block == rim { return }
  proof leaving_agrees(old self)
  @blocks[block].remove(@blocks[block].index_of(slot))
  proof finishing_removal_is_sound(old self, self)
  @merge_if_small(block)
}

inline fn Ring.is_leaving(self, at: Position) -> Bool {
  at.block == @leaving.block and at.block != rim and @slot_at(at) == @leaving.slot
}

// Whether the leaving slot is in this block or beside it, which is as far as adding a slot reaches.
inline fn Ring.is_near_removal(self, block: u32) -> Bool {
  leaving = @leaving.block
  leaving != rim
    and (leaving == block or leaving == @blocks[block].previous or leaving == @blocks[block].next)
}

// Moves a run to just after the slot `previous`, a piece at a time, and returns its length.
inline fn Ring.move_slots(edit self, run: Run, previous: u32) -> Count {
  spec was = old self
  spec start = was.rank(run.first)
  spec end = was.rank(run.last) + 1
  spec place = was.rank(previous) + 1
  proved require @is_settled() and @ranks.count < 1 << 32 and @has_at(place - 1, previous)
  proved require 0 <= start < end and (place <= start or end < place)
  claim @is_settled() and @keeps_nodes(was) and result == end - start
  claim @ranks == was.ranks.moved(start, result, start_after_move(start, result, place))

  proof ranks_differ(self)
  var first = run.first, placed = previous, count = 0
  while placed != run.last {
    invariant @is_settled() and @keeps_nodes(was) and 0 <= count <= end - start
    invariant @ranks == was.ranks.moved(start, count, start_after_move(start, count, place))
    invariant was.has_at(start + count, first)
    invariant if count == 0 { placed == previous } else { was.rank(placed) == start + count - 1 }
    decreases end - start - count

    piece = @move_piece(Run { first, last: run.last }, placed)
    proof moves_add_up(was.ranks, start, count, piece.size, place)
    first = piece.follower
    placed = piece.last
    count += piece.size
  }

  Count(count)
}

// Some slots that have been moved. `follower` is the slot that used to be after the last of them.
data Piece { size: Fill, last: u32, follower: u32 }

// Moves the run's first few slots, which share a block, to just after the slot `previous`.
inline fn Ring.move_piece(edit self, run: Run, previous: u32) -> Piece {
  spec was = old self
  spec start = was.rank(run.first)
  spec end = was.rank(run.last) + 1
  spec place = was.rank(previous) + 1
  proved require @is_settled() and @ranks.count < 1 << 32 and @has_at(place - 1, previous)
  proved require 0 <= start < end and (place <= start or end < place)
  claim @is_settled() and @keeps_nodes(was) and 1 <= result.size <= end - start
  claim @ranks == was.ranks.moved(start, result.size, start_after_move(start, result.size, place))
  claim was.rank(result.last) == start + result.size - 1
  claim was.has_at(start + result.size, result.follower)

  from = @position_of(run.first)
  proof last_is_here_or_later(self, run)
  proof slot_agrees(self, run.last)
  source = @blocks[from.block]
  has_last = @nodes[run.last].block == from.block
  run_end: Int = if has_last { source.index_of(run.last) + 1 } else { source.size }
  size = min(run_end - from.index, half)
  slots = source.slots[from.index..from.index + size]
  follower = @slot_at(@ahead(from.plus(size)))

  @take_slots(from, from.index + size)
  @merge_if_small(from.block)
  to = if previous == ends { @front() } else { @position_of(previous).plus(1) }
  proof row_is_moved(was.ranks, start, slots, start_after_move(start, size, place))
  @add_slots(@reserve(to, size), slots)
  Piece { size, last: slots[size - 1], follower }
}

// The block must have the capacity for them.
inline fn Ring.add_slots(edit self, at: Position, slots: [u32]) {
  proved require @is_sound() and @can_edit(at) and @ranks.can_take(slots)
  proved require @blocks[at.block].size + slots.size <= capacity
  spec was = old self
  claim @is_sound() and @keeps_nodes(was) and @keeps_blocks(was, at.block)
  claim @blocks[at.block].size == was.blocks[at.block].size + slots.size and @leaving == was.leaving
  claim @ranks == was.ranks.with_slots(was.rank_of(at), slots)
  claim @starts == was.starts.shifted(was.chain, at.block, slots.size)

  @ranks = proof_only(@ranks.with_slots(@rank_of(at), slots))
  @starts = proof_only(@starts.shifted(@chain, at.block, slots.size))
  @blocks[at.block].insert_all(at.index, slots)
  for slot in slots {
    @nodes.prefetch(slot)  // Stores that miss the cache overlap less well than prefetches.
    @nodes[slot].block = at.block
  }

  proof adding_is_sound(old self, self, at, slots)
}

// Takes the block's slots from this position up to `end` out of the order.
inline fn Ring.take_slots(edit self, at: Position, end: Fill) {
  proved require @is_sound() and @can_edit(at) and at.index <= end <= @blocks[at.block].size
  spec was = old self
  spec start = was.rank_of(at)
  spec size = end - at.index
  claim @is_sound() and @nodes == was.nodes and @keeps_blocks(was, at.block)
  claim @blocks[at.block].size == was.blocks[at.block].size - size and @leaving == was.leaving
  claim @ranks == was.ranks.without(start, size)
  claim @starts == was.starts.shifted(was.chain, at.block, -size)
  claim start >= 0 and was.ranks.has_row(start, was.blocks[at.block].slots[at.index..end])

  @ranks = proof_only(@ranks.without(@rank_of(at), end - at.index))
  @starts = proof_only(@starts.shifted(@chain, at.block, at.index - end))
  @blocks[at.block].remove_range(at.index, end)
  proof taking_is_sound(old self, self, at, end - at.index)
}

// Returns a position for the same place in the order, in a block that can hold count more slots.
inline fn Ring.reserve(edit self, at: Position, count: Fill) -> Position {
  proved require @can_reserve(at, count)
  claim @has_reserved(old self, at, count, result)

  if at.block != rim and @blocks[at.block].has_capacity_for(count) { at } else { @split(at, count) }
}

// Passes the block's last slots on to the next block, or to a new one. The block keeps every slot
// that's before the place, so that typing and appending leave full blocks behind them.
fn Ring.split(edit self, at: Position, count: Fill) -> Position {
  proved require @can_reserve(at, count)
  proved require at.block == rim or @blocks[at.block].size + count > capacity
  claim @has_reserved(old self, at, count, result)

  proof block_agrees(self, at.block)
  proof if at.block != rim { blocks_are_few(self, at.block) }
  Block { slots, size, previous, next } = @blocks[at.block]
  if at.index == 0 and previous == rim { return Position { block: @add_block(rim), index: 0 } }

  kept = min(max(at.index, half), Int(size))
  fits_here = kept + count <= capacity
  passed = size - kept + if fits_here { 0 } else { count }
  fits_next = next != rim and @blocks[next].has_capacity_for(passed)
  to = Position { block: if fits_next { next } else { @add_block(at.block) }, index: 0 }
  spec linked = self
  @take_slots(Position { block: at.block, index: kept }, size)
  proof row_is_put_back(linked.ranks, linked.rank_at(at.block, kept), slots[kept..size])
  @add_slots(to, slots[kept..size])
  if fits_here { at } else { to }
}

fn Ring.is_small(self, block: u32) -> Bool { @blocks[block].size < small_size }

inline fn Ring.merge_if_small(edit self, block: u32) {
  proved require @can_merge(block)
  claim @is_settled() and @keeps_order(old self)

  if @is_small(block) { @merge(block) }
}

fn Ring.merge(edit self, block: u32) {
  proved require @can_merge(block)
  claim @is_settled() and @keeps_order(old self)

  Block { size, previous, next, .. } = @blocks[block]
  if previous != rim and @blocks[previous].has_capacity_for(size) {
    @empty_into(block, @end_of(previous))

    // That may have made neighbors of two small blocks.
    proof block_agrees(self, previous)
    if next != rim and @is_small(previous) and @is_small(next) {
      @empty_into(next, @end_of(previous))
    }
  } else if next != rim and @blocks[next].has_capacity_for(size) {
    @empty_into(block, Position { block: next, index: 0 })
  } else if size == 0 {
    @remove_block(block)
  }
}

// Moves the block's slots to the near end of a neighbor, and removes the block.
fn Ring.empty_into(edit self, block: u32, to: Position) {
  spec was = old self
  spec previous = was.blocks[block].previous
  spec next = was.blocks[block].next
  proved require @can_merge(block) and @can_edit(to)
  proved require to == @end_of(previous) or to == Position { block: next, index: 0 }
  proved require @blocks[to.block].size + @blocks[block].size <= capacity
  claim @is_settled() and @keeps_order(was)
  claim @chain.is_in_ring(previous) and @blocks[previous].next == next

  proof block_agrees(self, block)
  Block { slots, size, .. } = @blocks[block]
  @take_slots(Position { block, index: 0 }, size)
  @add_slots(to, slots[..size])
  @remove_block(block)
}

// Adds an empty block after this one.
fn Ring.add_block(edit self, previous: u32) -> u32 {
  proved require @is_sound() and @chain.is_in_ring(previous) and @chain.used + 1 < 1 << 32
  spec was = old self
  claim @is_sound() and @keeps_slots(was, result) and not was.chain.is_in_ring(result)
  claim @chain == was.chain.with_block(result, previous) and @blocks[result].size == 0
  claim @starts.by_block[result] == was.end_rank(previous)

  var block = @vacant_block
  if block == rim {
    block = u32(@blocks.size)
    @blocks.push(Block {})
  } else {
    @vacant_block = @blocks[block].next
  }

  @link(block, @blocks[previous].next)
  @link(previous, block)
  @chain = proof_only(was.chain.with_block(block, previous))
  @starts = proof_only(was.starts.with_block(block, was.end_rank(previous)))
  proof linking_is_sound(was, self, block, previous)
  block
}

// The block must be empty.
fn Ring.remove_block(edit self, block: u32) {
  proved require @can_merge(block) and @blocks[block].size == 0
  spec was = old self
  spec previous = was.blocks[block].previous
  spec next = was.blocks[block].next
  claim @is_settled() and @keeps_slots(was, block)
  claim @chain.is_in_ring(previous) and @blocks[previous].next == next

  @chain = proof_only(@chain.without_block(block))
  @link(@blocks[block].previous, @blocks[block].next)
  @blocks[block].next = replace(edit @vacant_block, block)
  proof unlinking_is_sound(old self, self, block)
}

inline fn Ring.link(edit self, previous: u32, next: u32) {
  @blocks[previous].next = next
  @blocks[next].previous = previous
}
