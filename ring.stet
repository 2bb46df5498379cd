// Keeps the items' slot numbers in order, in a ring of blocks. It knows nothing of labels.
//
// With a link from each item to the next, a walk would wait for memory at every step. Here it waits
// once for each block, and the reads of the block's items overlap.
//
// No block but the rim is empty, no two small blocks are neighbors, and each item's node names the
// block that it's in.
//
// The slot that was removed last may still be in its block. Taking it out at once would wait for
// that block, so the block is only prefetched. Code that reads the ring skips the slot, and code
// that changes the ring near it calls `finish_removal` first.

part of precedence

// This block stands for both ends of the ring. Its size is 0, and every slot in it reads as `ends`.
const rim: u32 = 0

// A block with fewer slots than this is small, and joins a neighbor that has room for them.
const small_size = 10

// The most slots that a move puts in a block at once. One split always makes room for this many.
const half = capacity / 2

// The place just before the slot at this index, or the end of the block if the index is its size.
data Position { block: u32, index: Fill }

// The slot that's been removed, but is still in this block. There's none if that's the rim. A new
// item in another block may have the same slot already.
data Leaving { block: u32 = rim, slot: u32 = ends }

// A change takes several steps, and the list's rules don't hold between them. So the steps are
// methods of this part of the list, and not of the list itself.
type Ring {
  nodes: List<Node> = [Node {}],  // By slot.
  blocks: List<Block> = [Block {}],
  vacant_block: u32 = rim,  // The first block to use again. Each one's `next` leads to another.
  leaving: Leaving = Leaving {},
}

fn Position.plus(self, steps: Int) -> Position { Position { block: @block, index: @index + steps } }

fn Ring.front(self) -> Position { Position { block: @blocks[rim].next, index: 0 } }
fn Ring.back(self) -> Position { @end_of(@blocks[rim].previous) }

fn Ring.end_of(self, block: u32) -> Position { Position { block, index: @blocks[block].size } }

inline fn Ring.position_of(self, slot: u32) -> Position {
  block = @nodes[slot].block
  Position { block, index: @blocks[block].index_of(slot) }
}

inline fn Ring.slot_at(self, at: Position) -> u32 { @blocks[at.block].slots[at.index] }

fn Ring.item_in(self, slot: u32) -> Item { Item { slot, generation: @nodes[slot].generation } }

// Returns the position of the first slot past this place, which is in the rim if there's none.
inline fn Ring.ahead(self, at: Position) -> Position {
  block = @blocks[at.block]
  if at.index < block.size { at } else { Position { block: block.next, index: 0 } }
}

// Returns the position of the last slot before this place, which is in the rim if there's none.
inline fn Ring.behind(self, at: Position) -> Position {
  if at.index > 0 { return at.plus(-1) }
  block = @blocks[at.block].previous
  if block == rim { Position { block, index: 0 } } else { @end_of(block).plus(-1) }
}

inline fn Ring.item_ahead(self, place: Position) -> Item? {
  at = @ahead(place)
  if @is_leaving(at) { @item_at(@ahead(at.plus(1))) } else { @item_at(at) }
}

inline fn Ring.item_behind(self, place: Position) -> Item? {
  at = @behind(place)
  if @is_leaving(at) { @item_at(@behind(at)) } else { @item_at(at) }
}

inline fn Ring.item_at(self, at: Position) -> Item? {
  if at.block == rim { none } else { @item_in(@slot_at(at)) }
}

inline fn Ring.neighbors_at(self, at: Position) -> Neighbors {
  Neighbors { previous: @slot_at(@behind(at)), next: @slot_at(@ahead(at)) }
}

inline fn Ring.add_slot(edit self, place: Position, slot: u32) {
  at = @make_room(place, 1)
  @blocks[at.block].insert(at.index, slot)
  @nodes[slot].block = at.block
}

inline fn Ring.start_removal(edit self, slot: u32) {
  @blocks.prefetch(@nodes[slot].block)
  @finish_removal()  // This may move the slot to another block.
  @leaving = Leaving { block: @nodes[slot].block, slot }
}

// A position that was found before this call may be wrong after it.
inline fn Ring.finish_removal(edit self) {
  Leaving { block, slot } = replace(edit @leaving, Leaving {})
  if block == rim { return }
  @blocks[block].remove(@blocks[block].index_of(slot))
  @merge_if_small(block)
}

inline fn Ring.is_leaving(self, at: Position) -> Bool {
  at.block == @leaving.block and at.block != rim and @slot_at(at) == @leaving.slot
}

// Whether the leaving slot is in this block or beside it, which is as far as adding a slot reaches.
inline fn Ring.is_near_removal(self, block: u32) -> Bool {
  leaving = @leaving.block
  leaving != rim
    and (leaving == block or leaving == @blocks[block].previous or leaving == @blocks[block].next)
}

// Moves a run to just after the slot `previous`, a piece at a time, and returns its length.
inline fn Ring.move_slots(edit self, run: Run, previous: u32) -> Count {
  var first = run.first, placed = previous, count = 0
  while placed != run.last {
    from = @position_of(first)
    source = @blocks[from.block]
    has_last = @nodes[run.last].block == from.block
    run_end: Int = if has_last { source.index_of(run.last) + 1 } else { source.size }
    size = min(run_end - from.index, half)
    piece = source.slots[from.index..from.index + size]
    first = @slot_at(@ahead(from.plus(size)))

    @blocks[from.block].remove_range(from.index, from.index + size)
    @merge_if_small(from.block)
    to = if placed == ends { @front() } else { @position_of(placed).plus(1) }
    @add_slots(@make_room(to, size), piece)
    placed = piece[size - 1]
    count += size
  }

  Count(count)
}

// The block must have room for them.
inline fn Ring.add_slots(edit self, at: Position, slots: [u32]) {
  @blocks[at.block].insert_all(at.index, slots)
  for slot in slots {
    @nodes.prefetch(slot)  // Stores that miss the cache overlap less well than prefetches.
    @nodes[slot].block = at.block
  }
}

// Returns a position for the same place in the order, in a block that has room for count slots.
inline fn Ring.make_room(edit self, at: Position, count: Fill) -> Position {
  if at.block != rim and @blocks[at.block].has_room_for(count) { at } else { @split(at, count) }
}

// Passes the block's last slots on to the next block, or to a new one. The block keeps every slot
// that's before the place, so that typing and appending leave full blocks behind them.
fn Ring.split(edit self, at: Position, count: Fill) -> Position {
  Block { slots, size, previous, next } = @blocks[at.block]
  if at.index == 0 and previous == rim { return Position { block: @add_block(rim), index: 0 } }

  kept = min(max(at.index, half), Int(size))
  fits_here = kept + count <= capacity
  passed = size - kept + if fits_here { 0 } else { count }
  fits_next = next != rim and @blocks[next].has_room_for(passed)
  to = Position { block: if fits_next { next } else { @add_block(at.block) }, index: 0 }
  @blocks[at.block].remove_range(kept, size)
  @add_slots(to, slots[kept..size])
  if fits_here { at } else { to }
}

fn Ring.is_small(self, block: u32) -> Bool { @blocks[block].size < small_size }

inline fn Ring.merge_if_small(edit self, block: u32) {
  if @is_small(block) { @merge(block) }
}

fn Ring.merge(edit self, block: u32) {
  Block { size, previous, next, .. } = @blocks[block]
  if previous != rim and @blocks[previous].has_room_for(size) {
    @empty_into(block, @end_of(previous))

    // That may have made neighbors of two small blocks.
    if next != rim and @is_small(previous) and @is_small(next) {
      @empty_into(next, @end_of(previous))
    }
  } else if next != rim and @blocks[next].has_room_for(size) {
    @empty_into(block, Position { block: next, index: 0 })
  } else if size == 0 {
    @remove_block(block)
  }
}

fn Ring.empty_into(edit self, block: u32, to: Position) {
  Block { slots, size, .. } = @blocks[block]
  @add_slots(to, slots[..size])
  @remove_block(block)
}

// Adds an empty block after this one.
fn Ring.add_block(edit self, previous: u32) -> u32 {
  var block = @vacant_block
  if block == rim {
    block = u32(@blocks.size)
    @blocks.push(Block {})
  } else {
    @vacant_block = @blocks[block].next
  }

  @link(block, @blocks[previous].next)
  @link(previous, block)
  block
}

fn Ring.remove_block(edit self, block: u32) {
  @link(@blocks[block].previous, @blocks[block].next)
  @blocks[block].size = 0
  @blocks[block].next = replace(edit @vacant_block, block)
}

fn Ring.link(edit self, previous: u32, next: u32) {
  @blocks[previous].next = next
  @blocks[next].previous = previous
}
