// A few slot numbers in order, in a record that fills two cache lines.
//
// The loops for one slot cover the whole block, whatever it holds, so that they become a few vector
// instructions with no branch. A branch on what's in a block would often be mispredicted, and that
// would only be found once the block had arrived from memory.

import masks

pub const capacity = 29

// A number of slots in a block, or a position among them.
pub type Fill = Int where 0 <= it <= capacity

// The slots from `size` on are left over, and mean nothing.
pub data Block {
  slots: [u32; capacity] = [0; capacity],
  size: u32 = 0,
  previous: u32 = 0,
  next: u32 = 0,
} where size <= capacity

pub spec fn Block.has_links_of(self, other: Block) -> Bool {
  @previous == other.previous and @next == other.next
}

// Whether this is the block `was`, with `count` more slots at the index. It doesn't say which.
pub spec fn Block.is_widened(self, was: Block, index: Int, count: Int) -> Bool {
  @has_links_of(was)
    and @size == was.size + count
    and 0 <= index <= was.size
    and count >= 0
    and (every k in 0..index { @slots[k] == was.slots[k] })
    and (every k in index + count..@size { @slots[k] == was.slots[k - count] })
}

// Whether this is the block `was`, without the `count` slots at the index.
pub spec fn Block.is_narrowed(self, was: Block, index: Int, count: Int) -> Bool {
  @has_links_of(was)
    and @size == was.size - count
    and 0 <= index <= @size
    and count >= 0
    and (every k in 0..index { @slots[k] == was.slots[k] })
    and (every k in index..@size { @slots[k] == was.slots[k + count] })
}

pub fn Block.has_capacity_for(self, count: Fill) -> Bool { @size + count <= capacity }

// Returns the index of a slot, which must be in the block. It takes the first match, since a
// leftover may be the same.
pub inline fn Block.index_of(self, slot: u32) -> Fill {
  proved require any k in 0..capacity { @slots[k] == slot }
  claim result < capacity and @slots[result] == slot
  claim every k in 0..result { @slots[k] != slot }

  // The two rows overlap, since a row that ran past the slots would be put together on the stack.
  low = masks.bitmask_x16(k => @slots[k] == slot)
  high = masks.bitmask_x16(k => @slots[capacity - 16 + k] == slot)
  masks.first_set_bit(u64(low) | (u64(high) << (capacity - 16)))
}

pub inline fn Block.insert(edit self, index: Fill, slot: u32) {
  proved require index <= @size < capacity
  claim @is_widened(old self, index, 1) and @slots[index] == slot

  if index < @size { @shift(index, k => max(k - 1, 0)) }
  @slots[index] = slot
  @size += 1
}

pub inline fn Block.remove(edit self, index: Fill) {
  proved require index < @size
  claim @is_narrowed(old self, index, 1)

  @shift(index, k => min(k + 1, capacity - 1))
  @size -= 1
}

pub inline fn Block.insert_all(edit self, index: Fill, slots: [u32]) {
  proved require index <= @size and @size + slots.size <= capacity
  claim @is_widened(old self, index, slots.size)
  claim every k in index..index + slots.size { @slots[k] == slots[k - index] }

  @slots.copy_items(index, index + slots.size, @size - index)
  @slots[index..index + slots.size].copy_from(slots)
  @size += u32(slots.size)
}

pub inline fn Block.remove_range(edit self, start: Fill, end: Fill) {
  proved require start <= end <= @size
  claim @is_narrowed(old self, start, end - start)

  @slots.copy_items(end, start, @size - end)
  @size -= u32(end - start)
}

// Replaces each slot from `start` on with the one at the index that `source` gives for it.
inline fn Block.shift(edit self, start: Fill, source: fn(Int) -> Int) {
  var row = [u32(0); capacity]
  for k in 0..capacity {
    row[k] = if i32(k) < i32(start) { @slots[k] } else { @slots[source(k)] }
  }

  for k in 0..capacity { @slots[k] = row[k] }
}
