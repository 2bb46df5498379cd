fn numbers(size: Int, first: u32) -> List<u32> { List.filled_by(size, index => first + u32(index)) }

fn block_of(slots: [u32]) -> Block {
  var block = Block { previous: 1000, next: 2000 }
  block.insert_all(0, slots)
  block
}

fn Block.holds(self, slots: [u32]) -> Bool {
  @slots[..@size] == slots and @previous == 1000 and @next == 2000
}

test "a slot is inserted, found and removed anywhere in a block of any size" {
  for size in 0..capacity {
    for index in 0..=size {
      slots = numbers(size, 1)
      var block = block_of(slots)
      block.insert(index, 99)
      expect block.holds(slots[..index] + [99] + slots[index..]) and block.index_of(99) == index
      block.remove(index)
      expect block.holds(slots)
    }
  }
}

test "several slots are inserted and removed anywhere in a block of any size" {
  for size in 0..=capacity {
    for index in 0..=size {
      for count in 0..=capacity - size {
        (slots, added) = (numbers(size, 1), numbers(count, 100))
        var block = block_of(slots)
        expect block.has_capacity_for(count)
        block.insert_all(index, added)
        expect block.holds(slots[..index] + added + slots[index..])
        block.remove_range(index, index + count)
        expect block.holds(slots)
      }
    }
  }
}

test "a leftover isn't taken for the slot itself" {
  var block = block_of([1, 2, 3])
  block.remove_range(0, 2)
  expect block.slots[2] == 3 and block.index_of(3) == 0
}

test "a block has room up to its capacity" {
  block = block_of(numbers(capacity - 2, 1))
  expect block.has_capacity_for(2) and not block.has_capacity_for(3)
}
