// Tests of how blocks fill and join, and of the removed slot that may still be in its block.
import ./twins { Twins }

fn Ring.block_sizes(self) -> List<u32> {
  var sizes = List<u32>(), block = @blocks[rim].next
  while block != rim {
    sizes.push(@blocks[block].size)
    block = @blocks[block].next
  }

  sizes
}

test "adding at either end fills each block" {
  var list = OrderedList.new()
  place = each(Place.first, :last)
  for _ in 0..3 * capacity { _ = list.insert(place, no_report) }
  expect list.ring.block_sizes() == [capacity, capacity, capacity]
}

test "a reopened list has the blocks of one that was built by appending" {
  opened = reopened(List.filled_by(3 * capacity, index => u64(index / 2)))
  expect opened.list.ring.block_sizes() == [capacity, capacity, capacity]
  expect_sound_ring(opened.list)
}

test "moving away a block that's between two small ones joins them" {
  var twins = Twins.new(5 * capacity, 1 << 40)
  for _ in 1..capacity { twins.remove(3 * capacity) }
  for _ in 1..capacity { twins.remove(capacity) }
  twins.list.ring.finish_removal()
  expect twins.list.ring.block_sizes() == [capacity, 1, capacity, 1, capacity]

  for _ in half..capacity { twins.remove(capacity + 1) }
  twins.move_run(capacity + 1, capacity + 1 + half, 0, true)
  twins.expect_alike()
  expect twins.list.ring.block_sizes() == [half, capacity, 2, capacity]
}

// The insertion takes the removed item's slot, which may still be in its old block.
test "an insertion agrees with the linked version wherever the latest removal was" {
  size = 3 * capacity
  start = Twins.new(size, each(u64(1), 1 << 40))
  edges = [0, 1, capacity - 1, capacity, capacity + 1, 2 * capacity - 1, 2 * capacity, size - 1]
  for removed in edges {
    for at in edges {
      for is_after in [true, false] {
        var twins = copy start
        twins.remove(removed)
        twins.insert(at, is_after)
        twins.expect_alike()
      }
    }
  }
}

test "a list whose only item has been removed is empty" {
  var twins = Twins.new(1, 10)
  twins.remove(0)
  twins.expect_alike()
  twins.insert(0, each(true, false))
  twins.expect_alike()
}

test "a copy that's made just after a removal goes its own way" {
  var list = reopened([10, 20, 30]).list, changes = List<Relabeling>()
  [a, b, c] = list.items().list() else panic("there are three")
  list.remove(b)
  var other = copy list

  added = other.insert(:after(a), no_report)
  list.move(c, :first, change => changes.push(change))
  expect other.items().list() == [a, added, c] and other.labels() == [10, 20, 30]
  expect list.items().list() == [c, a] and list.labels() == [5, 10]
  expect changes == [Relabeling { item: c, from: 30, to: 5 }]
}
