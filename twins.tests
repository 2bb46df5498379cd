// Gives a list and the linked version of it the same calls, and expects the same answers.
import random
import ./linked { Change, Linked }
import ./precedence { Item, OrderedList, Place, Relabeling, expect_sound_ring, list_with }

pub data Twins { list: OrderedList, linked: Linked, order: List<Item> }

// Starts with `size` items, whose labels are `step` apart.
pub fn Twins.new(size: Size, step: u64) -> Twins {
  labels = List.filled_by(size, index => u64(index + 1) * step)
  list = list_with(labels)
  order = list.items().list()
  Twins { list, linked: Linked.with_labels(labels), order }
}

pub fn Twins.insert(edit self, at: Int, is_after: Bool) {
  var changes = List<Change>()
  item = @list.insert(@place(at, is_after), change => changes.push(plain(change)))
  slot = @linked.insert_after(@slot_at(at - 1))
  expect item.slot == slot and changes == @linked.changes
  @order.insert(at, item)
}

pub fn Twins.remove(edit self, at: Int) {
  item = @order.remove(at)
  @list.remove(item)
  @linked.remove(item.slot)
}

// Moves the items from `start` up to `end`, so that `at` of the others are before them.
pub fn Twins.move_run(edit self, start: Int, end: Int, at: Int, is_after: Bool) {
  run = copy @order[start..end]
  (first, last) = (@order[start], @order[end - 1])
  @order.remove_range(start, end)

  var changes = List<Change>()
  @list.move_run(first, last, @place(at, is_after), change => changes.push(plain(change)))
  @linked.move_after(first.slot, last.slot, @slot_at(at - 1))
  expect changes == @linked.changes
  @order.replace_range(at, at, run)
}

// Makes a few calls of one kind around one spot, as an editor does.
pub fn Twins.edit_somewhere(edit self, edit rng: random.Rng) {
  var at = match rng.below(6) {
    0 => 0
    1 => @order.size
    else => rng.between(0, @order.size)
  }

  kind = rng.below(4)
  for _ in 0..rng.between(1, 20) {
    size = @order.size
    at = (at + rng.between(-1, 1)).clamp(0, size)
    if size == 0 or kind == 0 or kind == 1 and rng.chance(0.5) {
      @insert(at, rng.chance(0.5))
    } else if kind < 3 {
      @remove(min(at, size - 1))
    } else {
      start = rng.below(size)
      count = rng.between(1, min(size - start, if rng.chance(0.8) { 20 } else { size }))
      @move_run(start, start + count, min(at, size - count), rng.chance(0.5))
    }

    @expect_alike()
  }
}

pub fn Twins.expect_alike(self) {
  expect_sound_ring(@list)
  expect @list.items().list() == @order and @list.size == @order.size
  expect @list.first() == @order.first() and @list.last() == @order.last()
  for at, item in @order {
    expect u64(@list.label(item)) == @linked.label(item.slot)
    expect @list.previous(item) == @order.get(at - 1) and @list.next(item) == @order.get(at + 1)
  }
}

pub fn Twins.slot_at(self, at: Int) -> u32 { @order.get(at)?.slot else linked.ends }

pub fn plain(change: Relabeling) -> Change {
  Change { slot: change.item.slot, from: u64(change.from), to: u64(change.to) }
}

// Names the place that has `at` items before it, from one side or the other.
fn Twins.place(self, at: Int, is_after: Bool) -> Place {
  if is_after {
    return if at == 0 { :first } else { :after(@order[at - 1]) }
  }

  if at == @order.size { :last } else { :before(@order[at]) }
}
