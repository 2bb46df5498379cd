// Ways to use a list, from the easiest to the hardest, for the benchmark and test/scale.stet.
import precedence { Item, Place }
import random
import ./caller { Caller }

pub type Workload =
  | append
  | prepend
  | queue         // Appends, and removes the first once there are 1,000.
  | scattered     // Inserts after a random item.
  | after_newest  // Inserts after the item that was inserted last, as typing does.
  | before_newest
  | eight_cursors   // Takes turns to type in eight places.
  | zigzag          // Always inserts between the two newest items, which uses up any gap.
  | move_scattered  // Moves short runs to random places.
  | move_zigzag     // Moves items from the front into a zigzag.

// Makes a workload's calls, and counts its relabelings.
pub type Driver {
  pub readonly caller: Caller,
  rng: random.Rng = random.new(1),
  own_reports: Int = 0,  // The one that each moved item has to have.
}

// Returns a driver whose list is ready for the workload.
pub fn Driver.new(workload: Workload, calls: Size) -> Driver {
  size = if workload is :move_scattered | :move_zigzag { calls + 9 } else { 9 }
  Driver { caller: Caller.new(size) }
}

pub fn Driver.run(edit self, workload: Workload, calls: Size) {
  for call in 0..calls {
    newest = @caller.items[@caller.items.size - 1]
    match workload {
      :append => _ = @caller.insert(:last)
      :prepend => _ = @caller.insert(:first)
      :queue => {
        _ = @caller.insert(:last)
        if call >= 991 { @caller.dequeue() }
      }
      :scattered => _ = @caller.insert(:after(@random_item()))
      :after_newest => _ = @caller.insert(:after(if call == 0 { @caller.items[0] } else { newest }))
      :before_newest => _ = @caller.insert(:before(newest))
      :eight_cursors => _ = @caller.insert(:before(@caller.items[call % 8 + 1]))
      :zigzag => _ = @caller.insert(zigzag(call, newest))
      :move_scattered => @move_random_run()
      :move_zigzag => {
        moved_last = if call == 0 { newest } else { @caller.items[call - 1] }
        @move_run(@caller.items[call], @caller.items[call], 1, zigzag(call, moved_last))
      }
    }
  }
}

// Moves the first count items that were inserted to just after the newest. They must still be in a
// row.
pub fn Driver.move_oldest(edit self, count: Size) {
  @move_run(
    @caller.items[0],
    @caller.items[count - 1],
    count,
    :after(@caller.items[@caller.items.size - 1]),
  )
}

pub fn Driver.relabelings(self) -> Int { @caller.reports() - @own_reports }

pub fn Driver.random_item(edit self) -> Item { @caller.items[@rng.below(@caller.items.size)] }

fn zigzag(call: Int, item: Item) -> Place {
  if call % 2 == 0 { :before(item) } else { :after(item) }
}

fn Driver.move_random_run(edit self) {
  first = @random_item()
  target = @random_item()
  var last = first, count = 1
  while count < 4 and @caller.list.next(last) is some(next) and next != target {
    last = next
    count += 1
  }

  @move_run(first, last, count, :before(target))
}

fn Driver.move_run(edit self, first: Item, last: Item, count: Int, place: Place) {
  before = @caller.reports()
  @caller.move_run(first, last, place)
  @own_reports += min(@caller.reports() - before, count)
}
