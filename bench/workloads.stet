// Ways to use a list, from the easiest to the hardest, for the benchmark and test/scale.stet.
import precedence { Item, Label, OrderedList, Place }
import random

pub type Workload =
  | append
  | prepend
  | queue         // Appends, and removes the first once there are 1,000.
  | scattered     // Inserts after a random item.
  | after_newest  // Inserts after the item that was inserted last, as typing does.
  | before_newest
  | eight_cursors   // Takes turns to type in eight places.
  | zigzag          // Always inserts between the two newest items, which uses up any gap.
  | move_scattered  // Moves short runs to random places.
  | move_zigzag     // Moves items from the front into a zigzag.

// A caller that keeps a copy of every label.
pub type Caller {
  pub readonly list: OrderedList = OrderedList.new(),
  items: List<Item> = [],    // In the order that they were inserted.
  saved: List<Label> = [0],  // By slot.
  rng: random.Rng = random.new(1),
  pub readonly relabelings: Int = 0,  // This leaves out the one that each moved item has to have.
}

// Returns a caller whose list is ready for the workload.
pub fn Caller.new(workload: Workload, calls: Size) -> Caller {
  var caller = Caller {}
  size = if workload is :move_scattered | :move_zigzag { calls + 9 } else { 9 }
  for _ in 0..size { caller.insert(:last) }
  caller
}

pub fn Caller.run(edit self, workload: Workload, calls: Size) {
  for call in 0..calls {
    newest = @items[@items.size - 1]
    match workload {
      :append => @insert(:last)
      :prepend => @insert(:first)
      :queue => {
        @insert(:last)
        if call >= 991 { @list.remove(@items[call - 991]) }
      }
      :scattered => @insert(:after(@random_item()))
      :after_newest => @insert(:after(if call == 0 { @items[0] } else { newest }))
      :before_newest => @insert(:before(newest))
      :eight_cursors => @insert(:before(@items[call % 8 + 1]))
      :zigzag => @insert(zigzag(call, newest))
      :move_scattered => @move_random_run()
      :move_zigzag => {
        moved_last = if call == 0 { newest } else { @items[call - 1] }
        @move_run(@items[call], @items[call], 1, zigzag(call, moved_last))
      }
    }
  }
}

// Moves the first count items that were inserted to just after the newest. They must still be in a
// row.
pub fn Caller.move_oldest(edit self, count: Size) {
  @move_run(@items[0], @items[count - 1], count, :after(@items[@items.size - 1]))
}

// Whether every saved label is current, and they rise from the first item to the last.
pub fn Caller.is_in_step(self) -> Bool {
  var previous = Label(0), count = 0
  for item in @list.items() {
    label = @saved[item.slot]
    if label != @list.label(item) or label <= previous { return false }
    previous = label
    count += 1
  }

  count == @list.size
}

pub fn Caller.random_item(edit self) -> Item { @items[@rng.below(@items.size)] }

fn zigzag(call: Int, item: Item) -> Place {
  if call % 2 == 0 { :before(item) } else { :after(item) }
}

fn Caller.insert(edit self, place: Place) {
  item = @list.insert(place, change => {
    @saved[change.item.slot] = change.to
    @relabelings += 1
  })

  label = @list.label(item)
  if item.slot < @saved.size { @saved[item.slot] = label } else { @saved.push(label) }
  @items.push(item)
}

fn Caller.move_random_run(edit self) {
  first = @random_item()
  target = @random_item()
  var last = first, count = 1
  while count < 4 and @list.next(last) is some(next) and next != target {
    last = next
    count += 1
  }

  @move_run(first, last, count, :before(target))
}

fn Caller.move_run(edit self, first: Item, last: Item, count: Int, place: Place) {
  var reports = 0
  @list.move_run(first, last, place, change => {
    @saved[change.item.slot] = change.to
    reports += 1
  })

  @relabelings += max(reports - count, 0)
}
