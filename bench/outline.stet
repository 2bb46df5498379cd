// A large outline that's being edited by a caller who keeps a saved copy of every label.
import precedence { Item, Label, OrderedList, Place }
import random

const cursor_count = 8
const recent_count = 1024
const longest_burst = 100
const longest_run = 20

// Where a burst of insertions has got to, and how many it has left.
data Cursor { item: Item, left: Int }

pub type Editor {
  pub readonly list: OrderedList,
  saved: List<Label>,  // By slot.
  items: List<Item>,   // In no order, to pick from.
  rng: random.Rng = random.new(1),

  recent: [Item; recent_count],  // The latest to be inserted or moved. Some may have been removed.
  touches: Int = 0,
  cursors: [Cursor; cursor_count],
  turns: Int = 0,
  crowded: Item,  // The newest item in the crowded spot.

  pub readonly earlier: Int = 0,  // The comparisons whose answer was yes.
  pub readonly reports: Int = 0,
  pub readonly digest: u64 = 0,  // Of every label that a walk has passed, in order.
}

// Adds `size` items at the end of a new list.
pub fn Editor.new(size: Size) -> Editor {
  require size >= 1

  var list = OrderedList.new(), saved: List<Label> = [0], items = List<Item>()
  for _ in 0..size {
    item = list.insert(:last, change => { saved[change.item.slot] = change.to })
    saved.push(list.label(item))
    items.push(item)
  }

  middle = items[size / 2]
  Editor {
    list,
    saved,
    items,
    recent: [middle; recent_count],
    cursors: [Cursor { item: middle, left: 0 }; cursor_count],
    crowded: middle,
  }
}

pub fn Editor.make_calls(edit self, calls: Size) {
  for _ in 0..calls {
    match @rng.below(100) {
      0..=29 => @compare(@recent_item(), @recent_item())
      30..=59 => @compare(@any_item(), @any_item())
      60..=84 => @insert_somewhere()
      85..=94 => @remove_any()
      else => @move_some_run()
    }
  }
}

// Goes through the whole list, and panics unless the saved labels rise.
pub fn Editor.walk(edit self) {
  var previous = Label(0), count = 0, digest = @digest
  for item in @list.items() {
    label = @saved[item.slot]
    if label <= previous { panic("the saved labels are out of order") }
    previous = label
    count += 1
    digest = digest.rotate_left(1) ^ u64(label)
  }

  if count != @items.size { panic("the walk passed {count} of {@items.size} items") }
  @digest = digest
}

// Whether the list has every item, under the label that was saved for it.
pub fn Editor.is_in_step(self) -> Bool {
  for item in @items {
    if @list.label(item) != @saved[item.slot] { return false }
  }

  @list.size == @items.size
}

fn Editor.compare(edit self, a: Item, b: Item) { @earlier += Int(@list.precedes(a, b)) }

fn Editor.insert_somewhere(edit self) {
  match @rng.below(20) {
    0 => {
      if not @list.has(@crowded) { @crowded = @recent_item() }
      @crowded = @insert(if @rng.below(2) == 0 { :before(@crowded) } else { :after(@crowded) })
    }
    1..=4 => _ = @insert(:after(@any_item()))
    else => @continue_burst()
  }
}

fn Editor.continue_burst(edit self) {
  turn = @turns % cursor_count
  @turns += 1
  var cursor = @cursors[turn]
  if cursor.left == 0 or not @list.has(cursor.item) {
    item = if @rng.below(5) == 0 { @any_item() } else { @recent_item() }
    cursor = Cursor { item, left: @rng.between(1, longest_burst) }
  }

  @cursors[turn] = Cursor { item: @insert(:after(cursor.item)), left: cursor.left - 1 }
}

fn Editor.insert(edit self, place: Place) -> Item {
  item = @list.insert(place, change => {
    @saved[change.item.slot] = change.to
    @reports += 1
  })

  label = @list.label(item)
  if item.slot < @saved.size { @saved[item.slot] = label } else { @saved.push(label) }
  @items.push(item)
  @touch(item)
  item
}

fn Editor.remove_any(edit self) {
  if @items.size > 1 { @list.remove(@items.swap_remove(@rng.below(@items.size))) }
}

fn Editor.move_some_run(edit self) {
  first = if @rng.below(2) == 0 { @recent_item() } else { @any_item() }
  last = @item_past(first, @rng.below(longest_run))
  is_near = @rng.below(2) == 0
  target = if is_near { @item_past(last, @rng.between(1, longest_run)) } else { @any_item() }
  @list.move_run(first, last, :after(target), change => {
    @saved[change.item.slot] = change.to
    @reports += 1
  }) catch :place_inside_run {}

  @touch(first)
}

// Returns the item that's so many steps on, or the last if the list ends first.
fn Editor.item_past(self, start: Item, steps: Int) -> Item {
  var item = start
  for _ in 0..steps { item = @list.next(item) else break }
  item
}

fn Editor.touch(edit self, item: Item) {
  @recent[@touches % recent_count] = item
  @touches += 1
}

fn Editor.any_item(edit self) -> Item { @items[@rng.below(@items.size)] }

fn Editor.recent_item(edit self) -> Item {
  item = @recent[@rng.below(recent_count)]
  if @list.has(item) { item } else { @any_item() }
}
