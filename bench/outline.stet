// A large outline that's being edited by a caller who keeps a saved copy of every label.
import precedence { Item, Label, Place }
import random
import ./caller { Caller }

const cursor_count = 8
const recent_count = 1024
const longest_burst = 100
const longest_run = 20

// Where a burst of insertions has got to, and how many it has left.
data Cursor { item: Item, left: Int }

pub type Editor {
  pub readonly caller: Caller,
  rng: random.Rng = random.new(1),

  recent: [Item; recent_count],  // The latest to be inserted or moved. Some may have been removed.
  touches: Int = 0,
  cursors: [Cursor; cursor_count],
  turns: Int = 0,
  crowded: Item,  // The newest item in the crowded spot.

  pub readonly earlier: Int = 0,  // The comparisons whose answer was yes.
  pub readonly digest: u64 = 0,   // Of every label that a walk has passed, in order.
}

// Adds `size` items at the end of a new list.
pub fn Editor.new(size: Size) -> Editor {
  require size >= 1

  caller = Caller.new(size)
  middle = caller.items[size / 2]
  Editor {
    caller,
    recent: [middle; recent_count],
    cursors: [Cursor { item: middle, left: 0 }; cursor_count],
    crowded: middle,
  }
}

pub fn Editor.make_calls(edit self, calls: Size) {
  for _ in 0..calls {
    match @rng.below(100) {
      0..=29 => @compare(@recent_item(), @recent_item())
      30..=59 => @compare(@any_item(), @any_item())
      60..=84 => @insert_somewhere()
      85..=94 => @remove_any()
      else => @move_some_run()
    }
  }
}

// Goes through the whole list, and panics unless the saved labels rise.
pub fn Editor.walk(edit self) {
  var previous = Label(0), count = 0, digest = @digest
  for item in @caller.list.items() {
    label = @caller.saved_label(item)
    if label <= previous { panic("the saved labels are out of order") }
    previous = label
    count += 1
    digest = digest.rotate_left(1) ^ u64(label)
  }

  if count != @caller.items.size {
    panic("the walk passed {count} of {@caller.items.size} items")
  }

  @digest = digest
}

fn Editor.compare(edit self, a: Item, b: Item) { @earlier += Int(@caller.list.precedes(a, b)) }

fn Editor.insert_somewhere(edit self) {
  match @rng.below(20) {
    0 => {
      if not @caller.list.has(@crowded) { @crowded = @recent_item() }
      @crowded = @insert(if @rng.below(2) == 0 { :before(@crowded) } else { :after(@crowded) })
    }
    1..=4 => _ = @insert(:after(@any_item()))
    else => @continue_burst()
  }
}

fn Editor.continue_burst(edit self) {
  turn = @turns % cursor_count
  @turns += 1
  var cursor = @cursors[turn]
  if cursor.left == 0 or not @caller.list.has(cursor.item) {
    item = if @rng.below(5) == 0 { @any_item() } else { @recent_item() }
    cursor = Cursor { item, left: @rng.between(1, longest_burst) }
  }

  @cursors[turn] = Cursor { item: @insert(:after(cursor.item)), left: cursor.left - 1 }
}

fn Editor.insert(edit self, place: Place) -> Item {
  item = @caller.insert(place)
  @touch(item)
  item
}

fn Editor.remove_any(edit self) {
  if @caller.items.size > 1 { @caller.swap_remove(@rng.below(@caller.items.size)) }
}

fn Editor.move_some_run(edit self) {
  first = if @rng.below(2) == 0 { @recent_item() } else { @any_item() }
  last = @item_past(first, @rng.below(longest_run))
  is_near = @rng.below(2) == 0
  target = if is_near { @item_past(last, @rng.between(1, longest_run)) } else { @any_item() }
  @caller.move_run(first, last, :after(target)) catch :place_inside_run {}
  @touch(first)
}

// Returns the item that's so many steps on, or the last if the list ends first.
fn Editor.item_past(self, start: Item, steps: Int) -> Item {
  var item = start
  for _ in 0..steps { item = @caller.list.next(item) else break }
  item
}

fn Editor.touch(edit self, item: Item) {
  @recent[@touches % recent_count] = item
  @touches += 1
}

fn Editor.any_item(edit self) -> Item { @caller.items[@rng.below(@caller.items.size)] }

fn Editor.recent_item(edit self) -> Item {
  item = @recent[@rng.below(recent_count)]
  if @caller.list.has(item) { item } else { @any_item() }
}
