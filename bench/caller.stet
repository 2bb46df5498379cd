// A caller that keeps a saved copy of every label, for the benchmarks and the scripts in test/.
import precedence { Item, Label, OrderedList, Place, Relabeling }

pub type Caller {
  pub readonly list: OrderedList = OrderedList.new(),
  pub readonly items: List<Item> = [],  // Each new one goes at the end.
  dequeued: Size = 0,                   // This many at the start of `items` have been removed.
  saved: Saved = Saved {},
}

// The labels by slot, and how many reports have been applied to them.
type Saved { labels: List<Label> = [0], reports: Int = 0 }

fn Saved.apply(edit self, change: Relabeling) {
  @labels[change.item.slot] = change.to
  @reports += 1
}

// Adds `size` items at the end of a new list.
pub fn Caller.new(size: Size) -> Caller {
  var caller = Caller {}
  for _ in 0..size { _ = caller.insert(:last) }
  caller
}

// Takes over a reopened list. `labels` has each item's saved label, once the reports were applied.
pub fn Caller.of_reopened(
  take list: OrderedList,
  take items: List<Item>,
  labels: [Label],
  reports: Int,
) -> Caller {
  var saved = Saved { labels: List.filled(items.size + 1, Label(0)), reports }
  for record, item in items { saved.labels[item.slot] = labels[record] }
  Caller { list, items, saved }
}

pub fn Caller.saved_label(self, item: Item) -> Label { @saved.labels[item.slot] }

pub fn Caller.reports(self) -> Int { @saved.reports }

pub fn Caller.insert(edit self, place: Place) -> Item {
  item = @list.insert(place, change => @saved.apply(change))
  label = @list.label(item)
  edit labels = @saved.labels
  if item.slot < labels.size { labels[item.slot] = label } else { labels.push(label) }
  @items.push(item)
  item
}

pub fn Caller.move_run(edit self, first: Item, last: Item, place: Place) {
  @list.move_run(first, last, place, change => @saved.apply(change))
}

// Removes the item at this index of `items`, where the last one takes its place.
pub fn Caller.swap_remove(edit self, index: Size) { @list.remove(@items.swap_remove(index)) }

// Removes the first of `items` that's still in the list. The others keep their indexes.
pub fn Caller.dequeue(edit self) {
  @list.remove(@items[@dequeued])
  @dequeued += 1
}

// Whether the list has the caller's items and no others, every saved label is current, and they
// rise from the first item to the last.
pub fn Caller.is_in_step(self) -> Bool {
  var previous = Label(0), count = 0
  for item in @list.items() {
    label = @saved_label(item)
    if label != @list.label(item) or label <= previous { return false }
    previous = label
    count += 1
  }

  held = @items[@dequeued..]
  count == @list.size == held.size and held.all(item => @list.label(item) == @saved_label(item))
}
