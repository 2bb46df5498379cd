# precedence

An ordered list that says which of two items comes first by comparing two 64-bit labels. It suits a
layer panel, an outline or a build queue, whose order keeps changing.

A new item takes a free label between its neighbors'. If there's none, the smallest aligned range of
labels around it that's sparse enough is spread out. Each label that changes is reported to you, so
you can keep copies in your own records and compare them without the list.

## Using it
Add the package with `stet add PATH/TO/THIS/FOLDER local/precedence`.

```stet
import local/precedence { Item, Label, OrderedList }

fn main() {
  var list = OrderedList.new(), saved = Map<Item, Label>()

  // Save each new item's label, and apply every change that's reported.
  sky = list.insert(:last, change => { saved[change.item] = change.to })
  saved[sky] = list.label(sky)
  sea = list.insert(:after(sky), change => { saved[change.item] = change.to })
  saved[sea] = list.label(sea)
  Console.print("{list.precedes(sky, sea)} {saved[sky] < saved[sea]}")  // true true

  list.move(sea, :first, change => { saved[change.item] = change.to })
  Console.print("{list.precedes(sky, sea)} {saved[sky] < saved[sea]}")  // false false
}
```

demo/main.stet is a small layer panel. Build and run it with
`stet build demo/main.stet -o tmp/demo && tmp/demo`.

| Call | What it does |
|-|-|
| `OrderedList.reopen(labels, report)` | Makes a list from saved labels, and returns it with each record's item. See below. |
| `insert(place, report)` | Adds an item at `:first`, `:last`, `:before(item)` or `:after(item)`, and returns it. |
| `move_run(first, last, place, report)` | Moves the items from `first` to `last`, including both. Moving them to where they already are changes nothing. |
| `move(item, place, report)` | Moves one item. |
| `remove(item)` | Removes an item, and changes no other label. |
| `clear()` | Removes every item, and gives the memory back. See below. |
| `precedes(a, b)` | Says whether `a` comes before `b`. |
| `label(item)` | Returns the item's current label. Its halves are `group()` and `position()`, and `u64(label)` is the word. |
| `items()`, `first()`, `last()`, `next(item)`, `previous(item)` | Go through the list. |
| `has(item)`, `size` | Say what's in it. |

- **Reports.** `report` gets a `Relabeling { item, from, to }` once for each label that changes,
  including those of moved items. A new item isn't reported. If you keep no copies, pass `_ => {}`.
  Compare your copies only after the call has returned, since one item's new label may be another's
  old one. On disk, [save each call whole](#save-each-call-whole).
- **Items.** The list holds no values. Keep yours in a Map whose keys are Items, or in a List that's
  indexed by `item.slot`. Nothing ties an Item to one list, so use it only with the one that it came
  from. Another list may take it for one of its own, and remove or move that. If you undo by going
  back to a copy of the list, drop the Items that were made since, because new ones may equal them.
- **Failures.** A call fails with `:unknown_item` for a removed item, `:backward_run` if `last` comes
  before `first`, `:place_inside_run`, or `:full` once 2^32 - 1 slots are used up. It then changes
  nothing and reports nothing.

## Emptying a list
`clear()` removes every item at once. It takes no report, and is never refused.

```stet
import local/precedence { OrderedList }

fn main() {
  var jobs = OrderedList.new()
  cancelled = jobs.insert(:last, _ => {})
  jobs.clear()

  job = jobs.insert(:last, _ => {})
  Console.print("{jobs.size} {job.slot} {jobs.has(cancelled)}")  // 1 1 false
}
```

- **It starts over.** The list takes about as little memory as a new one, and the same edits give
  the same slots, labels and reported changes. A copy that you made earlier keeps its items.
- **Old Items stay removed.** They're refused as `:unknown_item`, even once their slots are used
  again. So an emptied list's Items have a new list's slots, but aren't equal to its Items.
- **After two billion removals, it may keep some memory.** An Item has 32 bits to tell it from the
  others that have had its slot. Once a list has had 2^31 removals and emptyings in all, some slots
  may be worn, even if just one was busy, and it has to remember those. It then keeps 16 bytes for
  each slot up to the highest worn one, which at worst is all of them, and `clear` takes about 4 ms
  for a million slots. A slot that has used up its 32 bits is skipped. If that matters, replace the
  list with a new one, and drop all your old Items.

## Saving and reopening
Save each record's label, and give them all to `reopen` after a restart. It can't tell that labels
are damaged, and gives the wrong order with no error. So [save all 64 bits](#save-all-64-bits), and
[save each call whole](#save-each-call-whole).

**Items don't carry over.** The reopened list's items are new ones, and it may mistake an Item from
before the restart for another record's. So save labels, and never Items or their slots.

```stet
import local/precedence { Label, OrderedList }

data Row { name: Text, word: u64 }

fn main() {
  // Save each item's label with its record.
  var before = OrderedList.new()
  sea = before.insert(:last, _ => {})
  sky = before.insert(:first, _ => {})
  var rows = [("Sea", sea), ("Sky", sky)].map(((name, item)) => {
    Row { name, word: u64(before.label(item)) }
  })

  rows.push(Row { name: "Boat", word: 0 })  // This one was imported, and has no label.

  // After a restart there are only the rows. Rewrite each one that's reported in memory, and
  // save them all together once the call has returned.
  (list, items) = OrderedList.reopen(rows.map(row => Label(row.word)), (index, change) => {
    rows[index].word = u64(change.to)
    Console.print("Rewrote {rows[index].name}")  // Rewrote Boat
  })

  // items[1] is the item for rows[1], and so on.
  Console.print("{list.precedes(items[1], items[0])} {list.last() == items[2]}")  // true true
}
```

- **Order.** Give one label for each record, in any order. Any word will do, and 0 means none.
  Records go by label, and those with none come last. Ties stay in the order given.
- **Labels.** The first record given with a label is its holder. Its repeats get labels between it
  and the next higher saved one, and unlabeled records get theirs at the end. If all those places
  have enough free labels, every holder keeps its own. Where one has too few, the smallest sparse
  range around its holder is spread, as for a moved run. Labels that are merely close together are
  left alone, so the first insertion among 1, 2, 3 and so on may relabel them all.
- **Importing.** If no record has a label, the list has about as much room, at both ends and between
  neighbors, as one built by adding them at the end. Which labels they get isn't promised.
- **Reports.** `report` gets a record's index and a `Relabeling`, once for each record that ends
  with another label than the one you gave. `from` is the one you gave, even if that's 0. So a
  list's own labels reopen with no report.
- **Failure.** More than 2^32 - 1 records fail with `:full`, and nothing is reported.

### Save all 64 bits
**A label needs all 64 bits, unsigned.** A new list's very first label is 2^63.
- **A floating-point number rounds it.** That includes a JavaScript number, and a JSON number that
  JavaScript reads. Close labels become the same one, and their records reopen out of order.
- **A signed 64-bit number can't hold it.** A store may refuse it, or make it floating point, as
  SQLite does. If it wraps to a negative number, it sorts before the lower labels.

If your store has no unsigned 64-bit type, use one of these two forms. Each comes back exact, and
sorts in the list's order.

```stet
import local/precedence { Label, OrderedList }

// As text, padded to 20 digits. Reading gives none if the text isn't a 64-bit word.
fn to_text(label: Label) -> Text { u64(label).zero_pad(20) }
fn from_text(text: Str) -> Label? { Label(try text.to_u64()) }

// As a signed 64-bit number that's 2^63 less.
const offset: i128 = 1 << 63
fn to_signed(label: Label) -> Int { Int(i128(u64(label)) - offset) }
fn from_signed(number: Int) -> Label { Label(u64(i128(number) + offset)) }

fn main() {
  var list = OrderedList.new()
  sea = list.label(list.insert(:last, _ => {}))
  (text, number) = (to_text(sea), to_signed(sea))
  Console.print("{text} {number}")  // 09223372036854775808 0
  Console.print("{from_text(text) == sea} {from_signed(number) == sea}")  // true true

  no_label = Label(0)
  Console.print(to_text(no_label))  // 00000000000000000000
  Console.print("{to_signed(no_label)}")  // -9223372036854775808
}
```

- **No label** becomes twenty zeros as text, and -2^63 as a signed number. A signed 0 is a real
  label, so don't make it a column's default. Your store sorts "no label" first, though `reopen`
  puts those records last.
- **Keep the form's type.** The text needs a text column, and the signed number a 64-bit integer
  all the way there and back. It's rounded in floating point too, so use the text in JSON.

### Save each call whole
**Save all of one call's reports together, with the new item's label, or none of them.** That goes
for moves, and for the reports of `reopen` too. So collect them, and write them in one transaction
once the call has returned.

Old labels and new ones don't agree with each other. Inserting after the first of 1, 2, 3, 4 reports
3, 15, 21 and 27. A program that stops once it has written two leaves 3, 15, 3, 4, and those reopen
with the second record last.

```stet
import local/precedence { Item, Label, OrderedList, Place }

// A label to save, for the record with this number.
data Write { record: Size, label: Label }

type Panel { list: OrderedList, records: Map<Item, Size> }

// Here and below, `save` has to store all of its writes or none, even if the program stops.
fn Panel.open(saved: [Label], save: fn([Write])) -> Panel {
  var writes = List<Write>(), records = Map<Item, Size>()
  (list, items) = OrderedList.reopen(saved, (record, change) => {
    writes.push(Write { record, label: change.to })
  })

  save(writes)
  for record, item in items { records[item] = record }
  Panel { list, records }
}

fn Panel.insert(edit self, place: Place, save: fn([Write])) {
  var writes = List<Write>()
  item = @list.insert(place, change => {
    writes.push(Write { record: @records[change.item], label: change.to })
  })

  record = @records.size
  @records[item] = record
  writes.push(Write { record, label: @list.label(item) })
  save(writes)
}

// This stands for one transaction in your own store.
fn apply(edit store: List<Label>, writes: [Write]) {
  for write in writes {
    store.grow_to(write.record + 1, Label(0))
    store[write.record] = write.label
  }
}

fn main() {
  var store: List<Label> = [Label(1), Label(2), Label(3), Label(4)]
  var panel = Panel.open(copy store, writes => apply(edit store, writes))
  first = panel.list.first() else panic("there are four records")
  panel.insert(:after(first), writes => apply(edit store, writes))
  Console.print("{store.map(label => u64(label))}")  // [3, 15, 21, 27, 9]
}
```

Save the calls in the order that you made them, removals included, and skip none. If a save fails,
the list is ahead of your store. So repeat that save before any later one, or drop the list and
reopen from the store.

## Speed
An item takes about 23 bytes: 16 for its label and identity, and the rest in blocks of up to 29 slot
numbers, which keep the order. That's 20 in all if you only add at the ends, and about 40 if every
block is as empty as it can get. Removing items one by one gives no memory back, but `clear` does.
It reads no item, so it only takes the time to free them: under a millisecond for a million, where
removing them takes about 20. `stet build test/clear.stet -o tmp/clear && tmp/clear` measures that.
The items that were removed earlier count too, so with one left of ten million it takes a few
milliseconds, which is longer than removing that one.

Comparing and removing take constant time. An insertion relabels O(log n) items on average, though a
rare one can relabel most of the list. Moving a run costs about as much as inserting its items,
however short the move. So to take a long run past a few items, move those few instead. To go
through a long list, use `items()`, which is quicker than calling `next` again and again.

Reopening costs about as much as sorting the labels. A million take 30 to 300 ms, however they
repeat or crowd, which `stet build test/reopen.stet -o tmp/reopen && tmp/reopen` measures. The list
is the same size as one built by adding at the end, and the call needs about 20 bytes a record more
while it runs.

These times are from one machine, for a caller that saves every label, and on a large list they're
mostly spent waiting for memory.

bench/outline.stet edits an outline, which grows from a million items to 5.5 million over thirty
million mixed calls, and walks it after every million. The calls take 6.8 s and the walks 1.0 s. The
peak memory is 209 MB, of which about 120 is the list's. To measure your own machine, run
`stet build bench/edit_outline.stet -o tmp/outline && tmp/outline`.

This table is for a million calls of one kind, from
`stet build bench/main.stet -o tmp/bench && tmp/bench`.

| Workload | ns a call | Other items relabeled a call |
|-|-:|-:|
| `precedes`, on random items | 18 | |
| Adding at either end | 35 to 50 | 0 |
| Inserting in one place, as in typing | 40 | 0.9 to 1.4 |
| Inserting at random | 280 | 0.35 |
| Typing in eight places in turn | 175 | 13 |
| Always inserting between the two newest items | 160 | 17 (21 over 20 million calls) |
| Moving runs of four at random | 1,000 | 0 |

The 0 for adding at an end needs room there. A new list has it, and so does one that's reopened from
only unlabeled records. Saved labels such as 1, 2, 3 don't leave it: they have none at the front, so
adding there relabels O(log n) items on average, as in any crowded place.

## What's proved
These hold for every list and every sequence of calls, within the limits that follow them. The claims
are on the calls in precedence.stet.
- **Labels agree with the order.** Of two items, the one with the lower current label comes first,
  and `precedes` says so. No label is 0. Comparing two labels is the same as comparing their groups,
  and then their positions.
- **Nothing is relabeled while there's a free label.** If the place has a free label for each item
  that's inserted or moved, no other item's label changes. A removal changes none.
- **Every changed label is reported, once, and nothing else is,** with its item and its old and new
  labels. So a saved copy is current once all of the call's reports have been applied to it.
- **Spreading stays local.** If the place has too few free labels, the only other items that can be
  relabeled are those in the smallest aligned range that's sparse enough, around the label just
  before the place. A range is sparse enough for n items, counting those that are arriving, if it
  has more than n × n labels.
- **Items stay where you put them.** An insertion, a move or a removal does just that to the order.
  No item is lost or doubled, and a removed one is never in the list again. `has`, `size`, `first`,
  `last`, `next`, `previous` and `items()` all give that order.
- **A reopened list has each record once,** by saved label, with the unlabeled last and ties in the
  order given. A record is reported exactly when its label changed, once, with its item and its given
  and final labels. All that's proved here holds for the list's later calls.
- **Reopening keeps your labels if there's room.** If every repeated or unlabeled record has a free
  label where it belongs, the first record given with each label keeps it. So a list's own labels
  reopen unchanged, with no report. Which labels change when there isn't room is only tested.
- **Unlabeled records get room to grow.** If no record has a label, half of all labels are left free
  before the first item, and a quarter after the last. Neighbors are at least 2^32 apart, or 2^30 if
  there are more than 2^30 records. How few reports later calls make is only tested.
- **An emptied list has no items,** and those that it had are never in it again. `clear` is never
  refused. If the list has had fewer than two billion edits, it's then the same as a new one, apart
  from two numbers that tell its next items from its old ones. After more edits than that, it's only
  tested that it gets its slots back, and isn't refused as `:full` too soon.
- **A call is refused exactly when it should be,** with the reason given under "Using it", and
  `:unknown_item` comes before any other. It then reports nothing, and changes no item, label or
  order.
- **No call panics or loops forever,** unless memory runs out or your own `report` does so. That's
  proved with a `report` that only stores what it's given, in proved.stet.

The arithmetic in spacing.stet has proofs of its own. Labels are found in a gap exactly when it has
enough, the masks give the smallest sparse range for a count, and the labels that spread those items
rise evenly inside it.

The proofs have three limits:
- **They say which reports are made, but not that they reach you.** Each goes through `announce`, a
  two-line helper. It's only tested that this calls your `report`, that nothing else does, and that
  `reopen` passes the right index.
- **None ties an Item to its list.** One from another list, or from before a restart, may be taken
  for one of this list's own.
- **An importer's `must not panic` can't use them.** A build keeps about 80 run-time checks on
  indexes and sums, which `stet add` mentions. They're proved never to fail, but that line still
  counts them and refuses these calls. Use `must only panic explicitly`.

## What's only tested
- **Relabelings are few on average.** O(log n) is the usual result for this method, and isn't proved
  here. Nor is it proved that a spread's new labels stay inside the smallest range and fill it
  evenly. model.tests checks that after every step, and test/scale.stet limits the count of
  relabelings over a million calls of each workload.
- **Which free label or slot an item gets.** Generated edits have to give the same slots, labels and
  reports as the simpler linked list in linked.tests, and so does the outline above.
- **Where reopening puts newcomers, and what it spreads.** Generated records have to end with the
  same labels as in linked.tests, where each place's newcomers arrive as a run. If just one place
  has any, model.tests also checks the range, with arithmetic of its own. test/reopen.stet reopens a
  million records in nine patterns, and limits the time loosely.
- **How an imported list grows.** Unlabeled records have to get the labels of a linked list that
  added them at the end. test/reopen.stet adds a million items at either end of such a list, mixed
  with other insertions, and allows no report.
- **Saving labels as this page says.** test/readme.sh tests the code that's shown here. Generated
  labels have to come back exact, and compare alike, as text and as signed numbers. Generated
  records and insertions have to reopen in order, with no report, after every transaction.
- **What follows `clear`.** Generated edits have to give a new linked list's slots, labels and
  reports. Which slots a worn list keeps and skips is tested by setting their generations.
  test/clear.stet limits the time, and the peak memory of twenty emptied lists. That a copy is left
  alone comes from Stet's values, and has a test.
- **Memory.** The figures above rest on no two small blocks being neighbors, which those edits check
  after every call. The times are only measured.

model.tests also checks the proved rules from a caller's side, with a real `report`, against a plain
List. Its generated steps include calls with removed items, and insertions into a list that's full.
That list has a few slots, since a real one would take about 100 GB. For the same reason, that
`reopen` refuses too many records is proved, but has never been run.
