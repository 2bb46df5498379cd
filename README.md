# precedence

This package keeps an ordered list, and says which of two items comes first by comparing two 64-bit
labels. It suits a layer panel, an outline or a build queue, whose order keeps changing.

A new item takes a free label between its neighbors'. If there's none, a small range of labels around
it is spread out. Each label that changes is reported to you, so you can keep copies in your own
records, compare them without the list, and rebuild the list from them after a restart.

## Using it
Add the package with `stet add PATH/TO/THIS/FOLDER local/precedence`.

```stet
import local/precedence { Item, Label, OrderedList }

fn main() {
  var list = OrderedList.new(), saved = Map<Item, Label>()

  // Save each new item's label, and apply every change that's reported.
  sky = list.insert(:last, change => { saved[change.item] = change.to })
  saved[sky] = list.label(sky)
  sea = list.insert(:after(sky), change => { saved[change.item] = change.to })
  saved[sea] = list.label(sea)
  Console.print("{list.precedes(sky, sea)} {saved[sky] < saved[sea]}")  // true true

  list.move(sea, :first, change => { saved[change.item] = change.to })
  Console.print("{list.precedes(sky, sea)} {saved[sky] < saved[sea]}")  // false false
}
```

| Call | What it does |
|-|-|
| `insert(place, report)` | Adds an item at `:first`, `:last`, `:before(item)` or `:after(item)`, and returns it. |
| `move_run(first, last, place, report)` | Moves the items from `first` to `last`, including both. Moving them to where they already are changes nothing. |
| `move(item, place, report)` | Moves one item. |
| `remove(item)` | Removes an item. |
| `precedes(a, b)` | Says whether `a` comes before `b`. |
| `label(item)` | Returns the item's current label. Its halves are `group()` and `position()`, and `u64(label)` is the word. |
| `items()`, `first()`, `last()`, `next(item)`, `previous(item)` | Go through the list. |
| `has(item)`, `size` | Say what's in it. |
| `OrderedList.reopen(labels, report)` | [Makes a list from saved labels](#saving-and-reopening), and returns it with each record's item. |
| `clear()` | [Removes every item](#emptying-a-list). |

**`report` gets a `Relabeling { item, from, to }` for each label that changes,** including those of
moved items. A new item isn't reported. If you keep no copies, pass `_ => {}`. Compare your copies
only after the call has returned, since one item's new label may be another's old one.

**The list holds no values.** Keep yours in a Map whose keys are Items, or in a List that's indexed
by `item.slot`.

**Use an Item only with the list that it came from.** Another list may take it for one of its own,
and remove or move that. If you undo by going back to a copy of the list, drop the Items that were
made since, because new ones may equal them.

**A call that's refused changes nothing and reports nothing.** It fails with the first of these
reasons that applies.
- `:unknown_item` means that one of its items has been removed.
- `:backward_run` means that `last` comes before `first`.
- `:place_inside_run` means that the place is between two of the items that are being moved.
- `:full` means that all 2^32 - 1 slots are used up, or that `reopen` was given more records than that.

demo/main.stet is a small layer panel, which you can run with `stet run demo/main.stet`.

## Saving and reopening
Save each record's label, and give them all to `reopen` after a restart, in any order. It can't tell
that labels are damaged, and gives the wrong order with no error. So follow the three rules that come
after this example.

```stet
import local/precedence { Label, OrderedList }

data Row { name: Text, word: u64 }

fn main() {
  // Save each item's label with its record.
  var before = OrderedList.new()
  sea = before.insert(:last, _ => {})
  sky = before.insert(:first, _ => {})
  var rows = [("Sea", sea), ("Sky", sky)].map(((name, item)) => {
    Row { name, word: u64(before.label(item)) }
  })

  rows.push(Row { name: "Boat", word: 0 })  // This one was imported, and has no label.

  // After a restart there are only the rows. Rewrite each one that's reported in memory, and
  // save them all together once the call has returned.
  (list, items) = OrderedList.reopen(rows.map(row => Label(row.word)), (index, change) => {
    rows[index].word = u64(change.to)
    Console.print("Rewrote {rows[index].name}")  // Rewrote Boat
  })

  // items[1] is the item for rows[1], and so on.
  Console.print("{list.precedes(items[1], items[0])} {list.last() == items[2]}")  // true true
}
```

### Save labels, not Items
The reopened list's items are new ones, and it may mistake an Item from before the restart for
another record's. So never save an Item or its slot.

### Save all 64 bits
A label needs all 64 bits, unsigned. A new list's very first label is 2^63.
- **A floating-point number rounds it.** That includes a JavaScript number, and a JSON number that
  JavaScript reads. Close labels become the same one, and their records reopen out of order.
- **A signed 64-bit number can't hold it.** A store may refuse it, or make it floating point, as
  SQLite does. If it wraps to a negative number, it sorts before the lower labels.

If your store has no unsigned 64-bit type, use one of these two forms. Each comes back exact, and
sorts in the list's order.

```stet
import local/precedence { Label, OrderedList }

// As text, padded to 20 digits. Reading gives none if the text isn't a 64-bit word.
fn to_text(label: Label) -> Text { u64(label).zero_pad(20) }
fn from_text(text: Str) -> Label? { Label(try text.to_u64()) }

// As a signed 64-bit number that's 2^63 less.
const offset: i128 = 1 << 63
fn to_signed(label: Label) -> Int { Int(i128(u64(label)) - offset) }
fn from_signed(number: Int) -> Label { Label(u64(i128(number) + offset)) }

fn main() {
  var list = OrderedList.new()
  sea = list.label(list.insert(:last, _ => {}))
  (text, number) = (to_text(sea), to_signed(sea))
  Console.print("{text} {number}")  // 09223372036854775808 0
  Console.print("{from_text(text) == sea} {from_signed(number) == sea}")  // true true

  no_label = Label(0)
  Console.print(to_text(no_label))  // 00000000000000000000
  Console.print("{to_signed(no_label)}")  // -9223372036854775808
}
```

- **A signed 0 is a real label,** so don't make it a column's default. "No label" becomes twenty
  zeros as text, and -2^63 as a signed number. Your store sorts those first, though `reopen` puts
  them last.
- **Keep the form's type.** The text needs a text column, and the signed number a 64-bit integer
  all the way there and back. It's rounded in floating point too, so use the text in JSON.

### Save each call whole
Save all of one call's reports together, with the new item's label, or none of them. That goes for
moves, and for the reports of `reopen` too. So collect them, and write them in one transaction once
the call has returned.

Old labels and new ones don't agree with each other. Inserting after the first of 1, 2, 3, 4 reports
3, 15, 21 and 27. A program that stops once it has written two leaves 3, 15, 3, 4, and those reopen
with the second record last.

```stet
import local/precedence { Item, Label, OrderedList, Place }

// A label to save, for the record with this number.
data Write { record: Size, label: Label }

type Panel { list: OrderedList, records: Map<Item, Size> }

// Here and below, `save` has to store all of its writes or none, even if the program stops.
fn Panel.open(saved: [Label], save: fn([Write])) -> Panel {
  var writes = List<Write>(), records = Map<Item, Size>()
  (list, items) = OrderedList.reopen(saved, (record, change) => {
    writes.push(Write { record, label: change.to })
  })

  save(writes)
  for record, item in items { records[item] = record }
  Panel { list, records }
}

fn Panel.insert(edit self, place: Place, save: fn([Write])) {
  var writes = List<Write>()
  item = @list.insert(place, change => {
    writes.push(Write { record: @records[change.item], label: change.to })
  })

  record = @records.size
  @records[item] = record
  writes.push(Write { record, label: @list.label(item) })
  save(writes)
}

// This stands for one transaction in your own store.
fn apply(edit store: List<Label>, writes: [Write]) {
  for write in writes {
    store.grow_to(write.record + 1, Label(0))
    store[write.record] = write.label
  }
}

fn main() {
  var store: List<Label> = [Label(1), Label(2), Label(3), Label(4)]
  var panel = Panel.open(copy store, writes => apply(edit store, writes))
  first = panel.list.first() else panic("there are four records")
  panel.insert(:after(first), writes => apply(edit store, writes))
  Console.print("{store.map(label => u64(label))}")  // [3, 15, 21, 27, 9]
}
```

Save the calls in the order that you made them, removals included, and skip none. If a save fails,
the list is ahead of your store. So repeat that save before any later one, or drop the list and
reopen from the store.

### Repeated or missing labels
`reopen` accepts any words, and 0 means that a record has no label. Records go by label, those with
none come last, and ties stay in the order given.

The first record given with a label is its holder. Its repeats get labels between it and the next
higher saved one, and unlabeled records get theirs at the end. Where a place has too few free labels,
a range around its holder is spread, as for a moved run. `report` gets the index of each record whose
label changes, and a `Relabeling` whose `from` is the label that you gave, even if that's 0.

To import records, give them in order with no labels. The list then has about as much room to grow as
one built by adding them at the end. Don't number them 1, 2, 3, since labels that are merely close
together are left alone. The first insertion among those may relabel them all, and they leave no free
labels at the front.

## Emptying a list
`clear()` removes every item at once, and the list starts over. It then takes about as little memory
as a new one, and the same edits give the same slots, labels and reported changes. Old Items stay
removed, so its new Items aren't equal to a new list's. A copy that you made earlier keeps its items.

```stet
import local/precedence { OrderedList }

fn main() {
  var jobs = OrderedList.new()
  cancelled = jobs.insert(:last, _ => {})
  jobs.clear()

  job = jobs.insert(:last, _ => {})
  Console.print("{jobs.size} {job.slot} {jobs.has(cancelled)}")  // 1 1 false
}
```

**After two billion removals, a list may not quite start over.** An Item has 32 bits to tell it from
the others that have had its slot. Once a list has had 2^31 removals and emptyings in all, some slots
may be worn, even if just one was busy. `clear` then keeps 16 bytes for each slot up to the highest
worn one, which at worst is all of them, and reads every slot, which takes about 4 ms for a million.
A slot that has used up its 32 bits is skipped. If that matters, replace the list with a new one, and
drop all your old Items.

## What's proved
These hold for every list and every sequence of calls. The claims are on the calls in precedence.stet.
- **Labels agree with the order.** Of two items, the one with the lower current label comes first,
  and `precedes` says so. No label is 0. Comparing two labels is the same as comparing their groups,
  and then their positions.
- **Nothing is relabeled while there's a free label.** If the place has one for each item that's
  inserted or moved, no other item's label changes. A removal changes none.
- **Every changed label is reported, once, and nothing else is,** with its item and its old and new
  labels. That goes for `reopen` too. So a saved copy is current once a call's reports are applied.
- **Spreading stays local.** The only other items that an insertion or a move can relabel are in the
  smallest aligned range that's sparse enough, around the label just before the place. A range is
  sparse enough for n items, counting those that are arriving, if it has more than n × n labels.
- **Items stay where you put them.** No item is lost or doubled, and a removed one is never in the
  list again. `has`, `size`, `first`, `last`, `next`, `previous` and `items()` all give that order.
- **A reopened list has each record once, in the order described above.** If every place has enough
  free labels, every holder keeps its own. So a list's own labels reopen unchanged, with no report.
- **An import has room to grow.** If no record has a label, half of all labels are left free before
  the first item, and a quarter after the last. Neighbors are at least 2^32 apart, or 2^30 if there
  are more than 2^30 records.
- **`clear` removes every item, and is never refused.** If the list has had fewer than two billion
  edits, it's then the same as a new one, apart from two numbers that tell new items from old ones.
- **A call is refused exactly when "Using it" says,** and then has no effect.
- **No call panics or loops forever,** unless memory runs out or your own `report` does so.
  proved.stet shows that with a `report` that only stores what it's given.

A build still keeps about 80 run-time checks on indexes and sums, which `stet add` mentions. They're
proved never to fail, but an importer's `must not panic` counts them and refuses these calls. Use
`must only panic explicitly` instead.

## What's only tested
Generated calls are checked against a plain List in model.tests, and against a simpler linked list in
linked.tests. The scripts in test/ run lists of a million items, and this page's examples. Besides
the proved rules, the tests cover these, which have no proof.
- **The reports reach you.** The proofs say which reports are given to `announce`, a two-line helper.
  It's only tested that this calls your `report`, that nothing else does, and that `reopen` passes
  the right index.
- **Relabelings are few on average.** They're counted over a million calls of each workload, and an
  imported list has to take a million items at either end with none.
- **A spread fills its range evenly, and stays inside it.** Only its arithmetic is proved, in
  spacing.stet.
- **Each item gets the same label and slot as in the linked list.** That covers where `reopen` puts
  repeats and unlabeled records, which labels it changes at a crowded place, and what follows `clear`.
- **Labels that are saved as this page says come back exact,** sort alike in both forms, and reopen
  in order after every transaction.
- **Emptying leaves a copy alone, and gives a worn list its slots back,** so that it isn't refused as
  `:full` too soon.
- **Memory stays small.** No two small blocks are neighbors, and emptied lists give their memory back.

A full list would take about 100 GB, so the tests use one with a few slots. For the same reason, that
`reopen` refuses too many records is proved, but has never been run.

## Speed and memory
An item takes about 23 bytes: 16 for its label and identity, and the rest in blocks of slot numbers,
which keep the order. That's 20 if you only add at the ends, and about 40 at worst. Removing items
one by one gives no memory back.

- **Comparing and removing** take constant time.
- **An insertion** relabels O(log n) items on average, which is the usual result for this method. A
  rare one can relabel most of the list.
- **Moving a run** costs about as much as inserting its items, however short the move. So to take a
  long run past a few items, move those few instead.
- **Going through a long list** is quicker with `items()` than with `next`.
- **Reopening** costs about as much as sorting the labels. A million take 30 to 300 ms, however they
  repeat or crowd. The list is the same size as one built by adding at the end, and the call needs
  about 20 bytes a record more while it runs.
- **Emptying** takes the time to free the most items that the list has held since it was last
  emptied. That's under a millisecond for a million, where removing them takes about 20. With only a
  few left, it's slower than removing those.

The times are from one machine, for a caller that saves every label. This table is for a million
calls of one kind.

| Workload | ns a call | Other items relabeled a call |
|-|-:|-:|
| `precedes`, on random items | 18 | |
| Adding at either end | 35 to 50 | 0 |
| Inserting in one place, as in typing | 40 | 0.9 to 1.4 |
| Inserting at random | 280 | 0.35 |
| Typing in eight places in turn | 175 | 13 |
| Always inserting between the two newest items | 160 | 17 (21 over 20 million calls) |
| Moving runs of four at random | 1,000 | 0 |

The 0 for adding at an end needs free labels there. Without them, it's like any crowded place.

To measure your own machine, run `stet build bench/main.stet -o tmp/bench && tmp/bench`. In the same
way, test/reopen.stet times reopening, test/clear.stet times emptying, and bench/edit_outline.stet
grows an outline from a million items to 5.5 million. Its thirty million mixed calls take 6.8 s, its
thirty walks take 1.0 s, and its peak memory is 209 MB, of which about 120 is the list's.
