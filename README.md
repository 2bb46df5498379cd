# precedence

An ordered list that says which of two items comes first by comparing two 64-bit labels. It suits a
layer panel, an outline or a build queue, whose order keeps changing.

A new item takes a free label between its neighbors'. If there's none, the smallest aligned range of
labels around it that's sparse enough is spread out. Each label that changes is reported to you, so
you can keep copies in your own records and compare them without the list.

## Using it
Add the package with `stet add PATH/TO/THIS/FOLDER local/precedence`.

```stet
import local/precedence { Item, Label, OrderedList }

fn main() {
  var list = OrderedList.new(), saved = Map<Item, Label>()

  // Save each new item's label, and apply every change that's reported.
  sky = list.insert(:last, change => { saved[change.item] = change.to })
  saved[sky] = list.label(sky)
  sea = list.insert(:after(sky), change => { saved[change.item] = change.to })
  saved[sea] = list.label(sea)
  Console.print("{list.precedes(sky, sea)} {saved[sky] < saved[sea]}")  // true true

  list.move(sea, :first, change => { saved[change.item] = change.to })
  Console.print("{list.precedes(sky, sea)} {saved[sky] < saved[sea]}")  // false false
}
```

demo/main.stet is a small layer panel. Build and run it with
`stet build demo/main.stet -o tmp/demo && tmp/demo`.

| Call | What it does |
|-|-|
| `insert(place, report)` | Adds an item at `:first`, `:last`, `:before(item)` or `:after(item)`, and returns it. |
| `move_run(first, last, place, report)` | Moves the items from `first` to `last`, including both. Moving them to where they already are changes nothing. |
| `move(item, place, report)` | Moves one item. |
| `remove(item)` | Removes an item, and changes no other label. |
| `precedes(a, b)` | Says whether `a` comes before `b`. |
| `label(item)` | Returns the item's current label. Its halves are `group()` and `position()`, and `u64(label)` is the word. |
| `items()`, `first()`, `last()`, `next(item)`, `previous(item)` | Go through the list. |
| `has(item)`, `size` | Say what's in it. |

- **Reports.** `report` gets a `Relabeling { item, from, to }` once for each label that changes,
  including those of moved items. A new item isn't reported. If you keep no copies, pass `_ => {}`.
  Compare your copies only after the call has returned, since one item's new label may be another's
  old one.
- **Items.** The list holds no values. Keep yours in a Map whose keys are Items, or in a List that's
  indexed by `item.slot`. Nothing ties an Item to one list, so use it only with the one that it came
  from.
- **Failures.** A call fails with `:unknown_item` for a removed item, `:backward_run` if `last` comes
  before `first`, `:place_inside_run`, or `:full` once 2^32 - 1 slots are used up. It then changes
  nothing and reports nothing.

## Speed
An item takes about 23 bytes: 16 for its label and identity, and the rest in blocks of up to 29 slot
numbers, which keep the order. That's 20 in all if you only add at the ends, and about 40 if every
block is as empty as it can get. The list never shrinks.

Comparing and removing take constant time. An insertion relabels O(log n) items on average, though a
rare one can relabel most of the list. Moving a run costs about as much as inserting its items. To go
through a long list, use `items()`, which is quicker than calling `next` again and again.

These times are from one machine, for a caller that saves every label, and on a large list they're
mostly spent waiting for memory.

bench/outline.stet edits an outline, which grows from a million items to 5.5 million over thirty
million mixed calls, and walks it after every million. The calls take 6.8 s and the walks 1.0 s. The
peak memory is 209 MB, of which about 120 is the list's. To measure your own machine, run
`stet build bench/edit_outline.stet -o tmp/outline && tmp/outline`.

This table is for a million calls of one kind, from
`stet build bench/main.stet -o tmp/bench && tmp/bench`.

| Workload | ns a call | Other items relabeled a call |
|-|-:|-:|
| `precedes`, on random items | 18 | |
| Adding at either end | 35 to 50 | 0 |
| Inserting in one place, as in typing | 40 | 0.9 to 1.4 |
| Inserting at random | 280 | 0.35 |
| Typing in eight places in turn | 175 | 13 |
| Always inserting between the two newest items | 160 | 17 (21 over 20 million calls) |
| Moving runs of four at random | 1,000 | 0 |

## What's proved
The arithmetic on labels is proved, and the code in spacing.stet can't panic.
- Comparing two labels is the same as comparing their groups, and then their positions.
- Given a gap, labels are found in it exactly when it has a free one for each item. They rise, and
  lie inside the gap.
- Given a label and a count of items, the masks give the smallest aligned range that holds the label
  and has more than count × count labels.
- The labels that spread those items over the range rise evenly, and lie inside it.

## What's only tested
The list itself is only tested: keeping the order in blocks, finding the gap, counting a range's
items, writing labels and reporting them. So these three promises are tested, and not proved:
- Comparing two current labels always agrees with the list's order.
- No other item is relabeled while there's a free label for each one that's inserted or moved.
- Every changed label is reported, once.

model.tests checks them against a plain List after every step of generated insertions, moves and
removals. It also checks that the range that's spread is the smallest, and that a refused move changes
nothing. Generated edits also have to give the same slots, labels and reports as the simpler linked
list in linked.tests. test/scale.stet checks saved labels and limits the count of relabelings over a
million calls of each workload, and checks that the outline above gives the linked list's answers.

The O(log n) average is the usual result for this method, and isn't proved here. `:full` is
tested on lists with a few slots. The list's indexes and sums are checked at run time.
