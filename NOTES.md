# Notes

## Open questions about the spec
None.

## Rules that must always hold
1. Comparing two current labels always agrees with the list's order.
2. Nothing is relabeled while a free label exists at the insertion point. A moved run disturbs no
   other item while there's a free label for each of its own.
3. Every changed label is reported, once, and nothing else is. So my saved copies stay exactly in
   step.
4. When there's no gap, only the smallest aligned range that's sparse enough is spread out, and
   relabelings stay few on average, wherever I insert.
5. My items stay in the order that I put them in. None is lost or doubled, and a removed one is never
   mistaken for another.
6. A call that's refused changes nothing and reports nothing.
7. Reopening a list's current labels, in any order, gives the same order with exactly the same
   labels, and reports nothing.
8. Whatever labels I reopen, each record is in the list once, and my saved labels match the list's
   once I've applied the reports. Records go by label, lowest first, and those with none come last.
   Ties stay in the order given. All these rules then hold for that list too.
9. An emptied list has no items, whatever was done to it before. They count as removed, for rule 5.
10. Emptying one list changes no other, not even a copy that I made of it earlier.
11. Labels that I save as README.md says reopen in the same order, unchanged, with no report.
12. A list reopened from only unlabeled records has about as much room to grow at either end as one
    built by adding them.

## Other rules
- A group is the word's high half, and nothing more: the items that share those 32 bits.
- A range is sparse enough for n items, counting those that are arriving, if it has more than n × n
  labels.
- A moved item's own label may change though there's room. Rule 2 is about the items that stay.
- A move relabels the run, and not the items that it passes.
- A list needn't recognize another list's Item, and README.md has to warn of that.
- The range that's spread is the one around the label just before the insertion point. At the front of
  the list, it's the one that starts at 0.
- If a call has more than one thing wrong, `unknown_item` comes first, and then `backward_run`
  or `full`.
- An item that's put at either end goes one group past its neighbor, while there's plenty of room.
  Otherwise, which free label an item gets isn't promised, but the same calls give the same labels.
- No item's label is ever 0, so a caller can use 0 to mean that it has none.

### Reopening
- Any 64-bit word is accepted, and 0 means no label. More records than a list can hold are refused as
  `full`. The items are new ones.
- The first record given with a label is its holder. Its repeats need labels between it and the next
  higher saved label. The unlabeled records need labels at the end, where they share the room with
  any repeats of the highest label.
- If each such place has a free label for every record that needs one, every holder keeps its label,
  however close together they are. The newcomers leave room between them, as a moved run does.
- The places that have room are filled first. Then the crowded ones are mended, each as if its
  records arrived together just after the holder. So a spread counts the records that have labels by
  then, and a place that an earlier spread has made room in needs none of its own. They're mended
  from the lowest up, but that order isn't promised.
- If no record has a label, they start at 2^63 and go one group apart, as if they were added at the
  end. More than 2^30 go closer, and leave the top quarter of the labels free. The room is promised,
  but not the labels.
- A record is reported exactly when it ends with another label than the one given: once, from the
  given label to the final one, with its index among the records.
- It costs about as much as sorting the labels, however they repeat or crowd. The list takes no more
  memory than one built by insertions.

### Emptying
- `clear` works on any list. It's never refused, and reports nothing.
- Slots and labels start over: the same edits give the same slots, labels and reported changes as in
  a new list. Its Items needn't equal a new list's, since old ones have to stay removed.
- The list then takes about as little memory as a new one. Removing items one by one needn't give
  any back.
- It takes the time to give all that memory back, which depends on the most items that the list has
  held since it was last emptied. With few of them left, that's longer than removing those few.
- The exception is a list that has had 2^31 or more removals and emptyings in all, whose slots may be
  worn, even if just one was busy. It keeps 16 bytes for each slot up to the highest worn one, which
  at worst is all of them, and `clear` reads every slot. A slot that has run out of generations is
  still skipped.
