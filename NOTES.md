# Notes

## Open questions about the spec
None.

## Rules that must always hold
1. Comparing two current labels always agrees with the list's order.
2. Nothing is relabeled while a free label exists at the insertion point. A moved run disturbs no
   other item while there's a free label for each of its own.
3. Every changed label is reported, once, and nothing else is. So my saved copies stay exactly in
   step.
4. When there's no gap, only the smallest aligned range that's sparse enough is spread out, and
   relabelings stay few on average, wherever I insert.
5. My items stay in the order that I put them in, and none is lost or doubled. Emptying a list
   removes them all, whatever was done to it before. A removed item is never mistaken for another.
6. A call that's refused changes nothing and reports nothing.
7. If I save a list's current labels as README.md says, and reopen them in any order, I get the
   list's order back with exactly the same labels, and no report.
8. Whatever labels I reopen, each record is in the list once, and my saved labels match the list's
   once I've applied the reports. Records go by label, lowest first, and those with none come last.
   Ties stay in the order given. All these rules then hold for that list too.
9. Emptying one list changes no other, not even a copy that I made of it earlier.
10. A list reopened from only unlabeled records has about as much room to grow at either end as one
    built by adding them.

## Other rules
- A group is the word's high half, and nothing more: the items that share those 32 bits.
- A move relabels the run, and not the items that it passes. The run's own labels may change even
  where there are free ones, since rule 2 is about the items that stay.
- At the front of the list, the range that's spread is one that starts at 0.
- An item that's put at either end goes one group past its neighbor, while plenty of labels are free
  there. Otherwise, which free label an item gets isn't promised, but the same calls give the same
  labels.

### Reopening
- The unlabeled records share the free labels at the end with any repeats of the highest label.
- Repeats and unlabeled records leave free labels between them, as a moved run does.
- The places that have enough free labels are filled first. Then the crowded ones are mended, each as
  if its records arrived together just after the holder. So a spread counts the records that have
  labels by then, and a place where an earlier spread has freed enough labels needs none of its own.
  They're mended from the lowest up, but that order isn't promised.
- If no record has a label, they start at 2^63 and go one group apart, as if they were added at the
  end, and more than 2^30 go closer. Those exact labels aren't promised.
