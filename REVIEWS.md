# Reviews

## 2027-01-07, at d18f0e8
**No bug was found.** Everything was tried from a separate program that imports the package.

### What was tried
- **Order, refusals, reports and spreading.** 3,000 reopened lists had 400 random calls each, in an
  optimized build, and a separate model in Python checked every step. The labels repeated or crowded
  at 0, at the highest word, at powers of two and across a group's edge. The calls included removed
  items, bad runs, 12,800 spreads and 2,300 emptyings. JavaScript and WebAssembly builds gave the
  same answers for 200 of those lists.
- **Few relabelings.** Always inserting in the tighter gap beside the newest item relabeled at most
  18.1 items a call, over three million. Moving runs of up to 100,000 into one another, swapping two
  items again and again, and a queue at either end of the labels all relabeled fewer for each item.
- **Reopening.** A million records took 145 to 243 ms in each of 41 patterns, and 20 million took 4.7 s.
- **Emptying.** Twenty lists that were full at once went from 461 MB to 16 MB. A list that had had
  2^31 real removals and emptyings still started at slot 1, and refused its old Items.
- **A `report` that fails, or reads the list,** doesn't compile, so it can't see a half-made change.

### For the owner to decide
1. **Should README.md say to save all of a call's reports together?** Reopen 1, 2, 3, 4 and insert
   after the first. The reports give 3, 15, 21 and 27. If a crash comes once two are saved, the saved
   labels are 3, 15, 3, 4, which reopen with the second record last. `reopen` can't tell. README.md
   says to compare copies only after a call, but its section on saving doesn't mention this.
2. **Should a list refuse an Item that isn't its own?** README.md warns of each of these, but none
   gives an error, and the first is easy to do with one list for each project.
   - Add one item to each of two new lists. `b.remove(item_of_a)` succeeds, and removes b's item.
   - Copy a list, insert y, go back to the copy and insert z. Then y equals z.
   - Reopen a list whose second item was put first. Each old Item is then the other record's.
3. **Is it all right that one worn slot can stop the whole list from shrinking?** This is NOTES.md's
   second question, and its worst case needs only one busy slot. After nearly 2^31 insertions and
   removals in slot 1, `clear` starts every slot that close to worn. Each later million items then
   kept their memory when emptied, which took 9 to 16 ms.
4. **Is a million reports from one insertion all right after an import?** Reopen 1 to 1,000,000 and
   insert after the first, and every label changes. README.md warns of it, and it happens once.
5. **May `clear` be slower than removing, when almost nothing is left?** With one item left of ten
   million it took 3.5 ms, where NOTES.md says "no longer than removing the items one by one". It
   has all their memory to give back, so this looks unavoidable.
