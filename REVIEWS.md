# Reviews

## 2027-01-07, at d18f0e8
**No bug was found.** Everything was tried from a separate program that imports the package.

### What was tried
- **Order, refusals, reports and spreading.** 3,000 reopened lists had 400 random calls each, in an
  optimized build, and a separate model in Python checked every step. The labels repeated or crowded
  at 0, at the highest word, at powers of two and across a group's edge. The calls included removed
  items, bad runs, 12,800 spreads and 2,300 emptyings. JavaScript and WebAssembly builds gave the
  same answers for 200 of those lists.
- **Few relabelings.** Always inserting in the tighter gap beside the newest item relabeled at most
  18.1 items a call, over three million. Moving runs of up to 100,000 into one another, swapping two
  items again and again, and a queue at either end of the labels all relabeled fewer for each item.
- **Reopening.** A million records took 145 to 243 ms in each of 41 patterns, and 20 million took 4.7 s.
- **Emptying.** Twenty lists that were full at once went from 461 MB to 16 MB. A list that had had
  2^31 real removals and emptyings still started at slot 1, and refused its old Items.
- **A `report` that fails, or reads the list,** doesn't compile, so it can't see a half-made change.

### For the owner to decide
1. **Should README.md say to save all of a call's reports together?** Reopen 1, 2, 3, 4 and insert
   after the first. The reports give 3, 15, 21 and 27. If a crash comes once two are saved, the saved
   labels are 3, 15, 3, 4, which reopen with the second record last. `reopen` can't tell. README.md
   says to compare copies only after a call, but its section on saving doesn't mention this.
2. **Should a list refuse an Item that isn't its own?** README.md warns of each of these, but none
   gives an error, and the first is easy to do with one list for each project.
   - Add one item to each of two new lists. `b.remove(item_of_a)` succeeds, and removes b's item.
   - Copy a list, insert y, go back to the copy and insert z. Then y equals z.
   - Reopen a list whose second item was put first. Each old Item is then the other record's.
3. **Is it all right that one worn slot can stop the whole list from shrinking?** This is NOTES.md's
   second question, and its worst case needs only one busy slot. After nearly 2^31 insertions and
   removals in slot 1, `clear` starts every slot that close to worn. Each later million items then
   kept their memory when emptied, which took 9 to 16 ms.
4. **Is a million reports from one insertion all right after an import?** Reopen 1 to 1,000,000 and
   insert after the first, and every label changes. README.md warns of it, and it happens once.
5. **May `clear` be slower than removing, when almost nothing is left?** With one item left of ten
   million it took 3.5 ms, where NOTES.md says "no longer than removing the items one by one". It
   has all their memory to give back, so this looks unavoidable.

## 2027-01-07, at 6a407e0
**No bug was found.** This review looked where the one above didn't, from a program that took the
package by `stet add`. What README.md calls proved wasn't checked again.

### What was tried
- **Large lists, long runs and undo.** 35 million calls on 3,000 lists of up to 194,000 items were
  checked against a plain List, for order, steps both ways, refusals and reports. They included runs
  of up to 130,000, 1.3 million spreads and 29,000 swaps with an earlier copy. Between edits the
  lists were emptied, or reopened from labels that were shuffled, rounded, doubled or partly lost.
- **Other builds.** Ten of those lists gave the same reports in a release, a development build,
  JavaScript and valgrind. An importer with `must only panic explicitly` is released, and one with
  `must not panic` is refused, as README.md says.
- **Hidden copies.** A list in a Map, a record or a shared type, Maps whose keys are Items or Labels,
  and removing while stepping all took about linear time. A million calls took at most 0.5 s, or 4 s
  in JavaScript. In `shared_state`, each change copies the list, which takes 2 ms for a million
  items. That library warns of it.
- **Several callers, and a `report` that waits.** Eight tasks on four cores crowded 800,000 items into
  one place in a locked list, and every saved label was current. An insertion whose `report` ran past
  its deadline still finished, and made all 200 reports.
- **Memory.** Ten million items took 20 bytes each, and reopening them took 20 more, besides the
  Items that it returns. Twenty million rounds of moving, removing and inserting added nothing after
  the first five million. Emptying 200 to 100,000 lists that had grown side by side took 400 to
  650 MB down to 22 to 73 MB, and refilling them twice left at most that.

### For the owner to decide
The five questions above are still open. These two are new.

6. **Should README.md warn that a label doesn't fit a signed or a floating-point number?** It says to
   save "one 64-bit word", and a new list's first label is 2^63, so this affects even a list of one.
   - Add Sea, put Sky first and Boat last, and insert 1,600 items, each just after Sea. Save the
     words as JSON numbers, and let JavaScript read and write that file. Some words are rounded to
     the same number, so the list reopens with the second and third newest swapped, among others.
     There's no error, since `reopen` takes them for repeats. The untouched file reopens exactly.
   - SQLite stores such a word as a float, even in an INTEGER column. If the words are wrapped to
     signed ones instead, `ORDER BY` puts Sea before Sky.
   - `Int(u64(label))` panics for Sea's label.
7. **Should importing unlabeled records leave more room at the end?** They're spread over all the
   labels, so a queue that was imported relabels as it grows, where one that was built doesn't. Reopen
   100,000 zeros, and add a million items at the end. After every tenth, insert one after a different
   imported record. The additions at the end make 15 million reports, and one of them makes 867,182.
   On 100,000 items that were added at the end, the same calls make none. That's within README.md's
   O(log n), but its table gives 0 for adding at either end, and doesn't mention imports.
