# Notes

## Open questions about the spec
- **Is a group a thing of its own?** The spec gives each item "a word holding a group label and a
  position label". Here those are the high and low 32 bits of one number, and a group is just the
  items that share the high half. The textbook design, which splits a group when it reaches a size
  limit, would relabel while a free label exists, and the spec forbids that.
- **How sparse is "sparse enough"?** The spec doesn't say. Here a range is sparse enough for n items,
  counting those that are arriving, if it has more than n × n labels. That's the strictest such
  power that lets 64 bits label every item that a 32-bit slot number can name.
- **Does a move count as relabeling?** An item can't pass another and keep its label. So "nothing is
  relabeled while a free label exists" is taken to be about the items that stay where they are.
- **Which side of a move should be relabeled?** Here it's always the run, so moving 500,000 items
  past one makes 500,000 reports. Relabeling the item that's passed would make one, but would change
  the label of an item that the caller didn't move.
- **Should a list refuse another list's Item?** The spec doesn't say. Here the first items of two new
  lists are equal, so `b.remove(item_of_a)` removes b's own, with no error. Refusing it would need an
  id in every Item, which the caller would give to `new`. That wouldn't tell a list from its copy.

## Rules that must always hold
1. Comparing two current labels always agrees with the list's order.
2. Nothing is relabeled while a free label exists at the insertion point. A moved run disturbs no
   other item while there's a free label for each of its own.
3. Every changed label is reported, once, and nothing else is. So my saved copies stay exactly in
   step.
4. When there's no gap, only the smallest aligned range that's sparse enough is spread out, and
   relabelings stay few on average, wherever I insert.
5. My items stay in the order that I put them in. None is lost or doubled, and a removed one is never
   mistaken for another.
6. A call that's refused changes nothing and reports nothing.

## Other rules
- The range that's spread is the one around the label just before the insertion point. At the front of
  the list, it's the one that starts at 0.
- If a call has more than one thing wrong, `unknown_item` comes first, and then `backward_run`
  or `full`.
- An item that's put at either end goes one group past its neighbor, while there's plenty of room.
  Otherwise, which free label an item gets isn't promised, but the same calls give the same labels.
- No item's label is ever 0, so a caller can use 0 to mean that it has none.
