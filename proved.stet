// This file is only here for its proofs, and callers can't import it.
//
// A claim that `insert`, `reopen` or a move never panics would be about every caller's `report`
// too, and would stop the release of a program whose own might. So it's claimed here, for one that
// can't.
import ./precedence { Item, Label, OrderedList, Place, Refusal, Relabeling }

pub fn insert(edit list: OrderedList, place: Place, edit latest: Relabeling?) -> Item
    fails Refusal {
  claim never panics
  claim terminates

  list.insert(place, change => { latest = change })
}

pub fn move_run(
  edit list: OrderedList,
  first: Item,
  last: Item,
  place: Place,
  edit latest: Relabeling?,
) fails Refusal {
  claim never panics
  claim terminates

  list.move_run(first, last, place, change => { latest = change })
}

pub fn move(edit list: OrderedList, item: Item, place: Place, edit latest: Relabeling?)
    fails Refusal {
  claim never panics
  claim terminates

  list.move(item, place, change => { latest = change })
}

pub fn reopen(saved: [Label], edit latest: Relabeling?) -> (OrderedList, List<Item>) fails Refusal {
  claim never panics
  claim terminates

  OrderedList.reopen(saved, (_, change) => { latest = change })
}
