// The steps of `reopen`, apart from choosing the labels, which mending.stet does. Every label is
// final before the list is built, so a record needs just one report, and the blocks are left full.

part of precedence

// Returns the records' indexes in the order that a reopened list has them.
fn records_in_order(saved: [Label]) -> List<u32> {
  proved require saved.size < 1 << 32
  claim result.size == saved.size and has_each_index(result) and follow_saved_labels(saved, result)

  var records = List.filled_by(saved.size, record => u32(record))
  records.sort_by(record => u64(saved[record]) -% 1)  // That puts 0 after the highest label.
  records
}

// Returns a list that has these labels, which are for these records, and each record's item.
fn OrderedList.with_labels(labels: [u64], records: [u32]) -> (OrderedList, List<Item>) {
  proved require labels.size == records.size < 1 << 32 and are_rising(labels)
  proved require has_each_index(records)
  claim succeeds and result.0.has_row(labels, records, result.1, labels.size)

  var list = OrderedList.new(), items = List.filled(labels.size, Item { slot: ends, generation: 0 })
  for index, record in records {
    invariant list.has_row(labels, records, items, index) and list.ring.leaving.block == rim

    items[record] = list.append(labels[index])
  }

  (list, items)
}

// Reports each record whose item has another label than the saved one.
fn OrderedList.report_records(
  edit self,
  saved: [Label],
  items: [Item],
  report: fn(Size, Relabeling),
) {
  spec was = old self
  proved require @has_records(saved, items) and @all_reports().size == 0
  claim succeeds
    and self == OrderedList { ..was, ring: Ring { ..was.ring, reports: @ring.reports } }
  claim @has_reported_records(saved, items)

  var reports: ProofOnly<List<Relabeling>> = proof_only([])
  for record, item in items {
    invariant @are_due(reports, saved, items, record)

    change = Relabeling { item, from: saved[record], to: @label(item) }
    if change.from != change.to { announce(change, made => report(record, made), edit reports) }
  }

  @ring.reports = reports
  proof editing_nodes_is_sound(was.ring, @ring)
}

// Adds an item at the end, with a label that's higher than any other.
fn OrderedList.append(edit self, label: u64) -> Item {
  spec was = old self
  proved require @slots_left() > 0 and @ring.leaving.block == rim
  proved require every node in @ring.nodes { node.label < label }
  claim @size == was.size + 1 and @slots_left() == was.slots_left() - 1
  claim @ring.leaving.block == rim and @ring.reports == was.ring.reports
  claim every node in @ring.nodes { node.label <= label }
  claim succeeds and @index_of(result) == was.size and @word_of(result) == label
  claim every item: Item {
    if was.index_of(item) >= 0 {
      @index_of(item) == was.index_of(item) and @word_of(item) == was.word_of(item)
    }
  }

  at = @ring.back()
  slot = @ring.add_item(at)
  @size += 1
  proof ranks_differ(@ring)
  spec placed = @ring
  @ring.nodes[slot].label = label
  proof editing_nodes_is_sound(placed, @ring)
  @ring.item_in(slot)
}

// Whether these are the numbers in 0..records.size, once each.
spec fn has_each_index(records: [u32]) -> Bool {
  (every k in 0..records.size {
    records[k] < records.size and every j in 0..k { records[j] != records[k] }
  })
    and every record in 0..records.size {
      any k in 0..records.size { records[k] == record }
    }
}

// Whether the records are in the order that their saved labels give.
spec fn follow_saved_labels(saved: [Label], records: [u32]) -> Bool {
  (every record in records { record < saved.size }) and every k in 0..records.size {
    every j in 0..k { comes_before(saved, records[j], records[k]) }
  }
}

// Whether the list is the items of the first `count` of these records, with these labels, and
// nothing has been reported.
spec fn OrderedList.has_row(
  self,
  labels: [u64],
  records: [u32],
  items: [Item],
  count: Int,
) -> Bool {
  @size == count <= labels.size
    and labels.size == records.size == items.size
    and @slots_left() == (1 << 32) - 1 - count
    and @ring.reports.size == 0
    and @wear() == 0
    and every k in 0..count {
      records[k] < items.size
        and @index_of(items[records[k]]) == k
        and @word_of(items[records[k]]) == labels[k]
    }
}
