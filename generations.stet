// Hands out slots and takes them back, so that a removed item is never mistaken for a later one.
//
// An Item is a slot and a generation. It's in the list while the slot's node has that generation
// and a label. A slot's generation never goes down, even when the list is emptied.
//
// - Adding an item takes the slot that was vacated last, at the generation that it has. If there's
//   none, it makes a new node, at `first_generation`.
// - Removing an item adds 1 to its slot's generation. At `last_generation` the slot is retired and
//   never used again, since starting over would revive its old items.
// - Emptying the list forgets the nodes, to give their memory back. So it raises `first_generation`
//   past every item that they've had. `top_generation` says how far, without reading them.
// - That would let one busy slot use up every other's generations. So a slot is worn from
//   `worn_generation` on, which takes some two billion removals and emptyings. Emptying then keeps
//   the nodes up to the highest worn one, and only raises `first_generation` past the rest.

part of precedence

// A new node's generation is below the worn one, so it has over half of them left.
const worn_generation: u32 = 1 << 31
const last_generation = u32.max_value()

// What the list knows of its slots, apart from their nodes.
type SlotPool {
  vacant: u32 = ends,  // The first slot to use again.
  last_slot: u32 = u32.max_value(),  // Only tests lower this, since a full list takes 100 GB.
  first_generation: u32 = 0,  // A new node's.
  top_generation: u32 = 0,  // No node's is higher.
  vacancies: ProofOnly<List<u32>> = proof_only([]),  // The slots that `vacant` leads to.
}

fn Node.holds(self, item: Item) -> Bool { @generation == item.generation and @label != no_label }

// The generation that the slot has once it's vacant.
fn Node.next_generation(self) -> u32 {
  if @label == no_label { @generation } else { @generation + 1 }
}

// Puts a new item at this position, with no label yet, and returns its slot.
inline fn Ring.add_item(edit self, at: Position) -> u32 {
  spec was = old self
  spec index = was.rank_of(at)
  proved require @is_tidy() and @is_ordered() and @slots_agree() and @generations_agree()
  proved require @has_place(at) and @is_clear_of_removal(at.block)
  claim if was.slots_left() == 0 { fails Refusal.full and self == was } else { succeeds }
  claim if succeeds {
    @has_added(was, result, index) and @slots_agree() and @generations_agree()
  }

  slot = @new_slot()
  spec before = self
  proof editing_nodes_is_sound(was, before)
  proof block_agrees(was, at.block)
  @add_slot(at, slot)
  proof insertion_keeps_ordering(before, self, index, slot)
  slot
}

// Returns a slot that's neither vacant nor in the order.
inline fn Ring.new_slot(edit self) -> u32 {
  proved require @slots_agree()

  if @pool.vacant != ends {
    @pool.vacancies = proof_only(@pool.vacancies[..@pool.vacancies.size - 1])
    return replace(edit @pool.vacant, @nodes[@pool.vacant].block)
  }

  if @nodes.size > @pool.last_slot { fail Refusal.full }
  slot = u32(@nodes.size)
  @nodes.push(Node { generation: @pool.first_generation })
  @ranks = proof_only(Ranks { ..@ranks, by_slot: @ranks.by_slot + [-1] })
  slot
}

// Takes back the slot of an item that has been taken out of the order.
inline fn Ring.vacate(edit self, item: Item) {
  generation = item.generation + 1
  @nodes[item.slot] = Node { block: @pool.vacant, generation }
  @pool.top_generation = max(@pool.top_generation, generation)
  if generation < last_generation {
    @pool.vacant = item.slot
    @pool.vacancies = proof_only(@pool.vacancies + [item.slot])
  }
}

// Whether a slot may be worn once the list is emptied. That removes the slot's item, which adds 1
// to its generation, so one that's just short of worn counts too.
fn SlotPool.may_be_worn(self) -> Bool { @top_generation >= worn_generation - 1 }

// Empties the list, and forgets every node.
inline fn OrderedList.clear_unworn(edit self) {
  proved require not @ring.pool.may_be_worn()

  next = @ring.pool.top_generation + u32(@size > 0)
  last_slot = @ring.pool.last_slot
  pool = SlotPool { last_slot, first_generation: next, top_generation: next }
  self = OrderedList { ring: Ring { pool, reports: @ring.reports } }
}

// Empties the list, and keeps the nodes up to the highest worn one.
fn OrderedList.clear_worn(edit self) {
  claim @has_removed_all(old self)

  last_kept = @ring.nodes.find_last_where(node => node.next_generation() >= worn_generation) else 0
  var first_generation = @ring.pool.first_generation
  for slot in last_kept + 1..@ring.nodes.size {
    invariant @ring.pool.first_generation <= first_generation < worn_generation
    invariant every k in last_kept + 1..slot {
      @ring.nodes[k].next_generation() <= first_generation
    }

    first_generation = max(first_generation, @ring.nodes[slot].next_generation())
  }

  nodes = @ring.nodes[..last_kept + 1].map(node => Node { generation: node.next_generation() })
  ranks: ProofOnly<Ranks> = proof_only(Ranks { by_slot: nodes.map(_ => -1) })

  // This only has to be a limit. The exact one can't go down, so it would send every later `clear`
  // here anyway. The highest does the same, and needs no working out.
  top_generation = last_generation
  pool = SlotPool { last_slot: @ring.pool.last_slot, first_generation, top_generation }
  self = OrderedList { ring: Ring { nodes, pool, ranks, reports: @ring.reports } }
  spec emptied = @ring

  // The lowest is used first, as in a new list.
  for slot in reverse 1..last_kept + 1 {
    invariant @ring == Ring { ..emptied, nodes: @ring.nodes, pool: @ring.pool }
    invariant @ring.nodes.size == last_kept + 1
    invariant every k in 0..@ring.nodes.size {
      @ring.nodes[k].label == no_label and @ring.nodes[k].generation == emptied.nodes[k].generation
    }

    invariant vacancies_agree(@ring, @ring.pool.vacant, @ring.pool.vacancies)
    invariant @ring.pool.vacancies.size <= last_kept + 1 - slot
    invariant every vacancy in @ring.pool.vacancies { vacancy >= slot }

    if @ring.nodes[slot].generation < last_generation {
      @ring.nodes[slot].block = replace(edit @ring.pool.vacant, u32(slot))
      @ring.pool.vacancies = proof_only(@ring.pool.vacancies + [u32(slot)])
    }
  }
}

// The words that the public claims use for all this.

// These are `worn_generation` and `last_generation` as callers are promised them: the wear at which
// `clear` may keep slots, and the most items that one slot has before it's retired. They're written
// out again so that a slip in the code's limits can't change the claims too.
const wear_limit = 1 << 31
const items_per_slot = (1 << 32) - 1

// Whether removing the item retires its slot.
spec fn Item.is_last_in_slot(self) -> Bool { @generation + 1 == items_per_slot }

// Whether the item's slot has moved on to a later generation, so that it's never in the list again.
pub spec fn OrderedList.has_expired(self, item: Item) -> Bool {
  item.generation < (@ring.nodes.get(item.slot)?.generation else @ring.pool.first_generation)
}

// Whether the list has no items, and those that it had are never in it again.
pub spec fn OrderedList.has_removed_all(self, was: OrderedList) -> Bool {
  @size == 0 and every item: Item {
    @index_of(item) == -1
      and if was.index_of(item) >= 0 or was.has_expired(item) { @has_expired(item) }
  }
}

// How near the list may be to having a worn slot. This starts at 0, and a call adds at most 1.
pub spec fn OrderedList.wear(self) -> Int { min(Int(@ring.pool.top_generation), wear_limit - 1) }

// Whether the list is like a new one in all but its generations, and has all its slots again.
pub spec fn OrderedList.has_started_over(self, was: OrderedList) -> Bool {
  SlotPool { first_generation, top_generation, .. } = @ring.pool
  pool = SlotPool { last_slot: was.ring.pool.last_slot, first_generation, top_generation }
  self == OrderedList { ring: Ring { pool, reports: was.ring.reports } }
}

// The rules that the proofs of those claims rest on.

// Whether no item is in a retired slot, no new node would be worn, and no node is past the top.
spec fn Ring.generations_agree(self) -> Bool {
  (every node in @nodes { node.label == no_label or node.generation < last_generation })
    and @nodes.size > 0
    and @nodes[ends].generation == 0
    and @pool.first_generation < worn_generation
    and @pool.first_generation <= @pool.top_generation
    and every node in @nodes { node.generation <= @pool.top_generation }
}

// Whether the vacant slots are linked, and there's a node for each of them and for each item.
spec fn Ring.slots_agree(self) -> Bool {
  vacancies_agree(self, @pool.vacant, @pool.vacancies)
    and @ranks.count + @pool.vacancies.size < @nodes.size <= @pool.last_slot + 1
}

// The vacant slots, from the last to be used again to the first, are each linked to the one before.
spec fn vacancies_agree(ring: Ring, vacant: u32, vacancies: [u32]) -> Bool {
  opaque

  ring.nodes.size == ring.ranks.by_slot.size
    and ring.ranks.can_take(vacancies)
    and vacant == (vacancies.last() else ends)
    and every k in 0..vacancies.size {
      node = ring.nodes[vacancies[k]]
      node.generation < last_generation
        and node.block == if k == 0 { ends } else { vacancies[k - 1] }
    }
}

spec fn Ring.slots_left(self) -> Int { @pool.last_slot + 1 - @nodes.size + @pool.vacancies.size }

// Whether the only change is that this slot has been put at the index, with no label. It has kept
// its generation, or has `first_generation` if it's new.
spec fn Ring.has_added(self, was: Ring, slot: u32, index: Int) -> Bool {
  @is_tidy()
    and @is_ordered_except(index, 1)
    and @reports == was.reports
    and @pool == SlotPool { ..was.pool, vacant: @pool.vacant, vacancies: @pool.vacancies }
    and @slots_left() == was.slots_left() - 1
    and @ranks.count == was.ranks.count + 1
    and slot <= was.nodes.size == was.ranks.by_slot.size
    and @nodes.size == max(was.nodes.size, slot + 1)
    and was.rank(slot) == -1
    and @rank(slot) == index
    and @nodes[slot].label == no_label
    and @nodes[slot].generation < last_generation
    and (slot < was.nodes.size or @nodes[slot].generation == @pool.first_generation)
    and every other in 0..was.nodes.size {
      @nodes[other].label == was.nodes[other].label
        and @nodes[other].generation == was.nodes[other].generation
        and (other == slot
          or @ranks.by_slot[other] == rank_with(was.ranks.by_slot[other], index, 1))
    }
}
