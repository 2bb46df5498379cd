// Empties a list that may have worn slots, which takes some two billion removals.
//
// `clear` forgets the nodes, and starts every new one past all their generations. Doing that with a
// worn slot's would soon retire the whole list. So the nodes up to the highest worn one are kept.

part of precedence

// A slot is worn from this generation on. A new node's is lower, so it has over half of them left.
const worn_generation: u32 = 1 << 31

// The generation that the slot has once it's vacant.
fn Node.next_generation(self) -> u32 {
  if @label == no_label { @generation } else { @generation + 1 }
}

fn OrderedList.clear_worn(edit self) {
  claim @has_removed_all(old self)

  last_kept = @ring.nodes.find_last_where(node => node.next_generation() >= worn_generation) else 0
  var first_generation = @first_generation
  for slot in last_kept + 1..@ring.nodes.size {
    invariant @first_generation <= first_generation < worn_generation
    invariant every k in last_kept + 1..slot {
      @ring.nodes[k].next_generation() <= first_generation
    }

    first_generation = max(first_generation, @ring.nodes[slot].next_generation())
  }

  nodes = @ring.nodes[..last_kept + 1].map(node => Node { generation: node.next_generation() })
  ranks: ProofOnly<Ranks> = proof_only(Ranks { by_slot: nodes.map(_ => -1) })
  self = OrderedList {
    ring: Ring { nodes, ranks, reports: @ring.reports },
    last_slot: @last_slot,
    first_generation,
    top_generation: last_generation,
  }

  spec emptied = @ring

  // The lowest is used first, as in a new list.
  for slot in reverse 1..last_kept + 1 {
    invariant @ring == Ring { ..emptied, nodes: @ring.nodes } and @ring.nodes.size == last_kept + 1
    invariant every k in 0..@ring.nodes.size {
      @ring.nodes[k].label == no_label and @ring.nodes[k].generation == emptied.nodes[k].generation
    }

    invariant vacancies_agree(@ring, @vacant, @vacancies)
    invariant @vacancies.size <= last_kept + 1 - slot
    invariant every vacancy in @vacancies { vacancy >= slot }

    if @ring.nodes[slot].generation < last_generation {
      @ring.nodes[slot].block = replace(edit @vacant, u32(slot))
      @vacancies = proof_only(@vacancies + [u32(slot)])
    }
  }
}
