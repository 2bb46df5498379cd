// Empties a list that may have worn slots, which takes some two billion removals.
//
// `clear` forgets the nodes, and starts every new one past all their generations. Doing that with a
// worn slot's would soon retire the whole list. So the nodes up to the highest worn one are kept.

part of precedence

// A slot is worn from this generation on. A new node's is lower, so it has over half of them left.
const worn_generation: u32 = 1 << 31

// The generation that the slot has once it's vacant.
fn Node.next_generation(self) -> u32 {
  if @label == no_label { @generation } else { @generation + 1 }
}

fn OrderedList.clear_worn(edit self) {
  last_kept = @ring.nodes.find_last_where(node => node.next_generation() >= worn_generation) else 0
  var first_generation = @first_generation
  for node in @ring.nodes[last_kept + 1..] {
    first_generation = max(first_generation, node.next_generation())
  }

  nodes = @ring.nodes[..last_kept + 1].map(node => Node { generation: node.next_generation() })
  self = OrderedList {
    ring: Ring { nodes },
    last_slot: @last_slot,
    first_generation,
    top_generation: last_generation,
  }

  // The lowest is used first, as in a new list.
  for slot in reverse 1..last_kept + 1 {
    if @ring.nodes[slot].generation < last_generation {
      @ring.nodes[slot].block = replace(edit @vacant, u32(slot))
    }
  }
}
