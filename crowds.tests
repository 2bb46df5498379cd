// Generates crowded lists, steps and saved labels, which make spreads happen in a short test.
import random
import ./model { Spot, Step }
import ./precedence { OrderedList, list_with }
import ./spacing { max_label }

// The labels that a crowd starts from. The middle two put it across a boundary that only a large
// range spans.
pub table Crowd | start: u64 {
  front         | 1
  across_groups | (5 << 32) - 4
  across_halves | (1 << 63) - 4
  back          | max_label - 11
}

// Has an item at each of 12 consecutive labels, apart from those whose bit is set in `holes`.
pub fn crowded_list(crowd: Crowd, holes: u16) -> OrderedList {
  var labels = List<u64>()
  for offset in 0..12 {
    if (holes >> offset) % 2 == 0 { labels.push(crowd.start + u64(offset)) }
  }

  list_with(labels)
}

pub fn step_in(crowd: Crowd, size: Size, edit rng: random.Rng) -> Step {
  match rng.below(10) {
    0 => :remove(u16(rng.below(size)))
    1 | 2 => {
      first = rng.below(size)
      :move_run(
        u16(first),
        u16(rng.between(first, min(first + 30, size - 1))),
        spot_in(crowd, size, edit rng),
      )
    }
    else => :insert(spot_in(crowd, size, edit rng))
  }
}

// Picks a spot at or beside the heart of the crowd.
fn spot_in(crowd: Crowd, size: Size, edit rng: random.Rng) -> Spot {
  heart = match crowd {
    :front => 0
    :across_groups | :across_halves => size / 2
    :back => size - 2
  }

  index = u16(heart + rng.below(2))
  if rng.chance(0.5) { :before(index) } else { :after(index) }
}

// A record's saved label, which is likely to meet another's.
pub type Saved = missing | anywhere(u64) | in_crowd(u8)

pub fn Saved.word(self, crowd: Crowd) -> u64 {
  match self {
    :missing => 0
    :anywhere(word) => word
    :in_crowd(offset) => crowd.start + u64(offset % 12)
  }
}
