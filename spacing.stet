// The arithmetic that chooses labels. It knows nothing of the list that they're for.
//
// A label is any 64-bit word but 0. Its high half is the group, and its low half is the position.

must not panic

pub const position_bits = 32
const group_size: u64 = 1 << position_bits
pub const max_label = u64.max_value()

// A number of items that are labeled together.
pub type Count = u64 where 1 <= it < 1 << 32

// Labels for a row of items: first, first + step, first + 2 * step, and so on.
pub data Spacing { first: u64, step: u64 }

pub spec fn Spacing.label(self, index: Int) -> Int {
  opaque

  @first + index * @step
}

// The same, for code.
pub fn Spacing.at(self, index: Size) -> u64 {
  proved require @lies_within(index + 1, 0, max_label)
  claim result == @label(index)

  @first + u64(index) * @step
}

// Whether the labels for count items rise, and all lie above `below` and no higher than `top`.
pub spec fn Spacing.lies_within(self, count: Int, below: Int, top: Int) -> Bool {
  @step >= 1 and below < @first and @first + (count - 1) * @step <= top
}

pub proof fn labels_rise(spacing: Spacing, count: Int, below: Int, top: Int) {
  require spacing.lies_within(count, below, top)
  claim every index in 0..count { below < spacing.label(index) <= top }
  claim every later in 0..count {
    every index in 0..later { spacing.label(index) < spacing.label(later) }
  }
}

// The free labels between two neighbors, which are those above `below`, up to and including `top`.
// At the front of the list `below` is 0, and at the back `top` is the highest label.
pub data Gap { below: u64, top: u64 } where below <= top

// Returns the gap between two neighbors' labels, where 0 stands for either end of the list. So a 0
// above wraps around to the highest label.
pub inline fn Gap.between(below: u64, above: u64) -> Gap {
  proved require below < above or above == 0
  claim result.below == below and result.top == if above == 0 { max_label } else { above - 1 }

  Gap { below, top: above -% 1 }
}

// Where a placement was, beside the one that was made just before it.
pub type Heading = elsewhere | forward | backward

// The latest placement's heading, and how many placements in a row have repeated it.
pub data Streak { heading: Heading = :elsewhere, repeats: u32 = 0 }

pub fn Streak.followed_by(self, heading: Heading) -> Streak {
  // The count only steers the choice among free labels, so it can stop at its limit.
  is_repeat = heading == @heading and heading != :elsewhere
  Streak { heading, repeats: if is_repeat { @repeats.saturating_add(1) } else { 0 } }
}

// Chooses labels for count items in the gap, or returns none if it has too few.
//
// The items share the gap evenly. But a streak, such as typing, is expected to last as long again,
// so it keeps a share for each repeat. Halving would use up a group in 32 insertions, where this
// takes about 80,000.
pub fn Gap.fit(self, count: Count, streak: Streak = Streak {}) -> Spacing? {
  claim (result is not none) == (@top - @below >= count)
  claim if result is some(spacing) { spacing.lies_within(count, @below, @top) }

  free = @top - @below
  if free < count { return none }
  var step = (free - count) / (count + 1 + streak.repeats) + 1

  // Lists mostly grow at their ends, where taking half of what's left would last only 63 times. So
  // an item there goes just one group past its neighbor.
  is_front = @below == 0
  is_back = @top == max_label
  is_one_end = is_front != is_back
  if is_one_end { step = min(step, group_size) }

  counts_from_top = if is_one_end { is_front } else { streak.heading == :backward }
  first = if counts_from_top { @top - (count * step - 1) } else { @below + step }
  Spacing { first, step }
}

// Chooses labels for an import, in which no record has one. Sharing the whole gap evenly would
// leave the ends no room to grow. So they start in the middle and go one group apart, as added
// items do. More than 2^30 go closer, so that they never take more than a quarter of the labels.
pub fn Spacing.for_import(count: Count) -> Spacing {
  claim result.lies_within(count, (1 << 63) - 1, (3 << 62) - 1)
  claim result.step >= if count <= 1 << 30 { 1 << 32 } else { 1 << 30 }

  Spacing { first: 1 << 63, step: min(group_size, (1 << 62) / count) }
}

// The labels that differ only in the bits of `mask`. Their number is a power of two, and the lowest
// is a multiple of it.
pub data Range { low: u64, mask: u64 } where mask <= max_label - low

pub fn Range.high(self) -> u64 { @low + @mask }

pub spec fn Range.has(self, label: Int) -> Bool { @low <= label <= @low + @mask }

// Whether the mask is some low bits, which are all 0 in the lowest label.
pub spec fn Range.is_aligned(self) -> Bool { @mask & (@mask +% 1) == 0 and @low & @mask == 0 }

// Whether the range has more than count * count labels. A larger range has to be sparser, so that
// spreading it leaves each of its halves well under their own limit. That's why relabelings are few
// on average.
pub fn Range.is_sparse_for(self, count: Count) -> Bool { count * count <= @mask }

// Returns the smallest aligned range that holds the label and is sparse enough for count items.
pub fn sparse_range(label: u64, count: Count) -> Range {
  spec size = result.mask + 1

  claim result.low <= label <= result.high()
  claim size == 1 << result.mask.bit_width() and result.low % size == 0
  claim size / 2 <= count * count < size

  // It's inside every other aligned range that holds the label and is sparse enough.
  claim every other: Range {
    if other.is_aligned() and other.has(label) and count * count <= other.mask {
      other.low <= result.low and result.high() <= other.high()
    }
  }

  mask = max_label >> (count * count).leading_zeros()
  prove every other: Range {
    if other.is_aligned() and other.has(label) and count * count <= other.mask {
      other.low <= label & ~mask and (label & ~mask) + mask <= other.low + other.mask
    }
  } by {
    masks_nest(label, count * count, other)
  }

  Range { low: label & ~mask, mask }
}

proof fn masks_nest(label: u64, square: u64, other: Range) {
  require square >= 1, other.is_aligned(), other.has(label), square <= other.mask

  spec mask = max_label >> square.leading_zeros()
  claim other.low <= label & ~mask and (label & ~mask) + mask <= other.low + other.mask by bits
}

// Spreads count items evenly over the range, with half a step to spare at each end.
pub fn Range.spread(self, count: Count) -> Spacing {
  proved require @is_sparse_for(count)
  claim result.lies_within(count, @low, @high())
  claim result.step >= count and result.step == @mask / count

  step = @mask / count
  Spacing { first: @low + step.ceil_div(2), step }
}
