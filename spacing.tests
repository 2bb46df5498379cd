const middle: u64 = 1 << 63

test "the first item of a list goes in the middle" {
  expect Gap { below: 0, top: max_label }.fit(1)?.first == middle
}

test "items share a gap evenly" {
  expect Gap { below: 100, top: 199 }.fit(1) == Spacing { first: 150, step: 50 }
  expect Gap { below: 100, top: 199 }.fit(3) == Spacing { first: 125, step: 25 }
}

test "a gap is used down to its last label" {
  expect Gap { below: 7, top: 10 }.fit(3) == Spacing { first: 8, step: 1 }
  expect Gap { below: 7, top: 10 }.fit(4) is none
  expect Gap { below: 7, top: 7 }.fit(1) is none
  expect Gap { below: 0, top: 1 }.fit(1)?.first == 1
  expect Gap { below: max_label - 1, top: max_label }.fit(1)?.first == max_label
}

test "items at an end of the list go one group apart" {
  expect Gap { below: middle, top: max_label }.fit(2)
    == Spacing { first: middle + group_size, step: group_size }

  expect Gap { below: 0, top: middle - 1 }.fit(2)
    == Spacing { first: middle - 2 * group_size, step: group_size }
}

test "a streak leaves most of the gap on the side that it's heading for" {
  gap = Gap { below: 100, top: 199 }
  expect gap.fit(1, Streak { heading: :forward, repeats: 8 })?.first == 110
  expect gap.fit(1, Streak { heading: :backward, repeats: 8 })?.first == 190
}

test "a streak ends when its heading changes" {
  streak = Streak {}.followed_by(:forward).followed_by(:forward).followed_by(:forward)
  expect streak.repeats == 2
  expect streak.followed_by(:backward).repeats == 0
  expect streak.followed_by(:elsewhere).followed_by(:elsewhere).repeats == 0
}

test "an import's items only go closer than a group if there are more than 2^30" {
  expect Spacing.for_import(1 << 30) == Spacing { first: middle, step: group_size }
  expect Spacing.for_import(1 << 31) == Spacing { first: middle, step: group_size / 2 }
  expect Spacing.for_import((1 << 32) - 1) == Spacing { first: middle, step: group_size / 4 }
}

test sparse_range {
  0x1234, 1             => Range { low: 0x1234, mask: 1 }
  0x1234, 3             => Range { low: 0x1230, mask: 0xf }
  0x1234, 4             => Range { low: 0x1220, mask: 0x1f }
  max_label, 15         => Range { low: max_label - 0xff, mask: 0xff }
  0x1234, (1 << 32) - 1 => Range { low: 0, mask: max_label }
}

test "a range is spread evenly" {
  expect Range { low: 64, mask: 31 }.spread(5) == Spacing { first: 67, step: 6 }
}

test "the longest possible list can be spread, and nothing gets the label 0" {
  expect Range { low: 0, mask: max_label }.spread((1 << 32) - 1)
    == Spacing { first: (1 << 31) + 1, step: (1 << 32) + 1 }

  expect Range { low: 0, mask: 1 }.spread(1).first == 1
}
