const group: u64 = 1 << 32

test "labels that are merely close together are left alone" {
  expect mend([]).is_empty()
  expect mend([1, 2, 3, max_label - 1, max_label]) == [1, 2, 3, max_label - 1, max_label]
}

test "newcomers share the room at their place, down to its last label" {
  expect mend([100, 100, 100, 100, 200]) == [100, 125, 150, 175, 200]
  expect mend([10, 10, 10, 13, 13, 15]) == [10, 11, 12, 13, 14, 15]
}

test "unlabeled records share the end with the highest label's repeats" {
  expect mend([70, 70, 0, 0]) == [70, 70 + group, 70 + 2 * group, 70 + 3 * group]
  expect mend([max_label - 2, max_label - 2, 0]) == [max_label - 2, max_label - 1, max_label]
  expect mend([max_label - 1, max_label - 1, 0]) == [max_label - 12, max_label - 7, max_label - 2]
}

test "a row with no label starts in the middle, and goes one group apart" {
  expect mend([0]) == [1 << 63]
  expect mend([0, 0, 0]) == [1 << 63, (1 << 63) + group, (1 << 63) + 2 * group]
}

test "a crowded place is spread over the smallest sparse range" {
  expect mend([95, 100, 100, 101, 112]) == [95, 99, 104, 109, 112]
  expect mend([1, 1, 2]) == [3, 8, 13]
}

test "a spread counts the newcomers at a place that had room" {
  expect mend([100, 100, 101, 101, 103]) == [99, 105, 111, 117, 123]
}

test "a spread doesn't count the records that are still waiting at another place" {
  // With the second place's two newcomers, the range would be 64 to 127.
  expect mend([70, 100, 100, 101, 101, 101, 102]) == [70, 100, 107, 114, 116, 118, 121]
}

test "a place that's still crowded after one spread gets another" {
  labels = mend([100, 100] + List.filled(8, u64(101)) + [102, 256])
  expect labels[..11] == List.filled_by(11, index => 6 + 11 * u64(index)) and labels[11] == 256
}
