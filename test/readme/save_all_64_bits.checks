// test/readme.sh adds this to README.md's example of the two forms that a label can be saved in.

test "README: the lowest, middle and highest words come back exact" {
  (word, number, text) = each(
    (u64(0), Int.min_value(), "00000000000000000000"),
    (u64(1), Int.min_value() + 1, "00000000000000000001"),
    (u64(1) << 63, 0, "09223372036854775808"),
    (u64.max_value(), Int.max_value(), "18446744073709551615"),
  )

  expect to_signed(Label(word)) == number and from_signed(number) == Label(word)
  expect to_text(Label(word)) == text and from_text(text) == Label(word)
}

test "README: text that isn't a 64-bit word is read as none" {
  expect from_text(each("18446744073709551616", "-1", "9.223372036854776e18", "")) is none
}

test "README: labels that are too close for floating point sort and reopen in either form" {
  var list = OrderedList.new()
  sea = list.insert(:last, _ => {})
  _ = list.insert(:first, _ => {})
  _ = list.insert(:last, _ => {})
  for _ in 0..1600 { _ = list.insert(:after(sea), _ => {}) }
  labels = list.items().map(item => list.label(item))
  expect labels.size == 1603 and Set.of(labels.map(label => F64(u64(label)).bits())).size < 1603

  (texts, numbers) = (labels.map(to_text), labels.map(to_signed))
  expect texts.is_sorted() and numbers.is_sorted()

  read_back = if each(true, false) { texts.filter_map(from_text) } else { numbers.map(from_signed) }
  (reopened, items) = OrderedList.reopen(read_back, (_, change) => panic("there was {change}"))
  expect reopened.items().list() == items and items.map(item => reopened.label(item)) == labels
}

// Rounding and wrapping show between close labels, and on either side of a power of two or ten.
test "README: any two labels come back exact, and compare alike, in either form" (
  word: u64,
  other: u64,
  power: u8,
) {
  start = each(word, u64(1) << (power % 64), u64(10).pow(Int(power % 20)))
  (a, b) = (Label(start), Label(each(other, start +% 1, start -% 1)))
  expect from_text(to_text(a)) == a and to_text(a).size == 20
  expect from_signed(to_signed(a)) == a
  expect (to_text(a) < to_text(b)) == (a < b) and (to_signed(a) < to_signed(b)) == (a < b)
}
