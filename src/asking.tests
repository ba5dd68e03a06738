expect positions(parse("8,40-42"), 42) == Set.of([7, 39, 40, 41])
expect positions(parse("9,7-8,8,2-2"), 9) == Set.of([1, 6, 7, 8])
expect positions(parse("8,40-43"), 42) fails :not_taken(42)
expect positions(parse("1-99999999999999999999"), 42) fails :not_taken(42)
expect positions(parse("1"), 0) fails :not_taken(0)
expect parse("1,42-40") fails :backward("42-40")

test "anything but steps and ranges is refused" {
  text = each("", ",", "8,", "8,,9", "-8", "8-", "1-2-3", "8, 9", "+8", "8.5", "x", "8–9")
  expect parse(text) fails :malformed
}

test "steps are counted from 1" {
  expect parse(each("0", "0-3", "3-0", "1,000")) fails :step_zero
}

test "the order of asked ranges, their overlaps and their repeats don't matter" (
  pairs: List<(u8, u8)>,
) {
  ranges = pairs.map(((a, b)) => StepRange { first: Int(min(a, b)) + 1, last: Int(max(a, b)) + 1 })
  asked = positions(ranges, 256)
  for at in 0..300 {
    expect asked.has(at) == ranges.any(range => range.first <= at + 1 <= range.last)
  }
}
