test "it counts the marks between two times, which may be outside it" (
  marks: List<Bool>,
  start: i8,
  from: i8,
  length: u8,
) {
  to = Int(from) + length
  var count = 0
  for at, is_marked in marks { count += Int(is_marked and from <= start + at < to) }
  expect Tally(start, marks).between(from, to) == count
}
