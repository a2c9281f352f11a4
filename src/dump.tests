// Returns the address of each byte that has ^^ under it, by its row's label and its column's.
fn marked_addresses(text: Str) -> List<Int> {
  lines = text.lines()
  var marked = List<Int>()
  for index, line in lines {
    for column in 0..line.size {
      if not line[column..].starts_with("^^") { continue }
      digits = "{lines[index - 1].trim()[..1]}{lines[0][column + 1..column + 2]}"
      marked.push(Int(digits.parse_digits(16) else panic("a mark is out of line")))
    }
  }

  marked
}

test "the marks are under the bytes that differ, and no others" (
  bytes: Image,
  changed: List<Address>,
) {
  var other = bytes, expected = List<Int>()
  for at in changed {
    other[at] = ~bytes[at]
    expected.push_unique(at)
  }

  text = marked_rows(bytes, other)
  expect marked_addresses(text) == expected.sorted()
  expect text.lines().filter(line => not line.contains("^^")).join("\n") == rows(bytes)
}
