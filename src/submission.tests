const sevens: Image = [7; heap_size]

fn parse(text: Str) -> Image? {
  var submission = Submission(sevens)
  for line in text.lines() { submission.add_line(line) }
  submission.bytes()
}

test "a whole dump reads back the same" (bytes: Image) { expect parse(dump.rows(bytes)) == bytes }

test "the sheet's rows read back the same" (bytes: Image) {
  expect parse(dump.changed_rows(bytes, sevens)) == bytes
}

test "bytes that are blank or left out don't change" {
  var expected = sevens
  expected[0x0B] = 0x8C
  expected[0x0D] = 0
  expected[0x2F] = 0x10
  expect parse("0B: 8C __ 00\n2F: 10") == expected
  expect parse("# Ada\n\n0X2f :10\n  0x0b:\t0x8c  # the footer\n0d: 00") == expected
  expect parse(dump.blank_rows()) == sevens
}

test "an answer with no rows isn't one" {
  expect parse(each("", " \n", "# Ada", dump.ruler)) is none
}

test "a line that can't be read is refused by its number" {
  (line, problem) = each(
    ("04 88", Problem.no_address),
    ("-1: 88", Problem.no_address),
    (": 88", Problem.no_address),
    ("04:  # later", Problem.no_bytes),
    ("04: 8 C", Problem.bad_byte),
    ("04: 140", Problem.bad_byte),
    ("04: +8", Problem.bad_byte),
    ("04: é", Problem.bad_byte),
    ("30: 00", Problem.past_end),
    ("2F: 00 __", Problem.past_end),
    ("00: 84", Problem.given_twice),
    ("01: 00", Problem.given_twice),
  )
  expect parse("00: 88 __\n\n{line}") fails BadLine { number: 3, problem }
}
