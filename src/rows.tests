import server/scenarios
import ./heap { Address }
import ./samples { example_sheet, fill_in, right_rows, with_headings }
import ./submission { parse, sevens }
import ./tool { expect_answer_refused, with_tool }

test "a whole dump reads back the same" (bytes: Image) { expect parse(dump.rows(bytes)) == bytes }

test "the sheet's rows read back the same" (bytes: Image) {
  expect parse(dump.changed_rows(bytes, sevens)) == bytes
}

test "whole rows can be spaced more widely" (bytes: Image) {
  expect parse(dump.rows(bytes).replace(" ", "    ")) == bytes
}

test "the sheet's rows and headings can be spaced by tabs" (bytes: Image) {
  expect parse(dump.rows(bytes).lines().map(line => line.words().list().join("\t")).join("\n"))
    == bytes
}

test "bytes that are blank or left out don't change" {
  var expected = sevens
  expected[0x0B] = 0x8C
  expected[0x0D] = 0
  expected[0x2F] = 0x10
  expect parse("0B: 8C __ 00\n2F: 10") == expected
  expect parse("# Ada\n\n0X2f :10\n  0x0b:\t0x8c  # the footer\n0d: 00") == expected
  expect parse(dump.blank_rows()) == sevens
}

test "an answer with no rows isn't one" {
  expect parse(each("", " \n", "# Ada", dump.ruler)) fails :no_rows
}

test "a line that can't be read is refused by its number" {
  (line, problem) = each(
    ("04 88", Problem.no_address),
    ("-1: 88", Problem.no_address),
    (": 88", Problem.no_address),
    ("04:  # later", Problem.no_bytes),
    ("04: 8 C", Problem.bad_byte),
    ("04: 140", Problem.bad_byte),
    ("04: +8", Problem.bad_byte),
    ("04: é", Problem.bad_byte),
    ("04: 84   84", Problem.wide_gap),
    ("30: 00", Problem.past_end),
    ("2F: 00 __", Problem.past_end),
    ("00: 84", Problem.given_twice),
    ("01: 00", Problem.given_twice),
  )
  expect parse("00: 88 __\n\n{line}") fails :bad_line(3, problem)
}

pub type RowStart = Int where 0 <= it <= 50
type Cells = List<u8?> where 1 <= it.size <= 6

test "rows in any order set just their own bytes, unless one overlaps or runs over" (
  rows: List<(RowStart, Cells)>,
) {
  var text = "", expected = sevens, covered = List<Int>()
  for index, (start, cells) in rows {
    words = cells.map(cell => if cell is some(byte) { byte.hex(2) } else { "__" })
    text.add("{start.hex(2)}: {words.join(" ")}\n")
    for offset, cell in cells {
      at = start + offset
      if at >= 48 or covered.has(at) {
        problem = if at >= 48 { Problem.past_end } else { Problem.given_twice }
        expect parse(text) fails :bad_line(index + 1, problem)
        return
      }

      covered.push(at)
      expected[at] = cell else 7
    }

    expect parse(text) == expected
  }
}

test "a word is only read as a byte or an address if it's two hex digits" {
  characters = ["", "0", "2", "c", "F", "x", "g", "O", "_", "-", "+"]
  for first in characters {
    for second in characters {
      for prefix in ["", "0x", "0X", "0x0x", "00"] {
        word = "{prefix}{first}{second}"
        digits = if word.lower_ascii().starts_with("0x") { word[2..] } else { word[..] }
        is_byte = digits.size == 2 and digits.bytes.all(digit => "02cF".has(digit))
        expect (parse_byte(word) is not none) == is_byte
      }
    }
  }
}

// Lays out the first row as the sheet does, or with a tab before each cell as a spreadsheet does.
fn row_with_empty_cells(cells: [u8?], has_tabs: Bool) -> Text {
  var text = "00:"
  for at, cell in cells {
    text.add(if has_tabs { "\t" } else if at % 4 == 0 { "  " } else { " " })
    if cell is some(byte) { text.add(byte.hex(2)) } else if not has_tabs { text.add("  ") }
  }

  text
}

type Columns = List<u8?> where it.size < 16

test "a byte is read in its own column, or refused if an empty cell comes before it" (
  earlier: Columns,
  last: u8,
  has_tabs: Bool,
) {
  text = row_with_empty_cells(earlier + [some(last), none], has_tabs)
  if earlier.has(none) or earlier.size == 14 {  // 15 cells are one short of a row.
    expect parse(text) fails :bad_line(1, _)
  } else {
    var expected = sevens
    for at, cell in earlier + [some(last)] { expected[at] = cell else panic("it's filled in") }
    expect parse(text) == expected
  }
}

test "a line of any length at any address is read in place, unless its bytes may have shifted" {
  gap = each(" ", "  ", "\t", "   ", "\t\t", " \t")
  is_wide = not (gap is " " | "  " | "\t")
  for start in 0..48 {
    var expected = sevens, cells = List<Text>()
    for last in start..48 {
      expected[last] = u8(128 + last)
      cells.push(expected[last].hex(2))
      middle = cells.size / 2
      line =
        "{start.hex(2)}:" + ([""] + cells[..middle]).join(" ") + gap + cells[middle..].join(" ")

      gives_whole_rows = start is 0x00 | 0x10 | 0x20 and last is 0x0F | 0x1F | 0x2F
      lacks_one_cell = (start, last) is (0x00, 0x0E) | (0x10, 0x1E) | (0x20, 0x2E)
      if lacks_one_cell or (is_wide and not gives_whole_rows) {
        expect parse(line) fails :bad_line(1, _)
      } else {
        expect parse(line) == expected
      }
    }
  }
}

test "any grid that loses one cell is refused, alone or in a sheet" (bytes: Image, lost: Address) {
  var lines = dump.changed_rows(bytes, sevens).lines().map(line => "{line}")
  index = 1 + lost / 16
  column = 9 + lost % 16 * 3 + lost % 16 / 4
  lines[index] = lines[index][..column - each(0, 1)] + lines[index][column + 2..]
  expect parse(lines.join("\n")) fails :bad_line(1 + index, :one_cell_short)
  expect parse(fill_in(example_sheet, lines.join("\n"))) fails :bad_line(
    39 + index,
    :one_cell_short,
  )
}

test "a right answer with spaces in place of its __ isn't marked as wrong" with scenarios {
  answer = """
         +0 +1 +2 +3  +4 +5 +6 +7  +8 +9 +A +B  +C +D +E +F
    00:  88                    88  88       00  00       88
    10:  0C                    00  00       0C
    """
  message = "line 2: this has a wide gap; close it, or put __ for each byte in it"
  with_tool(() => expect_answer_refused(answer, message))
}

test "a wide gap is refused in a line of 16 cells that starts in the middle of a row"
    with scenarios {
  answer = "00: 88\n07: 88 88 __ __ 00 00 __ __ 88 0C                   00 00 __ __ 0C __\n"
  message = "line 2: this has a wide gap; close it, or put __ for each byte in it"
  with_tool(() => expect_answer_refused(answer, message))
}

test "a row with one __ deleted is refused, alone or in a sheet" with scenarios {
  rows = right_rows.replace("00:  88 __", "00:  88 ")
  (answer, line_number) = each((rows, 1), (fill_in(example_sheet, with_headings(rows)), 40))
  problem = "this is one cell short of a row; give all 16, and check that no __ was lost"
  with_tool(() => expect_answer_refused(answer, "line {line_number}: {problem}"))
}

test "the column headings can't have no-break spaces" {
  expect parse("{dump.ruler.replace(" ", "\u{A0}")}\n00: 88") fails :bad_line(1, :no_address)
}
