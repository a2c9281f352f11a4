import ./heap { Address }
import ./samples { Recipe, example, example_code, example_sheet, fill_in }

const sevens: Image = [7; heap_size]
const line_breaks: [Str] = ["\n", "\r\n", "\r", "\u{B}", "\u{C}", "\u{85}", "\u{2028}", "\u{2029}"]

fn parse(text: Str) -> Image {
  var submission = Submission { exercise: example(), image: sevens }
  for line in text.lines() { submission.add_lines(line) }
  submission.finish()
}

test "a whole dump reads back the same" (bytes: Image) { expect parse(dump.rows(bytes)) == bytes }

test "the sheet's rows read back the same" (bytes: Image) {
  expect parse(dump.changed_rows(bytes, sevens)) == bytes
}

test "whole rows can be spaced more widely" (bytes: Image) {
  expect parse(dump.rows(bytes).replace(" ", "    ")) == bytes
}

test "the sheet's rows and headings can be spaced by tabs" (bytes: Image) {
  expect parse(dump.rows(bytes).lines().map(line => line.words().list().join("\t")).join("\n"))
    == bytes
}

test "bytes that are blank or left out don't change" {
  var expected = sevens
  expected[0x0B] = 0x8C
  expected[0x0D] = 0
  expected[0x2F] = 0x10
  expect parse("0B: 8C __ 00\n2F: 10") == expected
  expect parse("# Ada\n\n0X2f :10\n  0x0b:\t0x8c  # the footer\n0d: 00") == expected
  expect parse(dump.blank_rows()) == sevens
}

test "an answer with no rows isn't one" {
  expect parse(each("", " \n", "# Ada", dump.ruler)) fails :no_rows
}

test "a line that can't be read is refused by its number" {
  (line, problem) = each(
    ("04 88", Problem.no_address),
    ("-1: 88", Problem.no_address),
    (": 88", Problem.no_address),
    ("04:  # later", Problem.no_bytes),
    ("04: 8 C", Problem.bad_byte),
    ("04: 140", Problem.bad_byte),
    ("04: +8", Problem.bad_byte),
    ("04: é", Problem.bad_byte),
    ("04: 84   84", Problem.wide_gap),
    ("30: 00", Problem.past_end),
    ("2F: 00 __", Problem.past_end),
    ("00: 84", Problem.given_twice),
    ("01: 00", Problem.given_twice),
  )
  expect parse("00: 88 __\n\n{line}") fails :bad_line(3, problem)
}

type RowStart = Int where 0 <= it <= 50
type Cells = List<u8?> where 1 <= it.size <= 6

test "rows in any order set just their own bytes, unless one overlaps or runs over" (
  rows: List<(RowStart, Cells)>,
) {
  var text = "", expected = sevens, covered = List<Int>()
  for index, (start, cells) in rows {
    words = cells.map(cell => if cell is some(byte) { byte.hex(2) } else { "__" })
    text.add("{start.hex(2)}: {words.join(" ")}\n")
    for offset, cell in cells {
      at = start + offset
      if at >= 48 or covered.has(at) {
        problem = if at >= 48 { Problem.past_end } else { Problem.given_twice }
        expect parse(text) fails :bad_line(index + 1, problem)
        return
      }

      covered.push(at)
      expected[at] = cell else 7
    }

    expect parse(text) == expected
  }
}

test "a word is only read as a byte or an address if it's two hex digits" {
  characters = ["", "0", "2", "c", "F", "x", "g", "O", "_", "-", "+"]
  for first in characters {
    for second in characters {
      for prefix in ["", "0x", "0X", "0x0x", "00"] {
        word = "{prefix}{first}{second}"
        digits = if word.lower_ascii().starts_with("0x") { word[2..] } else { word[..] }
        is_byte = digits.size == 2 and digits.bytes.all(digit => "02cF".has(digit))
        expect (parse_byte(word) is not none) == is_byte
      }
    }
  }
}

// Lays out the first row as the sheet does, or with a tab before each cell as a spreadsheet does.
fn row_with_empty_cells(cells: [u8?], has_tabs: Bool) -> Text {
  var text = "00:"
  for at, cell in cells {
    text.add(if has_tabs { "\t" } else if at % 4 == 0 { "  " } else { " " })
    if cell is some(byte) { text.add(byte.hex(2)) } else if not has_tabs { text.add("  ") }
  }

  text
}

type Columns = List<u8?> where it.size < 16

test "a byte is read in its own column, or refused if an empty cell comes before it" (
  earlier: Columns,
  last: u8,
  has_tabs: Bool,
) {
  text = row_with_empty_cells(earlier + [some(last), none], has_tabs)
  if earlier.has(none) or earlier.size == 14 {  // 15 cells are one short of a row.
    expect parse(text) fails :bad_line(1, _)
  } else {
    var expected = sevens
    for at, cell in earlier + [some(last)] { expected[at] = cell else panic("it's filled in") }
    expect parse(text) == expected
  }
}

test "each line counts, whichever of Unicode's line breaks ends it" (bytes: Image) {
  line_break = each(line_breaks)
  ending = "{each("", " # a comment")}{line_break}"
  text = dump.rows(bytes).replace("\n", ending)
  expect parse(text) == bytes
  expect parse("{text}{ending}88") fails :bad_line(5, :no_address)
}

test "a whole sheet gives just the rows below its question" (bytes: Image) {
  expect parse(fill_in(example_sheet, dump.changed_rows(bytes, sevens))) == bytes
}

test "a whole sheet can have comments, blank lines and spaces anywhere, and any line break" (
  bytes: Image,
) {
  line_break = each(line_breaks)
  between = each(" \t\n\n\t ", " # 00: 88\n# Which bytes end up different?\n")
  page =
    "\n{fill_in(example_sheet, dump.rows(bytes))}".replace("\n", between).replace("\n", line_break)
  expect parse(page) == bytes
  expect parse("{page}88") fails :bad_line(91, :no_address)
}

test "a sheet's rows go on below its closing line" {
  expect parse("{fill_in(example_sheet, "00: 88")}17: 08") == parse("00: 88\n17: 08")
  expect parse("{example_sheet}17: 08") fails :bad_line(45, :given_twice)
}

test "a second sheet in the file is refused" {
  expect parse(example_sheet.repeat(2)) fails :bad_line(45, :no_address)
}

test "a sheet's text is refused in an answer that doesn't begin with its title" {
  first = each("00: 88", dump.ruler)
  second =
    each("HEAP EXERCISE {example_code}", "Which bytes end up different?", "To have it marked")
  expect parse("{first}\n{second}\n17: 08") fails :bad_line(2, :no_address)
  expect parse("{each("Ada", "heap exercise")}\n{example_sheet}") fails :bad_line(1, :no_address)
}

test "a line that can't be read in a sheet has the same problem as it has alone" {
  line = each("04 88", "04:", "04: 8 C", "04: 84   84", "30: 00", "00: 84", "Thanks!")
  _ = parse("00: 88\n{line}") catch :bad_line(_, alone) {
    expect parse(fill_in(example_sheet, "00: 88\n{line}")) fails :bad_line(40, alone)

    return
  }

  panic("the line was read")
}

fn sheet_titled(rest: Str) -> Text {
  example_sheet.replace("EXERCISE {example_code}", "EXERCISE{rest}")
}

test "a sheet's code can be spelled in any way, have words after it, or be deleted" {
  rest = each(" r45o34q23gc", "\t{example_code} Ada", "", " # Ada")
  expect parse(sheet_titled(rest)) == sevens
}

test "a sheet is refused if its code is another exercise's, or isn't one" {
  code = each("S412-1163-QAED", "R450-34Q2-3G", "R450-34Q2-3GC0", "6343-063X-D0", "é")
  page = sheet_titled(" {code}")
  expect parse("# Ada\n{page}") fails :bad_line(2, :other_sheet)
  expect parse("HEAP EXERCISE {example_code}\n{page}") fails :bad_line(2, :other_sheet)
}

test "the question and the closing line may be cut short, but nothing typed on them is dropped" (
  recipe: Recipe,
  other: Recipe,
  cut: u8,
  row: (RowStart, u8),
) {
  page = sheet.page(recipe.exercise())
  beginning = each("Which bytes end up different?", "To have it marked")
  index = page.lines().find_where(line => line.starts_with(beginning)) else panic("it's printed")
  rest = page.lines()[index][beginning.size..]
  kept = rest.size - Int(cut) % (rest.size + 1)
  typed = each("", "{row.0.hex(2)}: {row.1.hex(2)}", codes.encode(other.exercise()), "Ada")
  ending = rest[..kept] + " " + typed + each("", rest[kept..])

  gap = each(" ", "", " \t", "\u{A0}")
  line = "{beginning}{ending.replace(" ", gap)} # 2F: 00"
  var submission = Submission(recipe.exercise())
  filled = page.replace("{beginning}{rest}", line)
  if rest.replace(" ", "").starts_with(ending.replace(" ", "")) {
    submission.add_lines(filled)
    expect submission.finish() == recipe.exercise().start.bytes
  } else {
    expect submission.add_lines(filled) fails :bad_line(index + 1, :not_printed)
  }
}

test "a line of any length at any address is read in place, unless its bytes may have shifted" {
  gap = each(" ", "  ", "\t", "   ", "\t\t", " \t")
  is_wide = not (gap is " " | "  " | "\t")
  for start in 0..48 {
    var expected = sevens, cells = List<Text>()
    for last in start..48 {
      expected[last] = u8(128 + last)
      cells.push(expected[last].hex(2))
      middle = cells.size / 2
      line =
        "{start.hex(2)}:" + ([""] + cells[..middle]).join(" ") + gap + cells[middle..].join(" ")

      gives_whole_rows = start is 0x00 | 0x10 | 0x20 and last is 0x0F | 0x1F | 0x2F
      lacks_one_cell = (start, last) is (0x00, 0x0E) | (0x10, 0x1E) | (0x20, 0x2E)
      if lacks_one_cell or (is_wide and not gives_whole_rows) {
        expect parse(line) fails :bad_line(1, _)
      } else {
        expect parse(line) == expected
      }
    }
  }
}

test "any grid that loses one cell is refused, alone or in a sheet" (bytes: Image, lost: Address) {
  var lines = dump.changed_rows(bytes, sevens).lines().map(line => "{line}")
  index = 1 + lost / 16
  column = 9 + lost % 16 * 3 + lost % 16 / 4
  lines[index] = lines[index][..column - each(0, 1)] + lines[index][column + 2..]
  expect parse(lines.join("\n")) fails :bad_line(1 + index, :one_cell_short)
  expect parse(fill_in(example_sheet, lines.join("\n"))) fails :bad_line(
    39 + index,
    :one_cell_short,
  )
}
