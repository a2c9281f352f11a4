import ./rows { RowStart }
import ./samples { Recipe, example, example_code, example_sheet, fill_in }
import ./dump
import ./heap { heap_size }

pub const sevens: Image = [7; heap_size]
const line_breaks: [Str] = ["\n", "\r\n", "\r", "\u{B}", "\u{C}", "\u{85}", "\u{2028}", "\u{2029}"]

// Reads an answer to the example as if its heap began as all sevens, to show which bytes it sets.
pub fn parse(text: Str) -> Image {
  var submission = Submission { exercise: example(), rows: Rows(sevens) }
  for line in text.lines() { submission.add_lines(line) }
  submission.finish()
}

test "each line counts, whichever of Unicode's line breaks ends it" (bytes: Image) {
  line_break = each(line_breaks)
  ending = "{each("", " # a comment")}{line_break}"
  text = dump.rows(bytes).replace("\n", ending)
  expect parse(text) == bytes
  expect parse("{text}{ending}88") fails :bad_line(5, :no_address)
}

test "a whole sheet gives just the rows below its question" (bytes: Image) {
  expect parse(fill_in(example_sheet, dump.changed_rows(bytes, sevens))) == bytes
}

test "a whole sheet can have comments, blank lines and spaces anywhere, and any line break" (
  bytes: Image,
) {
  line_break = each(line_breaks)
  between = each(" \t\n\n\t ", " # 00: 88\n# Which bytes end up different?\n")
  page =
    "\n{fill_in(example_sheet, dump.rows(bytes))}".replace("\n", between).replace("\n", line_break)
  expect parse(page) == bytes
  expect parse("{page}88") fails :bad_line(91, :no_address)
}

test "a sheet's rows go on below its closing line" {
  expect parse("{fill_in(example_sheet, "00: 88")}17: 08") == parse("00: 88\n17: 08")
  expect parse("{example_sheet}17: 08") fails :bad_line(45, :given_twice)
}

test "a second sheet in the file is refused" {
  expect parse(example_sheet.repeat(2)) fails :bad_line(45, :no_address)
}

test "a sheet's text is refused in an answer that doesn't begin with its title" {
  first = each("00: 88", dump.ruler)
  second =
    each("HEAP EXERCISE {example_code}", "Which bytes end up different?", "To have it marked")
  expect parse("{first}\n{second}\n17: 08") fails :bad_line(2, :no_address)
  expect parse("{each("Ada", "heap exercise")}\n{example_sheet}") fails :bad_line(1, :no_address)
}

test "a line that can't be read in a sheet has the same problem as it has alone" {
  line = each("04 88", "04:", "04: 8 C", "04: 84   84", "30: 00", "00: 84", "Thanks!")
  _ = parse("00: 88\n{line}") catch :bad_line(_, alone) {
    expect parse(fill_in(example_sheet, "00: 88\n{line}")) fails :bad_line(40, alone)

    return
  }

  panic("the line was read")
}

fn sheet_titled(rest: Str) -> Text {
  example_sheet.replace("EXERCISE {example_code}", "EXERCISE{rest}")
}

test "a sheet's code can be spelled in any way, have words after it, or be deleted" {
  rest = each(" r45o34q23gc", "\t{example_code} Ada", "", " # Ada")
  expect parse(sheet_titled(rest)) == sevens
}

test "a sheet is refused if its code is another exercise's, or isn't one" {
  code = each("S412-1163-QAED", "R450-34Q2-3G", "R450-34Q2-3GC0", "6343-063X-D0", "é")
  page = sheet_titled(" {code}")
  expect parse("# Ada\n{page}") fails :bad_line(2, :other_sheet)
  expect parse("HEAP EXERCISE {example_code}\n{page}") fails :bad_line(2, :other_sheet)
}

test "the question and the closing line may be cut short, but nothing typed on them is dropped" (
  recipe: Recipe,
  other: Recipe,
  cut: u8,
  row: (RowStart, u8),
) {
  page = sheet.page(recipe.exercise())
  beginning = each("Which bytes end up different?", "To have it marked")
  index = page.lines().find_where(line => line.starts_with(beginning)) else panic("it's printed")
  rest = page.lines()[index][beginning.size..]
  kept = rest.size - Int(cut) % (rest.size + 1)
  typed = each("", "{row.0.hex(2)}: {row.1.hex(2)}", codes.encode(other.exercise()), "Ada")
  ending = rest[..kept] + " " + typed + each("", rest[kept..])

  gap = each(" ", "", " \t", "\u{A0}")
  line = "{beginning}{ending.replace(" ", gap)} # 2F: 00"
  var submission = Submission(recipe.exercise())
  filled = page.replace("{beginning}{rest}", line)
  if rest.replace(" ", "").starts_with(ending.replace(" ", "")) {
    submission.add_lines(filled)
    expect submission.finish() == recipe.exercise().start.bytes
  } else {
    expect submission.add_lines(filled) fails :bad_line(index + 1, :not_printed)
  }
}
