import server/scenarios { run_command }
import ./dump
import ./heap { heap_size }
import ./rows { RowStart }
import ./samples {
  Recipe, example, example_code, example_sheet, fill_in, right_rows, right_sheet, with_headings,
}
import ./tool { expect_answer_refused, expect_marked_as, with_tool }

pub const sevens: Image = [7; heap_size]
const line_breaks: [Str] = ["\n", "\r\n", "\r", "\u{B}", "\u{C}", "\u{85}", "\u{2028}", "\u{2029}"]

// Reads an answer to the example as if its heap began as all sevens, to show which bytes it sets.
pub fn parse(text: Str) -> Image {
  var submission = Submission { exercise: example(), rows: Rows(sevens) }
  for line in text.lines() { submission.add_lines(line) }
  submission.finish()
}

test "each line counts, whichever of Unicode's line breaks ends it" (bytes: Image) {
  line_break = each(line_breaks)
  ending = "{each("", " # a comment")}{line_break}"
  text = dump.rows(bytes).replace("\n", ending)
  expect parse(text) == bytes
  expect parse("{text}{ending}88") fails :bad_line(5, :no_address)
}

test "a right answer is passed if its lines end with CR alone" with scenarios {
  answer = "00: 88 __ __ __ __ __ __ 88 88 __ __ 00 00 __ __ 88 # two blocks\r"
    + "10: 0C __ __ __ __ __ __ 00 00 __ __ 0C\r"
  with_tool(() => expect run_command("check {example_code}", input: answer).exit_code == 0)
}

test "a whole sheet gives just the rows below its question" (bytes: Image) {
  expect parse(fill_in(example_sheet, dump.changed_rows(bytes, sevens))) == bytes
}

test "any sheet that's filled in gives the bytes that were typed" (recipe: Recipe, bytes: Image) {
  exercise = recipe.exercise()
  grid = dump.changed_rows(bytes, exercise.start.bytes)

  var answer = Submission(exercise)
  answer.add_lines(fill_in(sheet.page(exercise), grid))
  expect answer.finish() == bytes
}

test "a whole sheet with the right rows is passed" with scenarios {
  with_tool(() => {
    expect_marked_as(example_code, right_sheet, right_rows, 0, "Right!")
  })
}

test "a sheet that comes back untouched is marked wrong" with scenarios {
  with_tool(
    () => expect_marked_as(example_code, example_sheet, dump.blank_rows(), 1, "No diagnosis")
  )
}

test "a whole sheet is diagnosed, with a name on top, notes, and CR LF" with scenarios {
  rows = """
    00:  88 __ __ __  __ __ __ 88  __ __ __ __  __ __ __ __
    10:  __ __ __ __  85 __ __ __  85 13 __ __  __ __ __ 00
    20:  00 __ __ 00  00 __ __ __  __ __ __ 13  __ __ __ __
    """
  with_tool(() => {
    filled = fill_in(run_command("show S254-1213-2WXB").stdout, with_headings(rows))
    noted = filled.replace("malloc(4)", "malloc(4)   # needs 6\n# so it splits")
    page = "# My name goes here\n\n{noted}".replace("\n", " \r\n")
    expect_marked_as("s25412132wxb", page, rows, 1, "\nno-padding: ")
  })
}

test "short lines may replace a sheet's grid, and its closing line may be missing" with scenarios {
  rows = "00: 86\n05: 86\n06: 8D\n0B: 06\n0C: 0C\n0F: 04\n12: 8D\n13: 05\n17: 05\n"
  with_tool(() => {
    above_grid = run_command("show S412-1163-QAED").stdout.cut_text(dump.blank_rows()).0
    page = above_grid.lines().map(line => "{line.trim()}\n").join("") + rows
    expect_marked_as("S412-1163-QAED", page, rows, 1, "Together: no-padding+stale-tags")
  })
}

test "a whole sheet can have comments, blank lines and spaces anywhere, and any line break" (
  bytes: Image,
) {
  line_break = each(line_breaks)
  between = each(" \t\n\n\t ", " # 00: 88\n# Which bytes end up different?\n")
  page =
    "\n{fill_in(example_sheet, dump.rows(bytes))}".replace("\n", between).replace("\n", line_break)
  expect parse(page) == bytes
  expect parse("{page}88") fails :bad_line(91, :no_address)
}

test "a sheet's rows go on below its closing line" {
  expect parse("{fill_in(example_sheet, "00: 88")}17: 08") == parse("00: 88\n17: 08")
  expect parse("{example_sheet}17: 08") fails :bad_line(45, :given_twice)
}

test "a second sheet in the file is refused" {
  expect parse(example_sheet.repeat(2)) fails :bad_line(45, :no_address)
}

test "a sheet's text is refused in an answer that doesn't begin with its title" {
  first = each("00: 88", dump.ruler)
  second =
    each("HEAP EXERCISE {example_code}", "Which bytes end up different?", "To have it marked")
  expect parse("{first}\n{second}\n17: 08") fails :bad_line(2, :no_address)
  expect parse("{each("Ada", "heap exercise")}\n{example_sheet}") fails :bad_line(1, :no_address)
}

test "a line that can't be read in a sheet has the same problem as it has alone" {
  line = each("04 88", "04:", "04: 8 C", "04: 84   84", "30: 00", "00: 84", "Thanks!")
  _ = parse("00: 88\n{line}") catch :bad_line(_, alone) {
    expect parse(fill_in(example_sheet, "00: 88\n{line}")) fails :bad_line(40, alone)

    return
  }

  panic("the line was read")
}

test "a whole sheet that can't be read isn't marked" with scenarios {
  no_question = "the sheet has no \"Which bytes end up different?\" line; put it above the rows"
  (page, message) = each(
    (
      "# My name goes here\n{right_sheet.replace("10:  0C", "10:  C")}",
      "line 42: a byte is two hex digits, or __ if it doesn't change",
    ),
    ("{example_sheet.cut_text("Which bytes").0}", no_question),
    (right_sheet.replace("Which bytes", "# Which bytes"), no_question),
    (fill_in(example_sheet, dump.ruler), "the answer is empty; give rows such as 0C: 88 __ 00"),
  )
  with_tool(() => expect_answer_refused(page, message))
}

fn sheet_titled(rest: Str) -> Text {
  example_sheet.replace("EXERCISE {example_code}", "EXERCISE{rest}")
}

test "a sheet's code can be spelled in any way, have words after it, or be deleted" {
  rest = each(" r45o34q23gc", "\t{example_code} Ada", "", " # Ada")
  expect parse(sheet_titled(rest)) == sevens
}

test "a sheet is refused if its code is another exercise's, or isn't one" {
  code = each("S412-1163-QAED", "R450-34Q2-3G", "R450-34Q2-3GC0", "6343-063X-D0", "é")
  page = sheet_titled(" {code}")
  expect parse("# Ada\n{page}") fails :bad_line(2, :other_sheet)
  expect parse("HEAP EXERCISE {example_code}\n{page}") fails :bad_line(2, :other_sheet)
}

test "a sheet isn't marked by another exercise's code, even if its rows are right for that one"
    with scenarios {
  with_tool(() => {
    page = fill_in(run_command("show S412-1163-QAED").stdout, with_headings(right_rows))
    message = "line 1: this sheet's code isn't the one that check was given; compare them"
    expect_answer_refused(page, message)
  })
}

test "no sheet is read as the answer to another exercise" (printed: Recipe, other: Recipe) {
  if printed.exercise() == other.exercise() { return }
  var answer = Submission(other.exercise())
  expect answer.add_lines(sheet.page(printed.exercise())) fails :bad_line(1, :other_sheet)
}

test "a row at the end of the question or the closing line is refused, and so is another code"
    with scenarios {
  (printed, typed, line_number) = each(
    ("leave the rest.", "leave the rest. 2F: 00", 37),
    ("check {example_code}", "check {example_code} 2F: 00", 44),
    ("check {example_code}", "check S412-1163-QAED", 44),
  )
  page = right_sheet.replace(printed, typed)
  problem = "this isn't as it was printed for this code; rows go on lines of their own"
  with_tool(() => expect_answer_refused(page, "line {line_number}: {problem}"))
}

test "the question and the closing line may be cut short, but nothing typed on them is dropped" (
  recipe: Recipe,
  other: Recipe,
  cut: u8,
  row: (RowStart, u8),
) {
  page = sheet.page(recipe.exercise())
  beginning = each("Which bytes end up different?", "To have it marked")
  index = page.lines().find_where(line => line.starts_with(beginning)) else panic("it's printed")
  rest = page.lines()[index][beginning.size..]
  kept = rest.size - Int(cut) % (rest.size + 1)
  typed = each("", "{row.0.hex(2)}: {row.1.hex(2)}", codes.encode(other.exercise()), "Ada")
  ending = rest[..kept] + " " + typed + each("", rest[kept..])

  gap = each(" ", "", " \t", "\u{A0}")
  line = "{beginning}{ending.replace(" ", gap)} # 2F: 00"
  var submission = Submission(recipe.exercise())
  filled = page.replace("{beginning}{rest}", line)
  if rest.replace(" ", "").starts_with(ending.replace(" ", "")) {
    submission.add_lines(filled)
    expect submission.finish() == recipe.exercise().start.bytes
  } else {
    expect submission.add_lines(filled) fails :bad_line(index + 1, :not_printed)
  }
}
