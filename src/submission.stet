// Reads a student's answer. Each line is an address, a colon, and the bytes from there on, so an
// answer can be the sheet's rows, a whole dump, or just the changes. They may come alone, or in the
// sheet itself.
import ./codes
import ./dump
import ./exercise { Exercise }
import ./heap { Image, heap_size }
import ./setup
import ./sheet
import ./unreadable { Problem, Unreadable }

// Besides LF, an editor may end a line with any of these, and a comment has to stop there.
const other_line_breaks: [Str] = ["\r\n", "\r", "\u{B}", "\u{C}", "\u{85}", "\u{2028}", "\u{2029}"]

// A line above the question that begins like a row or a call. Its text has no spacing.
data SetupLine { number: Int, text: Text }

// How far the reading has got.
type Section =
  | top         // There have only been blank lines and comments.
  | bare_rows   // The answer isn't a whole sheet.
  | sheet_text  // It's a whole sheet, whose question is still to come.
  | sheet_rows

pub type Submission {
  exercise: Exercise,
  image: Image,
  is_covered: [Bool; heap_size] = [false; heap_size],
  line_count: Int = 0,
  section: Section = :top,
  setup_lines: List<SetupLine> = [],
}

// Any byte that the answer doesn't give keeps its value at the exercise's start.
pub fn Submission.new(exercise: Exercise) -> Submission {
  Submission { exercise, image: exercise.start.bytes }
}

fn parse_byte(word: [u8]) -> u8? {
  digits = word.strip_prefix("0x") else word.strip_prefix("0X") else word
  if digits.size == 2 { u8.of(try digits.parse_digits(16)) } else { none }
}

// Refuses a line whose bytes may not be at the addresses that the student meant.
fn check_alignment(start: u8, cells: [u8]) {
  count = cells.words().count()
  starts_row = start < heap_size and start % dump.row_size == 0

  // Deleting one __ from the grid shifts the rest of its row.
  if starts_row and count == dump.row_size - 1 { fail Problem.one_cell_short }

  // A gap that's wider than the sheet's two spaces, or than one tab, may stand for bytes that don't
  // change. Whole rows have no room for any, so they can be spaced in any way.
  gives_whole_rows = starts_row and count % dump.row_size == 0
  if not gives_whole_rows and cells.replace("\t", "  ").contains("   ") { fail Problem.wide_gap }
}

fn without_spacing(text: [u8]) -> List<u8> { text.replace(" ", "").replace("\t", "") }

fn Submission.add_row(edit self, row: [u8]) {
  if without_spacing(row) == without_spacing(dump.ruler) { return }
  (address, some(cells)) = row.cut(':') else fail Problem.no_address
  start = parse_byte(address.trim()) else fail Problem.no_address
  if cells.is_empty() { fail Problem.no_bytes }
  check_alignment(start, cells)

  var at = Int(start)
  for cell in cells.words() {
    if at >= heap_size { fail Problem.past_end }
    if @is_covered[at] { fail Problem.given_twice }
    if cell != dump.blank.bytes { @image[at] = parse_byte(cell) else fail Problem.bad_byte }
    @is_covered[at] = true
    at += 1
  }
}

// A sheet is only marked against its own exercise. Its code may have been deleted.
fn Submission.check_title(self, after_title: [u8]) {
  code = after_title.words().first() else return
  if codes.decode(code.utf8_lossy()) != @exercise { fail Problem.other_sheet }
}

// Takes out every kind of space, since mail may turn a sheet's into no-break ones.
fn squeeze(line: [u8]) -> Text {
  var text = ""
  for character in line.utf8_lossy().chars {
    if not character.is_space() { text.push_char(character) }
  }

  text
}

fn begins_like_row_or_call(text: Str) -> Bool {
  if text.cut(':') is (address, some(_)) and parse_byte(address) is not none { return true }
  text.cut('(') is (name, some(_)) and name.lower_ascii() is "malloc" | "free"
}

fn Submission.add_sheet_text(edit self, content: [u8]) {
  if content.strip_prefix(sheet.title) is some(rest) { @check_title(rest) }

  // One line too many is enough to refuse the sheet, so a huge file needn't be kept.
  if @setup_lines.size > heap_size / dump.row_size + @exercise.operations.size { return }
  text = squeeze(content)
  if begins_like_row_or_call(text) { @setup_lines.push(SetupLine { number: @line_count, text }) }
}

// This waits for the question, so that a sheet without one is told that, and not that its answer's
// rows are extra.
fn Submission.check_setup(self) {
  rows = dump.rows(@exercise.start.bytes).lines()[1..].map(row => squeeze(row))
  calls = @exercise.operations.map(sheet.call_text)
  difference = setup.compare(@setup_lines.map(line => line.text), rows, calls) else return
  number = @setup_lines.get(difference.at)?.number else @line_count
  problem: Problem = match difference.missing {
    some(line) => match rows.find(line) {
      some(index) => :missing_row(u8(index * dump.row_size))
      none => :missing_call(line)
    }
    none => :changed_setup
  }

  fail Unreadable.bad_line(number, problem)
}

// The line may be cut short, but anything else on it could be part of the answer.
fn check_printed(content: [u8], printed: Str) {
  if not squeeze(printed).starts_with(squeeze(content)) { fail Problem.not_printed }
}

// Takes a line that isn't blank, without its comment or the spaces around it.
fn Submission.add_content(edit self, content: [u8]) {
  if @section is :top {
    @section = if content.starts_with(sheet.title) { :sheet_text } else { :bare_rows }
  }

  match @section {
    :sheet_text if content.starts_with(sheet.question) => {
      @check_setup()
      check_printed(content, sheet.question_line)
      @section = :sheet_rows
    }
    :sheet_text => @add_sheet_text(content)
    :sheet_rows if content.starts_with(sheet.closing) => {
      check_printed(content, sheet.closing_line(codes.encode(@exercise)))
    }
    else => @add_row(content)
  }
}

fn Submission.add_line(edit self, line: [u8]) {
  @line_count += 1
  content = line.cut('#').0.trim()
  if content.is_empty() { return }
  @add_content(content) catch Problem(problem) { fail Unreadable.bad_line(@line_count, problem) }
}

// Adds whole lines, given without the last one's line break.
pub fn Submission.add_lines(edit self, text: [u8]) {
  var lines = copy text
  for line_break in other_line_breaks { lines = lines.replace(line_break, "\n") }
  for line in lines.split('\n') { @add_line(line) }
}

// Returns the bytes that the answer gives, once all of its lines have been added.
pub fn Submission.finish(self) -> Image {
  if @section is :sheet_text { fail Unreadable.no_question }

  // An empty file isn't a claim that nothing changes.
  if not @is_covered.has(true) { fail Unreadable.no_rows }
  @image
}
