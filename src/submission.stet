// Reads a student's answer. Each line is an address, a colon, and the bytes from there on, so an
// answer can be the sheet's rows, a whole dump, or just the changes. They may come alone, or in the
// sheet itself.
import ./codes
import ./dump
import ./exercise { Exercise }
import ./heap { Image, heap_size }
import ./sheet

// Besides LF, an editor may end a line with any of these, and a comment has to stop there.
const other_line_breaks: [Str] = ["\r\n", "\r", "\u{B}", "\u{C}", "\u{85}", "\u{2028}", "\u{2029}"]

pub table Problem | message: LogLine {
  no_address      | "expected two hex digits and a colon first, as in 0C: 88"
  bad_byte        | "a byte is two hex digits, or __ if it doesn't change"
  no_bytes        | "expected a byte after the colon"
  wide_gap        | "this has a wide gap; close it, or put __ for each byte in it"
  past_end        | "this goes past the end of the heap"
  given_twice     | "this covers an address that an earlier line did"
  other_sheet     | "this sheet's code isn't the one that check was given; compare them"
}

pub data BadLine { number: Int, problem: Problem }

// How far the reading has got.
type Section =
  | top         // There have only been blank lines and comments.
  | bare_rows   // The answer isn't a whole sheet.
  | sheet_text  // It's a whole sheet, whose question is still to come.
  | sheet_rows

pub type Submission {
  exercise: Exercise,
  image: Image,
  is_covered: [Bool; heap_size] = [false; heap_size],
  line_count: Int = 0,
  section: Section = :top,
}

// Any byte that the answer doesn't give keeps its value at the exercise's start.
pub fn Submission.new(exercise: Exercise) -> Submission {
  Submission { exercise, image: exercise.start.bytes }
}

fn parse_byte(word: [u8]) -> u8? {
  digits = word.strip_prefix("0x") else word.strip_prefix("0X") else word
  if digits.size == 2 { u8.of(try digits.parse_digits(16)) } else { none }
}

// A gap that's wider than the sheet's two spaces, or than one tab, may stand for bytes that don't
// change. Whole rows have no room for any, so they can be spaced in any way.
fn may_skip_bytes(cells: [u8]) -> Bool {
  cells.words().count() % dump.row_size != 0 and cells.replace("\t", "  ").contains("   ")
}

fn without_spacing(text: [u8]) -> List<u8> { text.replace(" ", "").replace("\t", "") }

fn Submission.add_row(edit self, row: [u8]) {
  if without_spacing(row) == without_spacing(dump.ruler) { return }
  (address, some(cells)) = row.cut(':') else fail Problem.no_address
  start = parse_byte(address.trim()) else fail Problem.no_address
  if cells.is_empty() { fail Problem.no_bytes }
  if may_skip_bytes(cells) { fail Problem.wide_gap }

  var at = Int(start)
  for cell in cells.words() {
    if at >= heap_size { fail Problem.past_end }
    if @is_covered[at] { fail Problem.given_twice }
    if cell != dump.blank.bytes { @image[at] = parse_byte(cell) else fail Problem.bad_byte }
    @is_covered[at] = true
    at += 1
  }
}

// A sheet is only marked against its own exercise. If its code was deleted, it's like rows alone.
fn Submission.check_title(self, after_title: [u8]) {
  code = after_title.words().first() else return
  if codes.decode(code.utf8_lossy()) != @exercise { fail Problem.other_sheet }
}

// Takes a line that isn't blank, without its comment or the spaces around it.
fn Submission.add_content(edit self, content: [u8]) {
  if @section is :top {
    @section = if content.starts_with(sheet.title) { :sheet_text } else { :bare_rows }
  }

  match @section {
    :sheet_text if content.starts_with(sheet.question) => @section = :sheet_rows
    :sheet_text => if content.strip_prefix(sheet.title) is some(rest) { @check_title(rest) }
    :sheet_rows if content.starts_with(sheet.closing) => {}
    else => @add_row(content)
  }
}

fn Submission.add_line(edit self, line: [u8]) {
  @line_count += 1
  content = line.cut('#').0.trim()
  if content.is_empty() { return }
  @add_content(content) catch problem { fail BadLine { number: @line_count, problem } }
}

// Adds whole lines, given without the last one's line break.
pub fn Submission.add_lines(edit self, text: [u8]) {
  var lines = copy text
  for line_break in other_line_breaks { lines = lines.replace(line_break, "\n") }
  for line in lines.split('\n') { @add_line(line) }
}

pub fn Submission.lacks_question(self) -> Bool { @section is :sheet_text }

// Returns none if no row was given, since an empty file isn't a claim that nothing changes.
pub fn Submission.bytes(self) -> Image? {
  if @is_covered.has(true) { @image } else { none }
}
