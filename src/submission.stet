// Walks through what a student hands in, which is an answer's rows, alone or in the sheet itself.
import ./codes
import ./dump
import ./exercise { Exercise }
import ./heap { Image, heap_size }
import ./rows { Rows, split_row }
import ./setup
import ./sheet
import ./spacing { without_unicode_spaces }
import ./unreadable { Problem, Unreadable }

// Besides LF, an editor may end a line with any of these, and a comment has to stop there.
const other_line_breaks: [Str] = ["\r\n", "\r", "\u{B}", "\u{C}", "\u{85}", "\u{2028}", "\u{2029}"]

// A line above the question that begins like a row or a call. Its text has no spacing.
data SetupLine { number: Int, text: Text }

// How far the reading has got.
type Section =
  | top         // There have only been blank lines and comments.
  | bare_rows   // The answer isn't a whole sheet.
  | sheet_text  // It's a whole sheet, whose question is still to come.
  | sheet_rows

pub type Submission {
  exercise: Exercise,
  rows: Rows,
  line_count: Int = 0,
  section: Section = :top,
  setup_lines: List<SetupLine> = [],
}

pub fn Submission.new(exercise: Exercise) -> Submission {
  Submission { exercise, rows: Rows(exercise.start.bytes) }
}

// A sheet is only marked against its own exercise. Its code may have been deleted.
fn Submission.check_title(self, after_title: [u8]) {
  code = after_title.words().first() else return
  if codes.decode(code.utf8_lossy()) != @exercise { fail Problem.other_sheet }
}

fn begins_like_row_or_call(text: Str) -> Bool {
  if split_row(text) is not none { return true }
  text.cut('(') is (name, some(_)) and name.lower_ascii() is "malloc" | "free"
}

fn Submission.add_sheet_text(edit self, content: [u8]) {
  if content.strip_prefix(sheet.title) is some(rest) { @check_title(rest) }

  // One line too many is enough to refuse the sheet, so a huge file needn't be kept.
  if @setup_lines.size > heap_size / dump.row_size + @exercise.operations.size { return }
  text = without_unicode_spaces(content)
  if begins_like_row_or_call(text) { @setup_lines.push(SetupLine { number: @line_count, text }) }
}

// This waits for the question, so that a sheet without one is told that, and not that its answer's
// rows are extra.
fn Submission.check_setup(self) {
  rows = dump.rows(@exercise.start.bytes).lines()[1..].map(row => without_unicode_spaces(row))
  calls = @exercise.operations.map(sheet.call_text)
  difference = setup.compare(@setup_lines.map(line => line.text), rows, calls) else return
  number = @setup_lines.get(difference.at)?.number else @line_count
  problem: Problem = match difference.missing {
    some(line) => match rows.find(line) {
      some(index) => :missing_row(u8(index * dump.row_size))
      none => :missing_call(line)
    }
    none => :changed_setup
  }

  fail Unreadable.bad_line(number, problem)
}

// The line may be cut short, but anything else on it could be part of the answer.
fn check_printed(content: [u8], printed: Str) {
  typed = without_unicode_spaces(content)
  if not without_unicode_spaces(printed).starts_with(typed) { fail Problem.not_printed }
}

// Takes a line that isn't blank, without its comment or the spaces around it.
fn Submission.add_content(edit self, content: [u8]) {
  if @section is :top {
    @section = if content.starts_with(sheet.title) { :sheet_text } else { :bare_rows }
  }

  match @section {
    :sheet_text if content.starts_with(sheet.question) => {
      @check_setup()
      check_printed(content, sheet.question_line)
      @section = :sheet_rows
    }
    :sheet_text => @add_sheet_text(content)
    :sheet_rows if content.starts_with(sheet.closing) => {
      check_printed(content, sheet.closing_line(codes.encode(@exercise)))
    }
    else => @rows.add(content)
  }
}

fn Submission.add_line(edit self, line: [u8]) {
  @line_count += 1
  content = line.cut('#').0.trim()
  if content.is_empty() { return }
  @add_content(content) catch Problem(problem) { fail Unreadable.bad_line(@line_count, problem) }
}

// Adds whole lines, given without the last one's line break.
pub fn Submission.add_lines(edit self, text: [u8]) {
  var lines = copy text
  for line_break in other_line_breaks { lines = lines.replace(line_break, "\n") }
  for line in lines.split('\n') { @add_line(line) }
}

// Returns the bytes that the answer gives, once all of its lines have been added.
pub fn Submission.finish(self) -> Image {
  if @section is :sheet_text { fail Unreadable.no_question }
  @rows.bytes()
}
