// Walks through what a student hands in, which is an answer's rows, alone or in the sheet itself.
import ./codes
import ./exercise { Exercise }
import ./heap { Image }
import ./rows { Rows }
import ./setup { Setup }
import ./sheet
import ./spacing { without_unicode_spaces }
import ./unreadable { Problem, Unreadable }

// Besides LF, an editor may end a line with any of these, and a comment has to stop there.
const other_line_breaks: [Str] = ["\r\n", "\r", "\u{B}", "\u{C}", "\u{85}", "\u{2028}", "\u{2029}"]

// How far the reading has got.
type Section =
  | top                // There have only been blank lines and comments.
  | bare_rows          // The answer isn't a whole sheet.
  | sheet_text(Setup)  // It's a whole sheet, whose question is still to come.
  | sheet_rows

pub type Submission { exercise: Exercise, rows: Rows, line_count: Int = 0, section: Section = :top }

pub fn Submission.new(exercise: Exercise) -> Submission {
  Submission { exercise, rows: Rows(exercise.start.bytes) }
}

// A sheet is only marked against its own exercise. Its code may have been deleted.
fn check_title(after_title: [u8], exercise: Exercise) {
  code = after_title.words().first() else return
  if codes.decode(code.utf8_lossy()) != exercise { fail Problem.other_sheet }
}

// The line may be cut short, but anything else on it could be part of the answer.
fn check_printed(content: [u8], printed: Str) {
  typed = without_unicode_spaces(content)
  if not without_unicode_spaces(printed).starts_with(typed) { fail Problem.not_printed }
}

// Takes a line that isn't blank, without its comment or the spaces around it.
fn Submission.add_content(edit self, content: [u8]) {
  if @section is :top {
    is_sheet = content.starts_with(sheet.title)
    @section = if is_sheet { :sheet_text(Setup(@exercise)) } else { :bare_rows }
  }

  match edit @section {
    :sheet_text(setup) if content.starts_with(sheet.question) => {
      // This waits for the question, so that a sheet without one is told that, and not that its
      // answer's rows are extra.
      setup.check(@line_count)
      check_printed(content, sheet.question_line)
      @section = :sheet_rows
    }
    :sheet_text(setup) => {
      if content.strip_prefix(sheet.title) is some(rest) { check_title(rest, @exercise) }
      setup.add(@line_count, content)
    }
    :sheet_rows if content.starts_with(sheet.closing) => {
      check_printed(content, sheet.closing_line(codes.encode(@exercise)))
    }
    else => @rows.add(content)
  }
}

fn Submission.add_line(edit self, line: [u8]) {
  @line_count += 1
  content = line.cut('#').0.trim()
  if content.is_empty() { return }
  @add_content(content) catch Problem(problem) { fail Unreadable.bad_line(@line_count, problem) }
}

// Adds whole lines, given without the last one's line break.
pub fn Submission.add_lines(edit self, text: [u8]) {
  var lines = copy text
  for line_break in other_line_breaks { lines = lines.replace(line_break, "\n") }
  for line in lines.split('\n') { @add_line(line) }
}

// Returns the bytes that the answer gives, once all of its lines have been added.
pub fn Submission.finish(self) -> Image {
  if @section is :sheet_text(_) { fail Unreadable.no_question }
  @rows.bytes()
}
