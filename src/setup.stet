// Compares the starting heap and the calls on a sheet that's handed back with its exercise's.
import ./dump
import ./exercise { Exercise }
import ./rows { split_row }
import ./sheet
import ./spacing { without_unicode_spaces }
import ./unreadable { Problem, Unreadable }

// A line that begins like a row or a call. Its text has no spacing.
type Line = row(start: u8, text: Text) | call(text: Text)

// Returns none for any other wording, such as the rules or the heap's column headings.
fn read_line(content: [u8]) -> Line? {
  text = without_unicode_spaces(content)
  if split_row(text) is some((start, _)) { return :row(start, text) }
  (name, some(_)) = text.cut('(') else return none
  is_call = name.equals_no_case_ascii("malloc") or name.equals_no_case_ascii("free")
  if is_call { :call(text) } else { none }
}

// The rows and calls that are due above a sheet's question, and those found there so far.
pub type Setup {
  rows: List<Line>,
  calls: List<Line>,
  shown: List<Line> = [],
  line_numbers: List<Int> = [],  // One for each line that's shown.
}

// The lines that are due are read from what would be printed, just as the student's are.
pub fn Setup.new(exercise: Exercise) -> Setup {
  Setup {
    rows: dump.rows(exercise.start.bytes).lines().filter_map(line => read_line(line)),
    calls: exercise.operations.filter_map(operation => read_line(sheet.call_text(operation))),
  }
}

// Takes a line from above the question, without its comment.
pub fn Setup.add(edit self, line_number: Int, content: [u8]) {
  // One line too many is enough to refuse the sheet, so a huge file needn't be kept.
  if @shown.size > @rows.size + @calls.size { return }
  line = read_line(content) else return
  @shown.push(line)
  @line_numbers.push(line_number)
}

// Refuses at the first line that's out of place, or at the question if the lines stop too soon.
pub fn Setup.check(self, question_line_number: Int) {
  difference = compare(@shown, @rows, @calls) else return
  problem: Problem = match difference.missing {
    some(:row(start, _)) => :missing_row(start)
    some(:call(text)) => :missing_call(text)
    none => :changed_setup
  }

  fail Unreadable.bad_line(@line_numbers.get(difference.at) else question_line_number, problem)
}

// Where a sheet's lines first depart from the exercise's. `at` is an index into the sheet's lines,
// or their count if they stop too soon.
data Difference { at: Size, missing: Line? }

// The rows or the calls may be left out, but only whole.
fn compare(shown: [Line], rows: [Line], calls: [Line]) -> Difference? {
  // A sheet only passes if it shows nothing but the exercise's heap and calls, in their order.
  claim if result is none {
    shown.is_empty() or shown == rows or shown == calls or shown == rows + calls
  }

  // Every such sheet does pass, given that a row can't be taken for a call.
  claim if shown.is_empty() or shown == rows or shown == calls or shown == rows + calls {
    result is none or calls.any(call => rows.has(call))
  }

  claim if result is some(difference) { difference.at <= shown.size }

  if shown.is_empty() or shown == rows { return none }
  due = if rows.has(shown[0]) { rows + calls } else { copy calls }
  for at, line in due {
    found = shown.get(at) else return Difference { at, missing: line }
    if found == line { continue }

    // The line was left out if the sheet goes on with a later one, and is short of this one.
    is_missing = due[at..].has(found) and copies(shown, line) < copies(due, line)
    return Difference { at, missing: if is_missing { line } else { none } }
  }

  if shown.size > due.size { Difference { at: due.size, missing: none } } else { none }
}

fn copies(lines: [Line], line: Line) -> Size { lines.count(other => other == line) }
