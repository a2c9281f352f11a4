// Each reason that an answer can't be read, and what the student is told.
import ./dump
import ./sheet

pub type Unreadable =
  | no_rows
  | no_question
  | bad_line(number: Int, problem: Problem)  // The number counts from the top of the file.

pub type Problem =
  // In a row of the answer:
  | no_address
  | bad_byte
  | no_bytes
  | wide_gap
  | one_cell_short
  | past_end
  | given_twice
  // In a sheet's title, and in its question or closing line:
  | other_sheet
  | not_printed
  // In a sheet's starting heap and calls:
  | changed_setup
  | missing_row(start: u8)
  | missing_call(Text)

pub fn Unreadable.message(self) -> Text {
  match self {
    :no_rows => "the answer is empty; give rows such as 0C: 88 __ 00"
    :no_question => "the sheet has no \"{sheet.question}\" line; put it above the rows"
    :bad_line(number, problem) => "line {number}: {problem.message()}"
  }
}

const setup_advice = "answers go below the question, and notes after #"

fn Problem.message(self) -> Text {
  match self {
    :no_address => "expected two hex digits and a colon first, as in 0C: 88"
    :bad_byte => "a byte is two hex digits, or __ if it doesn't change"
    :no_bytes => "expected a byte after the colon"
    :wide_gap => "this has a wide gap; close it, or put __ for each byte in it"
    :one_cell_short => "this is one cell short of a row; give all 16, and check that no __ was lost"
    :past_end => "this goes past the end of the heap"
    :given_twice => "this covers an address that an earlier line did"
    :other_sheet => "this sheet's code isn't the one that check was given; compare them"
    :not_printed => "this isn't as it was printed for this code; rows go on lines of their own"
    :changed_setup => "this differs from the exercise's starting heap and calls; {setup_advice}"
    :missing_row(start) =>
      "the starting heap's row {dump.hex(start)} is missing above this; {setup_advice}"
    :missing_call(call) => "{call} is missing above this; {setup_advice}"
  }
}
