// Reads the rows of an answer. Each is an address, a colon, and the bytes from there on, so an
// answer can be the sheet's grid, a whole dump, or just the changes.
import ./dump
import ./heap { Image, heap_size }
import ./spacing { without_spaces_or_tabs }
import ./unreadable { Problem, Unreadable }

pub type Rows { image: Image, is_covered: [Bool; heap_size] = [false; heap_size] }

// Any byte that the rows don't give keeps its value at the start.
pub fn Rows.new(start: Image) -> Rows { Rows { image: start } }

fn parse_byte(word: [u8]) -> u8? {
  digits = word.strip_prefix("0x") else word.strip_prefix("0X") else word
  if digits.size == 2 { u8.of(try digits.parse_digits(16)) } else { none }
}

// Returns a row's address and what follows its colon, or none if the line doesn't begin like a row.
pub fn split_row(line: [u8]) -> (u8, [u8])? {
  (address, some(cells)) = line.cut(':') else return none
  (try parse_byte(address.trim()), cells)
}

// Refuses a line whose bytes may not be at the addresses that the student meant.
fn check_alignment(start: u8, cells: [u8]) {
  count = cells.words().count()
  starts_row = start < heap_size and start % dump.row_size == 0

  // Deleting one __ from the grid shifts the rest of its row.
  if starts_row and count == dump.row_size - 1 { fail Problem.one_cell_short }

  // A gap that's wider than the sheet's two spaces, or than one tab, may stand for bytes that don't
  // change. Whole rows have no room for any, so they can be spaced in any way.
  gives_whole_rows = starts_row and count % dump.row_size == 0
  if not gives_whole_rows and cells.replace("\t", "  ").contains("   ") { fail Problem.wide_gap }
}

// Takes a row or the column headings, without any comment or spaces around it.
pub fn Rows.add(edit self, line: [u8]) {
  if without_spaces_or_tabs(line) == without_spaces_or_tabs(dump.ruler) { return }
  (start, cells) = split_row(line) else fail Problem.no_address
  if cells.is_empty() { fail Problem.no_bytes }
  check_alignment(start, cells)

  var at = Int(start)
  for cell in cells.words() {
    if at >= heap_size { fail Problem.past_end }
    if @is_covered[at] { fail Problem.given_twice }
    if cell != dump.blank.bytes { @image[at] = parse_byte(cell) else fail Problem.bad_byte }
    @is_covered[at] = true
    at += 1
  }
}

pub fn Rows.bytes(self) -> Image {
  // An empty file isn't a claim that nothing changes.
  if not @is_covered.has(true) { fail Unreadable.no_rows }
  @image
}
