// Prints a heap's bytes as rows of hex.
import ./heap { Address, Image, heap_size }

pub const row_size = 16

pub const ruler = "+0 +1 +2 +3  +4 +5 +6 +7  +8 +9 +A +B  +C +D +E +F"
pub const blank = "__"  // Stands for a byte that doesn't change.

pub fn hex(number: Int) -> Text {
  require 0 <= number <= 255

  number.hex(2).upper_ascii()
}

pub fn address(at: Address) -> Text { "0x{hex(at)}" }

fn cells(row: Int, cell: fn(Address) -> Text) -> Text {
  var text = ""
  for at in row..row + row_size {
    text.add(if at % 4 == 0 { "  " } else { " " })
    text.add(cell(at))
  }

  text
}

fn grid(cell: fn(Address) -> Text, is_marked: fn(Address) -> Bool) -> Text {
  var lines: List<Text> = ["         {ruler}"]
  for row in 0..heap_size by row_size {
    lines.push("    {hex(row)}:{cells(row, cell)}")
    marks = cells(row, at => if is_marked(at) { "^^" } else { "  " })
    if not marks.is_blank() { lines.push("       {marks.trim_end()}") }
  }

  lines.join("\n")
}

pub fn rows(bytes: Image) -> Text { marked_rows(bytes, bytes) }

// Puts ^^ under each byte that differs from `other`.
pub fn marked_rows(bytes: Image, other: Image) -> Text {
  grid(at => hex(bytes[at]), at => bytes[at] != other[at])
}

// Fills in the sheet's answer rows, leaving blank each byte that's as it was at the start.
pub fn changed_rows(bytes: Image, start: Image) -> Text {
  grid(at => if bytes[at] == start[at] { blank } else { hex(bytes[at]) }, _ => false)
}

pub fn blank_rows() -> Text { grid(_ => blank, _ => false) }
