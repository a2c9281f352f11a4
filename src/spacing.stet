// The two ways to take the spacing out of a line before it's compared.

// For the column headings among an answer's rows. Like the rows, they can't have no-break spaces.
pub fn without_spaces_or_tabs(line: [u8]) -> List<u8> { line.replace(" ", "").replace("\t", "") }

// For a sheet's printed lines, since mail may turn their spaces into no-break ones.
pub fn without_unicode_spaces(line: [u8]) -> Text {
  var text = ""
  for character in line.utf8_lossy().chars {
    if not character.is_space() { text.push_char(character) }
  }

  text
}
