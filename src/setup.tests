// Each letter stands for a line. The heap's rows are r, s and t, and the calls are a, b and a.
fn line_for(letter: Char) -> Line {
  match letter {
    'r' => :row(0x00, "r")
    's' => :row(0x10, "s")
    't' => :row(0x20, "t")
    else => :call("{letter}")
  }
}

fn compare_letters(shown: Str) -> Difference? {
  compare(shown.chars.map(line_for), "rst".chars.map(line_for), "aba".chars.map(line_for))
}

test "the heap or the calls may be left out whole" {
  expect compare_letters(each("rstaba", "rst", "aba", "")) is none
}

test "a line is only called missing if it was left out, and not if it was changed or moved" {
  (shown, at, missing) = each(
    ("staba", 0, some(line_for('r'))),
    ("rs", 2, some(line_for('t'))),
    ("rsaba", 2, some(line_for('t'))),
    ("rstba", 3, some(line_for('a'))),
    ("ab", 2, some(line_for('a'))),
    ("xstaba", 0, none),
    ("rts", 1, none),
    ("rstbaba", 3, none),
    ("rstabaa", 6, none),
    ("abarst", 3, none),
  )
  difference = compare_letters(shown) else panic("it passed")
  expect difference.at == at and difference.missing == missing
}
