// Each letter stands for a line. The heap's rows are r, s and t, and the calls are a, b and a.
fn compare_letters(shown: Str) -> Difference? {
  compare(shown.chars.map(letter => "{letter}"), ["r", "s", "t"], ["a", "b", "a"])
}

test "the heap or the calls may be left out whole" {
  expect compare_letters(each("rstaba", "rst", "aba", "")) is none
}

test "a line is only called missing if it was left out, and not if it was changed or moved" {
  (shown, at, missing) = each(
    ("staba", 0, some("r")),
    ("rs", 2, some("t")),
    ("rsaba", 2, some("t")),
    ("rstba", 3, some("a")),
    ("ab", 2, some("a")),
    ("xstaba", 0, none),
    ("rts", 1, none),
    ("rstbaba", 3, none),
    ("rstabaa", 6, none),
    ("abarst", 3, none),
  )
  difference = compare_letters(shown) else panic("it passed")
  expect difference.at == at and difference.missing == missing
}
