// Proofs that a code's length and check digits catch each of the small slips.
part of codes

// Whether these digits could be on a sheet, as a sealed code or an unprefixed one.
spec fn is_on_a_sheet(digits: [Digit]) -> Bool {
  is_sealed(digits) or (digits.size >= 3 and digits[0] < 24 and remainder_of(digits) == 0)
}

proof fn difference_lasts(one: [Digit], other: [Digit], tail: [Digit]) {
  require remainder_of(one) != remainder_of(other)
  claim remainder_of(one + tail) != remainder_of(other + tail)

  if tail.size > 0 { difference_lasts(one, other, tail[..tail.size - 1]) }
}

pub proof fn wrong_digit_is_refused(code: [Digit], at: Size, typed: Digit) {
  require is_on_a_sheet(code), at < code.size, typed != code[at]
  claim not is_sealed(code[..at] + [typed] + code[at + 1..])

  difference_lasts(code[..at + 1], code[..at] + [typed], code[at + 1..])
}

pub proof fn swapped_neighbors_are_refused(code: [Digit], at: Size) {
  require is_on_a_sheet(code), at + 1 < code.size, code[at] != code[at + 1]
  claim not is_sealed(code[..at] + [code[at + 1]] + [code[at]] + code[at + 2..])

  rest = remainder_of(code[..at])

  // The remainder after the first of the two as it's printed,
  prove remainder_of(code[..at + 1]) == (rest * 32 + code[at]) % 1021

  // and as it's typed.
  prove remainder_of(code[..at] + [code[at + 1]]) == (rest * 32 + code[at + 1]) % 1021
  difference_lasts(code[..at + 2], code[..at] + [code[at + 1]] + [code[at]], code[at + 2..])
}

pub proof fn added_digit_is_refused(code: [Digit], at: Size, typed: Digit) {
  require is_on_a_sheet(code), at <= code.size
  claim not is_sealed(code[..at] + [typed] + code[at..])

  difference_lasts([], [typed], code)
}

pub proof fn lost_digit_is_refused(code: [Digit], at: Size) {
  require is_on_a_sheet(code), at < code.size
  claim not is_sealed(code[..at] + code[at + 1..])

  difference_lasts([], code[..1], code[1..])
}
