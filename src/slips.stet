// The larger slips that someone may make in copying a code. Its length and check digits catch every
// slip of one character, but miss about one of these in a thousand, so the search tries them all.
import ./codes
import ./exercise { Exercise }

// Some of these may be the code itself, as when a stretch reads the same backward.
fn larger_slips(code: Str) -> List<List<u8>> {
  plain = code.bytes.replace("-", "")
  var slips = List<List<u8>>()
  for start in 0..plain.size {
    for end in start + 2..=plain.size {
      stretch = plain[start..end]
      last = stretch.size - 1
      miscopies: List<List<u8>> = [
        [],                                          // left out
        concat([stretch, stretch]),                  // typed twice
        stretch.reversed(),                          // backward
        concat([stretch[1..], stretch[..1]]),        // with its first character late
        concat([stretch[last..], stretch[..last]]),  // with its last character early
      ]
      for typed in miscopies { slips.push(concat([plain[..start], typed, plain[end..]])) }
    }
  }

  var groups = code.bytes.split('-').list()
  for high in 0..groups.size {
    for low in 0..high {
      groups.swap(low, high)
      slips.push(concat(groups))
      groups.swap(low, high)
    }
  }

  slips
}

// Returns whether none of those slips turns this exercise's code into another's.
pub fn has_safe_code(exercise: Exercise) -> Bool {
  larger_slips(codes.encode(exercise))
    .all(typed => codes.decode(typed.utf8_lossy()) is not some(other) or other == exercise)
}
