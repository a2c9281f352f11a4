import server/scenarios
import ./mistakes
import ./samples { Recipe, example_code, sample }
import ./tool { expect_refused, with_tool }

test "a code gives back its exercise" (recipe: Recipe) {
  exercise = recipe.exercise()
  expect decode(encode(exercise)) == exercise
}

// Sheets outlive releases, so these codes must keep their meaning.
test "a code doesn't depend on case, dashes or look-alike letters" {
  exercise = sample("f4 u4 f8 u32", [:free(5), :malloc(20)])
  expect encode(exercise) == "Y012-FNKA-F"
  expect decode(each("Y012-FNKA-F", "yol2fnkaf", "YOI2-FNKA-F")) == exercise
}

// Between them, these have every character, and every block and call that the search can draw.
test "codes that were handed out keep their meaning" {
  (code, exercise) = each(
    ("S210-543R-325Z", sample("f8 u4 f4 u12 f12 u8", [:free(17), :malloc(4), :malloc(3)])),
    ("R076-30N6-762", sample("f4 u16 f16 u8 f4", [:free(5), :malloc(7), :malloc(8)])),
    ("T212-5030-S5BT-V", sample("f8 u4 f8 u12 f4 u8 f4", [:free(21), :malloc(6), :malloc(12)])),
    ("V430-1210-1QA3-8S", sample("f12 u8 f4 u4 f8 u4 f4 u4", [:free(13), :malloc(11), :malloc(4)])),
    ("Z234-17P8-T9", sample("f8 u8 f12 u4 u16", [:free(9), :malloc(9)])),
    (
      "X010-1410-1013-V048",
      sample("f4 u4 f4 u4 f12 u4 f4 u4 f4 u4", [:malloc(4), :free(29), :malloc(1)]),
    ),
    (
      "W016-1010-10W3-165",
      sample("f4 u4 f16 u4 f4 u4 f4 u4 f4", [:free(33), :malloc(4), :malloc(2)]),
    ),
    ("Y612-704A-V", sample("f16 u4 f8 u16 f4", [:malloc(5)])),
    ("T610-1030-1T90-F", sample("f16 u4 f4 u4 f4 u8 f4 u4", [:free(25), :malloc(10)])),
    ("S410-1303-0XBC", sample("f12 u4 f4 u4 u8 f4 u8 f4", [:free(37)])),
    ("V233-2101-0Y53-19", sample("f8 u8 u8 f8 u4 f4 u4 f4", [:free(41), :malloc(6), :malloc(4)])),
    ("R430-161Q-DB6", sample("f12 u8 f4 u4 f16 u4", [:free(13), :malloc(14)])),
    ("R012-561R-CRQ", sample("f4 u4 f8 u12 f16 u4", [:free(17), :malloc(13)])),
    ("S430-3410-Z3EW", sample("f12 u8 f4 u8 f12 u4", [:malloc(1), :free(45), :malloc(4)])),
    ("V321-1230-1M63-2F", sample("u8 f8 u4 u4 f8 u8 f4 u4", [:free(1), :malloc(7), :malloc(4)])),
    ("Y703-07SJ-G", sample("u16 f4 u8 f4 u16", [:free(21)])),
    ("R031-2710-0HK", sample("f4 u8 u4 f8 u16 u4 f4", [:malloc(1)])),
  )
  expect decode(code) == exercise
}

// Returns the same exercise's unprefixed code, which the top of codes.stet describes.
fn unprefixed(code: Str) -> Text {
  plain = code.replace("-", "")
  contents = plain[1..plain.size - 2]
  var rest = 1
  for character in "{contents}00".bytes {
    rest = (rest * 32 + (alphabet.find(character) else panic("not a digit"))) % 1021
  }

  check_value = (1021 - rest) % 1021
  "{contents}{Char(alphabet[check_value / 32])}{Char(alphabet[check_value % 32])}"
}

test "unprefixed codes are refused" {
  expect unprefixed("Y012-FNKA-F") == "012FNK5B"
  expect decode(each("012F-NK5B", "ol2fnk5b", "OI2F-NK5B", "-012F-NK5B")) is none
}

test "no exercise can be read from its unprefixed code" (recipe: Recipe) {
  expect decode(unprefixed(encode(recipe.exercise()))) is none
}

test "a code with one wrong character, or two swapped, is refused" (recipe: Recipe) {
  set_time_limit(120s)
  printed = encode(recipe.exercise())
  for code in [printed.replace("-", ""), unprefixed(printed)] {
    for at in 0..code.size {
      for character in alphabet.chars {
        typed = "{code[..at]}{character}{code[at + 1..]}"
        expect typed == code or decode(typed) is none
      }

      for other in 0..at {
        if (at - other) % 68 == 0 { continue }  // See `modulus`.
        var typed = copy code.bytes
        typed.swap(at, other)
        expect typed == code.bytes or decode(typed.utf8_lossy()) is none
      }
    }
  }
}

test "a code with a character added or left out is refused" (recipe: Recipe) {
  set_time_limit(120s)
  printed = encode(recipe.exercise())
  for code in [printed.replace("-", ""), unprefixed(printed)] {
    for at in 0..=code.size {
      for character in alphabet.chars {
        expect decode("{code[..at]}{character}{code[at..]}") is none
      }
    }

    for at in 0..code.size { expect decode("{code[..at]}{code[at + 1..]}") is none }
  }
}

test "a 0 at the end doesn't turn a code into another exercise's" {
  // Each pair's unprefixed codes differ only by that 0.
  (shorter, longer) = each(
    (example_code, "S450-34Q2-3KQZ"),
    ("S414-1210-2YKR", "T414-1210-2Y32-Q"),
    ("Z634-3063-GP", "R634-3063-XA4"),
    ("R634-3063-XA4", "S634-3063-XDFZ"),
  )
  expect unprefixed(longer) == "{unprefixed(shorter)}0"
  expect decode(shorter) != decode(longer)
  for code in [shorter, longer] {
    expect decode(code) is not none and decode(unprefixed(code)) is none
    expect decode("{code}0") is none and decode(code[..code.size - 1]) is none
  }
}

test "text that isn't a code is refused" {
  expect decode(each("", "-", "0", "00", "hello there", "012F-é")) is none
}

test "good check digits don't excuse a bad exercise" {
  expect decode(spell([23, 20])) == sample("u48", [:free(1)])
  expect decode(spell([])) is none
  expect decode(spell([23])) is none          // No operations.
  expect decode(spell([1, 23, 0])) is none    // A block past the end.
  expect decode(spell([22, 20])) is none      // A free of a free block.
  expect decode(spell([23, 20, 20])) is none  // A double free.
}

test "any code that's accepted can be run by every allocator" (
  digits: List<Digit>,
  made: mistakes.MistakeSet,
) {
  code = spell(digits)
  exercise = decode(code) else return
  expect encode(exercise) == code
  _ = exercise.answer(made)
}

const bad_code = "that isn't an exercise's code; compare it with the sheet"

test "a mistyped code is refused" with scenarios {
  command = each("show", "check", "key")
  typed = each("4503-4Q32-K8", "R450-34Q3-2GC", "{example_code}0")
  with_tool(() => expect_refused("{command} {typed}", bad_code))
}

test "an unprefixed code is refused, with or without a stray 0" with scenarios {
  command = each("show", "check", "key")
  typed = each("6343-063X-D0", "6343-063X-D", "4503-4Q23-K8")
  answer = "00: 88 __ __ __ __ __ __ 88 88 __ __ 00 00 __ __ 88\n"
    + "10: 0C __ __ __ __ __ __ 00 00 __ __ 0C\n"
  with_tool(() => expect_refused("{command} {typed}", bad_code, input: answer))
}
