import ./samples { Recipe, sample }
import ./mistakes

test "a code gives back its exercise" (recipe: Recipe) {
  exercise = recipe.exercise()
  expect decode(encode(exercise)) == exercise
}

// Sheets outlive releases, so this code must keep its meaning.
test "a code doesn't depend on case, dashes or look-alike letters" {
  exercise = sample("f4 u4 f8 u32", [:free(5), :malloc(20)])
  expect encode(exercise) == "012F-NK5B"
  expect decode(each("012F-NK5B", "ol2fnk5b", "OI2F-NK5B")) == exercise
}

test "a code with one wrong character, or two neighbors swapped, is refused" (recipe: Recipe) {
  code = encode(recipe.exercise()).replace("-", "")
  for at in 0..code.size {
    for character in alphabet.chars {
      typed = "{code[..at]}{character}{code[at + 1..]}"
      expect typed == code or decode(typed) is none
    }
  }

  for at in 1..code.size {
    typed = "{code[..at - 1]}{Char(code[at])}{Char(code[at - 1])}{code[at + 1..]}"
    expect typed == code or decode(typed) is none
  }
}

test "text that isn't a code is refused" {
  expect decode(each("", "-", "0", "00", "hello there", "012F-é")) is none
}

test "good check digits don't excuse a bad exercise" {
  expect decode(spell([23, 20])) == sample("u48", [:free(1)])
  expect decode(spell([])) is none
  expect decode(spell([23])) is none          // No operations.
  expect decode(spell([1, 23, 0])) is none    // A block past the end.
  expect decode(spell([22, 20])) is none      // A free of a free block.
  expect decode(spell([23, 20, 20])) is none  // A double free.
}

test "any code that's accepted can be run by every allocator" (
  digits: List<Digit>,
  mistake: mistakes.Mistake?,
) {
  code = spell(digits)
  exercise = decode(code) else return
  expect encode(exercise) == code
  _ = exercise.answer(mistake)
}
