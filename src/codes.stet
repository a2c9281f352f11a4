// The code on a sheet, such as Y012-FNKA-F. It holds the whole exercise, so nothing has to be
// saved, and a change to the search can't spoil the sheets that were handed out.
//
// Each character is a digit in base 32. The first tells the code's length. Then there's one for
// each block, until the heap is full, one for each operation, and two check digits.
//
// An unprefixed code is one without that first digit, whose check digits are worked out over the
// rest. Some sheets were handed out with such codes, but they have to stay refused. Nothing in one
// tells its length, so a 0 that's added or left out at its end can turn it into another exercise's,
// and the student would be marked against the wrong heap or calls.
part proofs/codes

import ./allocator { Operation, max_request }
import ./exercise { Exercise }
import ./heap { Address, Block, alignment, heap_size }

// Crockford's alphabet, which leaves out the letters that are easily misread.
const alphabet = "0123456789ABCDEFGHJKMNPQRSTVWXYZ"
const base = 32
const group_size = 4

// The check digits make the whole number a multiple of this prime. Changing one digit, or swapping
// two, can't leave it one, unless they're a multiple of 68 apart. A new code has at most 19.
const modulus = 1021

type Digit = Int where 0 <= it < base

// Check digits can't tell that a character was added or left out: a multiple of the modulus is
// still one with a 0 after it. So a code starts with one of R to Z, by its length. No block has
// such a digit, so no unprefixed code can pass for one that has it.
const lowest_length_digit = 24

fn length_digit(length: Size) -> Digit {
  lowest_length_digit + length % (base - lowest_length_digit)
}

spec fn remainder_of(digits: [Digit]) -> Int {
  claim 0 <= result < 1021

  last = digits.last() else return 1
  (remainder_of(digits[..digits.size - 1]) * 32 + last) % 1021
}

// Whether these digits have the right length digit and check digits. No others are accepted.
spec fn is_sealed(digits: [Digit]) -> Bool {
  digits.size >= 3 and digits[0] == 24 + (digits.size - 3) % 8 and remainder_of(digits) == 0
}

fn remainder(digits: [Digit]) -> Int {
  claim result == remainder_of(digits)

  var rest = 1  // Starting from 1 makes leading zeros count.
  for digit in digits { rest = (rest * base + digit) % modulus }
  rest
}

fn block_digit(block: Block) -> Digit {
  require block.size % alignment == 0

  (block.size / alignment - 1) * 2 + if block.is_used { 1 } else { 0 }
}

// Returns none if the block would run past the heap's end.
fn digit_block(digit: Digit, start: Address) -> Block? {
  size = (digit / 2 + 1) * alignment
  if start + size > heap_size { none } else { Block { start, size, is_used: digit % 2 == 1 } }
}

fn operation_digit(operation: Operation) -> Digit {
  match operation {
    :malloc(request) => request - 1
    :free(pointer) => max_request + pointer / alignment
  }
}

fn digit_operation(digit: Digit) -> Operation {
  if digit < max_request {
    :malloc(digit + 1)
  } else {
    :free((digit - max_request) * alignment + 1)
  }
}

// Adds the length and the check digits.
fn seal(contents: [Digit]) -> List<Digit> {
  claim is_sealed(result) and result[1..result.size - 2] == contents

  var digits: List<Digit> = [length_digit(contents.size)]
  digits.extend(contents)
  check_value = (modulus - remainder(digits) * base * base % modulus) % modulus
  digits.push(check_value / base)
  digits.push(check_value % base)
  digits
}

// Returns the digits for the blocks and operations, or none if the length or the check is wrong.
fn unseal(digits: [Digit]) -> List<Digit>? {
  claim (result is not none) == is_sealed(digits)
  claim if result is some(contents) { contents == digits[1..digits.size - 2] }

  if digits.size < 3 or remainder(digits) != 0 { return none }
  contents = digits[1..digits.size - 2]
  if digits[0] == length_digit(contents.size) { contents } else { none }
}

fn spell(contents: [Digit]) -> Text {
  var code = ""
  for index, digit in seal(contents) {
    if index > 0 and index % group_size == 0 { code.push('-') }
    code.push(alphabet[digit])
  }

  code
}

fn read_digits(code: Str) -> List<Digit>? {
  plain = code.upper_ascii().replace("-", "").replace("O", "0").replace("I", "1").replace("L", "1")
  var digits = List<Digit>()
  for character in plain.bytes { digits.push(try alphabet.bytes.find(character)) }
  unseal(digits)
}

pub fn encode(exercise: Exercise) -> Text {
  spell(
    exercise.start.blocks().map(block => block_digit(block))
      + exercise.operations.map(operation_digit)
  )
}

pub fn decode(code: Str) -> Exercise? {
  var blocks = List<Block>(), operations = List<Operation>(), end = 0
  for digit in try read_digits(code) {
    if end < heap_size {
      block = try digit_block(digit, end)
      blocks.push(block)
      end = block.end()
    } else {
      operations.push(digit_operation(digit))
    }
  }

  Exercise.from_blocks(blocks, operations)
}
