import ./mistakes { sets_of_size }
import ./samples { example, exercise_of }
import ./search

test "each kind of slip is tried, at the start, in the middle and at the end" {
  examples = each(
    "456789 012389 01234567",
    "01230123456789 012345456789 012345678989",
    "3210456789 0123765489 0123459876",
    "1203456789 0123564789 0123456897",
    "2013456789 0123645789 0123456978",
    "4567012389 8945670123 0123894567",
  )
  slips = larger_slips("0123-4567-89")
  for typed in examples.words() { expect slips.any(slip => slip == typed.bytes) }
}

test "the search passes over an exercise whose code could slip into another's" {
  // Each seed would otherwise give this code.
  (seed, code, typed) =
    each((43, "R216-16PB-6F3", "R216-16P3-F6B"), (98, "V016-1012-1N72-AZ", "V016-1012-1NZ7-2A"))
  expect exercise_of(typed) != exercise_of(code)
  expect not has_safe_code(exercise_of(code))
  expect search.find_exercise(sets_of_size(1), u64(seed)) is some(found)
    and found != exercise_of(code)
}

expect has_safe_code(example())

test "a slip that leaves a code as it was doesn't count against it" {
  expect has_safe_code(exercise_of("T414-1210-2Y32-Q"))
}
