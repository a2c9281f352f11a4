import ./samples { layout, sample }

fn is_refused(blocks: Str, take operations: List<Operation>) -> Bool {
  Exercise.from_blocks(layout(blocks), operations) is none
}

fn tested(exercise: Exercise) -> List<Mistake> {
  Mistake.all.filter(mistake => exercise.tests(mistake))
}

test "an exercise starts from a heap that the rules could have made" {
  expect not is_refused("u8 f40", [:malloc(1)])
  expect is_refused(each("", "u8 f36", "u8 f8 f32", "u7 f41"), [:malloc(1)])
}

test "an exercise has something to do, and frees only live blocks" {
  expect not is_refused("u8 f40", [:free(1)])
  expect is_refused("u8 f40", [])
  expect is_refused("u8 f40", [:free(each(0, 2, 9, 47))])
  expect is_refused("u8 f40", [:free(1), :malloc(1), :free(1)])
}

test "the operations are done in order" {
  expect sample("u8 f40", [:free(1), :malloc(1)]).answer(none) == Heap(layout("u4 f44")).bytes
  expect sample("u8 f40", [:malloc(1), :free(1)]).answer(none) == Heap(layout("f8 u4 f36")).bytes
}

test "a mistake isn't tested if it gives the right answer" {
  expect tested(sample("u8 u40", [:free(1)])).is_empty()
}

test "a mistake isn't tested if another gives the same answer" {
  // With one free neighbor, skipping that merge looks the same as never merging.
  expect tested(sample("u8 f40", [:free(1)])) == [:stale_tags]
  expect tested(sample("f8 u8 f32", [:free(9)]))
    == [:no_merge_next, :no_merge_previous, :no_merge, :stale_tags]
}
