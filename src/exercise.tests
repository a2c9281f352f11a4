import ./mistakes { Mistake }
import ./model
import ./samples { Recipe, layout, puzzle_of, sample, set_of, spans_of }

fn is_refused(blocks: Str, take operations: List<Operation>) -> Bool {
  Exercise.from_blocks(layout(blocks), operations) is none
}

fn tested(exercise: Exercise) -> List<Mistake> {
  Mistake.all.filter(mistake => exercise.tests(mistake.alone()))
}

test "an exercise starts from a heap that the rules could have made" {
  expect not is_refused("u8 f40", [:malloc(1)])
  expect is_refused(each("", "u8 f36", "u8 f8 f32", "u7 f41"), [:malloc(1)])
  expect is_refused(each("f8 f8 u32", "u4 f4 f4 u36", "u4 u6 f38"), [:malloc(1)])
}

test "an exercise has something to do, and frees only live blocks" {
  expect not is_refused("u8 f40", [:free(1)])
  expect is_refused("u8 f40", [])
  expect is_refused("u8 f40", [:free(each(0, 2, 9, 47))])
  expect is_refused("u8 f40", [:free(1), :malloc(1), :free(1)])
}

test "the operations are done in order" {
  expect sample("u8 f40", [:free(1), :malloc(1)]).answer(no_mistakes)
    == Heap(layout("u4 f44")).bytes
  expect sample("u8 f40", [:malloc(1), :free(1)]).answer(no_mistakes)
    == Heap(layout("f8 u4 f36")).bytes
}

test "a mistake isn't tested if it gives the right answer" {
  expect tested(sample("u8 u40", [:free(1)])).is_empty()
}

test "a mistake isn't tested if another gives the same answer" {
  // With one free neighbor, skipping that merge looks the same as never merging.
  expect tested(sample("u8 f40", [:free(1)])) == [:stale_tags]
  expect tested(sample("f8 u8 f32", [:free(9)]))
    == [:no_merge_next, :no_merge_previous, :no_merge, :stale_tags]
}

test "a combination isn't tested if a mistake, or another that's no larger, gives its answer" {
  // The free has one free neighbor, and the malloc one block that it fits in.
  exercise = sample("u8 f40", [:free(1), :malloc(9)])
  expect not exercise.tests(set_of([:no_padding, :best_fit]))
  expect not exercise.tests(set_of([:no_padding, :no_merge]))

  // Adding best-fit gives the same answer, but that's a larger combination.
  expect exercise.tests(set_of([:no_padding, :stale_tags]))
}

test "an exercise tests just what the model separates" (recipe: Recipe, made: MistakeSet) {
  exercise = recipe.exercise()
  expect exercise.tests(made) == puzzle_of(exercise).tests(made.members())
}

test "every allocator agrees with the model" (recipe: Recipe, drawn: MistakeSet) {
  exercise = recipe.exercise()
  puzzle = puzzle_of(exercise)
  for made in [no_mistakes, drawn] + Mistake.all.map(mistake => mistake.alone()) {
    for way in Way.all {
      expect exercise.answer(made, way) == puzzle.answer(made.members(), way)
    }
  }
}

// Each operation leaves another tidy heap, with nothing in it but its tags. So by induction, trying
// one operation on every tidy heap covers every longer run of the right allocator.
fn check_each_operation(blocks: [Block]) {
  var operations = List.filled_by(allocator.max_request, index => Operation.malloc(index + 1))
  for block in blocks {
    if block.is_used { operations.push(:free(block.pointer())) }
  }

  start = Heap(blocks)
  var puzzle = model.Puzzle { spans: spans_of(blocks), operations: [] }
  for operation in operations {
    var heap = copy start
    _ = allocator.apply(edit heap, operation, no_mistakes)
    puzzle.operations = [operation]
    expect heap.bytes == puzzle.answer([])

    left = heap.blocks()
    expect is_tidy(left) and heap == Heap(left)
  }
}

// Checks every tidy heap that begins with these blocks, and returns how many there are.
fn check_heaps_from(edit blocks: List<Block>) -> Int {
  start = blocks.sum(block => block.size)
  if start == 48 {
    check_each_operation(blocks)
    return 1
  }

  var count = 0
  for size in 4..=48 - start by 4 {
    for is_used in [true, false] {
      if not is_used and blocks.last()?.is_used == false { continue }
      blocks.push(Block { start, size, is_used })
      count += check_heaps_from(edit blocks)
      _ = blocks.pop()
    }
  }

  count
}

test "the right allocator follows the rules for every operation on every heap" {
  set_time_limit(120s)
  var blocks = List<Block>()
  expect check_heaps_from(edit blocks) == 75_025  // For n units of 4 bytes, Fibonacci(2n + 1).
}
