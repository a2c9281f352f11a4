// Searches for a short exercise that separates some mistakes or combinations. It draws random
// candidates, and allows another operation only after many shorter ones have failed.
import random { Rng }
import ./allocator { Operation }
import ./exercise { Exercise, Run }
import ./heap { Block, alignment, heap_size }
import ./mistakes { MistakeSet, Way, no_mistakes }
import ./rules
import ./slips

const max_operations = 4
const tries_per_length = 100_000

// Small numbers keep the arithmetic easy. There are also few heaps made of large blocks, so drawing
// those more often makes the same exercises keep coming up.
const block_sizes: [Int] = [4, 4, 4, 4, 4, 4, 8, 8, 8, 12, 16]
const largest_drawn_request = 14

fn draw_blocks(edit rng: Rng) -> List<Block> {
  var blocks = List<Block>(), start = 0, follows_free = false
  blocks.reserve(heap_size / alignment)
  while start < heap_size {
    size = min(block_sizes[rng.below(block_sizes.size)], heap_size - start)
    is_used = follows_free or rng.below(3) == 0
    blocks.push(Block { start, size, is_used })
    start += size
    follows_free = not is_used
  }

  blocks
}

fn draw_exercise(edit rng: Rng, length: Int) -> Exercise {
  blocks = draw_blocks(edit rng)
  var live = copy blocks, operations = List<Operation>()
  live.retain(block => block.is_used)  // Unlike `filter`, this never has to grow the list.
  for _ in 0..length {
    if not live.is_empty() and rng.below(3) == 0 {
      operations.push(:free(live.swap_remove(rng.below(live.size)).pointer()))
    } else {
      operations.push(:malloc(1 + rng.below(largest_drawn_request)))
    }
  }

  Exercise.from_blocks(blocks, operations) else panic("a drawn exercise is always valid")
}

spec fn is_stuck_at(exercise: Exercise, index: Size, made: MistakeSet, way: Way) -> Bool {
  operation = exercise.operations.get(index) else return false
  bytes = rules.after_calls(exercise.start.bytes, exercise.operations[..index], made, way)
  rules.lacks_room(bytes, operation, made)
}

// Whether every malloc finds room, and the heap ends up changed. A student who met anything else
// would suspect the sheet.
pub spec fn is_smooth(exercise: Exercise, made: MistakeSet, way: Way) -> Bool {
  rules.after_calls(exercise.start.bytes, exercise.operations, made, way) != exercise.start.bytes
    and every index in 0..exercise.operations.size { not is_stuck_at(exercise, index, made, way) }
}

fn runs_smoothly(exercise: Exercise, made: MistakeSet, way: Way = :in_turn) -> Bool {
  claim result == is_smooth(exercise, made, way)

  var run = Run(exercise, made, way)
  for _ in exercise.operations {
    invariant every index in 0..run.done { not is_stuck_at(exercise, index, made, way) }

    if run.advance() is :allocated(_, none) { return false }
  }

  run.heap != exercise.start
}

// Returns none if the search gives up. The same arguments always give the same result.
pub fn find_exercise(wanted: [MistakeSet], seed: u64) -> Exercise? {
  claim if result is some(found) {
    every made in wanted { found.tests(made) }
  }

  claim if result is some(found) {
    is_smooth(found, no_mistakes, :in_turn) and every made in wanted {
      every way in made.ways() { is_smooth(found, made, way) }
    }
  }

  claim if result is some(found) { slips.has_safe_code(found) }
  claim terminates

  var rng = random.new(seed)
  for length in 1..=max_operations {
    for _ in 0..tries_per_length {
      candidate = draw_exercise(edit rng, length)
      is_suitable = runs_smoothly(candidate, no_mistakes)
        and wanted.all(made => {
          made.ways().all(way => runs_smoothly(candidate, made, way)) and candidate.tests(made)
        })
        and slips.has_safe_code(candidate)
      if is_suitable { return candidate }
    }
  }

  none
}
