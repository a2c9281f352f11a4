// An exercise: a heap, and some operations to do on it.
import ./allocator { Operation, Outcome }
import ./heap { Block, Heap, Image, alignment, fills_heap, has_block }
import ./mistakes { MistakeSet, Way, no_mistakes, sets_of_size }
import ./rules

pub type Exercise { pub readonly start: Heap, pub readonly operations: List<Operation> }
  claim can_do(@start.bytes, @operations, 0)
  claim every block: Block {
    if has_block(@start.bytes, block) { block.size % 4 == 0 }
  }

// Whether each free, after the first `done` operations, has a block in use to itself.
spec fn can_do(bytes: Image, operations: [Operation], done: Size) -> Bool {
  every index in done..operations.size {
    if operations[index] is :free(pointer) {
      allocator.is_live(bytes, pointer)
        and every earlier in done..index { operations[earlier] != operations[index] }
    }
  }
}

// Returns whether the right allocator could have left these blocks.
fn is_tidy(blocks: [Block]) -> Bool {
  for index in 1..blocks.size {
    if not blocks[index - 1].is_used and not blocks[index].is_used { return false }
  }

  fills_heap(blocks) and blocks.all(block => block.size % alignment == 0)
}

// Only a block that's in use at the start may be freed, and only once. No mistake moves such a
// block, so its pointer is good under every allocator.
fn frees_are_valid(blocks: [Block], operations: [Operation]) -> Bool {
  claim if result {
    every index, operation in operations {
      if operation is :free(pointer) {
        blocks.any(block => block.is_used and block.pointer() == pointer)
          and every earlier in 0..index { operations[earlier] != operation }
      }
    }
  }

  for index, operation in operations {
    :free(pointer) = operation else continue
    is_live = blocks.any(block => block.is_used and block.pointer() == pointer)
    if not is_live or operations[..index].has(operation) { return false }
  }

  true
}

// Returns none if there's nothing to do, or if the printed rules wouldn't settle the answer.
pub fn Exercise.from_blocks(blocks: [Block], take operations: List<Operation>) -> Exercise? {
  claim if result is some(made) {
    made.operations == old operations
      and every block: Block { has_block(made.start.bytes, block) == blocks.has(block) }
  }

  if operations.is_empty() or not is_tidy(blocks) { return none }
  if not frees_are_valid(blocks, operations) { return none }
  Exercise { start: Heap(blocks), operations }
}

// An allocator that's partway through an exercise's calls. The search makes a great many of these,
// so their functions are inline.
pub type Run {
  pub readonly exercise: read Exercise,
  pub readonly made: MistakeSet,
  pub readonly way: Way,
  pub readonly heap: Heap,
  pub readonly done: Size = 0,
}
  claim @done <= @exercise.operations.size and can_do(@heap.bytes, @exercise.operations, @done)

  // The heap is what the rules give for the calls so far.
  claim @heap.bytes
    == rules.after_calls(@exercise.start.bytes, @exercise.operations[..@done], @made, @way)

pub inline fn Run.new(exercise: Exercise, made: MistakeSet, way: Way) -> Run {
  Run { exercise, made, way, heap: exercise.start }
}

// Makes the next call.
pub inline fn Run.advance(edit self) -> Outcome {
  proved require @done < @exercise.operations.size

  operation = @exercise.operations[@done]
  spec before = @heap
  outcome = allocator.apply(edit @heap, operation, @made, @way)
  proof allocator.other_pointers_stay_live(before, @heap, operation)
  @done += 1
  outcome
}

// Returns the bytes that an allocator with these mistakes ends with. With none, it's the right
// answer.
pub fn Exercise.answer(self, made: MistakeSet, way: Way = :in_turn) -> Image {
  claim result == rules.after_calls(@start.bytes, @operations, made, way)
  claim never panics
  claim terminates

  var run = Run(self, made, way)
  for _ in @operations { _ = run.advance() }
  run.heap.bytes
}

pub data Step { operation: Operation, outcome: Outcome, after: Heap }

// Returns the working behind `answer`.
pub fn Exercise.steps(self, made: MistakeSet, way: Way = :in_turn) -> List<Step> {
  claim result.size == @operations.size
  claim every index, step in result {
    step.operation == @operations[index]
      and step.after.bytes == rules.after_calls(@start.bytes, @operations[..index + 1], made, way)
  }

  claim never panics
  claim terminates

  var run = Run(self, made, way), steps = List<Step>()
  for operation in @operations {
    outcome = run.advance()
    steps.push(Step { operation, outcome, after: run.heap })
  }

  steps
}

// Only stale tags make the way of working matter, so `ways` leaves out no answer.
pub proof fn Exercise.every_way_is_covered(self, made: MistakeSet, way: Way) {
  claim @gives(@answer(made, way), made)

  if not made.stale_tags {
    rules.way_only_matters_to_stale_tags(@start.bytes, @operations, made, way)
  }
}

// Whether one of the ways of making the mistakes ends with these bytes.
pub spec fn Exercise.gives(self, bytes: Image, made: MistakeSet) -> Bool {
  any way in made.ways() { @answer(made, way) == bytes }
}

// Returns a way of making the mistakes that ends with these bytes, if there's one.
pub fn Exercise.way_to(self, bytes: Image, made: MistakeSet) -> Way? {
  claim match result {
    some(way) => made.ways().has(way) and @answer(made, way) == bytes
    none => every way in made.ways() { @answer(made, way) != bytes }
  }

  claim never panics
  claim terminates

  for way in made.ways() {
    if @answer(made, way) == bytes { return way }
  }

  none
}

// Returns whether the bytes are wrong, and nothing else gives them with as few mistakes as `made`.
fn Exercise.is_own(self, bytes: Image, made: MistakeSet) -> Bool {
  claim result
    == (bytes != @answer(no_mistakes) and every other: MistakeSet {
      other == made or other.size() > made.size() or not @gives(bytes, other)
    })

  if bytes == @answer(no_mistakes) { return false }
  for size in 1..made.size() + 1 {
    invariant every other: MistakeSet {
      other == made or other.size() >= size or not @gives(bytes, other)
    }

    if sets_of_size(size).any(other => other != made and @way_to(bytes, other) is not none) {
      return false
    }
  }

  true
}

// Returns whether each answer of this mistake or combination is its own, which neither the right
// allocator nor any other with as few mistakes gives.
pub fn Exercise.tests(self, made: MistakeSet) -> Bool {
  claim result == every way in made.ways() {
    @answer(made, way) != @answer(no_mistakes) and every other: MistakeSet {
      other == made or other.size() > made.size() or not @gives(@answer(made, way), other)
    }
  }

  made.ways().all(way => @is_own(@answer(made, way), made))
}

// Returns the single mistakes that it tests, in list order.
pub fn Exercise.tested_mistakes(self) -> List<MistakeSet> {
  sets_of_size(1).filter(made => @tests(made))
}
