// Decides whether an answer is right, and which mistakes explain it if it isn't.
import ./exercise { Exercise }
import ./heap { Image }
import ./mistakes { MistakeSet, Way, max_mistakes, no_mistakes, sets_of_size }

pub type Verdict = right | wrong(causes: List<MistakeSet>)

// Whether these mistakes give the bytes, and no fewer do.
pub spec fn is_simplest(exercise: Exercise, bytes: Image, made: MistakeSet) -> Bool {
  exercise.gives(bytes, made) and every other: MistakeSet {
    if other.size() < made.size() { not exercise.gives(bytes, other) }
  }
}

// Tries every mistake and combination, and not just those that the exercise tests.
pub fn diagnose(exercise: Exercise, bytes: Image) -> Verdict {
  claim (result is :right) == (bytes == exercise.answer(no_mistakes))

  // Just the simplest explanations are named. For a single mistake, that means exactly when one of
  // its ways of working gives the student's bytes.
  claim if result is :wrong(causes) {
    every made: MistakeSet { causes.has(made) == is_simplest(exercise, bytes, made) }
  }

  claim never panics
  claim terminates

  if bytes == exercise.answer(no_mistakes) { return :right }
  for size in 1..max_mistakes + 1 {
    invariant every fewer: MistakeSet { fewer.size() >= size or not exercise.gives(bytes, fewer) }

    causes = sets_of_size(size).filter(made => exercise.way_to(bytes, made) is not none)
    if not causes.is_empty() { return :wrong(causes) }
  }

  :wrong([])
}

// A student who makes a tested mistake or combination, in any of its ways, is never passed, or
// blamed for another one.
pub proof fn tested_mistake_is_recognized(exercise: Exercise, made: MistakeSet, way: Way) {
  require exercise.tests(made), made.ways().has(way)

  claim if diagnose(exercise, exercise.answer(made, way)) returns verdict {
    verdict is :wrong(causes) and causes.has(made) and every cause in causes { cause == made }
  }
}
