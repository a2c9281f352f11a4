// Decides whether an answer is right, and which mistakes explain it if it isn't.
import ./exercise { Exercise }
import ./heap { Image }
import ./mistakes { Mistake }

pub type Verdict = right | wrong(causes: List<Mistake>)

// Tries every mistake, and not just those that the exercise tests.
pub fn diagnose(exercise: Exercise, bytes: Image) -> Verdict {
  claim (result is :right) == (bytes == exercise.answer(none))

  // A mistake is named if it reproduces the student's bytes, and only then.
  claim if result is :wrong(causes) {
    every mistake: Mistake { causes.has(mistake) == (exercise.answer(mistake) == bytes) }
  }

  claim never panics
  claim terminates

  if bytes == exercise.answer(none) { return :right }
  :wrong(Mistake.all.filter(mistake => exercise.answer(mistake) == bytes))
}

// A student who makes a tested mistake is never passed, or blamed for another one.
pub proof fn tested_mistake_is_recognized(exercise: Exercise, made: Mistake) {
  require exercise.tests(made)

  claim if diagnose(exercise, exercise.answer(made)) returns verdict {
    verdict is :wrong(causes) and causes.has(made) and every cause in causes { cause == made }
  }
}
