// Decides whether an answer is right, and which mistakes explain it if it isn't.
import ./exercise { Exercise }
import ./heap { Image }
import ./mistakes { Mistake, Way, no_mistakes }

pub type Verdict = right | wrong(causes: List<Mistake>)

// Tries every mistake, and not just those that the exercise tests.
pub fn diagnose(exercise: Exercise, bytes: Image) -> Verdict {
  claim (result is :right) == (bytes == exercise.answer(no_mistakes))

  // A mistake is named if one of its ways of working gives the student's bytes, and only then.
  claim if result is :wrong(causes) {
    every mistake: Mistake {
      causes.has(mistake)
        == any way in mistake.alone().ways() { exercise.answer(mistake.alone(), way) == bytes }
    }
  }

  claim never panics
  claim terminates

  if bytes == exercise.answer(no_mistakes) { return :right }
  :wrong(Mistake.all.filter(mistake => exercise.way_to(bytes, mistake.alone()) is not none))
}

// A student who makes a tested mistake, in any of its ways, is never passed, or blamed for another
// one.
pub proof fn tested_mistake_is_recognized(exercise: Exercise, made: Mistake, way: Way) {
  require exercise.tests(made), made.alone().ways().has(way)

  claim if diagnose(exercise, exercise.answer(made.alone(), way)) returns verdict {
    verdict is :wrong(causes) and causes.has(made) and every cause in causes { cause == made }
  }
}
