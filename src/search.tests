import ./mistakes { Mistake }
import ./samples { puzzle_of, sample, set_of }

const every_mistake = Mistake.all.map(mistake => mistake.alone())

fn found(wanted: [MistakeSet], seed: u64) -> Exercise {
  find_exercise(wanted, seed) else panic("the search gave up")
}

// A malloc that finds no room is the only call that changes nothing.
fn expect_smooth(exercise: Exercise, made: [Mistake], way: Way) {
  puzzle = puzzle_of(exercise)
  for done in 0..puzzle.operations.size {
    expect puzzle.first_calls(done + 1).answer(made, way)
      != puzzle.first_calls(done).answer(made, way)
  }

  expect puzzle.answer(made, way) != exercise.start.bytes
}

// Asks the model, and not the code that chose the exercise.
fn expect_suits(exercise: Exercise, wanted: [MistakeSet]) {
  expect_smooth(exercise, [], :in_turn)
  for made in wanted {
    for way in Way.all { expect_smooth(exercise, made.members(), way) }
    expect puzzle_of(exercise).tests(made.members())
  }
}

test "three operations separate all of the mistakes" {
  exercise = found(every_mistake, each(0, 1, u64.max_value()))
  expect exercise.operations.size == 3
  expect_suits(exercise, every_mistake)
}

test "one operation is enough for most mistakes" {
  mistake = each(Mistake.all)
  exercise = found([mistake.alone()], 7)
  expect_suits(exercise, [mistake.alone()])

  // For any one request, counting one tag gives the same size as counting two, or none.
  expect exercise.operations.size == if mistake == :one_tag { 2 } else { 1 }
}

test "any seed gives an exercise that suits the mistake" (mistake: Mistake, seed: u64) {
  set_time_limit(120s)
  expect_suits(found([mistake.alone()], seed), [mistake.alone()])
}

test "it separates any two mistakes, or one that's named twice" {
  set_time_limit(120s)
  for index, first in every_mistake {
    for second in every_mistake[index..] {
      expect_suits(found([first, second], u64(index)), [first, second])
    }
  }
}

test "it finds an exercise for a combination, alone or with others" {
  set_time_limit(120s)
  wanted: List<MistakeSet> = each(
    [set_of([:no_padding, :stale_tags])],
    [set_of([:pad_first, :best_fit, :no_split, :no_merge_next, :stale_tags])],
    [set_of([:no_padding, :best_fit]), set_of([:no_split]), set_of([:no_tags, :no_merge])],
  )
  expect_suits(found(wanted, 1), wanted)
}

test "a seed repeats its exercise, and another gives a fresh one" {
  wanted = [Mistake.no_merge.alone()]
  expect found(wanted, 1) == found(wanted, 1)
  expect found(wanted, 1) != found(wanted, 2)
}

test "an exercise mustn't run out of room, or end as it began" {
  expect runs_smoothly(sample("f8 u40", [:malloc(5)]), no_mistakes)
  expect not runs_smoothly(sample("f8 u40", [:malloc(5), :free(9)]), Mistake.pad_first.alone())
  expect not runs_smoothly(sample("u8 u40", [:free(1), :malloc(5)]), no_mistakes)
}

test "a class of twenty gets twenty different exercises" {
  set_time_limit(120s)
  var handed_out = List<Exercise>()
  for seed in 1..=20 { handed_out.push_unique(found(every_mistake, u64(seed))) }
  expect handed_out.size == 20
  for exercise in handed_out { expect_suits(exercise, every_mistake) }
}
