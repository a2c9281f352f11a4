import ./mistakes { Mistake }
import ./model
import ./samples { sample, set_of, spans_of }

fn found(wanted: [Mistake], seed: u64) -> Exercise {
  find_exercise(wanted.map(mistake => mistake.alone()), seed) else panic("the search gave up")
}

// A malloc that finds no room is the only call that changes nothing.
fn expect_smooth(exercise: Exercise, made: [Mistake], way: Way) {
  spans = spans_of(exercise.start.blocks())
  operations = exercise.operations
  for done in 0..operations.size {
    expect model.answer(spans, operations[..done + 1], made, way)
      != model.answer(spans, operations[..done], made, way)
  }

  expect model.answer(spans, operations, made, way) != exercise.start.bytes
}

// Asks the model, and not the code that chose the exercise.
fn expect_suits_sets(exercise: Exercise, wanted: [MistakeSet]) {
  spans = spans_of(exercise.start.blocks())
  expect_smooth(exercise, [], :in_turn)
  for made in wanted {
    for way in Way.all { expect_smooth(exercise, made.members(), way) }
    expect model.tests(spans, exercise.operations, made.members())
  }
}

fn expect_suits(exercise: Exercise, wanted: [Mistake]) {
  expect_suits_sets(exercise, wanted.map(mistake => mistake.alone()))
}

test "three operations separate all of the mistakes" {
  exercise = found(Mistake.all, each(0, 1, u64.max_value()))
  expect exercise.operations.size == 3
  expect_suits(exercise, Mistake.all)
}

test "one operation is enough for most mistakes" {
  mistake = each(Mistake.all)
  exercise = found([mistake], 7)
  expect_suits(exercise, [mistake])

  // For any one request, counting one tag gives the same size as counting two, or none.
  expect exercise.operations.size == if mistake == :one_tag { 2 } else { 1 }
}

test "any seed gives an exercise that suits the mistake" (mistake: Mistake, seed: u64) {
  set_time_limit(120s)
  expect_suits(found([mistake], seed), [mistake])
}

test "it separates any two mistakes, or one that's named twice" {
  set_time_limit(120s)
  for index, first in Mistake.all {
    for second in Mistake.all[index..] {
      expect_suits(found([first, second], u64(index)), [first, second])
    }
  }
}

test "it finds an exercise for a combination, alone or with others" {
  set_time_limit(120s)
  wanted: List<MistakeSet> = each(
    [set_of([:no_padding, :stale_tags])],
    [set_of([:pad_first, :best_fit, :no_split, :no_merge_next, :stale_tags])],
    [set_of([:no_padding, :best_fit]), set_of([:no_split]), set_of([:no_tags, :no_merge])],
  )
  expect_suits_sets(find_exercise(wanted, 1) else panic("the search gave up"), wanted)
}

test "a seed repeats its exercise, and another gives a fresh one" {
  expect found([:no_merge], 1) == found([:no_merge], 1)
  expect found([:no_merge], 1) != found([:no_merge], 2)
}

test "an exercise mustn't run out of room, or end as it began" {
  expect runs_smoothly(sample("f8 u40", [:malloc(5)]), no_mistakes)
  expect not runs_smoothly(sample("f8 u40", [:malloc(5), :free(9)]), Mistake.pad_first.alone())
  expect not runs_smoothly(sample("u8 u40", [:free(1), :malloc(5)]), no_mistakes)
}

test "a class of twenty gets twenty different exercises" {
  set_time_limit(120s)
  var handed_out = List<Exercise>()
  for seed in 1..=20 { handed_out.push_unique(found(Mistake.all, u64(seed))) }
  expect handed_out.size == 20
  for exercise in handed_out { expect_suits(exercise, Mistake.all) }
}
