import ./heap { Heap }
import ./samples { Recipe, layout, sample }

fn report_on(exercise: Exercise, bytes: Image) -> Text {
  report(exercise, bytes, diagnosis.diagnose(exercise, bytes))
}

fn named_in(text: Str) -> List<Mistake> {
  Mistake.all.filter(mistake => text.contains("\n{mistake.label()}:"))
}

test "feedback names the mistakes that give its bytes, and ends with the solution" (
  recipe: Recipe,
  made: Mistake?,
) {
  exercise = recipe.exercise()
  bytes = exercise.answer(made)
  text = report_on(exercise, bytes)
  is_right = bytes == exercise.answer(none)
  expect text.contains("Right!") == is_right
  expect named_in(text)
    == Mistake.all.filter(other => not is_right and exercise.answer(other) == bytes)
  expect text.ends_with(solution.worked(exercise))
}

test "it says when the exercise can't tell two mistakes apart" {
  text = report_on(sample("u8 f40", [:free(1)]), Heap(layout("f8 f40")).bytes)
  expect text.contains("This exercise can't tell them apart.")
}

test "two mistakes at once get no diagnosis" {
  text = report_on(sample("u8 f40", [:free(1), :malloc(9)]), Heap(layout("f8 u11 f29")).bytes)
  expect text.contains("No diagnosis") and named_in(text).is_empty()
}

test "it points at the first step that went wrong" {
  expect explain(sample("u8 f40", [:free(1), :malloc(9), :malloc(1)]), :no_padding) == """
    no-padding: forgets to pad a block's size
      That first matters at step 2, malloc(9).
        It gives:   [11 used][37 free]
        instead of: [12 used][36 free]
      Rule 3: add the tags, and then pad up to a multiple of 4.
    """
}
