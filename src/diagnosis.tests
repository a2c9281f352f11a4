import ./heap { Address, Heap }
import ./model
import ./samples { Recipe, layout, sample, spans_of }

fn verdict_on(answer: Str) -> Verdict {
  diagnose(sample("u8 f8 u32", [:free(1), :malloc(5)]), Heap(layout(answer)).bytes)
}

expect verdict_on("u8 f8 u32") == :right
expect verdict_on("u7 f9 u32") == :wrong([:no_padding])
expect verdict_on("u16 u32") == :wrong([:no_split])
expect verdict_on("u12 f4 u32") == :wrong([])

test "mistakes that give the same bytes are all named" {
  expect diagnose(sample("u8 f40", [:free(1)]), Heap(layout("f8 f40")).bytes)
    == :wrong([:no_merge_next, :no_merge])
}

test "a near miss is only blamed on a mistake that gives every byte of it" (
  recipe: Recipe,
  made: Mistake?,
  slip: (Address, u8)?,
) {
  exercise = recipe.exercise()
  spans = spans_of(exercise.start.blocks())
  var bytes = model.answer(spans, exercise.operations, made)
  if slip is some((at, byte)) { bytes[at] = byte }

  causes = Mistake.all.filter(mistake => model.answer(spans, exercise.operations, mistake) == bytes)
  is_right = model.answer(spans, exercise.operations, none) == bytes
  expect diagnose(exercise, bytes) == if is_right { :right } else { :wrong(causes) }
}
