import ./heap { Address, Heap }
import ./model
import ./samples { Recipe, layout, sample, spans_of }

fn verdict_on(answer: Str) -> Verdict {
  diagnose(sample("u8 f8 u32", [:free(1), :malloc(5)]), Heap(layout(answer)).bytes)
}

expect verdict_on("u8 f8 u32") == :right
expect verdict_on("u7 f9 u32") == :wrong([:no_padding])
expect verdict_on("u16 u32") == :wrong([:no_split])
expect verdict_on("u12 f4 u32") == :wrong([])

test "mistakes that give the same bytes are all named" {
  expect diagnose(sample("u8 f40", [:free(1)]), Heap(layout("f8 f40")).bytes)
    == :wrong([:no_merge_next, :no_merge])
}

// Two blocks are each freed between free ones. These are the stale tags left in their headers.
fn verdict_on_headers(first: u8, second: u8) -> Verdict {
  exercise = sample("f4 u8 f4 u8 f8 u4 f12", [:free(5), :free(33)])
  var bytes = exercise.answer(Mistake.stale_tags.alone())
  bytes[4] = first
  bytes[32] = second
  diagnose(exercise, bytes)
}

test "stale tags are recognized in either way, but not in a mix of the two" {
  expect verdict_on_headers(0x0C, 0x10) == :wrong([:stale_tags])
  expect verdict_on_headers(0x08, 0x04) == :wrong([:stale_tags])
  expect verdict_on_headers(0x08, 0x10) == :wrong([])
  expect verdict_on_headers(0x0C, 0x04) == :wrong([])
}

test "a near miss is only blamed on a mistake that gives every byte of it" (
  recipe: Recipe,
  made: Mistake?,
  way: Way,
  slip: (Address, u8)?,
) {
  exercise = recipe.exercise()
  spans = spans_of(exercise.start.blocks())
  var bytes =
    model.answer(spans, exercise.operations, if made is some(one) { [one][..] } else { [] }, way)
  if slip is some((at, byte)) { bytes[at] = byte }

  causes = model.causes(spans, exercise.operations, bytes)
  is_right = model.answer(spans, exercise.operations, []) == bytes
  expect diagnose(exercise, bytes) == if is_right { :right } else { :wrong(causes) }
}
