import server/scenarios { run_command }
import ./heap { Address, Heap }
import ./mistakes { Mistake }
import ./samples { Recipe, example_code, layout, puzzle_of, sample, set_of }
import ./tool { with_tool }

fn verdict_on(answer: Str) -> Verdict {
  diagnose(sample("u8 f8 u32", [:free(1), :malloc(5)]), Heap(layout(answer)).bytes)
}

fn blames(causes: [List<Mistake>]) -> Verdict { :wrong(causes.map(made => set_of(made))) }

expect verdict_on("u8 f8 u32") == :right
expect verdict_on("u7 f9 u32") == blames([[:no_padding]])
expect verdict_on("u16 u32") == blames([[:no_split]])
expect verdict_on("u12 f4 u32") == :wrong([])

test "mistakes that give the same bytes are all named" {
  expect diagnose(sample("u8 f40", [:free(1)]), Heap(layout("f8 f40")).bytes)
    == blames([[:no_merge_next], [:no_merge]])
}

test "combinations are named if no single mistake gives the bytes, and only the smallest" {
  // Adding best-fit or stale-tags to either gives these bytes too.
  expect diagnose(sample("u8 f40", [:free(1), :malloc(9)]), Heap(layout("f8 u11 f29")).bytes)
    == blames([[:no_padding, :no_merge_next], [:no_padding, :no_merge]])
}

test "a mistake that another hides isn't named" {
  exercise = sample("u8 f8 u32", [:free(1), :malloc(5)])
  expect diagnose(exercise, exercise.answer(set_of([:no_padding, :no_split])))
    == blames([[:no_split]])
}

// Two blocks are each freed between free ones. These are the stale tags left in their headers.
fn verdict_on_headers(first: u8, second: u8) -> Verdict {
  exercise = sample("f4 u8 f4 u8 f8 u4 f12", [:free(5), :free(33)])
  var bytes = exercise.answer(Mistake.stale_tags.alone())
  bytes[4] = first
  bytes[32] = second
  diagnose(exercise, bytes)
}

test "stale tags are recognized in either way, but not in a mix of the two" {
  expect verdict_on_headers(0x0C, 0x10) == blames([[:stale_tags]])
  expect verdict_on_headers(0x08, 0x04) == blames([[:stale_tags]])
  expect verdict_on_headers(0x08, 0x10) == :wrong([])
  expect verdict_on_headers(0x0C, 0x04) == :wrong([])
}

fn expect_model_verdict(exercise: Exercise, made: MistakeSet, way: Way, slip: (Address, u8)?) {
  puzzle = puzzle_of(exercise)
  var bytes = puzzle.answer(made.members(), way)
  if slip is some((at, byte)) { bytes[at] = byte }

  causes = puzzle.causes(bytes)
  is_right = puzzle.answer([]) == bytes
  expect diagnose(exercise, bytes) == if is_right { :right } else { blames(causes) }
}

test "a near miss is only blamed on a mistake that gives every byte of it" (
  recipe: Recipe,
  made: Mistake?,
  way: Way,
  slip: (Address, u8)?,
) {
  expect_model_verdict(recipe.exercise(), made?.alone() else no_mistakes, way, slip)
}

test "a combination's bytes are blamed on the fewest mistakes that give them" (
  recipe: Recipe,
  made: MistakeSet,
  way: Way,
) {
  expect_model_verdict(recipe.exercise(), made, way, none)
}

const stale_tags_diagnosis = """
  Diagnosis: an allocator with this mistake gives exactly your bytes.

  stale-tags: leaves the old tags inside a merged block
  """

test "stale tags are diagnosed whether three blocks are merged in one go or in turn"
    with scenarios {
  freed_header = each("0C", "10")
  answer = """
    00: 88 __ __ __  __ __ __ 88  88 __ __ __  {freed_header} __ __ 88
    10: 0C __ __ __  __ __ __ 0C  __ __ __ 0C  __ __ __ __
    """
  with_tool(() => {
    marked = run_command("check {example_code}", input: answer)
    expect marked.exit_code == 1 and marked.stdout.contains(stale_tags_diagnosis)
    expect marked.stdout.contains("That first matters at step 1, free(0x0D).\n  Rule 8: ")
  })
}

test "a student who changes ways between two frees gets no diagnosis" with scenarios {
  (second_header, verdict) = each(
    ("04", stale_tags_diagnosis),
    ("10", "No diagnosis: no known mistake or combination gives exactly your bytes.\n"),
  )
  answer = """
    00: 10 __ __ __  08 __ __ __  __ __ __ 08  __ __ __ 10
    10: __ __ __ __  __ __ __ __  18 __ __ __  __ __ __ __
    20: {second_header} __ __ 04  __ __ __ __  __ __ __ __  __ __ __ 18
    """
  with_tool(() => {
    marked = run_command("check S030-3214-NW9N", input: answer)
    expect marked.exit_code == 1 and marked.stdout.contains(verdict)
  })
}
