import ./diagnosis
import ./mistakes { Mistake }
import ./model
import ./narration
import ./samples { Recipe, puzzle_of, sample, set_of }

test "the working ends at the answer" (recipe: Recipe, made: MistakeSet) {
  exercise = recipe.exercise()
  expect exercise.steps(made).last()?.after.bytes == exercise.answer(made)
}

test "it explains an exact fit, a malloc with no room, and a free with no merge" {
  text = worked(sample("f8 u40", [:malloc(6), :malloc(1), :free(9)]))
  expect text.split_text("\n\n").filter(paragraph => paragraph.starts_with("Step")).join("\n")
    == """
      Step 1: malloc(6)
        With its tags, the block needs 6 + 2 = 8 bytes, already a multiple of 4.
        The first free block that fits is the 8 bytes at 0x00.
        It fits exactly, so it isn't split. Write 88 at 0x00 and 0x07.
      Step 2: malloc(1)
        With its tags, the block needs 1 + 2 = 3 bytes, padded to 4.
        No free block is that large, so nothing changes.
      Step 3: free(0x09)
        The header at 0x08 says that the block is 40 bytes.
        Mark it as free: write 28 at 0x08 and 0x2F.
        There's no free block just after it.
        There's no free block just before it.
      """
}

fn plain_key(exercise: Exercise) -> Text { key(exercise, exercise.tested_mistakes()) }

test "the key claims only the mistakes that have an answer of their own" {
  text = plain_key(sample("u8 f40", [:free(1)]))
  expect Mistake.all.filter(mistake => text.contains("\n{mistake.label()}:")) == [:stale_tags]
}

test "the key has one grid for stale tags if both ways end with the same bytes" {
  exercise = each(
    sample("f12 u12 u24", [:free(13)]),
    sample("f8 u8 f32", [:free(9), :malloc(6)]),  // The malloc writes over the freed header.
  )
  grid = dump.changed_rows(exercise.answer(Mistake.stale_tags.alone()), exercise.start.bytes)
  expect plain_key(exercise).ends_with("merged block\n\n{grid}")
}

fn byte_in(word: Str) -> u8 {
  u8(word.trim_chars(",").trim_prefix("0x").parse_digits(16) else panic("not a hex number"))
}

// Writes the bytes that the sentences say to, as a student would who knows none of the rules.
fn follow(edit bytes: Image, sentences: Str) {
  for sentence in sentences.lines() {
    words = sentence.trim_suffix(".").words().list()
    at = words.find("at") else continue
    [low, "and", high] = words[at + 1..].first_items(3) else continue
    value = if words.get(at + 4) == "become" { words[at + 5] } else { words[at - 1] }
    bytes[byte_in(low)] = byte_in(value)
    bytes[byte_in(high)] = byte_in(value)
  }
}

fn expect_true_working(exercise: Exercise) {
  puzzle = puzzle_of(exercise)
  text = worked(exercise)
  paragraphs = text.split_text("\n\n").list()
  expect paragraphs.size == 3 + 3 * exercise.operations.size + 2

  var bytes = exercise.start.bytes
  expect paragraphs[2].trim() == narration.block_list(bytes)
  for index, operation in exercise.operations {
    after = puzzle.first_calls(index + 1).answer([])
    step = paragraphs[3 + 3 * index..]
    heading = "Step {index + 1}: {narration.call(operation)}"
    expect step[0] == ([heading] + narration.sentences(operation, bytes, after)).join("\n  ")
    expect step[1].trim() == narration.block_list(after)
    expect step[2] == dump.marked_rows(after, bytes)

    follow(edit bytes, step[0])
    expect bytes == after
  }

  expect paragraphs.last() == dump.changed_rows(bytes, exercise.start.bytes)
}

test "each sentence is true, and following them gives the answer" (recipe: Recipe) {
  expect_true_working(recipe.exercise())
}

test "the sentences hold for a free between any neighbors, and for any malloc after it" {
  (low, low_size) = each(("", 0), ("u8", 8), ("f8", 8), ("u4 f4", 8))
  (high, high_size) = each(("", 0), ("u28", 28), ("f28", 28), ("f4 u24", 28))
  blocks = "{low} u{48 - low_size - high_size} {high}"
  for request in 1..=20 {
    exercise = sample(blocks, [:free(low_size + 1), :malloc(request)])
    expect_true_working(exercise)
    expect_stale_tags_recognized(exercise)
  }
}

// Works as the solution does, but skips each sentence that clears the tags where blocks met.
fn expect_stale_tags_recognized(exercise: Exercise) {
  var bytes = exercise.start.bytes
  for line in worked(exercise).lines() {
    if line.starts_with("  ") and not line.contains("become 00") { follow(edit bytes, line) }
  }

  if bytes == exercise.answer(no_mistakes) { return }
  verdict = diagnosis.diagnose(exercise, bytes)
  expect verdict is :wrong(causes) and causes.has(Mistake.stale_tags.alone())
  if exercise.tests(Mistake.stale_tags.alone()) {
    expect verdict == :wrong([Mistake.stale_tags.alone()])
  }
}

test "following the solution, but clearing no tags, is recognized as stale-tags" (recipe: Recipe) {
  expect_stale_tags_recognized(recipe.exercise())
}

// Returns what the key has to show below the heading of these mistakes.
fn model_grids(exercise: Exercise, made: [Mistake]) -> Text {
  puzzle_of(exercise)
    .answers(made)
    .map(answer => dump.changed_rows(answer, exercise.start.bytes))
    .join("\n\nOr, if three blocks are merged in one go:\n\n")
}

test "the key gives each mistake that the model separates, with that mistake's answers" (
  recipe: Recipe,
) {
  exercise = recipe.exercise()
  puzzle = puzzle_of(exercise)
  var expected = "ANSWER KEY {codes.encode(exercise)}\n\n{worked(exercise)}\n\nMISTAKES TESTED"
  for mistake in Mistake.all {
    if not puzzle.tests([mistake]) { continue }
    expected.add("\n\n{mistake.label()}: {mistake.habit}\n\n{model_grids(exercise, [mistake])}")
  }

  expect plain_key(exercise) == expected
}

test "the key gives a tested combination's answers under its name" (
  recipe: Recipe,
  made: MistakeSet,
) {
  exercise = recipe.exercise()
  puzzle = puzzle_of(exercise)
  [cause] = puzzle.causes(exercise.answer(made)) else return
  if cause.size < 2 or not puzzle.tests(cause) { return }

  grids = model_grids(exercise, cause)
  expect key(exercise, [set_of(cause)])
    .ends_with("\n\nMISTAKES TESTED\n\nTogether: {model.name(cause)}\n\n{grids}")
}
