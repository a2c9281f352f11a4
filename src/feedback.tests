import server/scenarios { run_command }
import ./allocator { Outcome }
import ./heap { Address }
import ./model
import ./narration
import ./samples { Recipe, example, example_code, layout, puzzle_of, sample, set_of }
import ./tool { with_tool }

const diagnoses_text: Str = embed "../test/expected/diagnoses.txt"

fn report_on(exercise: Exercise, bytes: Image) -> Text {
  report(exercise, bytes, diagnosis.diagnose(exercise, bytes))
}

// Returns the names of the combinations in a report, or else of its single mistakes.
fn named_in(text: Str) -> List<Text> {
  combinations = text.lines().filter_map(line => line.strip_prefix("Together: "))
  if not combinations.is_empty() { return combinations.map(name => "{name}") }
  Mistake.all.map(mistake => mistake.label()).filter(name => text.contains("\n{name}:"))
}

test "feedback names the mistakes that give its bytes, and ends with the solution" (
  recipe: Recipe,
  made: MistakeSet,
  way: Way,
) {
  exercise = recipe.exercise()
  bytes = exercise.answer(made, way)
  text = report_on(exercise, bytes)
  is_right = bytes == exercise.answer(no_mistakes)
  expect text.contains("Right!") == is_right
  causes = puzzle_of(exercise).causes(bytes)
  expect named_in(text) == causes.filter(_ => not is_right).map(cause => model.name(cause))
  expect text.ends_with(solution.worked(exercise))
}

test "it says when the exercise can't tell two mistakes apart" {
  text = report_on(sample("u8 f40", [:free(1)]), Heap(layout("f8 f40")).bytes)
  expect text.contains("This exercise can't tell them apart.")
}

test "two mistakes at once are diagnosed together" {
  text = report_on(sample("u8 f40", [:free(1), :malloc(9)]), Heap(layout("f8 u11 f29")).bytes)
  expect named_in(text) == ["no-padding+no-merge-next", "no-padding+no-merge"]
}

test "it points at the first step that went wrong" {
  exercise = sample("u8 f40", [:free(1), :malloc(9), :malloc(1)])
  made = Mistake.no_padding.alone()
  expect explain(exercise, made, exercise.answer(made)) == """
    no-padding: forgets to pad a block's size
      That first matters at step 2, malloc(9).
        It gives:   [11 used][37 free]
        instead of: [12 used][36 free]
      Rule 3: add the tags, and then pad up to a multiple of 4.
    """
}

// Returns the number of the first rule at which the two allocators part ways.
fn broken_rule(made: MistakeSet, others: MistakeSet, wrong: Outcome, right: Outcome) -> Int {
  match (wrong, right) {
    (:allocated(request, got), :allocated(_, due)) => {
      if allocator.size_needed(request, made) != allocator.size_needed(request, others) { return 3 }
      if got?.chosen != due?.chosen { 4 } else { 5 }
    }
    (:released(got), :released(due)) => if got.merged != due.merged { 7 } else { 8 }
    else => panic("both did the same call")
  }
}

fn expect_true_explanation(exercise: Exercise, made: [Mistake], way: Way) {
  puzzle = puzzle_of(exercise)
  bytes = puzzle.answer(made, way)
  var paragraphs = List<Text>(), waiting: List<Mistake> = copy made
  if made.size > 1 { paragraphs.push("Together: {model.name(made)}") }
  for index, operation in exercise.operations {
    so_far = puzzle.first_calls(index + 1)
    wrong = so_far.answer(made, way)
    right = narration.block_list(so_far.answer([]))
    for mistake in copy waiting {
      others = made.filter(other => other != mistake)
      without = so_far.answer(others, way)
      if wrong == without { continue }

      var expected: List<Text> = [
        "{mistake.label()}: {mistake.habit}",
        "That first matters at step {index + 1}, {narration.call(operation)}.",
      ]
      if mistake != :stale_tags {
        expected.push("  It gives:   {narration.block_list(wrong)}")
        blocks = narration.block_list(without)
        if blocks != right { expected.push("  without it: {blocks}") }
        expected.push(
          if blocks == right { "  instead of: {right}" } else { "  rules give: {right}" }
        )
      }

      expected.push(advice(mistake))
      paragraphs.push(expected.join("\n  "))
      waiting.retain(other => other != mistake)

      got = exercise.steps(set_of(made), way)[index].outcome
      due = exercise.steps(set_of(others), way)[index].outcome
      rule = broken_rule(set_of(made), set_of(others), got, due)
      expect advice(mistake).starts_with("Rule {rule}: ")
    }
  }

  if paragraphs.is_empty() { return }
  expect explain(exercise, set_of(made), bytes) == paragraphs.join("\n\n")
}

test "a diagnosis shows where the model goes wrong, and cites the rule broken there" (
  recipe: Recipe,
) {
  for mistake in Mistake.all {
    for way in mistake.alone().ways() { expect_true_explanation(recipe.exercise(), [mistake], way) }
  }
}

test "a combination's diagnosis shows where each of its mistakes first matters" (
  recipe: Recipe,
  made: MistakeSet,
  way: Way,
) {
  exercise = recipe.exercise()
  bytes = exercise.answer(made, way)
  for cause in puzzle_of(exercise).causes(bytes) {
    cause_way = exercise.way_to(bytes, set_of(cause)) else panic("the model found a way")
    expect_true_explanation(exercise, cause, cause_way)
  }
}

// Returns the blocks that a report's worked solution shows after a step, given as "2".
fn solution_blocks(text: Str, step: Str) -> Str {
  below = text.cut_text("\nStep {step}: ").1 else panic("the solution lacks that step")
  line = below.lines().first_where(line => line.starts_with("    [")) else panic("it has no blocks")
  line.trim()
}

test "the blocks that any diagnosis offers as right are the worked solution's for that step" (
  recipe: Recipe,
  made: MistakeSet,
  way: Way,
) {
  exercise = recipe.exercise()
  text = report_on(exercise, exercise.answer(made, way))
  for paragraph in text.split_text("\n\n") {
    (_, some(from_step)) = paragraph.cut_text("first matters at step ") else continue
    right = solution_blocks(text, from_step.cut(',').0)
    offered = paragraph.lines().filter_map(
      line => line.strip_prefix("    instead of: ") else line.strip_prefix("    rules give: ")
    )
    expect offered.size == paragraph.count("It gives:") and offered.all(blocks => blocks == right)
    expect not paragraph.contains("without it: {right}\n")
  }
}

fn printed_rule(number: Str) -> Text {
  var rule = "", is_inside = false
  for line in sheet.page(example()).lines() {
    if not line.starts_with("   ") { is_inside = line.starts_with("{number}. ") }
    if is_inside { rule.add(" {line.trim()}") }
  }

  rule
}

// What the advice has to say, and the words on the sheet that say the same.
table correction(mistake: Mistake) -> (Str, Str) {
  :no_padding          => ("pad up to a multiple of 4", "padded up to a multiple of 4")
  :pad_first           => ("the tags are added first", "a footer, with that total padded")
  :one_tag or :no_tags => ("both its header and its footer", "plus a header and a footer")
  :best_fit            => ("the first free block", "the free block with the lowest address")
  :no_split            => ("left over become a free block", "the rest become a free block")
  :no_merge_next       => ("header just after a block", "with the next one if that's free")
  :no_merge_previous   => ("footer just before a block", "with the previous one if that's free")
  :no_merge            => ("both neighbors", "next one if that's free, and then with the previous")
  :stale_tags          => ("blocks met become 00", "blocks met become 00")
}

test "the advice says what the rule that it cites does" {
  mistake = each(Mistake.all)
  for way in mistake.alone().ways() { expect_true_explanation(example(), [mistake], way) }

  (advised, printed) = correction(mistake)
  expect advice(mistake).contains(advised)
  expect printed_rule(advice(mistake).cut(':').0.trim_prefix("Rule ")).contains(printed)
}

test "every mistake's diagnosis is worded as expected" {
  way = each(Way.all)
  paragraphs = Mistake.all.map(
    mistake => explain(example(), mistake.alone(), example().answer(mistake.alone(), way))
  )
  expect paragraphs.join("\n\n") == diagnoses_text.trim_end()
}

test "feedback on a near miss marks its wrong bytes, and counts its causes" (
  recipe: Recipe,
  made: Mistake?,
  way: Way,
  slip: (Address, u8)?,
) {
  exercise = recipe.exercise()
  right = puzzle_of(exercise).answer([])
  var bytes = exercise.answer(made?.alone() else no_mistakes, way)
  if slip is some((at, byte)) { bytes[at] = byte }

  text = report_on(exercise, bytes)
  expect text.contains("Right!") == (bytes == right)
  if bytes == right { return }

  causes = puzzle_of(exercise).causes(bytes)
  expect named_in(text) == causes.map(cause => model.name(cause))
  expect text.contains("each wrong byte:\n\n{dump.marked_rows(bytes, right)}\n\n")
  expect text.contains("No diagnosis") == (causes.size == 0)
  kind = if causes.any(cause => cause.size > 1) { "combination" } else { "mistake" }
  expect text.contains("with this {kind} ") == (causes.size == 1)
  expect text.contains("one of these {kind}s ") == (causes.size > 1)
  expect text.contains("can't tell them apart") == (causes.size > 1)
}

// Returns what check says between the marked bytes and the solution.
fn diagnosis_of(code: Str, answer: Str) -> Text {
  marked = run_command("check {code}", input: answer)
  expect marked.exit_code == 1
  marked.stdout.cut_text("\n\nWORKED SOLUTION").0.split_text("\n\n").list()[3..].join("\n\n")
}

test "two mistakes that are made together are both explained" with scenarios {
  answer = """
    00:  86 __ __ __  __ 86 8D __  __ __ __ 06  0C __ __ 04
    10:  __ __ 8D 05  __ __ __ 05  __ __ __ __  __ __ __ __
    20:  __ __ __ __  __ __ __ __  __ __ __ __  __ __ __ __
    """
  expected = """
    Diagnosis: an allocator with this combination gives exactly your bytes.

    Together: no-padding+stale-tags

    no-padding: forgets to pad a block's size
      That first matters at step 1, malloc(4).
        It gives:   [6 used][6 free][4 used][8 free][4 used][4 used][16 free]
        instead of: [8 used][4 free][4 used][8 free][4 used][4 used][16 free]
      Rule 3: add the tags, and then pad up to a multiple of 4.

    stale-tags: leaves the old tags inside a merged block
      That first matters at step 2, free(0x0D).
      Rule 8: the two tags where merged blocks met become 00.
    """
  with_tool(() => expect diagnosis_of("S412-1163-QAED", answer) == expected)
}

test "a combination's mistakes are explained in the order that they first matter" with scenarios {
  answer = """
    00:  85 __ __ __  85 17 __ __  0C __ __ __  __ __ __ __
    10:  __ __ __ 0C  __ __ __ __  __ __ __ 17  __ __ __ __
    20:  90 __ __ __  __ __ __ __  __ __ __ __  __ __ __ 90
    """
  expected = """
    Diagnosis: an allocator with this combination gives exactly your bytes.

    Together: no-padding+best-fit+stale-tags

    stale-tags: leaves the old tags inside a merged block
      That first matters at step 1, free(0x09).
      Rule 8: the two tags where merged blocks met become 00.

    best-fit: takes the smallest free block that fits, not the first
      That first matters at step 2, malloc(12).
        It gives:   [28 free][4 used][16 used]
        without it: [14 used][14 free][4 used][16 free]
        rules give: [16 used][12 free][4 used][16 free]
      Rule 4: stop at the first free block that's large enough.

    no-padding: forgets to pad a block's size
      That first matters at step 3, malloc(3).
        It gives:   [5 used][23 free][4 used][16 used]
        without it: [8 used][20 free][4 used][16 used]
        rules give: [16 used][8 used][4 free][4 used][16 free]
      Rule 3: add the tags, and then pad up to a multiple of 4.
    """
  with_tool(() => expect diagnosis_of("R252-16PB-2HM", answer) == expected)
}

test "a heap that still has another mistake isn't offered as the correction" with scenarios {
  answer = """
    00:  85 __ __ __  85 86 __ __  __ __ 86 0D  00 __ __ __
    10:  __ __ __ __  __ __ __ 0D  __ __ __ __  __ __ __ __
    20:  __ __ __ __  __ __ __ __  __ __ __ __  __ __ __ __
    """
  expected = """
    Diagnosis: an allocator with this combination gives exactly your bytes.

    Together: no-padding+no-merge-next

    no-merge-next: skips the merge with the next block
      That first matters at step 1, free(0x0D).
        It gives:   [24 free][4 free][8 used][12 free]
        instead of: [28 free][8 used][12 free]
      Rule 7: the header just after a block says whether the next one is free.

    no-padding: forgets to pad a block's size
      That first matters at step 2, malloc(3).
        It gives:   [5 used][19 free][4 free][8 used][12 free]
        without it: [8 used][16 free][4 free][8 used][12 free]
        rules give: [8 used][20 free][8 used][12 free]
      Rule 3: add the tags, and then pad up to a multiple of 4.
    """
  with_tool(() => expect diagnosis_of(example_code, answer) == expected)
}

test "every combination with the fewest mistakes is named" with scenarios {
  answer = """
    00:  __ __ __ __  __ __ __ __  __ __ __ __  04 __ __ 04
    10:  88 __ __ __  __ __ __ 88  __ __ __ __  __ __ __ __
    20:  90 __ __ __  __ __ __ __  __ __ __ __  __ __ __ 90
    """
  expected = """
    Diagnosis: an allocator with any one of these combinations gives exactly your bytes.
    This exercise can't tell them apart.

    Together: best-fit+no-merge-previous

    best-fit: takes the smallest free block that fits, not the first
      That first matters at step 1, malloc(4).
        It gives:   [12 free][4 used][8 used][4 used][4 used][16 free]
        instead of: [8 used][4 free][4 used][8 free][4 used][4 used][16 free]
      Rule 4: stop at the first free block that's large enough.

    no-merge-previous: skips the merge with the previous block
      That first matters at step 2, free(0x0D).
        It gives:   [12 free][4 free][8 used][4 used][4 used][16 free]
        without it: [16 free][8 used][4 used][4 used][16 free]
        rules give: [8 used][16 free][4 used][4 used][16 free]
      Rule 7: the footer just before a block says if the previous one is free.

    Together: best-fit+no-merge

    best-fit: takes the smallest free block that fits, not the first
      That first matters at step 1, malloc(4).
        It gives:   [12 free][4 used][8 used][4 used][4 used][16 free]
        instead of: [8 used][4 free][4 used][8 free][4 used][4 used][16 free]
      Rule 4: stop at the first free block that's large enough.

    no-merge: never merges free blocks
      That first matters at step 2, free(0x0D).
        It gives:   [12 free][4 free][8 used][4 used][4 used][16 free]
        without it: [16 free][8 used][4 used][4 used][16 free]
        rules give: [8 used][16 free][4 used][4 used][16 free]
      Rule 7: free looks at both neighbors, and merges with any that are free.
    """
  with_tool(() => expect diagnosis_of("S412-1163-QAED", answer) == expected)
}

test "a single mistake is named alone, though combinations give its bytes too" with scenarios {
  answer = """
    00:  8C __ __ __  __ __ __ __  __ __ __ 8C  0C __ __ 00
    10:  00 __ __ __  __ __ __ 0C  __ __ __ __  __ __ __ __
    20:  90 __ __ __  __ __ __ __  __ __ __ __  __ __ __ 90
    """
  expected = """
    Diagnosis: an allocator with this mistake gives exactly your bytes.

    no-split: hands out a whole free block without splitting it
      That first matters at step 1, malloc(4).
        It gives:   [12 used][4 used][8 free][4 used][4 used][16 free]
        instead of: [8 used][4 free][4 used][8 free][4 used][4 used][16 free]
      Rule 5: the bytes that are left over become a free block of their own.
    """
  with_tool(() => expect diagnosis_of("S412-1163-QAED", answer) == expected)
}
