import server/scenarios { run_command }
import ./mistakes { Mistake, MistakeSet, Way }
import ./model { Puzzle, Span }
import ./samples { Recipe, exercise_of }
import ./submission { Submission }
import ./tool { code_on, with_tool }

fn number(digits: Str, radix: Int) -> Int {
  Int(digits.parse_digits(radix) else panic("not a number"))
}

// Answers as a student would, from what's printed on the page and nothing else.
fn answer_from(page: Str, made: [Mistake], way: Way = :in_turn) -> Text {
  lines = page.lines().map(line => line.trim())
  var bytes = List<Int>(), spans = List<Span>(), operations = List<Operation>()
  for line in lines {
    if line.get(2) == ':' and not line.contains("__") {
      bytes += line[3..].words().map(word => number(word, 16))
    } else if line.strip_prefix("free(0x") is some(rest) {
      operations.push(:free(number(rest.trim_suffix(")"), 16)))
    } else if line.strip_prefix("malloc(") is some(rest) {
      operations.push(:malloc(number(rest.trim_suffix(")"), 10)))
    }
  }

  while bytes.get(spans.sum(span => span.size)) is some(tag) {
    spans.push(Span { size: tag % 128, is_used: tag >= 128 })
  }

  "00: " + Puzzle { spans, operations }.answer(made, way).map(byte => byte.hex(2)).join(" ")
}

test "any sheet gives all that its answer depends on, and its own code" (
  recipe: Recipe,
  made: MistakeSet,
) {
  exercise = recipe.exercise()
  page = page(exercise)
  expect exercise_of(code_on(page)) == exercise and page.ends_with("check {code_on(page)}")

  var answer = Submission(exercise)
  answer.add_lines(answer_from(page, made.members()))
  expect answer.finish() == exercise.answer(made)
}

test "a student who has only the sheet is passed, or told of their own mistake" with scenarios {
  seed = each(2, 3)
  way = each(Way.all)
  with_tool(() => {
    page = run_command("new --seed {seed}").stdout
    right = run_command("check {code_on(page)}", input: answer_from(page, [], way))
    expect right.exit_code == 0 and right.stdout.contains("Right!")

    for made in Mistake.all {
      wrong = run_command("check {code_on(page)}", input: answer_from(page, [made], way))
      expect wrong.exit_code == 1
      expect Mistake.all.filter(mistake => wrong.stdout.contains("\n{mistake.label()}:")) == [made]
    }
  })
}
