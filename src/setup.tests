import server/scenarios { run_command }
import ./samples {
  Recipe, example, example_code, example_sheet, exercise_of, fill_in, right_rows, right_sheet,
  with_headings,
}
import ./tool { code_on, expect_answer_refused, expect_marked_as, with_tool }

// Each letter stands for a line. The heap's rows are r, s and t, and the calls are a, b and a.
fn line_for(letter: Char) -> Line {
  match letter {
    'r' => :row(0x00, "r")
    's' => :row(0x10, "s")
    't' => :row(0x20, "t")
    else => :call("{letter}")
  }
}

fn compare_letters(shown: Str) -> Difference? {
  compare(shown.chars.map(line_for), "rst".chars.map(line_for), "aba".chars.map(line_for))
}

test "the heap or the calls may be left out whole" {
  expect compare_letters(each("rstaba", "rst", "aba", "")) is none
}

test "a line is only called missing if it was left out, and not if it was changed or moved" {
  (shown, at, missing) = each(
    ("staba", 0, some(line_for('r'))),
    ("rs", 2, some(line_for('t'))),
    ("rsaba", 2, some(line_for('t'))),
    ("rstba", 3, some(line_for('a'))),
    ("ab", 2, some(line_for('a'))),
    ("xstaba", 0, none),
    ("rts", 1, none),
    ("rstbaba", 3, none),
    ("rstabaa", 6, none),
    ("abarst", 3, none),
  )
  difference = compare_letters(shown) else panic("it passed")
  expect difference.at == at and difference.missing == missing
}

const setup_advice = "answers go below the question, and notes after #"

test "a sheet isn't marked if its heap or calls were changed, or are another exercise's"
    with scenarios {
  other = fill_in(sheet.page(exercise_of("S412-1163-QAED")), with_headings(right_rows))
  (page, line_number) = each(
    (right_sheet.replace("free(0x0D)", "free(0x01)"), 33),
    (
      example_sheet
        .replace(
          "0C 00 00 00  00 00 00 00  00 00 00 0C  8C",
          "88 00 00 00  00 00 00 88  88 00 00 00  00",
        )
        .replace("00 00 00 00  00 00 00 8C  04 00 00 04", "0C 00 00 00  00 00 00 00  00 00 00 0C"),
      27,
    ),
    (example_sheet.replace("Which bytes", "{right_rows}\n\nWhich bytes"), 37),
    (other.replace(" S412-1163-QAED", ""), 27),
  )
  problem = "this differs from the exercise's starting heap and calls"
  with_tool(() => expect_answer_refused(page, "line {line_number}: {problem}; {setup_advice}"))
}

test "a sheet with part of its heap or calls left out is told what's missing" with scenarios {
  (deleted, line_number, name) = each(
    (27, 27, "the starting heap's row 00"),
    (28, 28, "the starting heap's row 10"),
    (29, 32, "the starting heap's row 20"),
    (33, 33, "free(0x0D)"),
    (35, 36, "malloc(4)"),
  )
  var lines = right_sheet.lines().map(line => "{line}")
  lines.remove(deleted - 1)
  message = "line {line_number}: {name} is missing above this; {setup_advice}"
  with_tool(() => expect_answer_refused(lines.join("\n"), message))
}

test "a sheet is still marked with no code on top, other spacing, notes and a shorter question"
    with scenarios {
  page = right_sheet
    .replace("0C  __ __ __ __", "0C")
    .replace("EXERCISE {example_code}", "EXERCISE")
    .replace(
      "    10:  00 00 00 00  00 00 00 8C  04 00 00 04  ",
      "10: 00 00 00 00 00 00 00 8C 04 00 00 04 ",
    )
    .replace("    malloc(3)", "malloc(3)   # 3 + 2, padded to 8\n# 00: 88")
    .replace(" Fill in their new values, and leave the rest.", "")
  with_tool(() => expect_marked_as(example_code, page, right_rows, 0, "Right!"))
}

test "calls that are all numbered aren't compared, and the heap may have no-break spaces"
    with scenarios {
  heap = dump.rows(example().start.bytes)
  page = right_sheet
    .replace(heap, heap.replace(" ", "\u{A0}"))
    .replace("    free(0x0D)", each("1. free(0x0D)", "1. free(0x01)"))
    .replace("    malloc(3)", "2. malloc(3)")
    .replace("    malloc(4)", "3. malloc(4)")
  with_tool(() => expect_marked_as(example_code, page, right_rows, 0, "Right!"))
}

// What a student may do to the lines that show the starting heap and the calls.
type SetupEdit =
  | drop_heap
  | drop_calls
  | delete(at: u8)
  | exchange(at: u8, other: u8)
  | retype(at: u8, other: u8)  // It becomes one of this sheet's lines, or of another's.
  | insert(at: u8, other: u8)

type SetupEdits = List<SetupEdit> where it.size <= 3

table Gap  | text: Str {
  space    | " "
  closed   | ""
  tab      | "\t"
  no_break | "\u{A0}"
}

fn lines_below(page: Str, heading: Str) -> List<Text> {
  below = page.cut_text("{heading}\n\n").1 else panic("the page lacks that heading")
  below.cut_text("\n\n").0.lines().map(line => "{line}")
}

// Returns the heap's rows, without their column headings, and the calls, as the page prints them.
fn setup_on(page: Str) -> (List<Text>, List<Text>) {
  (
    lines_below(page, "The heap starts like this:").filter(line => line.trim() != dump.ruler),
    lines_below(page, "These calls are made, in this order:"),
  )
}

fn edited(rows: [Text], calls: [Text], spare: [Text], edits: [SetupEdit]) -> List<Text> {
  var lines = rows + calls
  for change in edits {
    size = lines.size
    match change {
      :drop_heap => lines.retain(line => not rows.has(line))
      :drop_calls => lines.retain(line => not calls.has(line))
      :insert(at, other) => lines.insert(Int(at) % (size + 1), spare[Int(other) % spare.size])
      _ if size == 0 => {}
      :delete(at) => _ = lines.remove(Int(at) % size)
      :exchange(at, other) => lines.swap(Int(at) % size, Int(other) % size)
      :retype(at, other) => lines[Int(at) % size] = spare[Int(other) % spare.size]
    }
  }

  lines
}

test "a sheet is marked exactly if it shows all or none of its code's heap, and then of its calls" (
  recipe: Recipe,
  other: Recipe,
  edits: SetupEdits,
  has_code: Bool,
  gap: Gap,
) with scenarios {
  page = sheet.page(recipe.exercise())
  code = code_on(page)
  (rows, calls) = setup_on(page)
  (other_rows, other_calls) = setup_on(sheet.page(other.exercise()))
  spare = rows + calls + other_rows + other_calls + ["17: 08", "0x0c :88", "Free (0x00)"]
  shown = edited(rows, calls, spare, edits)

  // The title is line 1, and each line that's shown has some wording below it.
  var text = if has_code { "HEAP EXERCISE {code}\n" } else { "HEAP EXERCISE\n" }
  for line in shown {
    text.add("{line.replace(" ", gap.text)} # 00: 88\nfree blocks: two\n")
  }

  text.add("Which bytes end up different?\n17: 08\n")

  allowed = [[], rows, calls, rows + calls]
  var sound = shown.size  // How many lines could be the start of a sheet that's allowed.
  while not allowed.any(lines => lines.first_items(sound) == shown[..sound]) { sound -= 1 }

  with_tool(() => {
    marked = run_command("check {code}", input: text)
    if allowed.has(shown) {
      expect marked == run_command("check {code}", input: "17: 08") and marked.exit_code < 2
    } else {
      expect marked.exit_code == 2 and marked.stdout == ""
      expect marked.stderr.starts_with("heapquiz: line {2 + 2 * sound}: ")
      expect marked.stderr.ends_with("; {setup_advice}\n")
    }
  })
}
