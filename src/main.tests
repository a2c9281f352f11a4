// These tests run the real main on a simulated machine.
import server/scenarios { CommandResult, run_command }
import ./mistakes { Way }
import ./samples {
  Recipe, example_code, example_sheet, exercise_of, fill_in, right_rows, right_sheet, set_of,
  with_headings,
}
import ./tool { code_on, expect_answer_refused, expect_marked_as, expect_refused, with_tool }

const key_text: Str = embed "../test/expected/key.txt"
const key_together_text: Str = embed "../test/expected/key-together.txt"
const feedback_text: Str = embed "../test/expected/feedback.txt"

test "show prints the rules, the bytes, the calls and room for an answer" with scenarios {
  with_tool(() => {
    expect run_command("show {example_code}") == CommandResult { stdout: example_sheet }
  })
}

test "key prints the working, and the answer of each tested mistake" with scenarios {
  with_tool(() => expect run_command("key {example_code}") == CommandResult { stdout: key_text })
}

test "key lists only what was asked for, once each and in list order" with scenarios {
  wanted = "-t stale-tags+no-padding -t no-padding+best-fit -t no-split -t best-fit+no-padding"
  with_tool(() => {
    expect run_command("key R252-16PB-2HM {wanted}") == CommandResult { stdout: key_together_text }
  })
}

test "key refuses what the exercise doesn't test, and names the first in list order"
    with scenarios {
  (arguments, name) = each(
    ("S412-1163-QAED -t no-split -t no-merge+best-fit", "best-fit+no-merge"),
    (
      "S412-1163-QAED -t no-merge+best-fit -t no-merge-previous+best-fit",
      "best-fit+no-merge-previous",
    ),
    ("W45B-Q4E -t no-padding+best-fit -t no-split -t stale-tags", "no-split"),
  )
  with_tool(() => expect_refused("key {arguments}", "this exercise doesn't test {name}"))
}

test "new tests what was asked for, and its code gives the same sheet" with scenarios {
  with_tool(() => {
    made = run_command("new --test best-fit -t no-split")
    exercise = look_up(code_on(made.stdout))
    expect exercise.tests(Mistake.best_fit.alone()) and exercise.tests(Mistake.no_split.alone())
    expect run_command("show {code_on(made.stdout)}") == made
  })
}

test "new tests every mistake unless some are named" {
  exercise = invent([], 5)
  expect Mistake.all.all(mistake => exercise.tests(mistake.alone()))
}

test "each listed mistake can be asked for by that name" with scenarios {
  with_tool(() => {
    listing = run_command("mistakes").stdout
    expect listing.lines().size == 10
    for index, line in listing.lines() {
      made = run_command("new --seed 1 --test {line.cut(' ').0}")
      expect look_up(code_on(made.stdout)).tests(Mistake.all[index].alone())
    }
  })
}

test "a mistake that isn't known is refused, and no sheet is printed" with scenarios {
  with_tool(() => {
    made = run_command("new -t no-merge -t worst-fit")
    expect made.exit_code == 2 and made.stdout == ""
  })
}

test "new takes a combination in any order, and two mistakes stay separate" with scenarios {
  with_tool(() => {
    made = run_command("new --seed 1 -t stale-tags+no-padding")
    expect look_up(code_on(made.stdout)).tests(set_of([:no_padding, :stale_tags]))
    expect run_command("new --seed 1 -t no-padding+stale-tags") == made

    separate = look_up(code_on(run_command("new --seed 1 -t no-merge -t stale-tags").stdout))
    expect separate.tests(Mistake.no_merge.alone()) and separate.tests(Mistake.stale_tags.alone())
  })
}

test "with no combination, a seed gives the sheet that it gave before there were any"
    with scenarios {
  (options, code) = each(
    ("--seed 7", "S412-1163-QAED"),
    ("--seed 7 -t no-padding", "R136-3101-8AT"),
    ("--seed 7 -t no-padding -t stale-tags", "S121-5212-RCKK"),
  )
  with_tool(() => expect code_on(run_command("new {options}").stdout) == code)
}

test "a name that can't be tested is refused, with the reason" with scenarios {
  command = each("new", "key {example_code}")
  (name, message) = each(
    (
      "no-merge+",
      "--test has to be one of no-padding, pad-first, one-tag, no-tags, best-fit, no-split, "
        + "no-merge-next, no-merge-previous, no-merge, stale-tags, or several of them joined by +",
    ),
    ("best-fit+best-fit", "best-fit is repeated in one name"),
    (
      "no-merge-next+no-merge-previous",
      "no-merge-next and no-merge-previous can't be in one combination",
    ),
    (
      "no-split+best-fit+no-padding",
      "no-split always hides no-padding, so no exercise tests them together",
    ),
  )
  with_tool(() => expect_refused("{command} -t no-split -t {name}", message))
}

const bad_code = "that isn't an exercise's code; compare it with the sheet"

test "a mistyped code is refused" with scenarios {
  command = each("show", "check", "key")
  typed = each("4503-4Q32-K8", "R450-34Q3-2GC", "{example_code}0")
  with_tool(() => expect_refused("{command} {typed}", bad_code))
}

test "a first sheet's code is refused, with or without a stray 0" with scenarios {
  command = each("show", "check", "key")
  typed = each("6343-063X-D0", "6343-063X-D", "4503-4Q23-K8")
  answer = "00: 88 __ __ __ __ __ __ 88 88 __ __ 00 00 __ __ 88\n"
    + "10: 0C __ __ __ __ __ __ 00 00 __ __ 0C\n"
  with_tool(() => expect_refused("{command} {typed}", bad_code, input: answer))
}

test "check marks the wrong bytes, names the mistake and shows the working" with scenarios {
  answer = "00: 88 __ __ __ __ __ __ 88 88 __ __ 00 00 __ __ 88\r\n10: 08\r\n17: 08"
  with_tool(() => {
    expected = CommandResult { exit_code: 1, stdout: feedback_text }
    expect run_command("check {example_code}", input: answer) == expected

    scenarios.write_file("ada.txt", "\u{FEFF}{answer}")
    expect run_command("check {example_code} ada.txt") == expected
  })
}

const stale_tags_diagnosis = """
  Diagnosis: an allocator with this mistake gives exactly your bytes.

  stale-tags: leaves the old tags inside a merged block
  """

test "stale tags are diagnosed whether three blocks are merged in one go or in turn"
    with scenarios {
  freed_header = each("0C", "10")
  answer = """
    00: 88 __ __ __  __ __ __ 88  88 __ __ __  {freed_header} __ __ 88
    10: 0C __ __ __  __ __ __ 0C  __ __ __ 0C  __ __ __ __
    """
  with_tool(() => {
    marked = run_command("check {example_code}", input: answer)
    expect marked.exit_code == 1 and marked.stdout.contains(stale_tags_diagnosis)
    expect marked.stdout.contains("That first matters at step 1, free(0x0D).\n  Rule 8: ")
  })
}

test "a student who changes ways between two frees gets no diagnosis" with scenarios {
  (second_header, verdict) = each(
    ("04", stale_tags_diagnosis),
    ("10", "No diagnosis: no known mistake or combination gives exactly your bytes.\n"),
  )
  answer = """
    00: 10 __ __ __  08 __ __ __  __ __ __ 08  __ __ __ 10
    10: __ __ __ __  __ __ __ __  18 __ __ __  __ __ __ __
    20: {second_header} __ __ 04  __ __ __ __  __ __ __ __  __ __ __ 18
    """
  with_tool(() => {
    marked = run_command("check S030-3214-NW9N", input: answer)
    expect marked.exit_code == 1 and marked.stdout.contains(verdict)
  })
}

// Returns what check says between the marked bytes and the solution.
fn diagnosis_of(code: Str, answer: Str) -> Text {
  marked = run_command("check {code}", input: answer)
  expect marked.exit_code == 1
  marked.stdout.cut_text("\n\nWORKED SOLUTION").0.split_text("\n\n").list()[3..].join("\n\n")
}

test "two mistakes that are made together are both explained" with scenarios {
  answer = """
    00:  86 __ __ __  __ 86 8D __  __ __ __ 06  0C __ __ 04
    10:  __ __ 8D 05  __ __ __ 05  __ __ __ __  __ __ __ __
    20:  __ __ __ __  __ __ __ __  __ __ __ __  __ __ __ __
    """
  expected = """
    Diagnosis: an allocator with this combination gives exactly your bytes.

    Together: no-padding+stale-tags

    no-padding: forgets to pad a block's size
      That first matters at step 1, malloc(4).
        It gives:   [6 used][6 free][4 used][8 free][4 used][4 used][16 free]
        instead of: [8 used][4 free][4 used][8 free][4 used][4 used][16 free]
      Rule 3: add the tags, and then pad up to a multiple of 4.

    stale-tags: leaves the old tags inside a merged block
      That first matters at step 2, free(0x0D).
      Rule 8: the two tags where merged blocks met become 00.
    """
  with_tool(() => expect diagnosis_of("S412-1163-QAED", answer) == expected)
}

test "a combination's mistakes are explained in the order that they first matter" with scenarios {
  answer = """
    00:  85 __ __ __  85 17 __ __  0C __ __ __  __ __ __ __
    10:  __ __ __ 0C  __ __ __ __  __ __ __ 17  __ __ __ __
    20:  90 __ __ __  __ __ __ __  __ __ __ __  __ __ __ 90
    """
  expected = """
    Diagnosis: an allocator with this combination gives exactly your bytes.

    Together: no-padding+best-fit+stale-tags

    stale-tags: leaves the old tags inside a merged block
      That first matters at step 1, free(0x09).
      Rule 8: the two tags where merged blocks met become 00.

    best-fit: takes the smallest free block that fits, not the first
      That first matters at step 2, malloc(12).
        It gives:   [28 free][4 used][16 used]
        without it: [14 used][14 free][4 used][16 free]
        rules give: [16 used][12 free][4 used][16 free]
      Rule 4: stop at the first free block that's large enough.

    no-padding: forgets to pad a block's size
      That first matters at step 3, malloc(3).
        It gives:   [5 used][23 free][4 used][16 used]
        without it: [8 used][20 free][4 used][16 used]
        rules give: [16 used][8 used][4 free][4 used][16 free]
      Rule 3: add the tags, and then pad up to a multiple of 4.
    """
  with_tool(() => expect diagnosis_of("R252-16PB-2HM", answer) == expected)
}

test "a heap that still has another mistake isn't offered as the correction" with scenarios {
  answer = """
    00:  85 __ __ __  85 86 __ __  __ __ 86 0D  00 __ __ __
    10:  __ __ __ __  __ __ __ 0D  __ __ __ __  __ __ __ __
    20:  __ __ __ __  __ __ __ __  __ __ __ __  __ __ __ __
    """
  expected = """
    Diagnosis: an allocator with this combination gives exactly your bytes.

    Together: no-padding+no-merge-next

    no-merge-next: skips the merge with the next block
      That first matters at step 1, free(0x0D).
        It gives:   [24 free][4 free][8 used][12 free]
        instead of: [28 free][8 used][12 free]
      Rule 7: the header just after a block says whether the next one is free.

    no-padding: forgets to pad a block's size
      That first matters at step 2, malloc(3).
        It gives:   [5 used][19 free][4 free][8 used][12 free]
        without it: [8 used][16 free][4 free][8 used][12 free]
        rules give: [8 used][20 free][8 used][12 free]
      Rule 3: add the tags, and then pad up to a multiple of 4.
    """
  with_tool(() => expect diagnosis_of(example_code, answer) == expected)
}

test "every combination with the fewest mistakes is named" with scenarios {
  answer = """
    00:  __ __ __ __  __ __ __ __  __ __ __ __  04 __ __ 04
    10:  88 __ __ __  __ __ __ 88  __ __ __ __  __ __ __ __
    20:  90 __ __ __  __ __ __ __  __ __ __ __  __ __ __ 90
    """
  expected = """
    Diagnosis: an allocator with any one of these combinations gives exactly your bytes.
    This exercise can't tell them apart.

    Together: best-fit+no-merge-previous

    best-fit: takes the smallest free block that fits, not the first
      That first matters at step 1, malloc(4).
        It gives:   [12 free][4 used][8 used][4 used][4 used][16 free]
        instead of: [8 used][4 free][4 used][8 free][4 used][4 used][16 free]
      Rule 4: stop at the first free block that's large enough.

    no-merge-previous: skips the merge with the previous block
      That first matters at step 2, free(0x0D).
        It gives:   [12 free][4 free][8 used][4 used][4 used][16 free]
        without it: [16 free][8 used][4 used][4 used][16 free]
        rules give: [8 used][16 free][4 used][4 used][16 free]
      Rule 7: the footer just before a block says if the previous one is free.

    Together: best-fit+no-merge

    best-fit: takes the smallest free block that fits, not the first
      That first matters at step 1, malloc(4).
        It gives:   [12 free][4 used][8 used][4 used][4 used][16 free]
        instead of: [8 used][4 free][4 used][8 free][4 used][4 used][16 free]
      Rule 4: stop at the first free block that's large enough.

    no-merge: never merges free blocks
      That first matters at step 2, free(0x0D).
        It gives:   [12 free][4 free][8 used][4 used][4 used][16 free]
        without it: [16 free][8 used][4 used][4 used][16 free]
        rules give: [8 used][16 free][4 used][4 used][16 free]
      Rule 7: free looks at both neighbors, and merges with any that are free.
    """
  with_tool(() => expect diagnosis_of("S412-1163-QAED", answer) == expected)
}

test "a single mistake is named alone, though combinations give its bytes too" with scenarios {
  answer = """
    00:  8C __ __ __  __ __ __ __  __ __ __ 8C  0C __ __ 00
    10:  00 __ __ __  __ __ __ 0C  __ __ __ __  __ __ __ __
    20:  90 __ __ __  __ __ __ __  __ __ __ __  __ __ __ 90
    """
  expected = """
    Diagnosis: an allocator with this mistake gives exactly your bytes.

    no-split: hands out a whole free block without splitting it
      That first matters at step 1, malloc(4).
        It gives:   [12 used][4 used][8 free][4 used][4 used][16 free]
        instead of: [8 used][4 free][4 used][8 free][4 used][4 used][16 free]
      Rule 5: the bytes that are left over become a free block of their own.
    """
  with_tool(() => expect diagnosis_of("S412-1163-QAED", answer) == expected)
}

test "an answer that can't be read isn't marked, and doesn't give away the solution"
    with scenarios {
  (file, input, message) = each(
    ("", "", "the answer is empty; give rows such as 0C: 88 __ 00"),
    ("", "00: 88\n10: 8", "line 2: a byte is two hex digits, or __ if it doesn't change"),
    ("lost.txt", "", "\"lost.txt\": no such file or folder"),
  )
  with_tool(() => expect_refused("check {example_code} {file}", message, input: input))
}
