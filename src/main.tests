// These tests run the real main on a simulated machine.
import server/scenarios { CommandResult, run_command }
import ./mistakes { Way }
import ./samples {
  Recipe, example_code, example_sheet, exercise_of, fill_in, right_rows, right_sheet, set_of,
  with_headings,
}
import ./tool { code_on, expect_answer_refused, expect_marked_as, expect_refused, with_tool }

const key_text: Str = embed "../test/expected/key.txt"
const key_together_text: Str = embed "../test/expected/key-together.txt"
const feedback_text: Str = embed "../test/expected/feedback.txt"

test "show prints the rules, the bytes, the calls and room for an answer" with scenarios {
  with_tool(() => {
    expect run_command("show {example_code}") == CommandResult { stdout: example_sheet }
  })
}

test "key prints the working, and the answer of each tested mistake" with scenarios {
  with_tool(() => expect run_command("key {example_code}") == CommandResult { stdout: key_text })
}

test "key lists only what was asked for, once each and in list order" with scenarios {
  wanted = "-t stale-tags+no-padding -t no-padding+best-fit -t no-split -t best-fit+no-padding"
  with_tool(() => {
    expect run_command("key R252-16PB-2HM {wanted}") == CommandResult { stdout: key_together_text }
  })
}

test "key refuses what the exercise doesn't test, and names the first in list order"
    with scenarios {
  (arguments, name) = each(
    ("S412-1163-QAED -t no-split -t no-merge+best-fit", "best-fit+no-merge"),
    (
      "S412-1163-QAED -t no-merge+best-fit -t no-merge-previous+best-fit",
      "best-fit+no-merge-previous",
    ),
    ("W45B-Q4E -t no-padding+best-fit -t no-split -t stale-tags", "no-split"),
  )
  with_tool(() => expect_refused("key {arguments}", "this exercise doesn't test {name}"))
}

test "new tests what was asked for, and its code gives the same sheet" with scenarios {
  with_tool(() => {
    made = run_command("new --test best-fit -t no-split")
    exercise = look_up(code_on(made.stdout))
    expect exercise.tests(Mistake.best_fit.alone()) and exercise.tests(Mistake.no_split.alone())
    expect run_command("show {code_on(made.stdout)}") == made
  })
}

test "new tests every mistake unless some are named" {
  exercise = invent([], 5)
  expect Mistake.all.all(mistake => exercise.tests(mistake.alone()))
}

test "each listed mistake can be asked for by that name" with scenarios {
  with_tool(() => {
    listing = run_command("mistakes").stdout
    expect listing.lines().size == 10
    for index, line in listing.lines() {
      made = run_command("new --seed 1 --test {line.cut(' ').0}")
      expect look_up(code_on(made.stdout)).tests(Mistake.all[index].alone())
    }
  })
}

test "a mistake that isn't known is refused, and no sheet is printed" with scenarios {
  with_tool(() => {
    made = run_command("new -t no-merge -t worst-fit")
    expect made.exit_code == 2 and made.stdout == ""
  })
}

test "new takes a combination in any order, and two mistakes stay separate" with scenarios {
  with_tool(() => {
    made = run_command("new --seed 1 -t stale-tags+no-padding")
    expect look_up(code_on(made.stdout)).tests(set_of([:no_padding, :stale_tags]))
    expect run_command("new --seed 1 -t no-padding+stale-tags") == made

    separate = look_up(code_on(run_command("new --seed 1 -t no-merge -t stale-tags").stdout))
    expect separate.tests(Mistake.no_merge.alone()) and separate.tests(Mistake.stale_tags.alone())
  })
}

test "with no combination, a seed gives the sheet that it gave before there were any"
    with scenarios {
  (options, code) = each(
    ("--seed 7", "S412-1163-QAED"),
    ("--seed 7 -t no-padding", "R136-3101-8AT"),
    ("--seed 7 -t no-padding -t stale-tags", "S121-5212-RCKK"),
  )
  with_tool(() => expect code_on(run_command("new {options}").stdout) == code)
}

test "a name that can't be tested is refused, with the reason" with scenarios {
  command = each("new", "key {example_code}")
  (name, message) = each(
    (
      "no-merge+",
      "--test has to be one of no-padding, pad-first, one-tag, no-tags, best-fit, no-split, "
        + "no-merge-next, no-merge-previous, no-merge, stale-tags, or several of them joined by +",
    ),
    ("best-fit+best-fit", "best-fit is repeated in one name"),
    (
      "no-merge-next+no-merge-previous",
      "no-merge-next and no-merge-previous can't be in one combination",
    ),
    (
      "no-split+best-fit+no-padding",
      "no-split always hides no-padding, so no exercise tests them together",
    ),
  )
  with_tool(() => expect_refused("{command} -t no-split -t {name}", message))
}

const bad_code = "that isn't an exercise's code; compare it with the sheet"

test "a mistyped code is refused" with scenarios {
  command = each("show", "check", "key")
  typed = each("4503-4Q32-K8", "R450-34Q3-2GC", "{example_code}0")
  with_tool(() => expect_refused("{command} {typed}", bad_code))
}

test "a first sheet's code is refused, with or without a stray 0" with scenarios {
  command = each("show", "check", "key")
  typed = each("6343-063X-D0", "6343-063X-D", "4503-4Q23-K8")
  answer = "00: 88 __ __ __ __ __ __ 88 88 __ __ 00 00 __ __ 88\n"
    + "10: 0C __ __ __ __ __ __ 00 00 __ __ 0C\n"
  with_tool(() => expect_refused("{command} {typed}", bad_code, input: answer))
}

test "check marks the wrong bytes, names the mistake and shows the working" with scenarios {
  answer = "00: 88 __ __ __ __ __ __ 88 88 __ __ 00 00 __ __ 88\r\n10: 08\r\n17: 08"
  with_tool(() => {
    expected = CommandResult { exit_code: 1, stdout: feedback_text }
    expect run_command("check {example_code}", input: answer) == expected

    scenarios.write_file("ada.txt", "\u{FEFF}{answer}")
    expect run_command("check {example_code} ada.txt") == expected
  })
}

test "an answer that can't be read isn't marked, and doesn't give away the solution"
    with scenarios {
  (file, input, message) = each(
    ("", "", "the answer is empty; give rows such as 0C: 88 __ 00"),
    ("", "00: 88\n10: 8", "line 2: a byte is two hex digits, or __ if it doesn't change"),
    ("lost.txt", "", "\"lost.txt\": no such file or folder"),
  )
  with_tool(() => expect_refused("check {example_code} {file}", message, input: input))
}
