// These tests run each command through the real main, on a simulated machine. Those of one rule,
// such as how a row is read, are with that rule's module.
import server/scenarios { CommandResult, run_command }
import ./samples { example_code, example_sheet, exercise_of, set_of }
import ./tool { code_on, expect_refused, with_tool }

const key_text: Str = embed "../test/expected/key.txt"
const key_together_text: Str = embed "../test/expected/key-together.txt"
const feedback_text: Str = embed "../test/expected/feedback.txt"

test "show prints the rules, the bytes, the calls and room for an answer" with scenarios {
  with_tool(() => {
    expect run_command("show {example_code}") == CommandResult { stdout: example_sheet }
  })
}

test "key prints the working, and the answer of each tested mistake" with scenarios {
  with_tool(() => expect run_command("key {example_code}") == CommandResult { stdout: key_text })
}

test "key lists only what was asked for, once each and in list order" with scenarios {
  wanted = "-t stale-tags+no-padding -t no-padding+best-fit -t no-split -t best-fit+no-padding"
  with_tool(() => {
    expect run_command("key R252-16PB-2HM {wanted}") == CommandResult { stdout: key_together_text }
  })
}

test "key refuses what the exercise doesn't test, and names the first in list order"
    with scenarios {
  (arguments, name) = each(
    ("S412-1163-QAED -t no-split -t no-merge+best-fit", "best-fit+no-merge"),
    (
      "S412-1163-QAED -t no-merge+best-fit -t no-merge-previous+best-fit",
      "best-fit+no-merge-previous",
    ),
    ("W45B-Q4E -t no-padding+best-fit -t no-split -t stale-tags", "no-split"),
  )
  with_tool(() => expect_refused("key {arguments}", "this exercise doesn't test {name}"))
}

test "new tests what was asked for, and its code gives the same sheet" with scenarios {
  with_tool(() => {
    made = run_command("new --test best-fit -t no-split")
    exercise = exercise_of(code_on(made.stdout))
    expect exercise.tests(Mistake.best_fit.alone()) and exercise.tests(Mistake.no_split.alone())
    expect run_command("show {code_on(made.stdout)}") == made
  })
}

test "new tests every mistake unless some are named" with scenarios {
  with_tool(() => {
    exercise = exercise_of(code_on(run_command("new --seed 5").stdout))
    expect Mistake.all.all(mistake => exercise.tests(mistake.alone()))
  })
}

test "each listed mistake can be asked for by that name" with scenarios {
  with_tool(() => {
    listing = run_command("mistakes").stdout
    expect listing.lines().size == 10
    for index, line in listing.lines() {
      made = run_command("new --seed 1 --test {line.cut(' ').0}")
      expect exercise_of(code_on(made.stdout)).tests(Mistake.all[index].alone())
    }
  })
}

test "new takes a combination in any order, and two mistakes stay separate" with scenarios {
  with_tool(() => {
    made = run_command("new --seed 1 -t stale-tags+no-padding")
    expect exercise_of(code_on(made.stdout)).tests(set_of([:no_padding, :stale_tags]))
    expect run_command("new --seed 1 -t no-padding+stale-tags") == made

    separate = exercise_of(code_on(run_command("new --seed 1 -t no-merge -t stale-tags").stdout))
    expect separate.tests(Mistake.no_merge.alone()) and separate.tests(Mistake.stale_tags.alone())
  })
}

test "a seed settles which sheet is printed" with scenarios {
  (options, code) = each(
    ("--seed 7", "S412-1163-QAED"),
    ("--seed 7 -t no-padding", "R136-3101-8AT"),
    ("--seed 7 -t no-padding -t stale-tags", "S121-5212-RCKK"),
  )
  with_tool(() => expect code_on(run_command("new {options}").stdout) == code)
}

test "check marks the wrong bytes, names the mistake and shows the working" with scenarios {
  answer = "00: 88 __ __ __ __ __ __ 88 88 __ __ 00 00 __ __ 88\r\n10: 08\r\n17: 08"
  with_tool(() => {
    expected = CommandResult { exit_code: 1, stdout: feedback_text }
    expect run_command("check {example_code}", input: answer) == expected

    scenarios.write_file("ada.txt", "\u{FEFF}{answer}")
    expect run_command("check {example_code} ada.txt") == expected
  })
}

test "an answer that can't be read isn't marked, and doesn't give away the solution"
    with scenarios {
  (file, input, message) = each(
    ("", "", "the answer is empty; give rows such as 0C: 88 __ 00"),
    ("", "00: 88\n10: 8", "line 2: a byte is two hex digits, or __ if it doesn't change"),
    ("lost.txt", "", "\"lost.txt\": no such file or folder"),
  )
  with_tool(() => expect_refused("check {example_code} {file}", message, input: input))
}
