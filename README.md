# heapquiz

Makes pencil-and-paper exercises on how an allocator splits and merges blocks, and recognizes which
misunderstandings produced a student's wrong bytes.

An exercise is a 48-byte heap with a size tag at both ends of each block, and a few calls of malloc
and free. Here are a [sheet](test/expected/sheet.txt), the [feedback](test/expected/feedback.txt) on
a wrong answer to it, each mistake's [diagnosis](test/expected/diagnoses.txt), and the tutor's
[key](test/expected/key.txt).

## Running it

Build it with `stet build -o tmp/heapquiz`, and put that on your PATH.

    heapquiz new                             # a fresh sheet that tests all ten mistakes
    heapquiz new -t no-padding -t no-merge   # a shorter one for these two
    heapquiz new -t no-padding+stale-tags    # one for these two made together
    heapquiz new --seed 7                    # the same sheet each time
    heapquiz mistakes                        # the mistakes' names
    heapquiz show R450-34Q2-3GC              # a sheet again, by the code at its top
    heapquiz key R450-34Q2-3GC               # the solution, and each tested mistake's answers
    heapquiz key R450-34Q2-3GC -t best-fit   # the same, for just the ones that are named

The code holds the whole exercise, so nothing is saved. `heapquiz check CODE FILE` marks an answer,
and reads standard input if there's no FILE:

    heapquiz check R450-34Q2-3GC <<END
    00: 88 __ __ __  __ __ __ 88  88 __ __ 00  00 __ __ 88
    10: 08
    17: 08   # its footer
    END

Each line is an address and the bytes from there on, in hex. A byte hasn't changed if it's `__`, or
if no line reaches it. That answer comes back with its wrong bytes marked, a worked solution, and
this:

    Diagnosis: an allocator with this mistake gives exactly your bytes.

    no-merge-next: skips the merge with the next block
      That first matters at step 1, free(0x0D).
        It gives:   [24 free][4 free][8 used][12 free]
        instead of: [28 free][8 used][12 free]
      Rule 7: the header just after a block says whether the next one is free.

`stale-tags` can have two answers, since three blocks can be merged in turn or in one go. Either is
diagnosed, and the key shows both. An answer that mixes the two ways isn't diagnosed.

`check` exits with 0 for a right answer, 1 for a wrong one, and 2 if it can't read the code or the
answer. Any command exits with 101 if it can't write its output.

## Handing in a whole sheet

A student can type over the `__` in the sheet's last grid, and send the file back as it is:

    heapquiz show R450-34Q2-3GC > ada.txt    # Ada fills this in
    heapquiz check R450-34Q2-3GC ada.txt     # the command at its foot, and the file

An answer is a whole sheet if it begins with `HEAP EXERCISE`. Blank lines and `#` comments can go
anywhere, so a name can go on top as `# Ada`. The answer is the rows below `Which bytes end up
different?`, and the feedback is that for those rows alone. Short lines such as `17: 08` may replace
the grid, and the closing line may be missing. A sheet that comes back untouched is marked wrong.

A sheet is refused if it has no `Which bytes` line or no rows below it, or if the code at its top
isn't the one that `check` was given. A line's number in a refusal counts from the top of the file.

## Mistakes made together

A combination is two or more mistakes, joined by `+` in any order. It has at most one of the four
about a block's size, and at most one of the three `no-merge` ones. If no single mistake gives an
answer's bytes, `check` names the combinations with the fewest mistakes that do, and shows where
each of their mistakes first matters.

**One mistake can hide another, so a diagnosis is the simplest explanation, and may not be what the
student did.** `no-merge` always hides `stale-tags`, and `no-split` always hides `no-padding`, so
`-t` refuses a name that has either pair.

A sheet tests a combination when each of its answers differs from the right one, and from those of
every single mistake and every other combination that's no larger. `new` only makes sure of that
for the ones that you ask for. `key` only [lists them](test/expected/key-together.txt) if you name
them with `-t`, and refuses if the sheet doesn't test one. Every refusal exits with 2.

## What's proved, and what's tested

Proved for every exercise, of the right allocator, all ten mistaken ones and every combination, in
each way of working:
- Each call ends, and doesn't panic.
- After it, blocks still fill the heap, each with the same tag at both ends. Every block that was
  in use, and wasn't the one freed, is still in its place and in use.
- The bytes after each call are exactly those that [src/rules.stet](src/rules.stet) gives. That file
  restates the sheet's rules and the mistakes. Nothing but reading ties it to their English.

Proved about marking, from the decoded exercise and the bytes that were read, up to the verdict:
- There's always a verdict, and it's "right" exactly when the bytes are the rules' answer.
- The verdict on wrong bytes holds every single mistake that reproduces them in one of its ways, and
  no other. It holds a combination exactly when that reproduces them and nothing with fewer mistakes
  does. Each mistake in the verdict has a step at which it matters, for the feedback to show.
- A mistake or a combination counts as tested exactly when each of its answers differs from the
  right one, and from each answer of every other that has no more mistakes. Each is then diagnosed
  as that one alone.

Proved about `key -t`, once the code and the names are read: it refuses exactly when the exercise
doesn't test one of them, and otherwise picks just those to list.

Proved about a code's digits, though not about turning them into characters or an exercise:
- The digits that are printed pass the check. They fail it if one is wrong, added or left out, or
  if two neighbors are swapped.
- Digits that don't start with one of R to Z never pass. So the first sheets' codes, which are
  withdrawn, are refused, and none of those small slips turns one into a code that passes.

No index, sum or range check in the program can fail, apart from the count of an answer's lines,
which has 64 bits. One deliberate panic isn't ruled out: if the search drew an invalid exercise.
All the proofs assume that memory doesn't run out.

Checked on every call of `new`, and it's proved that the search ends and can't skip these checks:
- The exercise tests each mistake and combination that was asked for. Reading their names is only
  tested.
- Every malloc finds room and the heap ends up changed, by the rules and under each of those, in
  each of its ways.
- The code doesn't become another exercise's if a character is moved, two groups are swapped, or a
  stretch is left out, typed twice or typed backward. That the check tries all of those is only
  tested. **This promise about larger slips covers only the codes that `new` prints.** Other codes
  are accepted without it, such as one that an earlier version printed for a first sheet.

Only tested:
- That the search finds an exercise. It's random, so a shorter one might exist. Each of the 115
  combinations that `-t` accepts is tried alone, with one seed. Even the rarest is suited by about
  30 of the exercises that a search may draw, so a seed that finds none is very unlikely.
- The order of lists and of a diagnosis's paragraphs, and that the two hidden mistakes never change
  a byte.
- That the allocators, and so rules.stet, agree with a separate model: the right one for every
  operation on all 75,025 possible heaps, and the mistaken ones on generated exercises.
- The worked solution, the key and the feedback, against that model on generated exercises. Writing
  the bytes that the solution's sentences name gives the answer, and skipping those that clear tags
  is diagnosed as `stale-tags`.
- That each mistake's advice cites the rule that the mistake breaks, and shares a key phrase with
  it or a paraphrase that the test lists.
- That a code gives back its exercise, and is refused if two characters are swapped that are less
  than 68 apart. A new code has at most 19.
- That a sheet gives all that its answer depends on.
- That a whole sheet gets the feedback for its rows alone, and is refused under another exercise's
  code.
- Reading answers and the command line, the exit codes, and the rest of the text that's printed.
