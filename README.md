# heapquiz

Makes pencil-and-paper exercises on how an allocator splits and merges blocks, and recognizes which
misunderstandings produced a student's wrong bytes.

An exercise is a 48-byte heap with a size tag at both ends of each block, and a few calls of malloc
and free. Here are a [sheet](test/expected/sheet.txt), the [feedback](test/expected/feedback.txt) on
a wrong answer to it, each mistake's [diagnosis](test/expected/diagnoses.txt), and the tutor's
[key](test/expected/key.txt).

## Running it

Build it with `stet build -o tmp/heapquiz`, and put that on your PATH.

    heapquiz new                             # a fresh sheet that tests all ten mistakes
    heapquiz new -t no-padding -t no-merge   # a shorter one for these two
    heapquiz new -t no-padding+stale-tags    # one for these two made together
    heapquiz new --seed 7                    # the same sheet each time
    heapquiz mistakes                        # the mistakes' names
    heapquiz show R450-34Q2-3GC              # a sheet again, by the code at its top
    heapquiz key R450-34Q2-3GC               # the solution, and each tested mistake's answers
    heapquiz key R450-34Q2-3GC -t best-fit   # the same, for just the ones that are named

The code holds the whole exercise, so nothing is saved. `heapquiz check CODE FILE` marks an answer,
and reads standard input if there's no FILE:

    heapquiz check R450-34Q2-3GC <<END
    00: 88 __ __ __  __ __ __ 88  88 __ __ 00  00 __ __ 88
    10: 08
    17: 08   # its footer
    END

Each line is an address and the bytes from there on, in hex. A byte hasn't changed if it's `__`, or
if no line reaches it. That answer comes back with its wrong bytes marked, a worked solution, and
this:

    Diagnosis: an allocator with this mistake gives exactly your bytes.

    no-merge-next: skips the merge with the next block
      That first matters at step 1, free(0x0D).
        It gives:   [24 free][4 free][8 used][12 free]
        instead of: [28 free][8 used][12 free]
      Rule 7: the header just after a block says whether the next one is free.

A line that starts at 00, 10 or 20 and has exactly 15 cells is refused as one cell short of a row,
in a sheet or in rows alone, since deleting a `__` shifts the bytes after it. Other short lines are
read as they stand, so **not every lost `__` is caught.** A wide gap is refused too, unless its line
starts at 00, 10 or 20 and gives whole rows.

`stale-tags` can have two answers, since three blocks can be merged in turn or in one go. Either is
diagnosed, and the key shows both. An answer that mixes the two ways isn't diagnosed.

`check` exits with 0 for a right answer, 1 for a wrong one, and 2 if it can't read the code or the
answer. Any command exits with 101 and a message if its output is closed or the disk is full. If the
reader of a pipe has gone, as with `| head`, it ends quietly, which a shell shows as 141.

## Handing in a whole sheet

A student can type over the `__` in the sheet's last grid, and send the file back as it is:

    heapquiz show R450-34Q2-3GC > ada.txt    # Ada fills this in
    heapquiz check R450-34Q2-3GC ada.txt     # the command at its foot, and the file

An answer is a whole sheet if it begins with `HEAP EXERCISE`. Blank lines and `#` comments can go
anywhere, so a name can go on top as `# Ada`. The answer is the rows below `Which bytes end up
different?`, and the feedback is that for those rows alone. Short lines such as `17: 08` may replace
the grid, and the closing line may be missing. A sheet that comes back untouched is marked wrong.

A sheet is refused if it has no `Which bytes` line or no rows below it, or if the code at its top
isn't the one that `check` was given. A line's number in a refusal counts from the top of the file.

Above the question, the lines that begin like a row or a call have to be that code's starting heap
and calls, in order, apart from spacing and comments. The heap or the calls may be left out whole,
but not in part. Otherwise the sheet is refused, with the first line that's changed or extra, or
with what's missing.

**Any other line above the question is other wording, and isn't compared,** even one such as
`1. free(0x01)` or `> 00: 88`. A heap or calls that are written wholly that way count as left out,
so the sheet is marked whatever they say.

The question may be cut short after its `?`, and the closing line after `To have it marked`. Apart
from spacing and comments, anything else on either is refused, such as a row or another code.

## Mistakes made together

A combination is two or more mistakes, joined by `+` in any order. It has at most one of the four
about a block's size, and at most one of the three `no-merge` ones. If no single mistake gives an
answer's bytes, `check` names the combinations with the fewest mistakes that do, and shows where
each of their mistakes first matters. If the other mistakes would still spoil that step's blocks, it
shows those as `without it:`, and then the right ones:

    It gives:   [5 used][19 free][4 free][8 used][12 free]
    without it: [8 used][16 free][4 free][8 used][12 free]
    rules give: [8 used][20 free][8 used][12 free]

**One mistake can hide another, so a diagnosis is the simplest explanation, and may not be what the
student did.** `no-merge` always hides `stale-tags`, and `no-split` always hides `no-padding`, so
`-t` refuses a name that has either pair.

A sheet tests a combination when each of its answers differs from the right one, and from those of
every single mistake and every other combination that's no larger. `new` only makes sure of that
for the ones that you ask for. `key` only [lists them](test/expected/key-together.txt) if you name
them with `-t`, and refuses if the sheet doesn't test one. Every refusal exits with 2.

## What's proved, and what's tested

The proofs are about what heapquiz works out, between reading its input and printing. **That it
reads codes, answers, whole sheets and the command line correctly is only tested, and so is all the
text that it prints.** The proofs also assume that memory doesn't run out.

In the proofs, "the rules" are [src/rules.stet](src/rules.stet), which restates the sheet's rules
and the mistakes. That it means the same as their English isn't proved. Where `stale-tags` gives two
answers, everything below covers both.

Proved of the right allocator, all ten mistaken ones and every combination, on every exercise:
- Each malloc or free ends without a crash, and leaves exactly the bytes that the rules give.
- After it, blocks still fill the heap, each with the same tag at both ends. Every block that was
  in use, and wasn't the one freed, is still in its place and in use.

Proved about marking:
- An answer is marked right exactly when its bytes are the ones that the rules give.
- A wrong answer's diagnosis has every single mistake that gives its bytes, and no other. It has a
  combination exactly when that gives the bytes and nothing with fewer mistakes does.
- Each mistake in a diagnosis makes a difference at some step. That the feedback shows the first
  such step is only tested.
- The rows and calls that are found above a sheet's question only pass if they're the ones that are
  due, in order, with the heap or the calls left out whole if at all. Finding them, and writing out
  the ones that are due, is only tested.

Proved about what an exercise tests:
- A mistake or a combination counts as tested exactly when it gives a wrong answer that no other
  gives, leaving aside combinations with more mistakes.
- A student who makes just that mistake or combination is diagnosed with it alone.
- `key -t` refuses exactly when the exercise doesn't test something that you named. Otherwise it
  picks just what you named to list.

Proved about a code, taken as the list of numbers that its characters stand for:
- A code that's printed passes the check for miscopying. It fails if one character is wrong, added
  or left out, or if two neighbors are swapped.
- A code that doesn't start with one of R to Z never passes. So an [unprefixed
  code](src/codes.stet) is refused, even with one of those slips.

It's proved that a command only exits with 0 or 1 once the system has taken all that it printed. For
`--help`, that's only tested.

It's also proved that no index, sum or range check in heapquiz's own code can fail, apart from the
64-bit count of an answer's lines. That leaves out Stet's libraries, and one deliberate crash, which
would happen if `new` drew an invalid exercise.

`new` checks each exercise before it prints one. It's proved that its search ends, and can't skip
these checks:
- The exercise tests each mistake and combination that you asked for.
- Every malloc finds room and the heap ends up changed, by the rules and under each of those.
- Its code passes a trial of larger slips. It mustn't become another exercise's if a character is
  moved, two groups are swapped, or a stretch is left out, typed twice or typed backward. That the
  trial catches all of those is only tested. **This covers only the codes that `new` prints now.**
  Other codes are accepted without it.

Only tested:
- That `new` finds an exercise. Its search is random, so a shorter one might exist. Each of the 115
  combinations that `-t` accepts is tested alone, with one seed. A full search draws about 30
  exercises that suit even the rarest, so it's very unlikely to give up on one alone. It may well
  give up if you ask for several combinations at once.
- The order of lists and of a diagnosis's paragraphs.
- That `no-merge` always hides `stale-tags`, and `no-split` always hides `no-padding`.
- That the allocators, and so rules.stet, agree with a separate model: the right one for every
  operation on all 75,025 possible starting heaps, and the mistaken ones on generated exercises.
- The worked solution, the key and the feedback, against that model on generated exercises. Writing
  the bytes that the solution's sentences name gives the answer, and skipping those that clear tags
  is diagnosed as `stale-tags`.
- That the blocks after `instead of:` or `rules give:` are the worked solution's for that step.
- That each mistake's advice cites the rule that it breaks, and says what that rule says.
- That a code gives back its exercise, and is refused if any two characters are swapped. That holds
  for codes of up to 68 characters, and a new one has at most 19.
- That a sheet gives all that its answer depends on.
- That a whole sheet gets the feedback for its rows alone, and is refused if the code at its top is
  another exercise's, if its heap or calls were edited, or if something was typed on its question or
  closing line.
- The exit codes 0, 1 and 2, and that lost output gives 101 and a message.
