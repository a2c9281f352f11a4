# heapquiz

heapquiz is a command for a tutor who teaches how an allocator splits and merges blocks. It makes
fresh pencil-and-paper exercises, marks the answers, and recognizes which misunderstandings produced
a student's wrong bytes.

An exercise is a 48-byte heap with a size tag at both ends of each block, and a few calls of malloc
and free. The student works out which bytes end up different. You can look at a
[sheet](test/expected/sheet.txt), the [feedback](test/expected/feedback.txt) on a wrong answer to
it, each mistake's [diagnosis](test/expected/diagnoses.txt), and the tutor's
[key](test/expected/key.txt).

## Making a sheet and marking it

Build the command from the top of this project, and put it on your PATH:

    stet build -o tmp/heapquiz
    export PATH="$PWD/tmp:$PATH"

Make a sheet. Leave out `--seed 7` to get a fresh exercise each time.

    heapquiz new --seed 7 > tmp/sheet.txt

Hand that file out. A student types over the `__` in its last grid, and sends the whole file back.
These lines stand in for Ada, who forgets to pad her blocks:

    sed -e '/^ *00:  __/s/:.*/:  86 __ __ __  __ 86 8D __  __ __ __ 00  00 __ __ 00/' \
        -e '/^ *10:  __/s/:.*/:  00 __ 8D 05  __ __ __ 05  __ __ __ __  __ __ __ __/' \
        tmp/sheet.txt > tmp/ada.txt

Mark what comes back by running the command at the foot of the sheet, followed by the file's name:

    heapquiz check S412-1163-QAED tmp/ada.txt

That prints Ada's heap with its wrong bytes marked, this diagnosis, and a worked solution:

    Diagnosis: an allocator with this mistake gives exactly your bytes.

    no-padding: forgets to pad a block's size
      That first matters at step 1, malloc(4).
        It gives:   [6 used][6 free][4 used][8 free][4 used][4 used][16 free]
        instead of: [8 used][4 free][4 used][8 free][4 used][4 used][16 free]
      Rule 3: add the tags, and then pad up to a multiple of 4.

The code `S412-1163-QAED` holds the whole exercise, so heapquiz saves nothing, and you don't have to
keep a copy of the sheet.

## Other commands

    heapquiz mistakes                         # list the ten mistakes by name
    heapquiz new                              # make a sheet that tests all ten
    heapquiz new -t no-padding -t no-merge    # make a shorter one that tests each of these two
    heapquiz new -t no-padding+stale-tags     # make one that tests these two made together
    heapquiz show S412-1163-QAED              # print a sheet again
    heapquiz key S412-1163-QAED               # print the solution, and tested mistakes' answers
    heapquiz key S412-1163-QAED -t best-fit   # do the same for just the mistakes that are named

`check` exits with 0 for a right answer, and 1 for a wrong one. Any command exits with 2 if it
refuses something, such as a code or an answer that it can't read. It exits with 101 and a message
if its output is closed or the disk is full. If the reader of a pipe has gone, as with `| head`, it
ends quietly, which a shell shows as 141.

## What a diagnosis can tell you

**One mistake can hide another, so a diagnosis is the simplest explanation, and may not be what the
student did.** If several explanations are as simple, the exercise can't tell them apart, and all of
them are named.

A combination is two or more mistakes, joined by `+` in any order. It has at most one of the four
about a block's size, and at most one of the three `no-merge` ones. If no single mistake gives an
answer's bytes, `check` names the combinations with the fewest mistakes that do, and shows where
each of their mistakes first matters. If the other mistakes would still spoil that step's blocks, it
shows those as `without it:`, and then the right ones:

    It gives:   [5 used][19 free][4 free][8 used][12 free]
    without it: [8 used][16 free][4 free][8 used][12 free]
    rules give: [8 used][20 free][8 used][12 free]

A sheet tests a combination when each of its answers differs from the right one, and from those of
every single mistake and every other combination that's no larger. `new` only makes sure of that
for the ones that you ask for. `key` only [lists them](test/expected/key-together.txt) if you name
them with `-t`, and refuses if the sheet doesn't test one. `no-merge` always hides `stale-tags`, and
`no-split` always hides `no-padding`, so `-t` refuses a name that has either pair.

`stale-tags` can have two answers, since three blocks can be merged in turn or in one go. Either is
diagnosed, and the key shows both. **An answer that mixes the two ways isn't diagnosed.**

## How an answer is read

### Rows

An answer can be just its rows, and `check` reads standard input if you name no file:

    heapquiz check S412-1163-QAED <<END
    00: 88 __ __ __  __ __ __ 88  90 __ __ 00  00 __ __ 00
    10: 00
    17: 90   # its footer
    END

Each line is an address and the bytes from there on, in hex. A byte hasn't changed if it's `__`, or
if no line reaches it. Blank lines and `#` comments can go anywhere.

A line that starts at 00, 10 or 20 and has exactly 15 cells is refused as one cell short of a row,
in a sheet or in rows alone, since deleting a `__` shifts the bytes after it. Other short lines are
read as they stand, so **not every lost `__` is caught.** A wide gap is refused too, unless its line
starts at 00, 10 or 20 and gives whole rows.

### A whole sheet

An answer is a whole sheet if it begins with `HEAP EXERCISE`, apart from blank lines and comments,
so a name can go on top as `# Ada`. The answer is the rows below `Which bytes end up different?`,
and the feedback is that for those rows alone. Short lines such as `17: 90` may replace the grid,
and the closing line may be missing. A sheet that comes back untouched is marked wrong.

A sheet is refused if it has no `Which bytes` line or no rows below it, or if the code at its top
isn't the one that `check` was given. A line's number in a refusal counts from the top of the file.

Above the question, the lines that begin like a row or a call have to be that code's starting heap
and calls, in order, apart from spacing and comments. The heap or the calls may be left out whole,
but not in part. Otherwise the sheet is refused, with the first line that's changed or extra, or
with what's missing.

**Any other line above the question is other wording, and isn't compared,** even one such as
`1. free(0x01)` or `> 00: 88`. A heap or calls that are written wholly that way count as left out,
so the sheet is marked whatever they say.

The question may be cut short after its `?`, and the closing line after `To have it marked`. Apart
from spacing and comments, anything else on either is refused, such as a row or another code.

## What's proved, and what's tested

The proofs are about what heapquiz works out, between reading its input and printing. **That it
reads codes, answers, whole sheets and the command line correctly is only tested, and so is all the
text that it prints.** The proofs also assume that memory doesn't run out.

In the proofs, "the rules" are [src/rules.stet](src/rules.stet), which restates the sheet's rules
and the mistakes. That it means the same as their English isn't proved. Where `stale-tags` gives two
answers, everything below covers both.

These are proved of the right allocator, all ten mistaken ones and every combination, on every
exercise:
- Each malloc or free ends without a crash, and leaves exactly the bytes that the rules give.
- After it, blocks still fill the heap, each with the same tag at both ends. Every block that was
  in use, and wasn't the one freed, is still in its place and in use.

These are proved about marking:
- An answer is marked right exactly when its bytes are the ones that the rules give.
- A wrong answer's diagnosis has every single mistake that gives its bytes, and no other. It has a
  combination exactly when that gives the bytes and nothing with fewer mistakes does.
- Each mistake in a diagnosis makes a difference at some step. That the feedback shows the first
  such step is only tested.
- The rows and calls that are found above a sheet's question only pass if they're the ones that are
  due, in order, with the heap or the calls left out whole if at all. Finding them, and writing out
  the ones that are due, is only tested.

These are proved about what an exercise tests:
- A mistake or a combination counts as tested exactly when it gives a wrong answer that no other
  gives, leaving aside combinations with more mistakes.
- A student who makes just that mistake or combination is diagnosed with it alone.
- `key -t` refuses exactly when the exercise doesn't test something that you named. Otherwise it
  picks just what you named to list.

These are proved about a code, taken as the list of numbers that its characters stand for:
- A code that's printed passes the check for miscopying. It fails if one character is wrong, added
  or left out, or if two neighbors are swapped.
- A code that doesn't start with one of R to Z never passes. So an [unprefixed
  code](src/codes.stet) is refused, even with one of those slips.

It's proved that a command only exits with 0 or 1 once the system has taken all that it printed. For
`--help`, that's only tested.

It's also proved that no index, sum or range check in heapquiz's own code can fail, apart from the
64-bit count of an answer's lines. That leaves out Stet's libraries, and one deliberate crash, which
would happen if `new` drew an invalid exercise.

`new` checks each exercise before it prints one. It's proved that its search ends, and can't skip
these checks:
- The exercise tests each mistake and combination that you asked for.
- Every malloc finds room and the heap ends up changed, by the rules and under each of those.
- Its code passes a trial of larger slips. It mustn't become another exercise's if a character is
  moved, two groups are swapped, or a stretch is left out, typed twice or typed backward. That the
  trial catches all of those is only tested. **This covers only the codes that `new` prints.**
  Other codes are accepted without it.

These are only tested:
- `new` finds an exercise. Its search is random, so a shorter one might exist. Each of the 115
  combinations that `-t` accepts is tested alone, with one seed. A full search draws about 30
  exercises that suit even the rarest, so it's very unlikely to give up on one alone. It may well
  give up if you ask for several combinations at once.
- Lists and a diagnosis's paragraphs are in the right order.
- `no-merge` always hides `stale-tags`, and `no-split` always hides `no-padding`.
- The allocators, and so rules.stet, agree with a separate model. The right one is tried for every
  operation on all 75,025 possible starting heaps, and the mistaken ones on generated exercises.
- The worked solution, the key and the feedback agree with that model on generated exercises.
  Writing the bytes that the solution's sentences name gives the answer, and skipping those that
  clear tags is diagnosed as `stale-tags`.
- The blocks after `instead of:` or `rules give:` are the worked solution's for that step.
- Each mistake's advice cites the rule that it breaks, and says what that rule says.
- A code gives back its exercise, and is refused if any two characters are swapped. That holds for
  codes of up to 68 characters, and a new one has at most 19.
- A sheet gives all that its answer depends on.
- A whole sheet gets the feedback for its rows alone. It's refused if the code at its top is another
  exercise's, if its heap or calls were edited in a way that's compared, or if something was typed
  on its question or closing line.
- The exit codes are 0, 1 and 2 as described, and lost output gives 101 and a message.

To check all of this, run `stet prove --thorough`, and then `stet test --thorough --scripts`.
