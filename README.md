# heapquiz

Makes pencil-and-paper exercises on how an allocator splits and merges blocks, and recognizes which
misunderstanding produced a student's wrong bytes.

An exercise is a 48-byte heap with a size tag at both ends of each block, and a few calls of malloc
and free. Here are a [sheet](test/expected/sheet.txt), the [feedback](test/expected/feedback.txt) on
a wrong answer to it, each mistake's [diagnosis](test/expected/diagnoses.txt), and the tutor's
[key](test/expected/key.txt).

## Running it

Build it with `stet build -o tmp/heapquiz`, and put that on your PATH.

    heapquiz new                             # a fresh sheet that tests all ten mistakes
    heapquiz new -t no-padding -t no-merge   # a shorter one for these two
    heapquiz new --seed 7                    # the same sheet each time
    heapquiz mistakes                        # the mistakes' names
    heapquiz show R450-34Q2-3GC               # a sheet again, by the code at its top
    heapquiz key R450-34Q2-3GC                # the solution, and each tested mistake's answer

The code holds the whole exercise, so nothing is saved. `heapquiz check CODE FILE` marks an answer,
and reads standard input if there's no FILE:

    heapquiz check R450-34Q2-3GC <<END
    00: 88 __ __ __  __ __ __ 88  88 __ __ 00  00 __ __ 88
    10: 08
    17: 08   # its footer
    END

Each line is an address and the bytes from there on, in hex. A byte that's `__` or left out hasn't
changed. That answer comes back with its wrong bytes marked, a worked solution, and this:

    Diagnosis: an allocator with this mistake gives exactly your bytes.

    no-merge-next: skips the merge with the next block
      That first matters at step 1, free(0x0D).
        It gives:   [24 free][4 free][8 used][12 free]
        instead of: [28 free][8 used][12 free]
      Rule 7: the header just after a block says whether the next one is free.

`check` exits with 0 for a right answer, 1 for a wrong one, and 2 if it can't read the code or the
answer.

## What's proved, and what's tested

Proved, for calls that return, and taking the allocators' answers as given:
- The verdict is "right" exactly when the bytes that were read are the right allocator's.
- The verdict on wrong bytes holds every known mistake that reproduces them, and no other.
- A mistake counts as tested exactly when its answer differs from the right one and from every
  other mistake's. That answer is then diagnosed as that mistake alone.

Checked on every call: a new exercise tests each mistake that was asked for. It's proved that the
search can't skip that check. That it finds an exercise is only tested, and it's a random search,
so a shorter one might exist.

Only tested:
- That the allocators do what the sheet and the list of mistakes say. The right one is compared
  with a separate model for every operation on all 75,025 possible heaps, and the mistaken ones on
  generated exercises. Nothing but reading ties the sheet's English to that model.
- That a code gives back its exercise, and is refused if one character is wrong, added or left out,
  or if two are swapped that are less than 68 apart. A new code has at most 19.
- Reading answers, the exit codes, and all the text that's printed.
