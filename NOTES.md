# Notes

## Rules that must always hold
1. An exercise has exactly one right answer, and I can work it out from my sheet alone. I'm told that I'm right when my bytes are that answer, and only then.
2. A new exercise tests every mistake and combination that I asked for. Each answer of one that's tested differs from the right one, from each answer of every other mistake, and from those of every other combination that's no larger. So if I make it, in either way of working, I'm told of it alone.
3. I'm told of a mistake or a combination exactly when my bytes are wrong, one of its ways of working gives them, and nothing with fewer mistakes does. It doesn't have to be one that my sheet tests.
4. The feedback never misleads me. The worked solution's sentences lead to the right answer, the blocks after `instead of:` or `rules give:` are its blocks for that step, and a diagnosis cites the rule on my sheet that the mistake breaks.
5. My answer is only marked against the exercise on my sheet. So any code with one character wrong, added or left out is refused, and so is a sheet whose top code, or whose lines that begin like a row or a call above its question, aren't that exercise's.
6. My answer is marked as I wrote it. A line that can't be read is refused, and not guessed at. If I fill in my sheet's grid and check the whole file by the command at its foot, I get the same feedback as for typing those rows.
7. If a command exits with 0 or 1, all of its output was written.

## Other rules

### Mistakes and their names
- A mistaken allocator makes each of its mistakes at every chance, and otherwise follows the printed rules in their order. `best-fit` breaks a tie by the lowest address.
- The two ways of working, which only `stale-tags` and the combinations with it have, differ when a freed block has a free block on both sides. In turn, it marks the block free, and merges it with the next and then the previous, writing new tags each time. In one go, it marks the block free, and then writes only the final block's tags. A skipped merge stays skipped in both.
- A combination's name is printed in the order of `heapquiz mistakes`. Lists go by fewest mistakes, then by the first mistake in that order, then the second, and so on.
- `-t` refuses a name that has an unknown or empty part. If it refuses one for a mistake that's repeated, can't be combined or is hidden, it names the mistakes in the first fault that it finds.

### New exercises
- An exercise only frees blocks that are in use at its start, each at most once.
- The search tries one operation, then two, and so on, and gives up after four. Three are nearly always enough for all ten mistakes. Any combination that's accepted gets a sheet when it's asked for alone.
- Sheets are drawn independently. Two that test all ten mistakes are the same about 1 time in 2,000.
- A sheet doesn't say which mistakes it tests, since that would be a hint.

### The key and the feedback
- The sheets are practice, so anyone with a code may run `key`, and any answer that can be read gets the solution, even if it gets no diagnosis. A refusal prints nothing on standard output, so it never shows the solution.
- The key goes by the answers alone, even if a malloc finds no room or the heap ends up unchanged, so it may list more mistakes than `new` was asked for. With `-t`, it lists each name once and in list order, or names the first in that order that the exercise doesn't test. It shows the answer in turn, and then the one in one go if that differs.
- A mistake in a combination first matters at the first step after which the bytes differ from those of the same combination without it, and those two heaps are shown unless their blocks are the same. The paragraphs go by that step, and then in the name's order.

### Codes
- A code that's accepted keeps its meaning in later versions, though a seed may not. Codes ignore case and dashes, and read O as 0, and I or L as 1. An unprefixed code, which src/codes.stet describes, is refused like any bad code.
- A code with two characters swapped is refused, unless they're a multiple of 68 apart. Of the miscopyings that README.md doesn't cover, such as two wrong characters, fewer than 1 in 1,000 get through.

### Rows
- An address or a byte is exactly two hex digits, in either case, with or without 0x. The sheet's column headings are skipped. Any of Unicode's line breaks ends a line, including CR alone.
- A wide gap is more than two spaces or one tab before a byte. A line that's one cell short of a row is refused as that, even if it has a wide gap too.
- An answer is refused if it has no rows, covers an address twice or runs past the heap.

### Whole sheets
- The first word after `HEAP EXERCISE` is the sheet's code, and the sheet is refused if that isn't a code. If there's no word, the code that `check` was given stands in for it.
- The question is the first line that begins `Which bytes end up different?`. The rows below it go on past the closing line, which is any line there that begins `To have it marked`. Above the question, such a line is other wording.
- A line begins like a row if it starts with an address and a colon, and like a call if it starts with `malloc(` or `free(` in either case. A refusal for one that's missing gives the number of the next such line, or of the question. A sheet with no question is refused for that instead.
- The starting heap, the calls, the question and the closing line have to be spelled as they were printed, though any of Unicode's spaces counts as spacing in them. So `0c` for `0C` is a change, and so is a respelled code in the closing line. The question and the closing line may only lose their ends, and not words in the middle.
