# Notes

## Rules that must always hold
1. An exercise has exactly one right answer, and I can work it out from my sheet alone.
2. I'm told that I'm right when my bytes are that answer, and only then.
3. Each answer of a mistake that an exercise claims to test differs from the right one, and from each answer of every other known mistake. A tested combination's answers also differ from those of every other combination that's no larger. So if I make a mistake or a combination that my sheet tests, in either way of working, I'm told of it alone.
4. I'm told of a single mistake exactly when my bytes are wrong and one of its ways of working gives them. I'm told of a combination exactly when it gives my wrong bytes and nothing with fewer mistakes does.
5. A new exercise tests every mistake and combination that I asked for.
6. My answer is marked against the exercise on my sheet, as I wrote it. A code with one character wrong, added or left out is refused, with no exception for unprefixed codes. A line that can't be read is refused too, and not guessed at.
7. The worked solution's sentences lead me to the right answer, and a diagnosis cites the rule on my sheet that the mistake breaks.
8. If I fill in my sheet's grid and check the whole file by the command at its foot, I get the same feedback as for typing those rows.
9. An answer that was accepted before keeps its feedback, unless it's refused for the heap or calls above its question, for what's on its question or closing line, for a wide gap, or for a row that's one cell short. The only other change is that `without it:` and `rules give:` may take the place of `instead of:`.
10. A sheet is never marked if, above its question, the lines that begin like a row or a call show a heap or calls other than my code's.
11. The blocks after `instead of:` or `rules give:` are the worked solution's for that step.
12. If a command exits with 0 or 1, all of its output was written.

## Other rules
- A combination is two or more different mistakes, with at most one of the four about a block's size, and at most one of the three `no-merge` ones. Its name is its mistakes joined by `+`, in the order of `heapquiz mistakes`. Lists go by fewest mistakes, then by the first mistake in that order, then the second, and so on.
- `-t` takes a combination's mistakes in any order, and `-t a -t b` means two separate mistakes. A name with an unknown or empty part is refused. So is one that repeats a mistake, has two that can't be in a combination, or has both `no-merge` and `stale-tags` or both `no-split` and `no-padding`, where the first always hides the second. Those refusals name the mistakes in the first fault that's found. Every refusal exits with 2, and prints nothing on standard output.
- Any combination that's accepted gets a sheet when it's asked for alone. Combinations that weren't asked for have no effect on the search.
- With `-t`, the key lists only what was asked for, once each and in list order. If the exercise doesn't test one of them, it refuses and names the first such. Without `-t` it lists no combinations. It goes by the answers alone, even if a malloc finds no room or the heap ends up unchanged.
- A sheet doesn't say which mistakes it tests, since that would be a hint. The key does, and may list more than were asked for. Under `stale-tags`, or a combination with it, it shows the answer in turn, and then the one in one go if that differs.
- The sheets are practice, so anyone with a code may run `key`, and any answer that can be read gets the solution.
- An exercise only frees blocks that are in use at its start, each at most once.
- In a new exercise, every malloc finds room and the heap ends up changed, both by the rules and under each mistake or combination that was asked for, in each of its ways.
- The search tries one operation, then two, and so on, and gives up with exit code 2 after four. Three are nearly always enough for all ten mistakes.
- Sheets are drawn independently. Two that test all ten mistakes are the same about 1 time in 2,000.
- A mistaken allocator makes each of its mistakes at every chance, and otherwise follows the printed rules in their order. `best-fit` breaks a tie by the lowest address.
- Only `stale-tags` and the combinations with it have two ways of working, which differ when a freed block has a free block on both sides. In turn, it marks the block free, and merges it with the next and then the previous, writing new tags each time. In one go, it marks the block free, and then writes only the final block's tags. A skipped merge stays skipped in both. A student keeps to one way for the whole exercise, so an answer that mixes them gets no diagnosis.
- A mistake that the exercise doesn't test is still diagnosed if it gives the student's bytes. If several do, all are named.
- If no single mistake gives the bytes, then of the combinations that do, all with the fewest mistakes are named. A mistake in one first matters at the first step after which the bytes differ from those of the same combination without it, and those two heaps are shown unless their blocks are the same. Its paragraphs go by that step, and then in the name's order.
- An answer that no mistake or combination gives gets its wrong bytes marked and the worked solution, but no diagnosis.
- A code that starts with one of R to Z keeps its meaning in later versions, though a seed may not. Any other is refused like any bad code, even an unprefixed code that's copied correctly. Codes ignore case and dashes, and read O as 0, and I or L as 1.
- A code with two characters swapped is refused, unless they're a multiple of 68 apart. A larger slip is a character that's moved, two groups that are swapped, or a stretch that's left out, typed twice or typed backward. The search passes over an exercise if one of those would turn its code into another's, so they're only sure to be refused in a code that `new` prints. Of other miscopyings, such as two wrong characters, fewer than 1 in 1,000 get through.
- In an answer, an address or a byte is exactly two hex digits, in either case, with or without 0x. Blank lines, the sheet's column headings and anything after # are skipped. Any of Unicode's line breaks ends a line, including CR alone.
- A gap of more than two spaces or one tab before a byte might stand for bytes that don't change. So its line is refused, unless it starts at 00, 10 or 20 and gives whole rows of 16. A line that's one cell short of a row is refused as that, even if it has a wide gap too.
- An answer with no rows, or that covers an address twice or runs past the heap, is refused without showing the solution.
- An answer is a whole sheet if its first line, apart from blank lines and comments, begins with `HEAP EXERCISE`. Its rows are all those below the first line that begins `Which bytes end up different?`, even below the closing line. Nothing above them is part of the answer, and nor is a line that begins `To have it marked`. Without the `Which bytes` line, it's refused. A line's number counts from the top of the file.
- The first word after `HEAP EXERCISE` is the sheet's code. The sheet is refused if that's another exercise's, or isn't a code. If there's no word, the code that `check` was given stands in for it.
- Above the question, a line begins like a row if it starts with an address and a colon, and like a call if it starts with `malloc(` or `free(` in either case. Any of Unicode's spaces counts as spacing there. Those lines have to be spelled as they were printed, so `0c` for `0C` is a change. A refusal for one that's missing names it, and gives the number of the next such line, or of the question. A sheet with no question is refused for that instead.
- The question and the closing line may only lose their ends, and not words in the middle. The code in the closing line has to be spelled as it was printed. A closing line that's above the question counts as other wording.
