# Notes

## Open questions
- A tested mistake has to differ "from the others". Are those the other tested mistakes, or all that the program knows? We take the stricter reading, all of them, so a tested mistake is never confused with an untested one.
- Should an answer that comes from two mistakes at once be diagnosed? The spec speaks of one mistake, so they're tried one at a time. An answer that none of them reproduces gets its wrong bytes marked and the worked solution, but no diagnosis.

## Rules that must always hold
1. An exercise has exactly one right answer, and I can work it out from my sheet alone.
2. I'm told that I'm right when my bytes are that answer, and only then.
3. Each mistake that an exercise claims to test gives a different answer from the right one, and from every other mistake.
4. I'm only told that I made a mistake if that mistake gives exactly my bytes.
5. A new exercise tests every mistake that I asked for.
6. My answer is marked against the exercise on my sheet, as I wrote it. A slip in the code, or a line that can't be read, is refused and not guessed at.
