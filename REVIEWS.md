# Reviews

## 2027-01-08, at 4a1f14a

One bug, a small one. No answer was marked or diagnosed against the rules.

### Bug: `check` loses the feedback on a wrong answer without saying so

    echo '10: 08' | heapquiz check R450-34Q2-3GC > /dev/full

- **Right:** exit code 101 and a message. README.md says "Any command exits with 101 if it can't
  write its output."
- **Seen:** exit code 1, and nothing on standard error, just as when the feedback was written. A
  tutor who saves each student's feedback on a full disk gets empty files for the wrong answers, and
  no warning about them.
- It's the same for rows or a whole sheet, from a file or standard input, and when the output is
  closed, read-only or a file that can't grow. A right answer does exit with 101 and a message, as
  do `new`, `show`, `key` and `mistakes`.

### For the owner to decide

These follow README.md or NOTES.md, but could hurt a user.

1. **An untouched sheet can be given a diagnosis.** The sheet from `new --seed 13 -t
   no-padding+no-merge-next` (Z232-54T6-CX), handed back as it is, is told of `no-merge-previous` or
   `no-merge`, since each leaves the heap as it began. That happened on 2,909 of 11,500 sheets for
   one combination, and 41 of 1,012 for two to nine separate mistakes. It never did on those for one
   mistake or all ten.
2. **An answer in the wrong place is dropped without a word.** A student who types the right bytes
   over the starting heap is marked as if the sheet were untouched, with any diagnosis from 1. A row
   that's typed at the end of the `Which bytes` line or the closing line is dropped too.
3. **Deleting one `__` shifts the rest of its row.** For R450-34Q2-3GC, `00: 88  __ __  __ __ __ 88
   …` has 15 cells and only a two-space gap. It's marked wrong, with 88 at 0x06, and isn't refused.
4. **A sheet whose top code was deleted is marked against any exercise,** even though its foot has
   another code. Its right rows then come back as wrong.
5. **The code at the top can refuse a student's own sheet,** which the ticket would mark by its rows.
   `HEAP EXERCISE R450-34Q2-3GC, Ada` and `HEAP EXERCISE Ada R450-34Q2-3GC` both get "this sheet's
   code isn't the one that check was given". This is part of the open question in NOTES.md.
6. **Some files that look right are refused,** with "expected two hex digits and a colon first": one
   saved as UTF-16, one indented with no-break spaces, and one whose `Which bytes` line was wrapped
   at 72 columns, as mail may do.
7. **Asking for several combinations can take many seeds.** `new -t pad-first+no-split -t
   one-tag+no-split` gave up on 36 of 40, though each refusal does say to try another.

### What I tried

- A separate model of the rules and mistakes, on 864 exercises from `new` or from hand-made codes of
  up to nine calls. It agreed on 12,368 answers (verdict, diagnosis, first step, both heaps), and on
  what `key` and `key -t` list. Each answer gave the same feedback as rows and as a whole sheet,
  with comments, spaces, a byte-order mark and five kinds of line break mixed in.
- A sheet cut short at every byte, twice in one file, before and after another, quoted, signed, and
  read through a link or a pipe. Feedback and a key piped back in. Half-typed cells.
- 2,000 random answers that aren't sheets, which got the same output as before whole sheets.
- Each mistake and accepted combination alone with 100 seeds, and every set of separate mistakes
  with at least one: all got a sheet. 11,151 miscopies of ten new codes: all were refused.
- A sheet of 5 million lines, a 100 MB line, and a code of 100,000 calls. None took over 3 s.

## 2027-01-08, at f9c2daf

A second look, where the review above didn't go. One new bug, which is small and unlikely to be met.
The bug above is still there.

### Bug: a line with a wide gap is guessed at if it happens to have 16 cells

    heapquiz check R450-34Q2-3GC <<END
    00: 88
    07: 88 88 __ __ 00 00 __ __ 88 0C                   00 00 __ __ 0C __
    END

- **Right:** a refusal for the wide gap, with exit code 2. NOTES.md refuses such a line "unless it
  gives whole rows of 16". This one starts at 0x07, and doesn't give the whole of any row.
- **Seen:** "Not right yet", with 0C put at 0x15, no diagnosis, and exit code 1. The gap stands for
  six bytes that don't change, and with `__` in each the answer is marked right. With one `__` more
  or fewer at the line's end, it's refused as it should be.

### For the owner to decide

These follow README.md or NOTES.md, but could hurt a user. The numbers go on from the list above.

8. **A combination's diagnosis can show a wrong heap after "instead of".** For
   `no-padding+no-merge-next` on R450-34Q2-3GC, step 2 says "instead of: [8 used][16 free][4 free][8
   used][12 free]". That still has the skipped merge, and the solution below it has `[20 free]`. For
   a single mistake those words give the right heap, and the page doesn't say that they differ here.
9. **A student who makes two mistakes can be told only of one that they didn't make.** On the sheet
   from `new --seed 0`, `no-padding` with `no-merge-next` is diagnosed as `pad-first` alone. That
   kind of thing happened in 63 of 10,200 cases, from each pair on 300 sheets for all ten. README.md
   warns of it, but the feedback, which is what the student reads, doesn't.
10. **A sheet for a pair may pass a student who makes just one of the two.** On the sheet from `new
    --seed 0 -t pad-first+best-fit`, `best-fit` alone gives the right answer. That was so for one of
    the two mistakes on 113 of 680 such sheets. Adding `-t pad-first -t best-fit` prevents it, and
    each of the 115 combinations got a sheet when it was asked for along with its mistakes.
11. **At a terminal, a bad line ends `check` at once.** The rows that were typed before it are lost,
    and any that were pasted after it go to the shell as commands.

### What I tried

- The text of the feedback against a separate model, on 4,000 hand-made codes of up to 14 calls:
  the solution's sums, addresses and block lists, each `^^`, and the order of the diagnoses and
  their paragraphs. All agreed. So did the 23 cases in examples.jsonl and ticket.jsonl.
- The numbers in NOTES.md, which hold. Of 3,000 sheets for all ten, two were the same 1 time in
  2,300, and all had three calls. Of 1.4 million ways to get two characters of 20 codes wrong, 1 in
  2,700 got through. (I ran only those that pass the check digits.)
- Thirty sheets for each mistake and combination, of which at least 26 differed. 300 pairs of
  combinations, of which four got no sheet in 30 seeds. One of those got 95 in 1,000. All 115 at
  once gave up in under a second.
- Odd seeds, names and codes on the command line. File names that aren't UTF-8 or look like options,
  a folder, a link to itself, and closed input or error streams. Ctrl-D and Ctrl-C at a terminal.
- Names in comments in Windows-1252, GBK and Shift-JIS, and a refusal's line number with LF, CR LF,
  CR, U+0085 and U+2028.
