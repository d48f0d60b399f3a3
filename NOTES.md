# Notes

## Open questions
None.

## What must always hold
1. A program that it shows as a winner is strictly shorter than mine.
2. A winner gives the same answer as mine on every input, and never by being cut off.
3. Any bytes at all can be run. Nothing crashes or hangs, and an endless loop is cut off and counts
   as a failure.
4. The same program, earlier winner, seed and budget give the same result, however many cores there
   are.
5. It tries millions of candidates in seconds, and allocates nothing for each one.
6. If it finds nothing, it says so, and only after it has spent the whole budget, unless my program
   is empty. An earlier winner that's shorter than mine counts as found, even with a budget of 0.
7. For any bytes at all, what `source` prints reads back as exactly those bytes.
8. In source that's accepted, every jump to a label lands on that label.
9. No source, however garbled, crashes or hangs it.
10. Carrying on never loses ground: the new winner is never longer than the earlier one.
11. If it would win without `--from`, a matching earlier winner never makes it concede.
12. Source is never accepted with an instruction hidden behind a lone CR.

## Other rules
- If my own program is cut off on any input, it's refused, and the input is named.
- An option that's given twice is named by its long spelling, if it has one.
- Badly written hex in `--from` is reported before any fault in my program. An earlier winner that
  doesn't match is reported after those, with the first input that it fails on.
- The default budget is the same at every length.
- The search stops before its budget is spent only when it reaches the empty program, and then at
  the end of that round. The count that it prints is what it really tried.
- Most of the time the search gives up on a candidate after 16 jumps back, unless the program that
  it started from needs more. So a winner with a long loop may take a larger budget to find.
- While the best is over 128 bytes, a walk that has saved eight bytes or more only checks larger
  savings. So it may leave its last few bytes for a later walk to find again.
- The remark depends on the size of the win, the seed and the golfer's program.
- A label may be indented, but its colon has to touch its name. A second label on a line is a fault,
  and defines nothing.
- Outside a comment, a form feed or a byte order mark is a fault.
- A lone CR isn't a space. So before a comment it makes its line count as one byte, and before a
  label it spoils that label.
- A line with several faults gets one message. A lone CR comes first, then a repeated label, then
  the instruction, and then its hex digits.
- A message quotes source in lower case, with unprintable bytes escaped, and cuts it off at 40 bytes.
