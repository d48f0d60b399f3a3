# Notes

## What must always hold
1. A program that's shown as a winner is strictly shorter than the golfer's, and gives the same
   answer on every input, never by being cut off.
2. Any bytes at all can be run as a program or read as source, and nothing crashes or hangs. An
   endless loop is cut off, and counts as a failure.
3. The same program, earlier winner, seed and budget give the same result, however many cores there
   are.
4. The search tries millions of candidates in seconds, and allocates nothing for each one.
5. The search spends its whole budget, unless it starts from the empty program, or reaches that and
   stops at the end of the round. The count that's printed is what it really tried, and if it finds
   nothing, smug says so.
6. A matching earlier winner never loses ground. The new winner is never longer than it, and it
   never turns a win into a concession. If it's shorter than the golfer's program, it counts as
   found, even with a budget of 0.
7. For any bytes at all, what `source` prints reads back as exactly those bytes.
8. In source that's accepted, every jump to a label lands on that label, and no instruction is
   hidden behind a lone CR.

## Other rules
- An option that's given twice is named by its long spelling, if it has one.
- Badly written hex in `--from` is reported before any fault in the golfer's program, and an earlier
  winner that doesn't match is reported after.
- A walk that would cut its candidates off after 16 jumps back allows all 255 if the program that it
  starts from needs more than 16.
- While the best is over 128 bytes, a walk that has saved eight bytes or more only checks larger
  savings. So it may leave its last few bytes for a later walk to find again.
- The remark depends on the size of the win, the seed and the golfer's program.
- A label may be indented, but its colon has to touch its name. A second label on a line is a fault,
  and defines nothing.
- Outside a comment, a form feed, a byte order mark and a lone CR are faults and not spaces. So one
  that comes before a comment makes its line count as one byte, and one before a label spoils it.
- If a line has several faults, its one message is about a lone CR first, then a repeated label,
  then the instruction, and then its hex digits.
- A message quotes source in lower case, with unprintable bytes escaped, and cuts it off at 40
  bytes.
