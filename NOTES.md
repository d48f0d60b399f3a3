# Notes

## Open questions
- SPEC.md counts an endless loop as a failure, but doesn't say what follows if the loop is in the
  golfer's own program. That program has no answer to match, so it's refused, and the input is named.

## What must always hold
1. A program that it shows as a winner is strictly shorter than mine.
2. A winner gives the same answer as mine on every input, and never by being cut off.
3. Any bytes at all can be run. Nothing crashes or hangs, and an endless loop is cut off and counts
   as a failure.
4. The same program, seed and budget give the same result, however many cores there are.
5. It tries millions of candidates in seconds, and allocates nothing for each one.
6. If it finds nothing, it says so, and only after it has spent the whole budget, unless my program
   is empty.

## Other rules
- The search stops before its budget is spent only when it reaches the empty program, and then at
  the end of that round. The count that it prints is what it really tried.
- Most of the time the search gives up on a candidate after 16 jumps back, unless the program that
  it started from needs more. So a winner with a long loop may take a larger budget to find.
- While the best is over 128 bytes, a walk that has saved eight bytes or more only checks larger
  savings. So it may leave its last few bytes for a later walk to find again.
- The remark depends on the size of the win, the seed and the golfer's program.
