# Reviews

## 2027-01-06, at ea41faa
I found no wrong winner, lost ground, panic or hang. There's one small bug, in an exit code.

### What I tried
- 4,430 random programs of 1 to 260 bytes, with each number of inputs and budgets from 0 up. A
  separate interpreter, written from README.md's table, checked each winner on every input and each
  refusal's named input. Each reply was the same on one core, with `source` piped into `--asm -`.
- 6,048 matches with `--from` a shorter, equal, longer or damaged winner. The 1,015 that didn't match
  were refused at the right input, and the rest agreed with `beat HEX` in winner and count.
- 1,784 programs full of jumps, each with a wasted last byte. All were beaten, in under a second at
  a budget of 3,200,000.
- The 15 given cases, all 256 spellings, the cut-off's edge, extreme seeds and budgets, odd labels
  and line endings, 10 MB of garbled source, and programs of 100,000 bytes.
- Links, pipes, folders, odd file names, closed streams and a full disk.

### Bugs
1. **Lost help exits with 101 (minor).** Run `smug --help > /dev/full`, or the same with
   `beat --help`. It should exit with 3, which README.md gives for lost output, and which
   `smug run 2ef9 > /dev/full` does. It prints "The program couldn't write its standard output."
   and exits with 101.

### For the owner to decide
1. **A head start can cost a win** (NOTES.md's second question). `beat a28dfaf38d3bf461 -i 1` wins
   with 6 bytes. Add `--from a48dfaa28df44261`, another seed's 8-byte parity winner, and it concedes.
   Nothing in the reply says that it didn't hunt from your program.
2. **A repeated option silently drops the earlier one.** `run -a one.s -a two.s` runs two.s and exits
   with 0, even if one.s doesn't exist, though `-f` with `-a` is refused. So does `-f` twice, and
   `beat f1f1 --from zz --from 0c` isn't told of its bad hex. Should repeats be refused?
3. **Source with only CR for line endings is lost in its first comment** (NOTES.md: only LF and CRLF
   end a line). `printf '; twice\rnot\rnot\r' | smug beat -a -` plays the empty program, with no fault.
4. **All of a program's loops share the 255 jumps back.** README.md's multiplication and then its bit
   count, `0ec631fb0f1dfcb90ffa00fc0dc6f4fa0f20fcb90f`, always ends. It's refused at x=1 y=248 with
   "Come back when it can finish", which doesn't mention the limit.
5. **A heavy loop in a longer program takes more than any time in README.md.** At the default budget
   on four cores, `00ff1df68efeff31d90f` and then `1e8df6fe` 5 times (30 bytes) took 30 s, and 25
   times (110 bytes) took 59 s. That's a third of a million candidates a second, with nothing
   printed meanwhile. README.md gives 15 s for such a loop, and half a minute at 1,000 bytes.

## 2027-01-07, at f1d711b
I found no new bug. The last review's bug is still there: `smug --help > /dev/full` exits with 101.

### What I tried
- Every reply on `bench/round.py`'s fifteen programs against the build from before `--from`. They're
  the same, and so is the time, within the machine's noise.
- Programs that make the quick tests grow: lookup tables of up to 250 cases, and programs of up to
  1,000 bytes that answer differently on only a few inputs. A separate interpreter checked each
  winner. Replies were the same on two, three and four cores, and on valgrind's emulated processor.
- 600 programs whose shortest form I knew, from running every program of up to two bytes. It found
  that size each time.
- 1,380 matches that bred programs of up to 28 bytes to be slow. The slowest took 0.4 s for 400,000
  candidates. With a loop, 1,000 bytes took up to 43 s at the default budget, as the last review's
  fifth case would suggest.
- A budget of 4,400,000,001, which took 73 s in 3 MB. Padding that's run and padding that isn't, up
  to 65,536 bytes, and a program of a million bytes, with and without `--from`.
- Source typed at a terminal, trickled through a pipe, partly read already, or replaced while it's
  read. Readers and writers that stall for over a minute, non-blocking pipes, a file size limit,
  signals, and stopping and continuing a match.
- Options joined to their values or before the command, odd numbers, arguments that aren't UTF-8,
  UTF-16 source, labels that look like hex, and a whole reply piped back in as source.

### For the owner to decide
1. **A file of hex or source given to `--file` is played as raw bytes, with no warning.** After
   `echo 2ef9 > w.hex`, `smug beat -f w.hex` gloats that its 1 byte beats your 5, `326566390a`. So
   does `-f` in place of `-a`. A final newline is `ld 10`, so it's an easy win, and only the listing
   shows the slip. Any bytes are a program, but should a file that's all text get a warning?
2. **The smaller budget that README.md advises for a long program can miss a plainly wasted byte.**
   Take `0d13f6fa0e1dfb7dd205f0` 90 times and then `00`, which is 991 bytes. Its first byte, `ld x`,
   does nothing. With a budget of 2,000,000 smug concedes, and with the default it saves 10 bytes.
3. **A very long winner can't be handed back.** `--from` only takes hex, and Linux limits an argument
   to 128 KB. `1e8df6fef38e1dfd53fe8ef71dfe2ef6f0` and then 100,000 zero bytes comes down to 96,601
   at a budget of 100,000, and passing that to `--from` gives the shell's "Argument list too long".
   Should `--from` be able to read a file?
