# Reviews

## 2027-01-07, at 767aa55

One bug: some triangles that should be replaced are kept. No wrong result, false formula or panic was seen.

### Bug: a `j <= i` triangle is kept if the outer test is at the bottom, or is `!=`

    func rows() i64
        set s, 0
        set i, 0
    top_i:
        set j, 0
    top_j:
        jgt j, i, done_j
        add s, s, 1
        add j, j, 1
        jump top_j
    done_j:
        add i, i, 1
        jlt i, 1000, top_i
        ret s
    end

**The right answer:** both loops are replaced, with no option. The ticket and README.md both cover `j <= i`,
and README.md lets a loop's test be at the bottom. Its one exception is "wherever i might be the largest
word", and here i only goes from 0 to 999. With `jge i, 1000, done_i` at the top, the same nest takes 2 steps.

**What it did:** `compare` says `the optimized rows returned 500500 after 2,006,003 steps`, just as many as
the original. `explain` says "Kept: it can't be shown to end" of the inner loop, with the warning "If i is
9223372036854775807, it could wrap", and keeps the outer loop too. `--guard` still keeps the outer loop, and
takes 7,003 steps.

The same happens:
- with a parameter, as in `jlt i, n, top_i`, where i can't be the largest word either. n = 1000 takes
  2,006,003 steps, and n = 2000 takes 8,012,003.
- with `jeq i, 1000, done_i` at the top (2,007,004 steps).
- counting down, with i from 1000 and `jgt i, 0, top_i` at the bottom, around `j = 1000; j >= i`.

### For the owner to decide

- **`i = 1; i <= n` around `j = 1; j <= i` is kept, even with `--guard`** (7,004 steps for n = 1000). A class
  is likely to write that one. README.md names the gap, and the ticket keeps a nest whose inner check changes.
  But the outer loop's own check, that n isn't the largest word, would already rule out a skip of j.
  `i = n; i > 0` around `j <= i` is kept too. For the first, `jgt n, 1000000, too_big` beforehand gets it replaced.
- **An inner loop that's tested before it's entered, and then at its bottom, keeps the outer loop.** That's the
  layout of `example countdown`. The pairs written that way take 9,000 steps for n = 1000, and the reason given
  is that s has no formula. A rectangular nest is kept in the same way. README.md doesn't list this.
- **`cat f.loop | loopcount optimize - -o f.loop` saves over the source,** and its loops and comments are lost
  with no warning. NOTES.md names the gap. The same by name, by a link or by `< f.loop` is refused.
- **High powers in a nest take gigabytes.** Squaring `m + i + j` six times, and adding that to s, in two nested
  loops up to n, is 27 lines. `optimize` took 12 s and 2 GB, and wrote 330 MB. With a third loop and counter,
  it was stopped at 40 s and 7 GB. The degree is 64, which NOTES.md allows, but a class is unlikely to try it.

### What was tried

Results were compared by an interpreter written for this review, with and without `--guard`. Most runs that
passed a step limit weren't followed to their end.
- 20,900 triangles: 19 outer loops, 22 inner ones and five layouts of each, at 8 and 64 bits.
- 40,000 random functions at all four widths, with nests up to three deep, divisions, early exits and numbers
  near the ends of the word. Their output was also optimized again. Their printed formulas and trip counts
  were worked out and compared with real runs, where the printed check passed.
- 30,000 functions of random jumps, nests 30 deep, and every example at each width with 12 seeds.
- Files that are empty, cut short, doubled, not UTF-8 or end their lines with CR LF, the extreme arguments,
  and saving to the input, to links, to devices and to a missing folder.

README.md's list of what's proved was checked against the claims. It said too much in two places, which are
corrected: sums of formulas that bend, and the choice of a triangle's plain distance, are only tested.

## 2027-01-07, a second review, at 0633cd8

One small new bug: a loop is kept that README.md says is replaced. No wrong result or panic was seen.
The code hasn't changed since the review above, so its bug and questions are still open.

### Bug: a limit that's doubled by `add m, n, n` doesn't get its loop replaced

    func evens(n) i64
        add m, n, n
        set s, 0
        set i, 0
    top:
        jeq i, m, done
        add s, s, i
        add i, i, 2
        jump top
    done:
        ret s
    end

**The right answer:** it's replaced, with no option. README.md says that a step of 2 can miss `i != n`, and
that "a limit that has been doubled" gets such a loop replaced. m is even for every n, even if the sum wraps,
so i always lands on it. With `mul m, n, 2` or `shl m, n, 1`, it takes 8 steps.

**What it did:** for n = 1000000, `compare` says `the optimized evens returned 999999000000 after 4,000,005
steps`, just as many as the original. `explain` says "i might skip past its limit, and never equal it" and
"Kept: it can't be shown to end". It's also kept with `jge` or `jgt` for `jeq`. `--guard` does replace it.

### For the owner to decide

- **Many loops that are entered by a jump to their bottom test take minutes,** if each has its own sum.
  `optimize` took 4 s for 300 of them, and 130 s for the 1,000 below. With their tests at the top, it wrote the
  same code in 0.6 s. Compilers often use this layout, but a class is unlikely to have so many in one function.

      awk 'BEGIN {
        print "func f(n) i64"
        for (k = 0; k < 1000; k++) {
          printf "set a%d, 0\nset i, 0\njump test%d\nbody%d:\nadd a%d, a%d, i\n", k, k, k, k, k
          printf "add i, i, 1\ntest%d:\njlt i, n, body%d\n", k, k
          sums = sums ", a" k
        }
        print "ret n" sums "\nend"
      }'

- **A loop that divides by its counter is "Kept: it might divide by zero",** even under
  `i = 1; i < n`, where i is never 0. That's safe, but a student may ask when it could happen.
- **Prints can be lost if a run is interrupted while its output goes to a file or a pipe.** `print 7` and
  then an endless loop leaves the file empty after Ctrl-C. A terminal shows the 7 at once.
- **`run` and `compare` exit with 101 if their output can't be written,** as with `> /dev/full`. They do say
  so. `optimize` exits with 2 there, and README.md lists only 1 and 2.

### What was tried

- **Inner counts that are too large to run.** 196,000 triangles at 16, 32 and 64 bits, with `--guard`, and with
  starts, steps and offsets near where they wrap or bend. 2.1 million results agreed with a model that steps the
  outer loop, for up to 100 passes, and counts the inner one by subtraction.
- **Running forever.** 33,400 random functions at 8 and 16 bits, on 40 inputs each, with and without `--guard`,
  in a new interpreter that detects a cycle. They had nests up to four deep, loops side by side, two jumps back
  and shuffled blocks. Of 154,000 runs that never end, none ended once optimized, and every run that ended gave
  the same results. 7% of the runs passed a step limit, and weren't decided.
- **"Every loop that's replaced today is still replaced".** That held of those functions' 225,000 loops, against
  a build of ef7bb20, from before the ticket. `--guard` changed none of their warnings, and the output read back.
- About 45 loops and nests by hand, including README.md's ways to get a loop replaced, and triangles with a
  rectangular loop around, between or inside them.
- 30,000 functions in a file, 10,000 exits from a loop, a chain of 2,000 variables, and nests 100 deep.
- Odd spellings of numbers, options and output paths.

Printed formulas weren't worked out again, and README.md's list of what's proved wasn't checked again.
