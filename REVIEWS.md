# Reviews

## 2027-01-07, at 767aa55

One bug: some triangles that should be replaced are kept. No wrong result, false formula or panic was seen.

### Bug: a `j <= i` triangle is kept if the outer test is at the bottom, or is `!=`

    func rows() i64
        set s, 0
        set i, 0
    top_i:
        set j, 0
    top_j:
        jgt j, i, done_j
        add s, s, 1
        add j, j, 1
        jump top_j
    done_j:
        add i, i, 1
        jlt i, 1000, top_i
        ret s
    end

**The right answer:** both loops are replaced, with no option. The ticket and README.md both cover `j <= i`,
and README.md lets a loop's test be at the bottom. Its one exception is "wherever i might be the largest
word", and here i only goes from 0 to 999. With `jge i, 1000, done_i` at the top, the same nest takes 2 steps.

**What it did:** `compare` says `the optimized rows returned 500500 after 2,006,003 steps`, just as many as
the original. `explain` says "Kept: it can't be shown to end" of the inner loop, with the warning "If i is
9223372036854775807, it could wrap", and keeps the outer loop too. `--guard` still keeps the outer loop, and
takes 7,003 steps.

The same happens:
- with a parameter, as in `jlt i, n, top_i`, where i can't be the largest word either. n = 1000 takes
  2,006,003 steps, and n = 2000 takes 8,012,003.
- with `jeq i, 1000, done_i` at the top (2,007,004 steps).
- counting down, with i from 1000 and `jgt i, 0, top_i` at the bottom, around `j = 1000; j >= i`.

### For the owner to decide

- **`i = 1; i <= n` around `j = 1; j <= i` is kept, even with `--guard`** (7,004 steps for n = 1000). A class
  is likely to write that one. README.md names the gap, and the ticket keeps a nest whose inner check changes.
  But the outer loop's own check, that n isn't the largest word, would already rule out a skip of j.
  `i = n; i > 0` around `j <= i` is kept too. For the first, `jgt n, 1000000, too_big` beforehand gets it replaced.
- **An inner loop that's tested before it's entered, and then at its bottom, keeps the outer loop.** That's the
  layout of `example countdown`. The pairs written that way take 9,000 steps for n = 1000, and the reason given
  is that s has no formula. A rectangular nest is kept in the same way. README.md doesn't list this.
- **`cat f.loop | loopcount optimize - -o f.loop` saves over the source,** and its loops and comments are lost
  with no warning. NOTES.md names the gap. The same by name, by a link or by `< f.loop` is refused.
- **High powers in a nest take gigabytes.** Squaring `m + i + j` six times, and adding that to s, in two nested
  loops up to n, is 27 lines. `optimize` took 12 s and 2 GB, and wrote 330 MB. With a third loop and counter,
  it was stopped at 40 s and 7 GB. The degree is 64, which NOTES.md allows, but a class is unlikely to try it.

### What was tried

Results were compared by an interpreter written for this review, with and without `--guard`. Most runs that
passed a step limit weren't followed to their end.
- 20,900 triangles: 19 outer loops, 22 inner ones and five layouts of each, at 8 and 64 bits.
- 40,000 random functions at all four widths, with nests up to three deep, divisions, early exits and numbers
  near the ends of the word. Their output was also optimized again. Their printed formulas and trip counts
  were worked out and compared with real runs, where the printed check passed.
- 30,000 functions of random jumps, nests 30 deep, and every example at each width with 12 seeds.
- Files that are empty, cut short, doubled, not UTF-8 or end their lines with CR LF, the extreme arguments,
  and saving to the input, to links, to devices and to a missing folder.

README.md's list of what's proved was checked against the claims. It said too much in two places, which are
corrected: sums of formulas that bend, and the choice of a triangle's plain distance, are only tested.
