# Notes

## Open questions
- SPEC.md doesn't give the bytecode, so this project invents one (README.md has it). Functions are
  read and written as text. There's no binary encoding.
- Is `for i in 1..=n` a loop that "provably ends"? Not when n may be the largest word, so it's
  reported and kept. A teacher who wants it removed adds a test of n before the loop. The program
  never assumes that inputs are small, and never keeps a slow copy of a loop beside a fast one.
- Should a counter that starts at or past its limit get a warning? It doesn't, since it skips nothing,
  though it may go all the way around. `i != n` with a step of 1 takes almost 2^64 passes if n is -1, and
  `do n -= 1 while (n > 0)` takes 2^63 if n is the smallest word. Both are replaced, with exact results.
  A warning would be true, but nearly every `!=` loop and bottom test would get one.
- Should an outer loop be replaced when the inner count is its counter, as in `for i in 0..n` around
  `for j in 0..i`? Only the inner one is, since its count, `if 0 < i then i else 0`, isn't a polynomial.
- Is division by zero an "effect"? It's taken to be one, since it stops the function.

## Rules that must always hold
1. The new code gives exactly the original's results for every input, even when numbers wrap around
   or a loop runs zero times.
2. A loop that might never end is never removed.
3. A loop that prints, or might divide by zero, is never removed.
4. I'm told when a counter might skip past its limit.
5. A replaced loop takes the same number of steps whatever its count.
6. The formulas that I show the class are true of the loop.
7. The code that's written can be read back and run.

## Other rules
- A warning means that a skip couldn't be ruled out, and not that some input is sure to cause it. Only
  each register's bounds and low zero bits are tracked, and not how two registers relate. Its example
  is the worst case that those allow, which the counter may never really reach.
- With `!=` and an odd step, a counter that skips its limit still lands on it after wrapping around.
  That loop is reported, and replaced as well. With `<`, `<=`, `>` or `>=`, a counter that may wrap
  before it has passed its limit is always kept, even if it would stop on a later lap.
- A step that comes before the first test can be a skip like any other.
- A product of two changing values has no formula if its degree would pass 64. A chain of variables
  that each grow by the last can be any length.
- A loop with more than one way in is reported and kept, without formulas, and so is a loop around it.
  It isn't studied, so it always has a warning that a counter might skip. A loop that no jump can
  reach isn't reported.
- When a function loses a loop, it also loses unreachable code and unread assignments, apart from
  divisions. The original's comments and unused labels are never copied.
- A step is one instruction. A `jump` to the very next label is dropped, and isn't counted.
- Numbers in code and arguments have to fit the function's width as signed words.
- `run` and `compare` have no step limit unless one is given.
- `optimize` refuses to save over its input, even by a link or by `< FILE`. It can't tell where a pipe's
  text came from.
