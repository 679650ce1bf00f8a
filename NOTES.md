# Notes

## Open questions
- SPEC.md doesn't give the bytecode, so this project invents one (README.md has it). Functions are
  read and written as text. There's no binary encoding.
- Is `for i in 1..=n` a loop that "provably ends"? Not when n may be the largest word, so it's
  reported and kept. A teacher who wants it removed adds a test of n before the loop. The program
  never assumes that inputs are small, and never keeps a slow copy of a loop beside a fast one.
- Is division by zero an "effect"? It's taken to be one, since it stops the function.

## Rules that must always hold
1. The new code gives exactly the original's results for every input, even when numbers wrap around
   or a loop runs zero times.
2. A loop that might never end is never removed.
3. A loop that prints, or might divide by zero, is never removed.
4. I'm told when a counter might skip past its limit.
5. A replaced loop takes the same number of steps whatever its count.
6. The formulas that I show the class are true of the loop.
7. The code that's written can be read back and run.
