# Notes

## Rules that must always hold
1. The new code gives exactly the original's results, prints and divisions by zero for every input,
   even when numbers wrap around or a loop runs zero times. It runs forever just when the original would.
2. A loop that prints, might divide by zero or might never end is never removed. Only the last kind can
   get a check from `--guard`, and it stays for when that fails.
3. I'm told when a counter might skip past its limit.
4. A replaced loop or nest takes the same number of steps whatever its counts, and so does one whose
   check passes.
5. The formulas that I show the class are true of the loop. If it has a check, they're for when that
   passes, and otherwise they always hold.
6. The check that I show the class is the one that the code makes, and a loop's own check passes just
   when it would end without a skip.
7. The code that's written can be read back and run.

## Other rules
- A warning means that a skip couldn't be ruled out, and not that some input is sure to cause it. Only
  each register's bounds and low zero bits are tracked, and not how two registers relate. Its example
  is the worst case that those allow, which the counter may never really reach.
- A loop that would be kept or warned of gets a closer look, which knows what values the outer counters
  can have there, and that `add m, n, n` is even. Its report only uses that if it removes a warning or gets
  the loop replaced. Under `!=`, a counter is only bounded if its start is known not to be past its limit.
- An inner loop's two tests are the same if they compare the same operands in the same way, from either
  side. `jle m, 0` isn't the same as `jge j, m`, even if j is 0. The first has to lead where the loop does,
  and code between it and the loop can't set what's tested or read afterward. Every pass has to make the
  second test. The inner loop is still reported as it's written, unless it would be kept and the first test
  shows that it needn't be. In a nest three deep, a loop that's never entered or never repeats may make the
  two layouts differ in what's kept.
- With `!=` and an odd step, a counter that skips its limit still lands on it after wrapping around.
  That loop is reported, and replaced as well. With `<`, `<=`, `>` or `>=`, a counter that may wrap
  before it has passed its limit is kept, or fails its check, even if it would stop on a later lap.
- A step that comes before the first test can be a skip like any other. But a counter that starts at or
  past its limit, so that its test is false of it on entry, skips nothing by that step. It may go all the
  way around with no warning, as `i != n` does if n is -1.
- `--guard` never changes a warning. An outer loop's warning doesn't count on an inner check passing.
- A nest's check lists each loop's condition, even if two are the same. If it fails, the outer loop runs,
  and the inner ones still make their own checks.
- Whether an outer check implies an inner one that changes is judged by the lowest and highest values
  that the counter can have. So a nest is kept if its counter gets past the word at which the inner check
  fails, and only happens to step over it.
- If an inner check is the same in every pass, or follows from the outer one, and the outer loop is kept
  anyway, its verdict gives the other reason. One that can't be shown to end, even by a check, has the same
  verdict as without `--guard`. A check only counts as the same if the two sides of each condition are.
- A nest gets no check if an inner loop's condition comes to compare two numbers and is false. A check
  with no such condition is written, though it may never pass.
- A product of two changing values has no formula if its degree would pass 64. A chain of variables
  that each grow by the last can be any length.
- A loop with more than one way in is reported and kept, without formulas, and so is a loop around it.
  It isn't studied, so it always has a warning that a counter might skip. A loop that no jump can
  reach isn't reported.
- When a function loses a loop, it also loses unreachable code and unread assignments, apart from
  divisions. The original's comments and unused labels are never copied.
- A step is one instruction. A `jump` to the very next label is dropped, and isn't counted.
- Numbers in code and arguments have to fit the function's width as signed words.
- `run` and `compare` have no step limit unless one is given.
- `optimize` refuses to save over its input, even by a link or by `< FILE`.
