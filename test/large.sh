#!/bin/sh
# Gives the built program, $PROGRAM, far larger functions than a class would write. Each has to lose
# all of its loops, and still give the same result. Then each is tried with `<=` in place of `<`,
# when its loops need checks.
set -eu

expect_same_with() {
  file=$1 argument=$2
  shift 2
  "$PROGRAM" optimize "$@" "$file" -o fast.loop > report
  if grep -q Kept report; then echo "$file: a loop was kept"; exit 1; fi
  "$PROGRAM" run "$file" "$argument" | sed 's/ after .*//' > expected
  "$PROGRAM" run fast.loop "$argument" | sed 's/ after .*//' > actual
  grep -q returned expected
  diff expected actual
}

expect_same() {
  expect_same_with "$1" "$2"
  sed 's/^jge \(.*\), n,/jgt \1, n,/' "$1" > "guarded-$1"
  expect_same_with "guarded-$1" "$2" --guard
  grep -q 'Check: n <= 9223372036854775806' report
}

# 20,000 loops, one after another.
awk 'BEGIN {
  print "func f(n) i64\nset s, 0"
  for (k = 0; k < 20000; k++)
    printf "set i, 0\nt%d:\njge i, n, d%d\nadd s, s, i\nadd i, i, 1\njump t%d\nd%d:\n", k, k, k, k
  print "ret s\nend"
}' > many.loop
expect_same many.loop 100

# 100 loops, one inside another.
awk 'BEGIN {
  print "func f(n) i64\nset s, 0"
  for (k = 0; k < 100; k++) printf "set i%d, 0\nt%d:\njge i%d, %s, d%d\n", k, k, k, k % 10 ? 1 : "n", k
  print "add s, s, 1"
  for (k = 99; k >= 0; k--) printf "add i%d, i%d, 1\njump t%d\nd%d:\n", k, k, k, k
  print "ret s\nend"
}' > deep.loop
expect_same deep.loop 3

# 500 variables, each growing by the one before.
awk 'BEGIN {
  print "func f(n) i64"
  for (k = 0; k < 500; k++) printf "set v%d, %d\n", k, k
  print "top:\njge v0, n, done"
  for (k = 1; k < 500; k++) printf "add v%d, v%d, v%d\n", k, k, k - 1
  print "add v0, v0, 1\njump top\ndone:\nret v499\nend"
}' > cascade.loop
expect_same cascade.loop 100001

# A loop of 200,000 instructions.
awk 'BEGIN {
  print "func f(n) i64\nset s, 0\nset i, 0\ntop:\njge i, n, done\nset x, n"
  for (k = 0; k < 50000; k++) print "mul x, x, x\nxor x, x, 6\nmul y, x, i\nadd s, s, y"
  print "add i, i, 1\njump top\ndone:\nret s\nend"
}' > long.loop
expect_same long.loop 101

# A loop around 500 others that count up to its counter. Each begins to run in a different pass.
awk 'BEGIN {
  print "func f(n) i64\nset s, 0\nset i, 0\ntop:\njge i, n, done"
  for (k = 0; k < 500; k++)
    printf "set j, %d\nt%d:\njge j, i, d%d\nadd s, s, i\nadd j, j, 1\njump t%d\nd%d:\n", k, k, k, k, k
  print "add i, i, 1\njump top\ndone:\nret s\nend"
}' > triangles.loop
expect_same triangles.loop 300

# The same, but each inner loop goes as far as the counter, and is tested on entry and at its bottom. The outer
# test is at the bottom too.
awk 'BEGIN {
  print "func f(n) i64\nset s, 0\nset i, 0\ntop:"
  for (k = 0; k < 500; k++)
    printf "set j, %d\njgt j, i, d%d\nt%d:\nadd s, s, i\nadd j, j, 1\njle j, i, t%d\nd%d:\n", k, k, k, k, k
  print "add i, i, 1\njge i, n, done\njump top\ndone:\nret s\nend"
}' > pretests.loop
expect_same pretests.loop 300
