#!/bin/sh
# Tries the built program, $PROGRAM, at a real size. It runs in an empty folder.
set -eu

expect_text() {
  grep -qF -- "$2" "$1" || { echo "expected '$2' in $1, but got: $(cat "$1")"; exit 1; }
}

cat > sum.loop <<'END'
func sum(n) i64
    set total, 0
    set i, 0
top:
    jge i, n, done
    add total, total, i
    add i, i, 1
    jump top
done:
    ret total
end
END

"$PROGRAM" run sum.loop 1000000 > out
expect_text out 'sum returned 499999500000 after 4,000,004 steps'

# The answer is n(n - 1)/2, modulo 2^64.
"$PROGRAM" optimize sum.loop -o fast.loop > out
expect_text out 'total = C(N, 2)'
"$PROGRAM" run fast.loop 1000000 > out
expect_text out 'sum returned 499999500000 after 6 steps'
"$PROGRAM" run fast.loop 9223372036854775807 > out
expect_text out 'sum returned 4611686018427387905 after 6 steps'

# The input is never saved over, however it's reached.
cp sum.loop before
ln -s sum.loop link.loop
ln sum.loop twin.loop
for input in sum.loop link.loop twin.loop /dev/stdin -; do
  for output in sum.loop link.loop twin.loop; do
    status=0
    "$PROGRAM" optimize "$input" -o "$output" < sum.loop > out 2>&1 || status=$?
    cmp before "$output"
    [ "$status" -eq 2 ]
    expect_text out '--out is the input'
  done
done

# A copy of it may be.
cp sum.loop copy.loop
"$PROGRAM" optimize - -o copy.loop < sum.loop > out
cmp fast.loop copy.loop
