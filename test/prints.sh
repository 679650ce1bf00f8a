#!/bin/sh
# Checks that what an endless run prints gets out while it goes on. $PROGRAM is the built program.
set -eu

# Each of these prints 7 and 8, and then goes on forever.
spin='spin:\njump spin'
work='set i, 1\ntop:\nmul i, i, 3\nrem t, i, i\nadd n, n, 1\njlt n, 5000000, top'
printf "func f(n) i64\nprint 7\nprint 8\n$spin\nend\n" > at_once.loop
printf "func f(n) i64\nprint 7\n$work\nprint 8\n$spin\nend\n" > later.loop
awk 'BEGIN {
  print "func f(n) i64\nprint 7\nprint 8\ntop:"
  for (k = 0; k < 10000; k++) print "div n, -9223372036854775807, 3"
  print "jump top\nend"
}' > slow_steps.loop

# The run is killed, which gives it no chance to write what it has held back. Its second is counted in
# processor time, so that a busy machine doesn't fail this.
run_for_a_second() {
  (ulimit -t 1; exec "$PROGRAM" "$1" "$2.loop" 0) || true
}

for command in run compare; do
  for function in at_once later slow_steps; do
    run_for_a_second $command $function > file 2> /dev/null
    run_for_a_second $command $function 2> /dev/null | cat > pipe
    for output in file pipe; do
      [ "$(tr '\n' ' ' < $output)" = '7 8 ' ] || { echo "$command $function lost a line in a $output"; exit 1; }
    done
  done
done

printf 'func f() i64\nprint 7\nspin:\njump spin\nend\n' > seven.loop
timeout -s INT 2 "$PROGRAM" run seven.loop > out || true
[ "$(cat out)" = 7 ] || { echo "the 7 was lost"; exit 1; }
