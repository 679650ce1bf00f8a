#!/bin/sh
# Checks that what an endless run prints gets out while it goes on. $PROGRAM is the built program.
set -eu

printf 'func f() i64\nprint 7\nspin:\njump spin\nend\n' > seven.loop
timeout -s INT 1.5 "$PROGRAM" run seven.loop > out || true
[ "$(cat out)" = 7 ] || { echo "the 7 was lost"; exit 1; }
