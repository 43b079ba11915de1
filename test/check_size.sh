#!/bin/sh
# Tests the built program, $PROGRAM, on the largest map and on those that are just too large.
set -eu

largest='channels 12
reuse 3
demand 1 at 0,0 to 1999,999
demand 2 at 0,0 to 1999,999
demand 3 at 5,5 radius 2'

# Checks that a scenario prints nothing, and is refused for its size at this line.
expect_too_large() {
  code=0
  echo "$2" | "$PROGRAM" > out 2> err || code=$?
  if [ "$code" != 1 ] || [ -s out ] ||
    [ "$(cat err)" != "hexplan: line $1: the map would have more than 2,000,000 cells" ]; then
    echo "expected line $1 to be refused for its size, but got exit code $code: $(cat err)"
    exit 1
  fi
}

expect_too_large 6 "$largest
demand 0 at 2000,0"

# Each area would fit by itself. The first has 1,995,121 cells, and the second adds 4,893.
expect_too_large 2 'demand 1 at 0,0 radius 815
demand 1 at 3,0 radius 815
demand 1 at 6,0 radius 815'

# Exactly 2,000,000 cells are allowed, however many lines cover them.
echo "$largest
demand 1 at 0,0 to 1999,999
forbid 12 at 0,0 radius 1000000000" | "$PROGRAM" --list --save air > out
[ "$(head -n 2 out)" = '2,000,000 cells, 12 channels, reuse distance 3
Demand 2,000,000 = 2,000,000 assigned + 0 unmet' ] || { head -n 2 out; exit 1; }

# The largest plan is re-planned in place. With every channel of one cell banned, just it changes.
echo "$largest
demand 1 at 0,0 to 1999,999
forbid 1-12 at 1000,500" | "$PROGRAM" --list --from air --save air > out
[ "$(sed -n 4p out)" = 'Changes: 1 dropped, 0 added, in 1 cell' ] || { head -n 9 out; exit 1; }
[ "$(wc -l < air)" -eq 1999999 ]

# It's the same with every cell held.
echo "$largest
demand 1 at 0,0 to 1999,999
forbid 1-12 at 1000,500 to 1000,501
hold 0,0 radius 1000000000" | "$PROGRAM" --list --from air --retune 1000000000 > out
[ "$(sed -n 4p out)" = 'Changes: 1 dropped, 0 added, in 1 cell' ] || { head -n 9 out; exit 1; }
