#!/bin/sh
# Tests the output and exit codes of the built program, $PROGRAM. It runs in an empty folder.
set -eu

# Runs a command, saves what it prints in the files out and err, and checks its exit code.
expect_exit() {
  expected_code=$1
  shift
  code=0
  "$@" > out 2> err || code=$?
  if [ "$code" != "$expected_code" ]; then
    echo "$*: expected exit code $expected_code, but got $code: $(cat err)"
    exit 1
  fi
}

expect_text() {
  grep -qF -- "$2" "$1" || { echo "expected '$2' in $1, but got: $(cat "$1")"; exit 1; }
}

printf 'channels 7\nreuse 2\ndemand 1 at 0,0 radius 1\n' > in
expect_exit 0 "$PROGRAM" in
expect_text out 'Demand 7 = 7 assigned + 0 unmet'

if [ -w /dev/full ]; then
  expect_exit 3 sh -c '"$PROGRAM" in > /dev/full'
  expect_text err 'the output is incomplete'
fi

# However the scenario is named, it can't be saved over by any other name.
cp in original
mkdir folder
ln in hard
ln -s in soft
ln -s ../soft folder/softer
ln -s . here
names="in ./in $PWD/in folder/../in here//in hard soft folder/softer"
for scenario in $names /dev/stdin; do
  for saved in $names; do
    expect_exit 2 "$PROGRAM" "$scenario" --save "$saved" < in
    expect_text err 'would overwrite the scenario'
    [ ! -s out ]
    cmp "$saved" original
  done
done

# A copy of it is another file, and a scenario may come through a pipe that has a name.
expect_exit 0 "$PROGRAM" in --save original
expect_exit 0 sh -c 'cat in | "$PROGRAM" /dev/stdin --save piped'
cmp original piped

printf 'pin 8 at 0,0\n' >> in
expect_exit 1 "$PROGRAM" in
expect_text err 'line 4'

# No machine has room for this map, so it has to be refused before its cells are listed.
printf 'channels 7\nreuse 2\ndemand 1 at 0,0 radius 1000000000\n' > huge
expect_exit 1 "$PROGRAM" huge
expect_text err 'hexplan: line 3: the map would have more than 2,000,000 cells'

# The largest map takes over 1 GB, and this run may have 256 MB of data. Nothing has to fit in that,
# so it doesn't matter how much the runtime sets aside on this machine.
printf 'channels 7\nreuse 2\ndemand 1 at 0,0 to 1999,999\n' > largest
expect_exit 102 sh -c 'ulimit -d 262144 && exec "$PROGRAM" largest'
expect_text err 'out of memory'
[ ! -s out ]

expect_exit 2 "$PROGRAM" missing
expect_text err 'no such file or folder'

expect_exit 0 "$PROGRAM" --help
expect_text out usage
