#!/bin/sh
# Checks the built program's finals in both engines, and with more robots than a bout can have.
set -eu

top=$(dirname "$0")/..
cp "$top"/robots/*.asm "$top"/test/club/*.asm .

# Usage: check N OPTIONS ROBOT...
check() {
  size=$1
  options=$2
  shift 2
  "$PROGRAM" tournament "$@" $options > first
  best=$(awk -v size="$size" 'NF == 6 && $1 + 0 >= 1 && $1 <= size { print $2 ".asm" }' first)
  { cat first; printf '\nFinal\n'; "$PROGRAM" tournament $best $options; } > expected
  "$PROGRAM" tournament "$@" $options --final "$size" | cmp expected -
}

check 8 '--rounds 2000 --seed 4 --list' *.asm
check 6 '--seats 5 --rounds 2' *.asm
check 6 '--seats 6 --rounds 1 --list' [b-h]*.asm rock.asm sumo.asm

for n in $(seq 25); do
  for robot in [a-z]*.asm; do cp "$robot" "$n-$robot"; done
done
check 200 '--rounds 3' *.asm

# Output that's lost is reported, with or without a final.
if [ -w /dev/full ]; then
  for options in '' '--final 2' '--final 2 --list'; do
    status=0
    "$PROGRAM" tournament bull.asm fox.asm rock.asm $options > /dev/full 2> out || status=$?
    test "$status" = 2
    grep -q 'the disk is full' out
  done
fi
