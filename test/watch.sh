#!/bin/sh
# Runs the built program, $PROGRAM, on the largest things that a member can look inside.
set -eu

# A robot that fills the memory comes back from its source.
seq -f 'byte %.0f' 0 255 > full.asm
"$PROGRAM" assemble full.asm > full.bin
"$PROGRAM" disassemble full.bin > again.asm
"$PROGRAM" assemble again.asm | cmp - full.bin

# The longest trace has a robot on every square, which stays there and runs up to the limit. Each
# platform lasts for 20 ticks.
yes 'add a, [0]' | head -n 128 > busy.asm
field=$(yes busy.asm | head -n 121)
timeout 20 "$PROGRAM" bout $field --watch busy > watched
traces=$((20 * (121 + 81 + 49 + 25 + 9)))
test "$(grep -c '^  ends at the limit: coast$' watched)" = $traces
test "$(grep -c '^  [0-9]* (line [0-9]*): add a, \[0\] => a ' watched)" = $((32 * traces))

"$PROGRAM" bout $field --brief > ending
tail -n 121 watched | diff ending -
