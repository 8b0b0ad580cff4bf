#!/bin/sh
# Runs the built program, $PROGRAM, on real files. It starts in an empty folder.
set -eu

printf 'top: out wheels, forward\njump top\n' > ram.asm
"$PROGRAM" assemble ram.asm > ram.bin
printf '\260\001\300\000' | cmp - ram.bin

: > log
"$PROGRAM" bout ram.bin log --at 8,6,east --at 10,6,north --brief > out
printf 'B log fell in tick 3\nA ram wins\n' | diff - out

# The largest bout has a robot on every square.
"$PROGRAM" bout $(yes ram.bin | head -n 121) > out
test "$(grep -c ' fell in tick \| wins$' out)" = 121

# Every command says why its output was lost, and a list stops at once.
if [ -w /dev/full ]; then
  for command in 'assemble ram.asm' 'disassemble ram.bin' 'bout ram.bin log' \
    'tournament ram.bin log' 'tournament ram.bin log --list --rounds 1000000000000'; do
    status=0
    timeout 10 "$PROGRAM" $command > /dev/full 2> out || status=$?
    test "$status" = 2
    grep -q 'the disk is full' out
  done
fi
