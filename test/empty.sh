#!/bin/sh
# Checks the built program's warning of an empty robot, where real pipes and streams matter.
set -eu

printf '\260\001\300\000' > ram.bin
: > idle.bin
warning='this robot is empty, so it will only coast'

# The first entry takes all that's in the pipe, and leaves nothing for the second.
cat ram.bin | "$PROGRAM" bout /dev/stdin /dev/fd/0 > out 2> err
echo "arena: /dev/fd/0: $warning" | diff - err

# The warning doesn't wait for the end of a long tournament.
"$PROGRAM" tournament ram.bin idle.bin --list --rounds 1000000000000 2>&1 | head -n 1 > first
echo "arena: idle.bin: $warning" | diff - first

# Descriptor 4 is a pipe whose reader has gone.
mkfifo pipe
exec 3<> pipe 4> pipe 3<&-

# A warning that can't be written changes nothing.
for command in bout tournament; do
  "$PROGRAM" $command ram.bin idle.bin > expected 2> err
  echo "arena: idle.bin: $warning" | diff - err
  "$PROGRAM" $command ram.bin idle.bin > out 2>&-
  cmp expected out
  "$PROGRAM" $command ram.bin idle.bin > out 2>&4
  cmp expected out
  if [ -w /dev/full ]; then
    "$PROGRAM" $command ram.bin idle.bin > out 2> /dev/full
    cmp expected out
  fi
done
