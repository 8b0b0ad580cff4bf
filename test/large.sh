#!/bin/sh
# Checks that the built program soon reads or refuses a member's file, however large it is.
set -eu

limit=1048576
: > idle.bin

# Usage: refuses MESSAGE ARGUMENT...
refuses() {
  message=$1
  shift
  status=0
  timeout 5 "$PROGRAM" "$@" > out 2> err || status=$?
  echo "arena: $message" | diff - err
  test "$status" = 1
  test ! -s out
}

source_is_too_large() {
  too_large="$1: source can have at most $limit bytes"
  refuses "$too_large" bout idle.bin "$1"
  refuses "$too_large" tournament idle.bin "$1"
  refuses "$too_large" assemble "$1"
  refuses "$too_large" disassemble "$1"
}

# These are the most lines, labels and operands that source can have, or nearly.
for ending in '\n' '\r'; do
  head -c $((limit - 3)) /dev/zero | tr '\0' "$ending" > lines.asm
  printf fly >> lines.asm
  refuses "lines.asm:$((limit - 2)): there's no such operation" assemble lines.asm
done

{ seq -f '_%.0f:' 140000 | tr -d '\n'; yes ';'; } | head -c $limit > labels.asm
timeout 5 "$PROGRAM" tournament idle.bin labels.asm > out
grep -q '^200 bouts' out

{ printf 'byte '; yes , | tr -d '\n'; } | head -c $limit > operands.asm
refuses "operands.asm:1: the program doesn't fit in 256 bytes" assemble operands.asm

# This comes before the endless files, so that a program with no limit fails here, and doesn't go
# on to use up the memory.
printf ';' >> labels.asm
source_is_too_large labels.asm

ln -s /dev/zero zeros.asm
ln -s /dev/urandom noise.ASM
ln -s /dev/zero zeros.bin
source_is_too_large zeros.asm
source_is_too_large noise.ASM
refuses 'zeros.bin: a robot can have at most 256 bytes' bout idle.bin zeros.bin

# A pipe has no size to ask for.
head -c $limit labels.asm | timeout 5 "$PROGRAM" assemble /dev/stdin
yes '; more' | refuses "/dev/stdin: source can have at most $limit bytes" assemble /dev/stdin
