#!/bin/sh
# Checks that robots that are slow to compile or to interpret can't stall a tournament of the built
# program, and that each of their bouts ends as it does in the plain engine.
set -eu

# Each of its wires depends on the two before, and it looks up a port by them on many paths.
{
  printf 'top: in a, bumpers\nand a, 1\nin b, edge_ahead\nand b, 1\n'
  for _ in 1 2 3 4 5 6 7 8 9 10; do printf 'xor a, b\nxor b, a\n'; done
  printf 'add b, a\nin d, countdown\nstore d, 55\nbyte 0xb2, 0\n'
  printf 'in c, b\nin c, b\nin c, b\nin c, b\nout wheels, c\njump top\n'
} > braid.asm

# It forks at every other instruction.
{
  for n in $(seq 40); do printf 'in a, %s\nxor b, a\njz b, on%s\non%s:\n' $((n % 7)) "$n" "$n"; done
  printf 'out wheels, b\njump 0\n'
} > forks.asm

# It jumps to, and writes over, wherever its sensors say.
printf 'top: in a, edge_ahead\nin b, countdown\nadd c, a\nadd c, b\nstore b, c\nout wheels, a\njump c\n' \
  > vandal.asm

# It never ends a tick by itself.
printf 'top: in a, battery\nadd b, a\njump top\n' > spinner.asm

timeout 20 "$PROGRAM" tournament ./*.asm --seats 4 --rounds 500 > standings
grep -q '^12000 bouts' standings

timeout 20 "$PROGRAM" tournament ./*.asm --rounds 5 --list | grep '^Round' | tr -d ';:' > list
test "$(wc -l < list)" = 60
while read -r _ _ first _ at_first second _ at_second outcome; do
  "$PROGRAM" bout "$first.asm" "$second.asm" --at "$at_first" --at "$at_second" --brief > ending
  grep -q "in tick ${outcome##* }\$" ending
  case $outcome in
    'a draw'*) test "$(grep -c ' wins$' ending)" = 0 ;;
    *) grep -q " ${outcome%% *} wins\$" ending ;;
  esac
done < list

# Every entrant is compiled before the first bout, so none may take long over that.
mkdir field
for n in $(seq 16); do cp "$(dirname "$0")/staller.asm" "field/$n.asm"; done
STET_CORES=1 timeout 20 "$PROGRAM" tournament field/*.asm --rounds 1 > standings
grep -q '^240 bouts' standings
