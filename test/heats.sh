#!/bin/sh
# Checks the built program's vector code on millions of bouts, with a robot that has no circuit
# among them. The checksums are those of a build that played every bout by itself.
set -eu

top=$(dirname "$0")/..

check() {
  expected=$1
  shift
  set -- "$@" "$top"/robots/*.asm "$top"/test/club/*.asm "$top/test/mapper.asm"
  found=$("$PROGRAM" tournament "$@" | cksum)
  if [ "$found" != "$expected" ]; then
    echo "$*: expected $expected, and found $found" >&2
    exit 1
  fi
}

check '537473716 623' --rounds 1000
check '3965934365 709' --rounds 70000 --seed 2
check '1771524819 22873755' --rounds 2000 --list
check '1804498041 651' --seats 3 --rounds 400
check '2247905069 666' --seats 4 --rounds 90
check '1436823160 1944394' --seats 4 --rounds 1 --list
check '1401494092 637' --seats 5 --rounds 2
