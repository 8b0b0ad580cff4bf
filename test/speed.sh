#!/bin/sh
# Checks that the built program, $PROGRAM, plays thousands of bouts a second on one core, even with
# the slowest robots, and that more cores give the same standings.
set -eu

# This robot makes for the middle, and spends all its instructions in every tick once it's there.
cat > busy.asm <<'END'
look: in a, edge_ahead
      in b, edge_behind
      less b, a
      jnz b, go
      in a, edge_left
      in b, edge_right
      xor a, b
spin: jz a, spin
      out wheels, right
      jump look
go:   out wheels, forward
      jump look
END
for name in a b c d e; do cp busy.asm "$name.asm"; done

# 20,000 bouts in 10 seconds is 2,000 a second.
STET_CORES=1 timeout 10 "$PROGRAM" tournament ?.asm --rounds 1000 > one_core
grep -q '^20000 bouts' one_core
"$PROGRAM" tournament ?.asm --rounds 1000 | diff one_core -
