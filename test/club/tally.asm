; Counts its ticks and its bumps in memory, and logs the latest bumps in a ring.
look:   set a, [ticks]
        add a, 1
        store a, ticks
        in b, bumpers
        jz b, steer
        set c, [bumps]
        add c, 1
        store c, bumps
        and c, 7
        add c, log
        store b, c
        set c, [bumps]
        and c, 4
        jnz c, hold
steer:  in b, edge_ahead
        in c, edge_behind
        add b, 1            ; margin
        less c, b
        jz c, turn
        and a, 7
        jz a, turn
        out throttle, 2
        out wheels, forward
        jump look
hold:   out throttle, 3     ; power
        out wheels, brace
        jump look
turn:   out wheels, right   ; side
        jump look
ticks:  byte 0
bumps:  byte 0
log:    byte 0, 0, 0, 0, 0, 0, 0, 0
