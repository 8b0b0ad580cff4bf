; Stirs its sensors into a hash for longer than a tick, and then steers partly by chance.
look:   set c, 7
stir:   in a, c
        add d, d
        xor d, a
        sub c, 1
        jnz c, stir
        in a, edge_ahead
        in b, edge_behind
        add a, 1            ; margin
        less b, a
        jz b, turn
        set a, d
        and a, 12
        jz a, turn
        out throttle, 3     ; power
        out wheels, forward
        jump look
turn:   out wheels, right   ; side
        jump look
