; Walks a small square around the middle, and braces against a push from the side or from behind.
look:   in a, bumpers
        set b, a
        and b, 1
        jnz b, charge
        jnz a, hold
        in a, edge_ahead
        in b, edge_behind
        add a, 1            ; margin
        less b, a
        jz b, turn
        out throttle, 1
        out wheels, forward
        jump look
charge: out throttle, 3     ; power
        out wheels, forward
        jump look
hold:   out throttle, 2
        out wheels, brace
        jump look
turn:   out wheels, right   ; side
        jump look
