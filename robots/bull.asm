; Roams in straight lines, and charges at whatever it meets.
look:   in a, bumpers
        set b, a
        and b, 1
        jnz b, charge
        and a, 2            ; Someone is on the right.
        jnz a, turn
        in a, edge_ahead    ; Keep off the outer ring, which is the next to go.
        less a, 2
        jnz a, turn
        out throttle, 1
        out wheels, forward
        jump look
charge: out throttle, 3
        out wheels, forward
        jump look
turn:   out wheels, right
        jump look
