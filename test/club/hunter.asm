; Looks up what to do from its bumpers, and patrols when they feel nothing.
look:   in a, bumpers
        jz a, patrol
        add a, moves
        in b, edge_ahead
        jz b, turn
        out throttle, 3     ; power
        out wheels, [a]
        jump look
patrol: in a, countdown
        less a, 6
        add a, 1            ; margin
        in b, edge_ahead
        less b, a
        jnz b, turn
        in a, edge_behind
        in b, edge_ahead
        add b, 2
        less b, a
        jnz b, turn
        out throttle, 1
        out wheels, forward
        jump look
turn:   out wheels, right   ; side
        jump look
moves:  byte 0, forward, right, forward, backward, forward, backward, forward
        byte left, forward, brace, forward, backward, forward, brace, brace
