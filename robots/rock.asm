; Makes for the middle and sits there, bracing hard whenever it's touched.
look:   in a, edge_ahead
        in b, edge_behind
        less b, a
        jnz b, go           ; The middle is ahead.
        in b, edge_behind
        xor a, b
        jnz a, turn
        in a, edge_left
        in b, edge_right
        xor a, b
        jnz a, turn
        in a, bumpers
        out throttle, 1
        jz a, hold
        out throttle, 3
hold:   out wheels, brace
        jump look
go:     out throttle, 2
        out wheels, forward
        jump look
turn:   out wheels, right
        jump look
