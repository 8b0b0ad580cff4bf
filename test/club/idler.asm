; Makes for the middle, and there spends every instruction on watching its bumpers.
look:   in a, edge_ahead
        in b, edge_behind
        less b, a
        jnz b, go
        in b, edge_behind
        xor a, b
        jnz a, turn
        in a, edge_left
        in b, edge_right
        xor a, b
        jnz a, turn
watch:  in a, bumpers
        add c, 1            ; margin
        jz a, watch
        out throttle, 3     ; power
        out wheels, brace
        jump look
go:     out wheels, forward
        jump look
turn:   out wheels, right   ; side
        jump look
