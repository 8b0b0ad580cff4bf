; Waits next to the middle, saving its battery, and shoves just before the last ring crumbles.
look:   in a, edge_ahead
        in b, edge_behind
        less b, a
        jnz b, go           ; The middle is ahead.
        in b, edge_behind
        xor a, b
        jnz a, turn
        in a, edge_left
        in b, edge_right
        xor a, b
        jnz a, turn
        call d, gauge
        out wheels, brace
        jump look
turn:   out wheels, right
        jump look
go:     call d, gauge
        out wheels, forward
        jump look

; Sets the throttle to 3 if the ring is about to crumble, and otherwise to 1.
gauge:  in a, countdown
        less a, 3
        add a, a
        add a, 1
        out throttle, a
        jump d
