; Makes for the middle. If someone's in the way, it rests, and then shoves until it's spent.
look:   in a, edge_ahead
        in b, edge_behind
        less b, a
        jnz b, go           ; The middle is ahead.
        in b, edge_behind
        xor a, b
        jnz a, turn
        in a, edge_left
        in b, edge_right
        xor a, b
        jnz a, turn
        out throttle, 2
        in a, bumpers
        jnz a, hold
        out throttle, 0
hold:   out wheels, brace
        jump look
turn:   out wheels, left
        jump look
go:     in a, bumpers
        and a, 1
        jnz a, rest
        out throttle, 1
        out wheels, forward
        jump look
rest:   in a, battery
        less a, 12
        jz a, shove
        wait
        jump look
shove:  out throttle, 3
        out wheels, forward
        in a, edge_ahead    ; Stop short of the outer ring,
        less a, 2
        jnz a, look
        in a, battery       ; or when the battery is low,
        less a, 3
        jnz a, look
        in a, bumpers       ; or when there's nobody left to shove.
        and a, 1
        jnz a, shove
        jump look
