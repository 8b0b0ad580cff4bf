; Drives or reverses to the middle, turns to face whoever touches it, and shoves while it can.
look:   in c, bumpers
        jnz c, touch
        in a, edge_ahead
        in b, edge_behind
        set c, a
        xor c, b
        jz c, across
        out throttle, 1
        less a, b
        add a, 1
        out wheels, a
        jump look
across: in a, edge_left
        in b, edge_right
        sub a, b
        jnz a, turn
        wait
        jump look
touch:  set a, c
        and a, 5
        jz a, turn
        in a, edge_ahead
        less a, 1           ; margin
        jnz a, hold
        in a, battery
        shr a, 2
        out throttle, a
        and c, 1
        set a, backward
        sub a, c
        out wheels, a
        jump look
hold:   out throttle, 3     ; power
        out wheels, brace
        jump look
turn:   out wheels, right   ; side
        jump look
