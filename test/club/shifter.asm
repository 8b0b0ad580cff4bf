; Rewrites itself: each turn reverses the next, and each bump swaps a charge with a brace.
look:   in a, bumpers
        jnz a, touch
        in a, edge_ahead
        in b, edge_behind
        add a, 1            ; margin
        less b, a
        jz b, turn
        out throttle, 1
        out wheels, forward
        jump look
turn:   set b, twist
        add b, 1
        set a, [b]
        xor a, 7
        store a, b
twist:  out wheels, right   ; side
        jump look
touch:  set b, choose
        add b, 1
        set a, charge
        add a, hold
        sub a, [b]
        store a, b
        out throttle, 3     ; power
choose: jump charge
charge: out wheels, forward
        jump look
hold:   out wheels, brace
        jump look
