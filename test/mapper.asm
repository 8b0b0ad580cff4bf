; Counts its visits to each square in a map, and turns away from those that it knows too well.
look:   in a, edge_ahead
        add a, a
        add a, a
        add a, a
        in b, edge_left
        add a, b
        or a, 128
        set c, [a]
        add c, 1
        store c, a
        and c, 3
        jz c, turn
        in a, edge_ahead
        less a, 3
        jnz a, turn
        out wheels, forward
        jump look
turn:   out wheels, right
        jump look
