; Holds the middle, but steps aside from a push and comes back in a set routine.
look:   call d, center
        in a, bumpers
        and a, 10
        jnz a, dodge
        in a, battery
        less a, 8
        xor a, 1
        add a, 1
        out throttle, a
        out wheels, brace
        jump look
dodge:  in a, edge_ahead
        less a, 1           ; margin
        jnz a, fight
        out throttle, 1
        out wheels, forward
        out wheels, right   ; side
        out wheels, coast
        jump look
fight:  out throttle, 3     ; power
        out wheels, brace
        jump look

; Returns once the robot is in the middle.
center: in a, edge_ahead
        in b, edge_behind
        less b, a
        jnz b, go
        in b, edge_behind
        sub a, b
        jnz a, turn
        in a, edge_left
        in b, edge_right
        sub a, b
        jz a, d
turn:   out wheels, left
        jump center
go:     out throttle, 2
        out wheels, forward
        jump center
