; Mixes two bits until each gate depends on the two before, and looks up a port by them many times.
top:    in a, bumpers
        and a, 1
        in b, edge_ahead
        and b, 1
        in d, countdown
        add d, d
        add d, slide
        wait
        byte 0x64, 1, 0x65, 0, 0x64, 1, 0x65, 0, 0x64, 1, 0x65, 0  ; xor a, b and xor b, a
        byte 0x64, 1, 0x65, 0, 0x64, 1, 0x65, 0, 0x64, 1, 0x65, 0, 0x64, 1, 0x65, 0, 0x64, 1, 0x65, 0
        byte 0x64, 1, 0x65, 0, 0x64, 1, 0x65, 0, 0x64, 1, 0x65, 0, 0x64, 1, 0x65, 0, 0x64, 1, 0x65, 0
        sub a, b
        jump d
slide:  byte 0xa6, 0, 0xa6, 0, 0xa6, 0, 0xa6, 0, 0xa6, 0, 0xa6, 0, 0xa6, 0, 0xa6, 0  ; in c, a
        byte 0xa6, 0, 0xa6, 0, 0xa6, 0, 0xa6, 0, 0xa6, 0, 0xa6, 0, 0xa6, 0, 0xa6, 0
        byte 0xa6, 0, 0xa6, 0, 0xa6, 0, 0xa6, 0, 0xa6, 0, 0xa6, 0, 0xa6, 0, 0xa6, 0
        byte 0xa6, 0, 0xa6, 0, 0xa6, 0, 0xa6, 0, 0xa6, 0, 0xa6, 0, 0xa6, 0, 0xa6, 0
        byte 0xa6, 0, 0xa6, 0, 0xa6, 0, 0xa6, 0, 0xa6, 0, 0xa6, 0, 0xa6, 0, 0xa6, 0
        byte 0xa6, 0, 0xa6, 0, 0xa6, 0, 0xa6, 0, 0xa6, 0, 0xa6, 0, 0xa6, 0, 0xa6, 0
        jump top
