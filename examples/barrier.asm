; The cores meet at a barrier 10 times. They watch the count by adding 0 to it, because additions
; merge and loads don't. Change that line to `load r4, [arrivals]` to see the difference.
arrivals = 0

        set r1, 1
        cores r2
        mul r5, r2, 10
round:  add r3, r3, r2          ; what the count will be once everyone has arrived
        faa r0, [arrivals], r1
wait:   faa r4, [arrivals], r0
        jlt r4, r3, wait
        jlt r3, r5, round
        halt 0
