; Every core takes 100 sequence numbers from one counter, and halts with the last that it got.
counter = 0

        set r1, 1
        set r2, 100
again:  faa r3, [counter], r1
        sub r2, r2, 1
        jne r2, r0, again
        halt r3
