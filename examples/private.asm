; Like counter.asm, but each core has a counter in a bank of its own. There's no jam, and nothing
; to merge.
        core r4
        set r1, 1
        set r2, 100
again:  faa r3, [r4], r1
        sub r2, r2, 1
        jne r2, r0, again
        halt r3
