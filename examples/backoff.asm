; A ticket lock. Each core takes it once, to add 1 to a total with a load and a store. Loads don't
; merge, so while a core waits, it backs off by how far it is from its turn. Take out the pause to
; see the difference.
tickets = 0
serving = 1
total = 2

        set r1, 1
        faa r2, [tickets], r1
look:   load r3, [serving]
        sub r4, r2, r3          ; how many cores are ahead of this one
        jeq r4, r0, mine
        mul r4, r4, 60          ; about the cycles that each will hold the lock for
        pause r4
        jump look
mine:   load r5, [total]
        add r5, r5, 1
        store [total], r5
        faa r0, [serving], r1
        halt r2
