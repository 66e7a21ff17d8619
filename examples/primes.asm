; Counts the primes below 10,000 into word 1. The cores share out the candidates by fetch-and-add,
; and each halts with how many primes it found.
taken = 0
primes = 1

        set r1, 1
        set r2, 10000
next:   faa r3, [taken], r1
        add r3, r3, 2           ; the candidate
        jge r3, r2, done
        set r4, 1
try:    add r4, r4, 1           ; the divisor
        mul r5, r4, r4
        jlt r3, r5, prime
        rem r5, r3, r4
        jne r5, r0, try
        jump next
prime:  add r6, r6, 1
        jump next
done:   faa r0, [primes], r6
        halt r6
