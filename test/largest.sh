#!/bin/sh
# Runs the built program, $PROGRAM, at its largest: 256 cores, all of memory and a long program.
set -eu

# Checks that both runs' parts of the file report have a line that matches.
expect_twice() {
  [ "$(grep -cE -- "$1" report)" = 2 ] || { echo "expected '$1' twice"; tail -12 report; exit 1; }
}

# A million additions to one word, with the smallest buffers and the largest.
"$PROGRAM" assemble - -o hot <<END
        set r1, 1
again:  faa r3, [0], r1
        add r2, r2, 1
        sub r4, r2, 4000
        jne r4, r0, again
        halt 0
END
for size in 1 256; do
  "$PROGRAM" run hot --cores 256 --queue-size $size --split-room $size > report
  expect_twice '^words 0-7: +1024000 +0 '
  "$PROGRAM" profile hot --cores 256 --queue-size $size --split-room $size > report
  expect_twice '^total +4,096,512 +[0-9,]+ +100.00% '
  expect_twice '^0 +1,024,000 '
done

# The cycle limit ends a run promptly, although the slowest bank has 256 requests left to answer.
timeout 20 "$PROGRAM" run hot --cores 256 --memory-cycles 1000000000 --max-cycles 10 \
  > report 2> errors || [ $? = 1 ]
expect_twice '^Stopped: some cores'
expect_twice '^words 0-7: +256 +0 '
grep -qE '^cycles +1,000,000,019 +256,000,000,019$' report
grep -qE '^mean delay +1,000,000,017.00 +128,500,000,017.00$' report
timeout 20 "$PROGRAM" profile hot --cores 256 --memory-cycles 1000000000 --max-cycles 10 \
  > report 2> errors || [ $? = 1 ]
grep -qE '^total +512 +65,536,000,004,864 +100.00% .* 128,500,000,017.00 +256,000,000,017$' report

# Each core adds its number to every 16th word, so each word gets 16 additions.
"$PROGRAM" assemble - -o sweep <<END
        core r1
        and r2, r1, 15
        set r3, 65536
again:  faa r0, [r2], r1
        add r2, r2, 16
        jlt r2, r3, again
        halt 0
END
"$PROGRAM" run sweep --cores 256 > report
[ "$(grep -cE '^words [0-9-]+: +(1920 +1936 .* 2032|2048 +2064 .* 2160)$' report)" = 16384 ]
"$PROGRAM" profile sweep --cores 256 --words 65536 > report
[ "$(grep -cE '^[0-9]+ +16 ' report)" = 131072 ]
"$PROGRAM" profile sweep --cores 256 --words 1 > report
expect_twice '^others +1,048,560 '

# Each core pauses 100 times, for up to the longest that it can, and no two for the same time.
cat > pauses.asm <<END
        core r1
        mul r1, r1, -1
again:  pause r1+65535
        add r2, r2, 1
        sub r3, r2, 100
        jne r3, r0, again
        halt 0
END
"$PROGRAM" run pauses.asm --cores 256 > report
grep -qE '^cycles +6,553,903 +6,553,903$' report
grep -qE '^instructions +103,168 +103,168$' report
"$PROGRAM" profile pauses.asm --cores 256 > report
expect_twice '^3 +25,600 +1,674,457,600 '
expect_twice '^idle +- +3,264,000 '

# 200,000 instructions, each with a label.
awk 'BEGIN { for (i = 0; i < 200000; i++) print "line" i ": add r1, r1, 1"; print "halt r1" }' > long.asm
"$PROGRAM" assemble long.asm | "$PROGRAM" run - --cores 256 > report
expect_twice '^cores 248-255:( +200000){8}$'
"$PROGRAM" profile long.asm --cores 256 > report
expect_twice '^200000 +256 +256 .* line199999: add r1, r1, 1$'
expect_twice '^total +51,200,256 +51,200,256 +100.00% '
