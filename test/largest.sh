#!/bin/sh
# Runs the built program at its largest: 256 cores, all of memory, a long program, and the limit of
# 10^15 cycles, where the totals are highest.
. "$(dirname "$0")/helpers.sh"

# A million additions to one word, with the smallest buffers and the largest.
combnet assemble - -o hot <<END
        set r1, 1
again:  faa r3, [0], r1
        add r2, r2, 1
        sub r4, r2, 4000
        jne r4, r0, again
        halt 0
END
for size in 1 256; do
  expect_exit 0 combnet run hot --cores 256 --queue-size $size --split-room $size
  expect_matches 2 out '^words 0-7: +1024000 +0 '
  expect_exit 0 combnet profile hot --cores 256 --queue-size $size --split-room $size
  expect_matches 2 out '^total +4,096,512 +[0-9,]+ +100.00% '
  expect_matches 2 out '^0 +1,024,000 '
done

# Each core adds its number to every 16th word, so each word gets 16 additions.
combnet assemble - -o sweep <<END
        core r1
        and r2, r1, 15
        set r3, 65536
again:  faa r0, [r2], r1
        add r2, r2, 16
        jlt r2, r3, again
        halt 0
END
expect_exit 0 combnet run sweep --cores 256
expect_matches 16384 out '^words [0-9-]+: +(1920 +1936 .* 2032|2048 +2064 .* 2160)$'
expect_exit 0 combnet profile sweep --cores 256 --words 65536
expect_matches 131072 out '^[0-9]+ +16 '
expect_exit 0 combnet profile sweep --cores 256 --words 1
expect_matches 2 out '^others +1,048,560 '

# 200,000 instructions, each with a label.
awk 'BEGIN { for (i = 0; i < 200000; i++) print "line" i ": add r1, r1, 1"; print "halt r1" }' > long.asm
combnet assemble long.asm | expect_exit 0 combnet run - --cores 256
expect_matches 2 out '^cores 248-255:( +200000){8}$'
expect_exit 0 combnet profile long.asm --cores 256
expect_matches 2 out '^200000 +256 +256 .* line199999: add r1, r1, 1$'
expect_matches 2 out '^total +51,200,256 +51,200,256 +100.00% '

# A program that never halts reaches the limit of 10^15 cycles, which a higher option doesn't raise.
cat > forever.asm <<END
; Only core 0 goes on, and it never halts.
       core r1
       jne r1, r0, done
again: load r2, [0]
       jump again
done:  halt 0
END
expect_exit 1 combnet profile forever.asm --memory-cycles 1000000000
expect_matches 2 err limit
expect_lines <<END
Stopped: some cores hadn't halted at the cycle limit
4 1,000,000 1,000,000,009,000,000 6.25% 0 0 1,000,000,009.00 1,000,000,009 again: load r2, [0]
5 999,999 999,999 0.00% - - - - jump again
idle - 15,000,000,149,999,986 93.75% - - - -
total 2,000,046 16,000,000,160,000,032 100.00% 0 0 1,000,000,009.00 1,000,000,009
END
cat out err > unlimited
for limit in 1000000000000000 9223372036854775807 99999999999999999999; do
  expect_exit 1 combnet profile forever.asm --memory-cycles 1000000000 --max-cycles $limit
  cat out err | cmp - unlimited
done

# The largest totals. The bank is never idle, so its reply number k comes in cycle 18 + k * 10^9. It
# gives 999,999 before the limit, and then has one more for each core.
printf 'again: load r2, [0]\njump again\n' > jam.asm
expect_exit 1 combnet run jam.asm --cores 256 --queue-size 256 --memory-cycles 1000000000
expect_lines <<END
cycles 1,000,255,000,000,018 1,000,255,000,000,018
requests 1,000,255 1,000,255
7 0 0 1.00 254.97 255 0.00 0.00 1
END
expect_exit 1 combnet profile jam.asm --cores 256 --memory-cycles 1000000000
expect_matches 2 out '^total +2,000,254 +256,065,280,000,004,608 +100.00% '
