#!/bin/sh
# Checks that the built program, $PROGRAM, spends no time on cores that only wait or pause.
set -eu

# Runs a command that would take many minutes if it emulated every cycle, and checks its exit code.
promptly() {
  expected_code=$1
  shift
  code=0
  timeout 120 "$PROGRAM" "$@" > report 2> errors || code=$?
  [ "$code" = "$expected_code" ] || { echo "$*: exit code $code: $(cat errors)"; exit 1; }
}

# Checks that the file report has each of the lines on standard input, however they're spaced.
expect_lines() {
  tr -s ' ' < report > squeezed
  while read -r line; do
    grep -qxF -- "$line" squeezed || { echo "expected '$line'"; tail -20 report; exit 1; }
  done
}

cat > counter.asm <<END
        set r1, 1
        set r2, 100
again:  faa r3, [0], r1
        sub r2, r2, 1
        jne r2, r0, again
        halt r3
END
promptly 0 run counter.asm --cores 256 --memory-cycles 100000
expect_lines <<END
cores 0-7: 25599 25598 25597 25596 25595 25594 25593 25592
cores 0-7: 25374 25598 25470 25502 25406 25566 25438 25534
1 0 0 0.01 0.05 3 0.00 0.00 1
2 0 0 0.50 3.97 4 0.00 0.00 1
7 0 0 0.02 4.00 4 0.00 0.00 1
cycles 10,001,903 2,560,000,022
instructions 77,568 77,568
shortest delay 100,017 100,017
mean delay 100,017.00 25,472,498.19
longest delay 100,017 28,599,998
Speedup from merging: 255.95
END
promptly 0 run counter.asm --cores 256 --memory-cycles 1000000000
expect_lines <<END
cycles 100,000,001,903 25,600,000,000,022
Speedup from merging: 256.00
END
promptly 0 profile counter.asm --cores 256 --memory-cycles 1000000000
expect_lines <<END
0 25,600 25,600,000,435,200 100.00% 25,500 0 1,000,000,017.00 1,000,000,017
END

# A program that never halts reaches the limit of 10^15 cycles, which a higher option doesn't raise.
cat > forever.asm <<END
; Only core 0 goes on, and it never halts.
       core r1
       jne r1, r0, done
again: load r2, [0]
       jump again
done:  halt 0
END
promptly 1 profile forever.asm --memory-cycles 1000000000
grep -q 'limit' errors
expect_lines <<END
Stopped: some cores hadn't halted at the cycle limit
4 1,000,000 1,000,000,009,000,000 6.25% 0 0 1,000,000,009.00 1,000,000,009 again: load r2, [0]
5 999,999 999,999 0.00% - - - - jump again
idle - 15,000,000,149,999,986 93.75% - - - -
total 2,000,046 16,000,000,160,000,032 100.00% 0 0 1,000,000,009.00 1,000,000,009
END
cat report errors > unlimited
for limit in 1000000000000000 9223372036854775807 99999999999999999999; do
  promptly 1 profile forever.asm --memory-cycles 1000000000 --max-cycles $limit
  cat report errors | cmp - unlimited
done

# The largest totals. The bank is never idle, so its reply number k comes in cycle 18 + k * 10^9. It
# gives 999,999 before the limit, and then has one more for each core.
printf 'again: load r2, [0]\njump again\n' > jam.asm
promptly 1 run jam.asm --cores 256 --queue-size 256 --memory-cycles 1000000000
expect_lines <<END
cycles 1,000,255,000,000,018 1,000,255,000,000,018
requests 1,000,255 1,000,255
7 0 0 1.00 254.97 255 0.00 0.00 1
END
promptly 1 profile jam.asm --cores 256 --memory-cycles 1000000000
grep -qE '^total +2,000,254 +256,065,280,000,004,608 +100.00% ' report

# Writes a program in which each core runs the line $1, and then pauses for $2 in each of $3 rounds.
pausing() {
  printf 'core r1\n%s\nset r2, %s\nagain: pause %s\nsub r2, r2, 1\njne r2, r0, again\nhalt r1\n' \
    "$1" "$3" "$2"
}

pausing '' r1+60000 20000 > long.asm
promptly 0 run long.asm --cores 256
expect_lines <<END
cores 248-255: 248 249 250 251 252 253 254 255
cycles 1,205,160,003 1,205,160,003
instructions 15,360,768 15,360,768
END

# Out of step, the same instructions take about 3 times as long as in step, where most cycles are
# skipped. If ending a pause took a look at every core, they'd take over 10 times as long.
milliseconds() {
  start=$(date +%s%N)
  promptly 0 "$@" --cores 256
  echo $((($(date +%s%N) - start) / 1000000))
}

# Compares the command $1 on the programs $2 and $3. A busy machine can upset one timing, so this has
# three tries.
keeps_up() {
  for _ in 1 2 3; do
    baseline=$(milliseconds $1 $3)
    taken=$(milliseconds $1 $2)
    if [ $taken -le $((6 * baseline)) ]; then return; fi
  done

  echo "$1 $2 took $taken ms, against $baseline ms for $3"
  exit 1
}

pausing '' 383 30000 > in_step.asm
pausing '' r1+128 30000 > own_lengths.asm
pausing 'pause r1' 253 30000 > a_cycle_apart.asm
for command in run profile; do
  keeps_up $command own_lengths.asm in_step.asm
  keeps_up $command a_cycle_apart.asm in_step.asm
done

# Nor does it matter how long the pauses are, or how far apart they end.
for spacing in 3 16 64 255 256; do
  pausing "mul r1, r1, $spacing" r1+255 20000 > spaced.asm
  keeps_up run spaced.asm in_step.asm
done
