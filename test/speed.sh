#!/bin/sh
# Checks that the built program spends no time on cores that only wait or pause. If it emulated
# every cycle, these runs would take many minutes.
. "$(dirname "$0")/helpers.sh"

# Slow banks.
cat > counter.asm <<END
        set r1, 1
        set r2, 100
again:  faa r3, [0], r1
        sub r2, r2, 1
        jne r2, r0, again
        halt r3
END
expect_exit 0 combnet run counter.asm --cores 256 --memory-cycles 100000
expect_lines <<END
cores 0-7: 25599 25598 25597 25596 25595 25594 25593 25592
cores 0-7: 25374 25598 25470 25502 25406 25566 25438 25534
1 0 0 0.01 0.05 3 0.00 0.00 1
2 0 0 0.50 3.97 4 0.00 0.00 1
7 0 0 0.02 4.00 4 0.00 0.00 1
cycles 10,001,903 2,560,000,022
instructions 77,568 77,568
shortest delay 100,017 100,017
mean delay 100,017.00 25,472,498.19
longest delay 100,017 28,599,998
Speedup from merging: 255.95
END
expect_exit 0 combnet run counter.asm --cores 256 --memory-cycles 1000000000
expect_lines <<END
cycles 100,000,001,903 25,600,000,000,022
Speedup from merging: 256.00
END
expect_exit 0 combnet profile counter.asm --cores 256 --memory-cycles 1000000000
expect_lines <<END
0 25,600 25,600,000,435,200 100.00% 25,500 0 1,000,000,017.00 1,000,000,017
END

# The cycle limit ends a run promptly, although the slowest bank has 256 requests left to answer.
printf 'set r1, 1\nagain: faa r3, [0], r1\njump again\n' > hot.asm
stopped_early() {
  timeout 20 "$PROGRAM" $1 hot.asm --cores 256 --memory-cycles 1000000000 --max-cycles 10
}

expect_exit 1 stopped_early run
expect_matches 2 out '^Stopped: some cores'
expect_matches 2 out '^words 0-7: +256 +0 '
expect_lines <<END
cycles 1,000,000,019 256,000,000,019
mean delay 1,000,000,017.00 128,500,000,017.00
END
expect_exit 1 stopped_early profile
expect_matches 1 out '^total +512 +65,536,000,004,864 +100.00% .* 128,500,000,017.00 +256,000,000,017$'

# Long pauses. Each core has 100, of up to the longest that it can, and of a length of its own.
cat > pauses.asm <<END
        core r1
        mul r1, r1, -1
again:  pause r1+65535
        add r2, r2, 1
        sub r3, r2, 100
        jne r3, r0, again
        halt 0
END
expect_exit 0 combnet run pauses.asm --cores 256
expect_lines <<END
cycles 6,553,903 6,553,903
instructions 103,168 103,168
END
expect_exit 0 combnet profile pauses.asm --cores 256
expect_matches 2 out '^3 +25,600 +1,674,457,600 '
expect_matches 2 out '^idle +- +3,264,000 '

# Writes a program in which each core runs the line $1, and then pauses for $2 in each of $3 rounds.
pausing() {
  printf 'core r1\n%s\nset r2, %s\nagain: pause %s\nsub r2, r2, 1\njne r2, r0, again\nhalt r1\n' \
    "$1" "$3" "$2"
}

pausing '' r1+60000 20000 > long.asm
expect_exit 0 combnet run long.asm --cores 256
expect_lines <<END
cores 248-255: 248 249 250 251 252 253 254 255
cycles 1,205,160,003 1,205,160,003
instructions 15,360,768 15,360,768
END

# Out of step, the same instructions take about 3 times as long as in step, where most cycles are
# skipped. If ending a pause took a look at every core, they'd take over 10 times as long.
milliseconds() {
  start=$(date +%s%N)
  expect_exit 0 combnet "$@" --cores 256
  echo $((($(date +%s%N) - start) / 1000000))
}

# Compares the command $1 on the programs $2 and $3. A busy machine can upset one timing, so this has
# three tries.
keeps_up() {
  for _ in 1 2 3; do
    baseline=$(milliseconds $1 $3)
    taken=$(milliseconds $1 $2)
    if [ $taken -le $((6 * baseline)) ]; then return; fi
  done

  echo "$1 $2 took $taken ms, against $baseline ms for $3"
  exit 1
}

pausing '' 383 30000 > in_step.asm
pausing '' r1+128 30000 > own_lengths.asm
pausing 'pause r1' 253 30000 > a_cycle_apart.asm
for command in run profile; do
  keeps_up $command own_lengths.asm in_step.asm
  keeps_up $command a_cycle_apart.asm in_step.asm
done

# Nor does it matter how long the pauses are, or how far apart they end.
for spacing in 3 16 64 255 256; do
  pausing "mul r1, r1, $spacing" r1+255 20000 > spaced.asm
  keeps_up run spaced.asm in_step.asm
done
