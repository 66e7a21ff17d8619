# Reviews

## 2027-01-08, a second review, at 1b852e8
One new bug, which is about speed, and matters less than the one about slow banks below. That one is
still open, since no code has changed. No wrong answer or crash was found.

### Bug: cores that pause out of step make a run 7 to 13 times slower
Run this with `--cores 256`. Each core has its own length of pause, as is usual in backing off.

           core r1
           set r2, 1000000
    again: pause r1+128
           sub r2, r2, 1
           jne r2, r0, again
           halt 0

- **The right answer** is the report in about 12 s. The run has 768 million instructions and 386
  million cycles, and README.md gives a second for every 150 million instructions, and one for every
  60 million cycles in which every core is pausing. With `pause 383` in line 3, the run has exactly
  the same counts, and does take 12 s.
- **The program** gave the right report after 1 min 23 s.
- **A worse case** has `pause r1` after `core r1`, and `pause 253` in the loop, so that the cores
  start a cycle apart. That took 2 min 22 s, against 11 s with the cores in step. `profile` is as slow.
- **Only long runs suffer.** With a tenth of the rounds, the first program takes 7 s.
  examples/backoff.asm, changed to take its lock 1,000 times on each core, takes 8 s.

### For the owner to decide
- **Standard output isn't checked against the source.** `combnet assemble p.asm >> p.asm` adds the
  bytes to the source, and `1<> p.asm` writes over it. Both exit with 0. NOTES.md only promises to
  refuse an `--out`, and few would type either. Should these be refused too?

### What was tried
- All five examples, and the two changes that their comments suggest, on every count of cores from 1
  to 256, at the defaults and with random options. The results and memory of all 3,584 runs were
  what the programs should compute, such as 1,229 primes, and each ticket given out once.
- Every cycle limit, from 1 to past the end, for a program that pauses, adds, loads and stores. The
  exit codes were right, `run` agreed with `profile`, and every addition that ran reached memory.
- 6,000 random values in assembly. Each of the 1,205 that were accepted had the bytes that Python's
  arithmetic gives, and the others were refused with their line.
- README.md's speed figures, on 27 mixes of traffic, buffers and pauses. Apart from the bug, the
  slowest was 256 words in one bank with queues of 128, at 4 s for 2 million requests. No profile took
  twice as long as its run.
- Two `assemble`s that write one file while `run` reads it, with `kill -9` sent to one at a random
  time, 60 times. The file was always whole. A write that failed left the old file as it was.
- An `--out` that's a named pipe, a device, a dangling link or a roundabout path to the source. Swapped
  arguments, closed streams, names that aren't UTF-8, UTF-16 text, odd spellings of options, one
  processor and a small stack.
- 2 million instructions, 30 million blank lines, a chain of 500,000 constants and a full memory, each
  in under 5 s. The profile of the 2 million took 1.7 GB, for 348 MB of tables.

README.md's list of what's proved wasn't checked again.

## 2027-01-08, at 4284e4a
One bug, which is about speed. No wrong answer, crash or starved core was found.

### Bug: slow banks make a short run take minutes
    combnet run examples/counter.asm --cores 256 --memory-cycles 100000

- **The right answer** is the report within seconds. The option goes up to a billion, so a student
  who raises it by tens to watch the speedup approach 256 gets here. The run has the same 77,568
  instructions and 25,600 requests as at the default, where it takes 0.03 s. README.md gives a second
  for every 2 million requests to one jammed word, and doesn't warn that slow banks cost more.
- **The program** printed nothing for 6 min 33 s, and then gave its report. It took 0.5 s with
  `--memory-cycles 100`, 4 s with 1,000 and 38 s with 10,000, so banks of a realistic speed are fine.
- **A smaller case** is the three lines `set r1, 1`, `faa r2, [0], r1` and `halt r2`, with
  `--cores 256 --memory-cycles 1000000`. That took 37 s. With `--max-cycles 2` as well, it reported
  the same cycles and delays in 0.006 s.

### For the owner to decide
- **A source that's piped in can be overwritten.** `cat p.asm | combnet assemble - -o p.asm` exits
  with 0, and the source is lost. NOTES.md names this gap. Should `assemble` refuse to replace a file
  that isn't a byte program?
- **Long pauses take real time,** as README.md says. `a: pause 65535` and `jump a`, on 256 cores with
  `--max-cycles 600000000`, took 10 s to run and 16 s to profile. Is that fast enough?
- **A lone CR doesn't end a comment.** With `set r1, 1 ; one`, a CR, `add r1, r1, 1`, an LF and
  `halt r1`, the `add` is dropped without a word, and the result is 1. Should it be refused?
- **An exact half rounds either way.** Shares of exactly 0.125% and 0.005% show as 0.13% and 0.01%,
  but 1.005% and 0.145% show as 1.00% and 0.14%. No rule says which is wanted.

### What was tried
- A separate model of the machine, on 2,875 generated programs with every instruction, as text and
  as bytes. They had 1 to 256 cores and the smallest and largest buffers, and they halted, faulted
  and reached the cycle limit. The assembler's bytes, the exit codes and every figure of `run` and
  `profile` agreed, apart from how halves are rounded.
- One core that needs 50 replies from a bank that 255 others jam, at 54 settings. It never starved.
- About 80 odd programs: the edges of numbers, addresses and pauses, names that look like registers
  or instructions, a BOM, CR LF, bad UTF-8, control characters, and damaged bytes.
- Options at and past their limits, full and closed outputs, links, pipes, and the tool's output as
  its input.
- A million labels, a sum of a million terms and a 5 MB line, each in under 4 s. The cycle counts
  that README.md gives for its examples are right.
- Each rule that README.md calls proved, against its claims. One said too much: that a core goes on
  right after its pause. A copy that skips the cores' instructions whenever a pause ends takes 8 cycles
  for `pause 5` and `halt 0`, in place of 7, and the claims of the changed function, `Machine.run`,
  were still proved. The committed program gets this right.
