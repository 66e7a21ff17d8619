# combnet

combnet is for students of parallel machines. It shows how one popular word of memory becomes a
traffic jam, and how a network that merges requests clears it.

It emulates up to 256 small cores, which are joined to memory through layers of switches. The cores
share work by *fetch-and-add*, an instruction that adds a number to a word and returns what the word
held before, in one step. So cores that each add 1 to a counter all get different numbers. When two
such requests for one word meet in a switch, they can go on as one, and the switch splits the reply
on its way back. combnet runs your program twice, with and without that merging, and compares the
two runs.

## A first run
This program is examples/counter.asm. Every core runs it, and `faa` is the fetch-and-add.

    ; Every core takes 100 sequence numbers from one counter, and halts with the last that it got.
    counter = 0

            set r1, 1
            set r2, 100
    again:  faa r3, [counter], r1
            sub r2, r2, 1
            jne r2, r0, again
            halt r3

These commands build combnet, and run that program on 256 cores:

    stet build src/main.stet -o tmp/combnet
    tmp/combnet run examples/counter.asm --cores 256

The report ends with this summary:

    == Summary ==
                        merging  no merging
    cycles                2,103      51,222
    instructions         77,568      77,568
    requests             25,600      25,600
      merged             25,500           0
      served by memory      100      25,600
    shortest delay           19          19
    mean delay            19.00      507.64
    longest delay            19         570

    Speedup from merging: 24.36

Both runs do the same work, and leave 25,600 in the counter. Without merging, memory has to serve
those requests one at a time, so a core waits about 508 cycles for each number. With merging, each
round of 256 requests reaches memory as one, and a core waits 19 cycles, as if it were alone.

Try examples/private.asm next. Each core has its own counter there, so merging gains nothing.
examples/ also has a barrier, a prime counter that shares out its work, and a ticket lock that backs
off.

## The report
Above the summary, each run shows what each core halted with (`-` if it didn't), and the rows of
memory that aren't all 0. Then it has a line for each layer of switches, starting from the cores:
- `merges` is how many requests joined another in that layer.
- `most splits` is the most splits that one switch remembered at once.
- `mean queue` is the mean length over all cycles and all of the layer's queues in one direction,
  even those that nothing uses. `busiest` is the highest mean of one queue, and `longest` is the
  greatest length that any had. So one jammed word among 256 cores shows a `mean queue` of 0.02
  beside a `busiest` of 4.00.

In the summary, a delay is the number of cycles from a request to its reply.

Every mean, share and speedup, here and in a profile, is the exact quotient rounded to two places,
with a half going up.

## The profile
`profile` makes the same two runs, and shows where their cycles went.

    tmp/combnet profile examples/counter.asm --cores 256

Each run has a table by instruction and a table by word. Without merging, 99% of the cycles go to
waiting for word 0:

    line     runs      cycles    share  merged   missed  mean delay  longest delay  instruction
    4         256         256    0.00%       -        -           -              -  set r1, 1
    5         256         256    0.00%       -        -           -              -  set r2, 100
    6      25,600  12,995,584   99.11%       0  153,857      507.64            570  again: faa r3, [counter], r1
    7      25,600      25,600    0.20%       -        -           -              -  sub r2, r2, 1
    8      25,600      25,600    0.20%       -        -           -              -  jne r2, r0, again
    9         256         256    0.00%       -        -           -              -  halt r3
    idle        -      65,280    0.50%       -        -           -              -
    total  77,568  13,112,832  100.00%       0  153,857      507.64            570

    word  requests      cycles   share  merged   missed  mean delay  longest delay
    0       25,600  12,995,584  99.11%       0  153,857      507.64            570

- `runs` is how often the cores ran an instruction. `cycles` has its delay for each run that made a
  request, 1 + x for each `pause x`, and 1 for each other. `share` is out of cores × the run's
  cycles.
- `merged` counts the requests that joined another and stayed behind in a switch.
- `missed` counts the times that an addition entered a queue that held another to the same word,
  because the switch had no room for the split. That can happen once in each layer. If it's high in
  the run with merging, try a larger `--split-room`.
- `idle` has the cycles of cores that had halted or been stopped, even in the middle of a pause.
- The words with the most cycles come first, and the lower word on a tie. Those past `--words` are
  gathered in a row `others`.

A byte program has no lines, so its rows show an instruction's number, from 0, and its name.

## Options and exit codes
`run` and `profile` take one file, or `-` for standard input. Input that has a 0 byte is a byte
program, and any other is assembly text.

| Option | Default | What it sets |
|-|-|-|
| `-n`, `--cores` | 16 | How many cores run the program, from 1 to 256 |
| `--queue-size` | 4 | How many messages fit in each queue of a switch, from 1 to 256 |
| `--split-room` | 8 | How many splits each switch can remember at once, from 0 to 256 |
| `--memory-cycles` | 2 | How many cycles a bank takes over each request, from 1 to a billion |
| `--max-cycles` | 10^15 | The cycle in which the cores are stopped, if they haven't halted |
| `--words` | 10 | How many words `profile` lists, from 1 to 65,536 |

So that its totals stay in range, every run is stopped at cycle 1,000,000,000,000,000 (10^15). A
higher `--max-cycles` is accepted, and means this limit.

combnet exits with 1 if the program is malformed, faults or reaches the cycle limit, with 2 for a
bad option or a file that can't be read, and with 3 if its output can't be written.

## The machine
The network is a butterfly of two-by-two switches, with a queue on each output in each direction.
Its size is the number of cores rounded up to a power of two, and at least 2. Memory has 65,536
words, which start at 0, and word w is in bank w modulo the network's size. A message crosses at
most one layer in a cycle, so with no traffic the delay is 2 × layers + memory cycles + 1.

An addition merges with one for the same address that's in the queue it's about to join, if the
switch has room for the split. Loads and stores never merge, so a program that wants a read to merge
adds 0.

Every core runs the same program, an instruction each cycle, and waits for each memory reply, so it
has at most one request in flight. It has registers r0 to r15, which start at 0, and r0 stays 0.
Words and registers are signed 32-bit numbers, and wrap. Dividing by 0, using an address outside
memory or asking for a pause outside 0 to 65,535 is a fault.

| Opcode | Instruction | Does |
|-|-|-|
| 0 | `halt x` | stops this core, with the result x |
| 1 | `set d, x` | d = x |
| 2, 3 | `core d`, `cores d` | d = this core's number from 0, or how many there are |
| 4 to 8 | `add d, a, x`, `sub`, `mul`, `div`, `rem` | d = a + x, and so on. Division rounds toward 0 |
| 9 to 13 | `and d, a, x`, `or`, `xor`, `shl`, `shr` | Shifts use the low 5 bits of x, and `shr` keeps the sign |
| 14 | `jump label` | goes on at that label |
| 15 to 18 | `jeq a, b, label`, `jne`, `jlt`, `jge` | jumps if a = b, a ≠ b, a < b or a ≥ b |
| 19 | `load d, [x]` | d = word x |
| 20 | `store [x], a` | word x = a |
| 21 | `faa d, [x], a` | d = word x, and a is added to that word, in one step |
| 22 | `pause x` | takes its own cycle, and then this core does nothing for x more |

d, a and b are registers. x is a register plus a number, such as `r3`, `-5`, `0xff` or `table+r3`.
In assembly, `name:` is a label, `name = 8` is a constant, and `;` begins a comment. A line ends
with LF, CR LF or a lone CR, and with nothing else.

### Backing off
`pause 5` in cycle 1 puts the core's next instruction in cycle 7, and `pause 0` just takes its own
cycle. The other cores and the network go on meanwhile, and the cycles pass even if every core is
pausing. A pause is one instruction, however long it is, and it makes no request.

In examples/backoff.asm, a core that's waiting for a lock pauses between its looks. On 256 cores,
that shortens both runs:

| Cycles | merging | no merging |
|-|-|-|
| without the pause | 47,419 | 102,464 |
| with it | 27,874 | 27,468 |

## Byte programs
In a byte program, each instruction has 8 bytes: the opcode, d, a, b, and a little-endian 32-bit n.
x is register b plus n, and a label is n, counted in instructions from 0. Unused fields are 0, and
the last instruction is a `halt` or a `jump`.

`assemble` turns assembly text into a byte program. It saves that to `-o` (`--out`), or else prints
it.

    tmp/combnet assemble examples/counter.asm -o tmp/counter.bin
    tmp/combnet assemble examples/primes.asm | tmp/combnet run - --cores 256 --split-room 1

`assemble` protects your text. It exits with 2, and writes nothing, in these cases:
- `--out` is the source, or is an ordinary file that holds text or can't be read, or a link to one.
  A file holds text if it isn't empty and has no 0 byte.
- There's no `--out`, and standard output is the same ordinary file as the source, as after
  `>> p.asm`. The source may be named or redirected to standard input.

The shell's `> p.asm` empties a source before combnet starts, so that can't be protected. Use `-o`.

## What's proved and what's tested
`stet prove` checks the proofs, and `stet test --scripts` runs the tests.

### Proved
These hold for every program, size and option.
- **Replies have a one-at-a-time order.** However requests merge, serving them one at a time in some
  order would give the same replies and the same final memory. Each request has one turn in that
  order, between being sent and being answered. src/serial.stet defines this.
- **A reply reaches the core that asked, once.** A core's wait ends only with its own reply, and a
  run only ends once no core waits.
- **The network never locks up.** While requests are in flight, each cycle brings one nearer to its
  reply, unless a bank is at work. So once the cores stop sending, all are answered.
- **No core runs after the cycle limit,** whether that's `--max-cycles` or 10^15. The requests in
  flight are still answered, and slow banks don't make that last part slow to emulate.
- **A pause only passes time.** `pause x`, with x from 0 to 65,535, changes no register and no word.
  Its core runs nothing for x more cycles, and is then ready for its next instruction, unless the
  run has been stopped.
- **Two requests merge only if** both are additions, their addresses match, and the switch has room
  for the split. Each switch has its own room, and only the requests that are waiting in it take
  any. When a switch looks at an addition that can merge, it does merge.
- **A queue** gives up its messages in the order that they came, and never holds more than its size.
- **A profile counts every cycle of every core exactly once,** however the run ends. So its rows,
  with `idle`, add up to cores × the run's cycles.
- **A profile's two tables add up to the same** requests, total delay, merges and misses.
- **No program or assembly text can crash** the decoder, the assembler, a run or the making of its
  report or profile, unless memory runs out or a total outgrows 64 bits.

The compiler also checks that a run allocates nothing between its first cycle and its last, even
with a profile, and that neither a run nor its report can use the clock, chance or anything else
outside.

### Only tested
- Each core that's ready runs one instruction in every cycle, so it goes on as soon as its pause
  ends.
- Each instruction does what the table above says. That includes the request that it makes, the
  register that it names for the reply, and any fault, such as a pause that's out of range.
- A switch looks at each request as soon as it can, so it overlooks no merge.
- Cores that never stop sending can't starve another. In four kinds of jam, on up to 256 cores, no
  request waits longer than fair switches would make it.
- The counts of cycles and instructions, the delays and the queue lengths are the machine's real
  ones, even where a run skips the cycles in which nothing happens. Every reply, its cycle and the
  traffic figures agree with a plain second version of the network, which skips nothing, and whole
  runs of generated programs agree with the same cores on that network.
- A profile puts each cycle in the right row. On generated programs that pause, halt, fault and
  reach the cycle limit, every row's figures agree with a plain count of what each core is doing in
  each cycle.
- Profiling never changes a run. A profile's totals are those in the run's summary, and its two
  tables have the same longest delay.
- The cycle limit keeps every total inside 64 bits.
- The libraries that read the options and the files, and that run the two machines side by side,
  don't crash.
- The assembler gives the right bytes, each option reaches the machine, and the printed report and
  profile show the run's own memory and figures, rounded exactly.
- `assemble --out` never replaces a file of text.

Apart from the proof, a search finds the one-at-a-time order in tests that mix loads, stores and
additions on up to 256 cores.

## Speed
A stretch in which no core runs an instruction and no message moves takes next to no time, however
long it is. Its cycles still count in every figure. So the counter example on 256 cores takes a
tenth of a second, even with banks of a billion cycles.

These rough figures are for `run` on 256 cores. A profile takes up to twice as long.

| What the cores do | Emulated in a second |
|-|-|
| They compute, and never pause. | 150 million instructions |
| They pause in every third instruction, and stay in step. | 100 million instructions |
| They pause in every third instruction, each for its own time. | 45 million instructions |
| They pause in every third instruction, each for its own time of about 60,000 cycles. | 25 million instructions |
| They jam one word. | 1.5 million requests |
| They jam one word, whose bank is very slow. | 400,000 requests |
| They keep all 256 banks at work, and those are very slow and out of step. | 30,000 requests |

## Where things are
- src/main.stet is the command, and src/machine.stet runs the cycles. Start with those two.
- src/proofs/ has the definitions that only help the proofs.
- A module's tests are beside it, in a .tests file. src/end_to_end/ tests the whole command, with a
  file for each subject, and test/ has scripts that run the built program.
- NOTES.md has the rules that must always hold, and the finer rules that this page leaves out.
