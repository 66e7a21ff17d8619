# combnet

An emulator of up to 256 small cores, joined to memory through layers of switches. When two
fetch-and-add requests for one address meet in a switch, they go on as one, and the switch splits
the reply on its way back. combnet runs a byte program twice, with and without that merging, and
reports the results, the queue lengths and the delays.

    stet build src/main.stet -o tmp/combnet
    tmp/combnet assemble examples/counter.asm -o tmp/counter.bin
    tmp/combnet run tmp/counter.bin --cores 256

In that program, every core takes 100 numbers from one counter. The report ends with:

    == Summary ==
                        merging  no merging
    cycles                2,103      51,222
    instructions         77,568      77,568
    requests             25,600      25,600
      merged             25,500           0
      served by memory      100      25,600
    shortest delay           19          19
    mean delay            19.00      507.64
    longest delay            19         570

    Speedup from merging: 24.36

examples/ also has a barrier, a prime counter that shares out its work, and a program with no hot
spot. A file can be `-`, for standard input:

    tmp/combnet assemble examples/primes.asm | tmp/combnet run - --cores 256 --split-room 1

| Option of `run` | Default | |
|-|-|-|
| `-n`, `--cores` | 16 | 1 to 256. The network is the next power of two in size, and at least 2 |
| `--queue-size` | 4 | The messages that fit in each queue of a switch, 1 to 256 |
| `--split-room` | 8 | The splits that each switch can remember at once, 0 to 256 |
| `--memory-cycles` | 2 | How long a bank takes over each request |
| `--max-cycles` | none | Stops a program that might never halt |

It exits with 1 if the program is malformed, faults or reaches the cycle limit, with 2 for a bad
option or a file that can't be read, and with 3 if its output can't be written.

## The report
Each run shows what each core halted with (`-` if it didn't), the rows of memory that aren't all 0,
and a line for each layer of switches, starting from the cores. `most splits` is the most that one
switch remembered at once. For the queues in each direction, `mean queue` is the mean length over
all of the layer's queues and all cycles, `busiest` is the highest mean of one queue, and `longest`
is the greatest length that any had. A delay is the cycles from a request to its reply.

## The machine
The network is a butterfly of two-by-two switches, with a queue on each output in each direction.
Memory has 65,536 words, which start at 0, and word w is in bank w modulo the network's size. A
message crosses at most one layer in a cycle, so with no traffic the delay is
2 × layers + memory cycles + 1. An addition merges with one for the same address that's in the
queue it's about to join, if the switch has room for the split.

Every core runs the same program, an instruction each cycle, and waits for each memory reply. It has
registers r0 to r15, which start at 0, and r0 stays 0. Words and registers are signed 32-bit
numbers, and wrap. Dividing by 0 or using an address outside memory is a fault.

| Opcode | Instruction | Does |
|-|-|-|
| 0 | `halt x` | stops this core, with the result x |
| 1 | `set d, x` | d = x |
| 2, 3 | `core d`, `cores d` | d = this core's number from 0, or how many there are |
| 4 to 8 | `add d, a, x`, `sub`, `mul`, `div`, `rem` | d = a + x, and so on. Division rounds toward 0 |
| 9 to 13 | `and d, a, x`, `or`, `xor`, `shl`, `shr` | Shifts use the low 5 bits of x, and `shr` keeps the sign |
| 14 | `jump label` | |
| 15 to 18 | `jeq a, b, label`, `jne`, `jlt`, `jge` | jumps if a = b, a ≠ b, a < b or a ≥ b |
| 19 | `load d, [x]` | d = word x |
| 20 | `store [x], a` | word x = a |
| 21 | `faa d, [x], a` | d = word x, and a is added to that word, in one step |

d, a and b are registers. x is a register plus a number, such as `r3`, `-5`, `0xff` or `table+r3`.
In assembly, `name:` is a label, `name = 8` is a constant, and `;` begins a comment.

In a byte program, each instruction has 8 bytes: the opcode, d, a, b, and a little-endian 32-bit n.
x is register b plus n, and a label is n, counted in instructions from 0. Unused fields are 0, and
the last instruction is a `halt` or a `jump`.

## What's proved and what's tested
Proved, for all inputs:
- Two requests merge only if both are additions, their addresses match, and the switch's count of
  splits is below its room. That count never passes the room, and no queue's count passes its size.
- Merging two requests, serving their sum and splitting the reply gives the same replies and memory
  as serving one and then the other, and gives the switch its room back. This is one merge. Whole
  runs, in which merges nest and overlap, are only tested.
- The steering rule takes a request to its bank, and its reply back through the same switches to its
  core. That the queues carry each message that way is only tested.
- No bytes can crash the decoder, and no instruction can crash a core or take it out of its program.
- A run allocates nothing between its first cycle and its last.

Checked in every run: a reply reaches only the core that asked, no request is served or answered
twice, and none finishes before its joiners have been split off. A run only ends once every request
has its reply.

Only tested:
- The replies of a whole run have a one-at-a-time order, which a search finds: for additions on up
  to 256 cores, and mixed with loads and stores on up to 6.
- Every request is answered in the end, even while other cores never let up.
- Every reply, its cycle and the traffic figures agree with a plain second version of the network.
- What each instruction computes, the assembler, and the report's text.

With 256 cores, a run takes about a second for every 150 million instructions, or for every 2 million
requests to one jammed word.
