# Notes

## Rules that must always hold
1. Merged additions return values that some one-at-a-time order would have produced.
2. Every request gets exactly one reply, at the core that sent it, however busy the others are.
3. A switch merges requests only when both are additions, their addresses match, and it has room to
   remember the split.
4. No queue holds more than its size, and a run allocates nothing once it has begun.
5. Every figure is the one that the machine would have if each cycle were emulated in turn, however
   the run ends, and no total overflows. The same program and options always give the same report.
6. No program, however damaged, crashes the emulator. It's refused, or its fault is reported.
7. Every cycle of every core is counted exactly once in a profile's table by instruction, in the row
   for what that core was really doing, however the run ends.
8. Profiling never changes a run. A profile's two tables agree with each other, and with the summary
   that `run` gives for the same program and options.
9. A pause only passes time. It changes no register and no word, and after `pause x` in cycle c, the
   core runs its next instruction in cycle c + 1 + x, unless the run has been stopped.
10. `assemble --out` never replaces a file of text.

## Other rules
### The network
- An addition merges with the match that's nearest the front of the queue, even if the queue is full.
  A request that a bank has begun to serve can't be joined.
- A switch's two outputs share its room for splits. Each merge takes one place there, and a request
  may be joined more than once in one switch.
- A switch can pass a message from each input in one cycle. One input goes first until it has passed
  one, and then the other does. The lower line starts.
- A switch splits off as many replies in a cycle as its queues have room for, latest joiner first.
- A bank starts its next request only once its last reply has left.

### Faults and the cycle limit
- A fault or the cycle limit stops every core at the end of that cycle, even one that's pausing. The
  requests in flight are still answered, and those cycles count, so a run can have more cycles than
  its limit. The report is printed, with no speedup.
- The fault that's reported is the lowest faulting core's. It names a line of assembly, from 1, or an
  instruction in a byte program, from 0.
- A pause's x wraps to 32 bits, as any x does, before it's checked. One that's out of range still
  assembles, since it's only a fault if it runs.

### The profile
- An instruction that faults has run and costs a cycle, but makes no request. A pause that's cut
  short has its cycles up to the one in which the cores stopped. The cycle in which a reply arrives
  belongs to the core's next instruction, or to `idle` in a stopped run.
- A request that merges keeps its own delay, in its own row. A miss is charged only to the addition
  that enters the queue, and not to those that have joined it. Waiting to enter isn't a miss.
- Each share is rounded by itself, so they needn't add up to 100.00%. Counts have commas, and the
  numbers of lines, instructions and words don't.
- A line of assembly is shown with its label, without its comment, and with each stretch of spaces
  and tabs as one space. Any other control character inside it is shown as U+FFFD.

### Assembly
- A number may be from -2^31 to 2^32 - 1, and a constant can only use names above it.
- `run` and `profile` report a mistake as `assemble` does, and empty input is such a mistake.
- `assemble` refuses an output before it looks for mistakes, and writes nothing if it finds one. It
  refuses an `--out` that it can't read even if that's empty.
- `assemble` looks for text in `--out` again just before it saves. It takes no lock, so it can miss
  text that another program writes during the save.
