# Notes

## Open questions
None.

## Rules that must always hold
1. Merged additions return values that some one-at-a-time order would have produced.
2. Every request gets exactly one reply, at the core that sent it, however busy the others are.
3. A switch merges requests only when both are additions, their addresses match, and it has room to
   remember the split.
4. No queue holds more than its size, and a run allocates nothing once it has begun.
5. Every figure is the one that the machine would have if each cycle were emulated in turn, however
   the run ends, and no total overflows. The same program and options always give the same report.
6. No program, however damaged, crashes the emulator. It's refused, or its fault is reported.
7. Every cycle of every core is counted exactly once in a profile's table by instruction, in the row
   for what that core was really doing, however the run ends.
8. Profiling never changes a run. A profile's two tables agree with each other, and with the summary
   that `run` gives for the same program and options.
9. A pause only passes time. It changes no register and no word, and after `pause x` in cycle c, the
   core runs its next instruction in cycle c + 1 + x, unless the run has been stopped.
10. `assemble --out` never replaces a file of text.

## Other rules
- A core has at most one request in flight. That makes memory sequentially consistent, and bounds
  every buffer by the number of cores.
- Loads and stores never merge. A program that wants a read to merge adds 0.
- A request may be joined more than once in one switch, and each merge takes one place in that
  switch's room for splits.
- A bank takes at most a billion cycles. A stopped run still waits for its banks, so with no limit
  its totals could outgrow 64 bits at once.
- `mean queue` covers all of a layer's queues, even those that nothing uses. So one jammed word among
  256 cores shows 0.02 beside a `busiest` of 4.00.
- Each switch has one room for splits, which its two outputs share.
- An addition merges with the match that's nearest the front of the queue, even if the queue is full.
  A request that a bank has begun to serve can't be joined.
- A switch can pass a message from each input in one cycle. One input goes first until it has passed
  one, and then the other does. The lower line starts.
- A switch splits off as many replies in a cycle as its queues have room for, latest joiner first.
- A bank starts its next request only once its last reply has left.
- A fault stops every core at the end of that cycle, and the lowest faulting core is reported.
- After a fault or the cycle limit, the requests in flight are still answered, and those cycles
  count, so the report can show more cycles than the limit. The report is printed, with no speedup.
- A fault or the cycle limit cuts a pause short, and the run doesn't wait for it. In a profile, its
  row has its cycles up to the one in which the cores stopped, and any later ones are `idle`.
- A pause's x wraps to 32 bits, as any x does, before it's checked. One that's out of range still
  assembles, since it's only a fault if it runs.
- For `run` and `profile`, input that has a 0 byte is a byte program. Any other is assembly text,
  even if it's empty, and a mistake in it is reported as `assemble` reports it.
- A fault names its line of assembly, from 1, or its instruction in a byte program, from 0.
- In a profile, an instruction that faults has run and costs a cycle, but makes no request. The cycle
  in which a reply arrives belongs to the core's next instruction, or to `idle` in a stopped run.
- A request that merges keeps its own delay, in its own row. A miss is charged only to the addition
  that enters the queue, and not to those that have joined it. Waiting to enter isn't a miss.
- Each of a profile's shares is rounded by itself, so they needn't add up to 100.00%. Its counts
  have commas, and the numbers of its lines, instructions and words don't.
- A profile shows a line of assembly with its label, without its comment, and with each stretch of
  spaces and tabs as one space. Any other control character inside it is shown as U+FFFD.
- In assembly, a number may be from -2^31 to 2^32 - 1, and a constant can only use names above it.
- `assemble` leaves its output file alone if it finds a mistake. It refuses an output before it looks
  for mistakes, and refuses an `--out` that it can't read even if that's empty.
- It looks for text in `--out` again just before it saves. It takes no lock, so it can miss text that
  another program writes during the save.
