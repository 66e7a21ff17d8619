# Notes

## Open questions
SPEC.md is a brief, so these were decided here.
- **May a core have several requests in flight?** Here it waits for each reply. That makes memory
  sequentially consistent, and bounds every buffer by the number of cores.
- **Do loads merge?** SPEC.md speaks only of additions, so loads and stores never do. A program that
  wants a read to merge adds 0.
- **May a request merge more than once in one switch?** Here it may, and each merge takes one place
  in that switch's room for splits.
- **How slow may a bank be?** Here, a billion cycles. A stopped run skips the cycles in which it only
  waits for banks, so with no limit its totals could outgrow 64 bits at once.
- **Should a stopped run's figures end at the cycle limit?** Here the last requests are answered
  first, so the report can show more cycles than the limit. Stopping dead would give both runs the
  same span, but leave requests with no reply.
- **Which queues does `mean queue` cover?** Here, all of a layer's, even those that nothing uses. So
  one jammed word among 256 cores shows 0.02 beside a `busiest` of 4.00. It could cover only the
  queues that were used.

## Rules that must always hold
1. Merged additions return values that some one-at-a-time order would have produced.
2. Every request gets exactly one reply, at the core that sent it, however busy the others are.
3. A switch merges requests only when both are additions, their addresses match, and it has room to
   remember the split.
4. No queue holds more than its size, and a run allocates nothing once it has begun.
5. The lengths and delays in the report are those that the machine really had, and the same program
   and options always give the same report.
6. No program, however damaged, crashes the emulator. It's refused, or its fault is reported.

## Other rules
- Each switch has one room for splits, which its two outputs share.
- An addition merges with the match that's nearest the front of the queue, even if the queue is full.
  A request that a bank has begun to serve can't be joined.
- A switch can pass a message from each input in one cycle. One input goes first until it has passed
  one, and then the other does. The lower line starts.
- A switch splits off as many replies in a cycle as its queues have room for, latest joiner first.
- A bank starts its next request only once its last reply has left.
- A fault stops every core at the end of that cycle, and the lowest faulting core is reported.
- After a fault or the cycle limit, the requests in flight are still answered, and those cycles
  count. That takes the emulator no longer for slow banks. The report is printed, with no speedup.
- Instructions are numbered from 0 in messages, and lines of assembly from 1.
- In assembly, a number may be from -2^31 to 2^32 - 1, and a constant can only use names above it.
- `assemble` refuses an `--out` that's its source, whether that's named or redirected to standard
  input. It can't tell what feeds a pipe. It leaves its output file alone if it finds a mistake.
