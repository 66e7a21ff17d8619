# Notes

## Open questions
SPEC.md is a brief, so these were decided here.
- **May a core have several requests in flight?** Here it waits for each reply. That makes memory
  sequentially consistent, and bounds every buffer by the number of cores.
- **Do loads merge?** SPEC.md speaks only of additions, so loads and stores never do. A program that
  wants a read to merge adds 0.
- **May a request merge more than once in one switch?** Here it may, and each merge takes one place
  in that switch's room for splits.

## Rules that must always hold
1. Merged additions return values that some one-at-a-time order would have produced.
2. Every request gets exactly one reply, at the core that sent it, however busy the others are.
3. A switch merges requests only when both are additions, their addresses match, and it has room to
   remember the split.
4. No queue holds more than its size, and a run allocates nothing once it has begun.
5. The lengths and delays in the report are those that the machine really had, and the same program
   and options always give the same report.
6. No program, however damaged, crashes the emulator. It's refused, or its fault is reported.
