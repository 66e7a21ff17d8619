// Arithmetic on a run's counts of cycles, instructions and messages.
//
// None of them grows by more than 256 in a cycle, so they fit in an Int for 2^55 cycles, whether
// those are emulated or skipped. The cores stop before cycle 2^50, at machine.cycle_limit. At most
// 256 requests are then in flight, and network.MemoryCycles gives each less than 2^30 cycles at its
// bank, so they're answered in fewer than 2^39 more.
//
// That argument isn't proved, so this is the one way in which a run or its report may panic.

pub fn too_large() -> never {
  panic("the run is too long for its totals to fit in 64 bits")
}

pub inline fn add(edit total: Int, amount: Int) {
  total = total.checked_add(amount) else too_large()
}
