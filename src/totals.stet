// Arithmetic on a run's counts of cycles, instructions and messages.
//
// None of them grows by more than 256 in a cycle, so they fit in an Int for 2^55 cycles, which
// would take years. The end of a run skips fewer than 2^39. That isn't proved. It's the one way in
// which a run or its report is allowed to panic.

pub fn too_large() -> never {
  panic("the run is too long for its totals to fit in 64 bits")
}

pub inline fn add(edit total: Int, amount: Int) {
  total = total.checked_add(amount) else too_large()
}
