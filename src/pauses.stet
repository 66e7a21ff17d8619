// The cores that are pausing, and when each goes on.
import ./line_set { LineSet }
import ./processor { PauseLength }
import ./queues { Time }
import ./totals
import ./wiring { Core, max_lines }

const no_time = Int.max_value()

pub type Pauses {
  pub readonly cores: LineSet,
  wakes_at: [Time; max_lines] = [0; max_lines],  // the cycle of each core's next instruction
  next_wake: Time = no_time,  // Until this cycle, there's no need to look at the cores.
}

pub fn Pauses.new() -> Pauses { Pauses { cores: LineSet() } }

// Pauses a core for `length` cycles after this one.
pub fn Pauses.begin(edit self, core: Core, now: Time, length: PauseLength) {
  @cores.add(core)
  @wakes_at[core] = now.checked_add(1 + length) else totals.too_large()
  @next_wake = min(@next_wake, @wakes_at[core])
}

pub inline fn Pauses.is_due(self, now: Time) -> Bool { now >= @next_wake }

// Ends the pauses that are over by this cycle, and returns their cores.
pub fn Pauses.end(edit self, now: Time) -> LineSet {
  var woken = LineSet()
  @next_wake = no_time
  for core in @cores.members() {
    if @wakes_at[core] <= now {
      woken.add(core)
    } else {
      @next_wake = min(@next_wake, @wakes_at[core])
    }
  }

  @cores = @cores.without(woken)
  woken
}
