// The cores that are pausing, and when each goes on.
import cost
import ./line_set { LineSet }
import ./processor { PauseLength }
import ./queues { Time }
import ./totals
import ./wiring { Core, max_lines }

const no_time = Int.max_value()

pub type Pauses {
  pub readonly cores: LineSet,
  // the cycle of each core's next instruction
  pub readonly wakes_at: [Time; max_lines] = [0; max_lines],
  // Until this cycle, there's no need to look at the cores.
  pub readonly next_wake: Time = no_time,
}
  claim every core: Core {
    if @cores.has(core) { @next_wake <= @wakes_at[core] }
  }

// Whether every core that's pausing goes on later than this cycle.
pub spec fn Pauses.all_wake_after(self, cycle: Int) -> Bool {
  every core: Core {
    if @cores.has(core) { @wakes_at[core] > cycle }
  }
}

pub fn Pauses.new() -> Pauses {
  claim every core: Core { not result.cores.has(core) }

  Pauses { cores: LineSet() }
}

// Pauses a core for `length` cycles after this one.
pub fn Pauses.begin(edit self, core: Core, now: Time, length: PauseLength) {
  claim cost.steps() <= 64  // however many cores are pausing
  claim every each: Core {
    @cores.has(each) == (each == core or (old @cores).has(each))
      and @wakes_at[each] == if each == core { now + 1 + length } else { (old @wakes_at)[each] }
  }

  @cores.add(core)
  @wakes_at[core] = now.checked_add(1 + length) else totals.too_large()
  @next_wake = min(@next_wake, @wakes_at[core])
}

pub inline fn Pauses.is_due(self, now: Time) -> Bool {
  claim result or @all_wake_after(now)

  now >= @next_wake
}

// Ends the pauses that are over by this cycle, and returns their cores.
pub fn Pauses.end(edit self, now: Time) -> LineSet {
  claim cost.steps() <= 64  // however many cores are pausing
  claim @wakes_at == old @wakes_at
  claim every core: Core {
    result.has(core) == ((old @cores).has(core) and @wakes_at[core] <= now)
      and @cores.has(core) == ((old @cores).has(core) and not result.has(core))
  }

  var woken = LineSet()
  @next_wake = no_time
  for core in @cores.members() {
    invariant every each: Core {
      if _rest.holds(each) { @cores.has(each) }
    }

    invariant every each: Core {
      if @cores.has(each) and not _rest.holds(each) {
        woken.has(each) == (@wakes_at[each] <= now)
          and (woken.has(each) or @next_wake <= @wakes_at[each])
      } else {
        not woken.has(each)
      }
    }

    if @wakes_at[core] <= now {
      woken.add(core)
    } else {
      @next_wake = min(@next_wake, @wakes_at[core])
    }
  }

  @cores = @cores.without(woken)
  woken
}
