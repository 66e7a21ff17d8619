// The cores that are pausing, and when each goes on.
//
// They all go on within 65,536 cycles, so the low 16 bits of a cycle, its *slot*, tell their cycles
// apart. The cores are filed by slot, so that ending one pause takes no look at the others.
import ./byte_set { ByteSet }
import ./processor { PauseLength }
import ./queues { Time, no_time }
import ./slot_set { Slot, SlotSet, offset_of, page_of, slot_count }
import ./totals
import ./wiring { Core, max_lines }

fn slot_of(cycle: Time) -> Slot { u16(cycle % slot_count) }

pub type Pauses {
  pub readonly cores: ByteSet,
  // the cycle of each core's next instruction
  pub readonly wakes_at: [Time; max_lines] = [0; max_lines],
  pub readonly next_wake: Time = no_time,  // the earliest of those
  used_slots: SlotSet = SlotSet(),
  // A slot's cores are in both its page's set and its offset's. A set for each slot would be 2 MB.
  by_page: [ByteSet; 256] = [ByteSet(); 256],
  by_offset: [ByteSet; 256] = [ByteSet(); 256],
}
  claim every core: Core {
    if @cores.has(core) {
      @next_wake <= @wakes_at[core] and @used_slots.has(slot_of(@wakes_at[core]))
    }
  }
  claim every page: u8 {
    every core: Core {
      @by_page[page].has(core) == (@cores.has(core) and page_of(slot_of(@wakes_at[core])) == page)
    }
  }
  claim every offset: u8 {
    every core: Core {
      @by_offset[offset].has(core)
        == (@cores.has(core) and offset_of(slot_of(@wakes_at[core])) == offset)
    }
  }

// Whether every core that's pausing goes on later than this cycle, and no later than it would after
// the longest pause in it.
pub spec fn Pauses.all_wake_after(self, cycle: Int) -> Bool {
  every core: Core {
    if @cores.has(core) { cycle < @wakes_at[core] <= cycle + slot_count }
  }
}

pub fn Pauses.new() -> Pauses {
  claim every core: Core { not result.cores.has(core) }

  Pauses { cores: ByteSet() }
}

// Pauses a core for `length` cycles after this one.
pub fn Pauses.begin(edit self, core: Core, now: Time, length: PauseLength) {
  proved require not @cores.has(core)
  claim every each: Core {
    @cores.has(each) == (each == core or (old @cores).has(each))
      and @wakes_at[each] == if each == core { now + 1 + length } else { (old @wakes_at)[each] }
  }

  wake = now.checked_add(1 + length) else totals.too_large()
  @cores.add(core)
  @wakes_at[core] = wake
  @next_wake = min(@next_wake, wake)
  @used_slots.add(slot_of(wake))
  @by_page[page_of(slot_of(wake))].add(core)
  @by_offset[offset_of(slot_of(wake))].add(core)
}

pub inline fn Pauses.is_due(self, now: Time) -> Bool {
  proved require @all_wake_after(now - 1)
  claim result or @all_wake_after(now)

  now >= @next_wake
}

// Ends the pauses that are over by this cycle, and returns their cores.
pub inline fn Pauses.end(edit self, now: Time) -> ByteSet {
  proved require @all_wake_after(now - 1)
  claim @wakes_at == old @wakes_at
  claim every core: Core {
    result.has(core) == ((old @cores).has(core) and @wakes_at[core] <= now)
      and @cores.has(core) == ((old @cores).has(core) and not result.has(core))
  }

  slot = slot_of(now)
  (page, offset) = (page_of(slot), offset_of(slot))
  woken = @by_page[page].intersection(@by_offset[offset])
  @by_page[page] = @by_page[page].without(woken)
  @by_offset[offset] = @by_offset[offset].without(woken)
  @cores = @cores.without(woken)
  @used_slots.remove(slot)
  @next_wake = if (@used_slots.first_from(slot) else @used_slots.first_from(0)) is some(next) {
    now.checked_add(next -% slot) else totals.too_large()
  } else {
    no_time
  }

  woken
}
