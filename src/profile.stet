// Counts where a run's cycles go, by instruction and by word. It only watches the machine.
import ./network { Trip }
import ./queues { Time }
import ./requests { memory_words }
import ./totals
import ./wiring { Core, CoreCount }

// The figures for some requests. `cycles` adds up their delays.
pub data Tally {
  requests: Int = 0,
  cycles: Int = 0,
  merged: Int = 0,
  missed: Int = 0,
  longest_delay: Int = 0,
}

fn Tally.of(trip: Trip) -> Tally {
  Tally {
    requests: 1,
    cycles: trip.delay,
    merged: if trip.has_merged { 1 } else { 0 },
    missed: trip.misses,
    longest_delay: trip.delay,
  }
}

pub fn Tally.add(edit self, other: Tally) {
  totals.add(edit @requests, other.requests)
  totals.add(edit @cycles, other.cycles)
  totals.add(edit @merged, other.merged)
  totals.add(edit @missed, other.missed)
  @longest_delay = max(@longest_delay, other.longest_delay)
}

// The figures for an instruction. `cycles` has 1 for each run that made no request, too.
pub data Cost { runs: Int = 0, cycles: Int = 0, tally: Tally = Tally {} }

pub fn Cost.add(edit self, other: Cost) {
  totals.add(edit @runs, other.runs)
  totals.add(edit @cycles, other.cycles)
  @tally.add(other.tally)
}

pub data Profile {
  core_cycles: Int,  // the cores times the run's cycles
  by_instruction: List<Cost>,
  idle_cycles: Int,
  by_word: List<Tally>,
}

// A core's latest instruction, and how many of its cycles have been counted.
data Progress { position: Size = 0, counted: Int = 0 }

pub type Profiler { by_instruction: List<Cost>, by_word: List<Tally>, cores: List<Progress> }

pub fn Profiler.new(instructions: Size, cores: CoreCount) -> Profiler {
  Profiler {
    by_instruction: List.filled(instructions, Cost {}),
    by_word: List.filled(memory_words, Tally {}),
    cores: List.filled(cores, Progress {}),
  }
}

// Counts the cycle in which a core runs an instruction.
pub fn Profiler.count_run(edit self, core: Core, position: Size) {
  @cores[core].position = position
  totals.add(edit @cores[core].counted, 1)
  totals.add(edit @by_instruction[position].runs, 1)
  totals.add(edit @by_instruction[position].cycles, 1)
}

// Counts the cycles that a core spent waiting, after the one in which it sent its request and
// before the one in which the reply came.
pub fn Profiler.count_reply(edit self, core: Core, trip: Trip) {
  waited = trip.delay - 1
  position = @cores[core].position
  totals.add(edit @cores[core].counted, waited)
  totals.add(edit @by_instruction[position].cycles, waited)
  @by_instruction[position].tally.add(Tally.of(trip))
  @by_word[trip.address].add(Tally.of(trip))
}

// A core that has halted or been stopped never runs again, so the rest of its cycles are idle.
pub fn Profiler.finish(take self, cycles: Time) -> Profile {
  var idle_cycles = 0
  for core in @cores { totals.add(edit idle_cycles, cycles - core.counted) }
  core_cycles = cycles.checked_mul(@cores.size) else totals.too_large()
  Profile { core_cycles, by_instruction: take @by_instruction, idle_cycles, by_word: take @by_word }
}
