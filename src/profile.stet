// Counts where a run's cycles go, by instruction and by word. It only watches the machine.
import ./byte_set { ByteSet }
import ./network { Network, Trip }
import ./processor { Processor }
import ./queues { Time }
import ./requests { memory_words }
import ./roster { Roster }
import ./totals
import ./wiring { Core, CoreCount, max_lines }

// The figures for some requests. `cycles` adds up their delays.
pub data Tally {
  requests: Int = 0,
  cycles: Int = 0,
  merged: Int = 0,
  missed: Int = 0,
  longest_delay: Int = 0,
}

fn Tally.of(trip: Trip) -> Tally {
  Tally {
    requests: 1,
    cycles: trip.delay,
    merged: if trip.has_merged { 1 } else { 0 },
    missed: trip.misses,
    longest_delay: trip.delay,
  }
}

pub fn Tally.add(edit self, other: Tally) {
  totals.add(edit @requests, other.requests)
  totals.add(edit @cycles, other.cycles)
  totals.add(edit @merged, other.merged)
  totals.add(edit @missed, other.missed)
  @longest_delay = max(@longest_delay, other.longest_delay)
}

// The figures for an instruction. `cycles` has 1 for each run that made no request, too, and the
// time spent pausing.
pub data Cost { runs: Int = 0, cycles: Int = 0, tally: Tally = Tally {} }

pub fn Cost.add(edit self, other: Cost) {
  totals.add(edit @runs, other.runs)
  totals.add(edit @cycles, other.cycles)
  @tally.add(other.tally)
}

pub data Profile {
  core_cycles: Int,  // the cores times the run's cycles
  by_instruction: List<Cost>,
  idle_cycles: Int,
  by_word: List<Tally>,
}

// Whether the table by instruction has this many cycles in all.
pub spec fn Profile.adds_up_to(self, cycles: Int) -> Bool {
  @idle_cycles >= 0 and @by_instruction.sum(cost => cost.cycles) + @idle_cycles == cycles
}

pub spec fn tables_agree(by_instruction: [Cost], by_word: [Tally]) -> Bool {
  by_instruction.sum(cost => cost.tally.requests) == by_word.sum(tally => tally.requests)
    and by_instruction.sum(cost => cost.tally.cycles) == by_word.sum(tally => tally.cycles)
    and by_instruction.sum(cost => cost.tally.merged) == by_word.sum(tally => tally.merged)
    and by_instruction.sum(cost => cost.tally.missed) == by_word.sum(tally => tally.missed)
}

// A core's latest instruction, and the last of its cycles that has been counted.
pub data Progress { position: Size = 0, counted: Time = 0 }

pub type Profiler {
  pub readonly by_instruction: List<Cost>,
  by_word: List<Tally>,
  pub readonly cores: List<Progress>,
}
  claim @by_word.size == memory_words
  claim every core in @cores { core.position < @by_instruction.size }
  // The rows hold the cycles that have been counted, and no others.
  claim @by_instruction.sum(cost => cost.cycles) == @cores.sum(core => core.counted)
  claim tables_agree(@by_instruction, @by_word)

// Whether some of the cores have been counted up to this cycle, and the others are as they were.
pub spec fn Profiler.has_counted(
  self,
  earlier: Profiler,
  cycle: Int,
  is_chosen: fn(Core) -> Bool,
) -> Bool {
  @by_instruction.size == earlier.by_instruction.size
    and @cores.size == earlier.cores.size
    and every core: Core {
      if core < @cores.size {
        @cores[core].counted == if is_chosen(core) { cycle } else { earlier.cores[core].counted }
      }
    }
}

pub fn Profiler.new(instructions: Size, cores: CoreCount) -> Profiler {
  require instructions > 0
  claim result.by_instruction.size == instructions and result.cores.size == cores
  claim every core in result.cores { core.counted == 0 }

  Profiler {
    by_instruction: List.filled(instructions, Cost {}),
    by_word: List.filled(memory_words, Tally {}),
    cores: List.filled(cores, Progress {}),
  }
}

// Counts this cycle for each core that's about to run an instruction in it.
pub fn Profiler.count_runs(
  edit self,
  running: Roster,
  processors: [Processor; max_lines],
  now: Time,
) {
  proved require every core: Core {
    if running.has(core) { core < @cores.size and @cores[core].counted == now - 1 }
  }

  proved require every core: Core { processors[core].position < @by_instruction.size }
  claim @has_counted(old self, now, core => running.has(core))

  for at in 0..running.size {
    invariant @has_counted(old self, now, each => running.has(each) and running.place_of(each) < at)

    core = running.core_at(at)
    @count_run(core, processors[core].position, now)
  }
}

fn Profiler.count_run(edit self, core: Core, position: Size, now: Time) {
  require core < @cores.size, position < @by_instruction.size
  proved require @cores[core].counted == now - 1  // No cycle is skipped, or counted again.
  claim @cores == (old @cores).with_item_at(core, Progress { position, counted: now })
  claim @by_instruction.size == old @by_instruction.size

  @cores[core] = Progress { position, counted: now }
  totals.add(edit @by_instruction[position].runs, 1)
  totals.add(edit @by_instruction[position].cycles, 1)
}

// Counts the cycles that each of these cores spent waiting, after the one in which it sent its
// request and before this one, in which the reply came.
pub fn Profiler.count_replies(edit self, answered: ByteSet, network: Network) {
  proved require every core: Core {
    if answered.has(core) {
      core < @cores.size and @cores[core].counted == network.sent_in(core) < network.now
    }
  }

  claim @has_counted(old self, network.now - 1, core => answered.has(core))

  if answered.is_empty() { return }  // This is quicker than a loop over no cores.

  for core in answered.members() {
    decreases _rest.measure()
    invariant every each: Core {
      if _rest.holds(each) { answered.has(each) }
    }

    invariant @has_counted(
      old self,
      network.now - 1,
      each => answered.has(each) and not _rest.holds(each),
    )

    @count_reply(core, network.trip(core), network.now)
  }
}

fn Profiler.count_reply(edit self, core: Core, trip: Trip, now: Time) {
  require core < @cores.size, 1 <= trip.delay <= now
  proved require @cores[core].counted == now - trip.delay  // No cycle is skipped, or counted again.
  claim @cores
    == (old @cores).with_item_at(core, Progress { ..(old @cores)[core], counted: now - 1 })
  claim @by_instruction.size == old @by_instruction.size

  position = @cores[core].position
  @cores[core].counted = now - 1
  totals.add(edit @by_instruction[position].cycles, trip.delay - 1)
  @by_instruction[position].tally.add(Tally.of(trip))
  @by_word[trip.address].add(Tally.of(trip))
}

// Counts the cycles that each of these cores spent pausing, after the one in which it ran its pause
// and up to `last`.
pub fn Profiler.count_pauses(edit self, pausing: ByteSet, last: Time) {
  proved require every core: Core {
    if pausing.has(core) { core < @cores.size and @cores[core].counted <= last }
  }

  claim @has_counted(old self, last, core => pausing.has(core))

  for core in pausing.members() {
    invariant every each: Core {
      if _rest.holds(each) { pausing.has(each) }
    }

    invariant @has_counted(old self, last, each => pausing.has(each) and not _rest.holds(each))

    @count_pause(core, last)
  }
}

fn Profiler.count_pause(edit self, core: Core, last: Time) {
  require core < @cores.size
  proved require @cores[core].counted <= last  // No cycle is counted again.
  claim @cores == (old @cores).with_item_at(core, Progress { ..(old @cores)[core], counted: last })
  claim @by_instruction.size == old @by_instruction.size

  Progress { position, counted } = copy @cores[core]
  @cores[core].counted = last
  totals.add(edit @by_instruction[position].cycles, last - counted)
}

// A core that has halted or been stopped never runs again, so the rest of its cycles are idle.
pub fn Profiler.finish(take self, cycles: Time) -> Profile {
  proved require every core in @cores { core.counted <= cycles }
  claim result.core_cycles == old @cores.size * cycles and result.adds_up_to(result.core_cycles)
  claim tables_agree(result.by_instruction, result.by_word)
  claim result.by_instruction.size == old @by_instruction.size

  var idle_cycles = 0
  for done, core in @cores {
    invariant idle_cycles >= 0
      and idle_cycles + @cores[..done].sum(each => each.counted) == done * cycles

    totals.add(edit idle_cycles, cycles - core.counted)
  }

  core_cycles = cycles.checked_mul(@cores.size) else totals.too_large()
  Profile { core_cycles, by_instruction: take @by_instruction, idle_cycles, by_word: take @by_word }
}
