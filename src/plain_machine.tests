// A slow and obvious machine, for tests to compare the real one with. It skips no cycles. Apart
// from types, it shares only the processor with the real one.
import ./machine { CoreFault, Ending, ProfiledRun, Run }
import ./network { Design, Trip }
import ./plain_network { PlainNetwork }
import ./processor { Processor }
import ./profile { Cost, Profile, Tally }
import ./program { Program }
import ./requests { Memory, memory_words }

// Runs the real cores on the plain network, and looks at every core in every cycle. Each of those
// looks adds 1 to a row of the profile.
pub fn plain_run(code: Program, design: Design, max_cycles: Int) -> ProfiledRun {
  var network = PlainNetwork(design), processors = List.filled(design.cores, Processor())
  var results = List<i32?>(), faults = List<CoreFault>()
  var waiting = Map<Int, Size>()  // the instruction that each core is waiting at
  var pause_left = List.filled(design.cores, 0)
  var by_instruction = List.filled(code.instructions.size, Cost {}), idle_cycles = 0
  var by_word = List.filled(memory_words, Tally {})
  var cycles = 0, instructions = 0, has_stopped = false
  results.grow_to(design.cores, none)
  while not has_stopped or not waiting.is_empty() {
    cycles += 1
    for (core, reply) in network.tick() {
      position = waiting.swap_remove(core) else panic("a reply that nobody asked for")
      trip = network.trips.get(core) else panic("no request")
      count_plainly(edit by_instruction[position].tally, trip)
      count_plainly(edit by_word[trip.address], trip)
      processors[core].receive(reply)
    }

    for core in 0..design.cores {
      if waiting.get(core) is some(asked_at) {
        by_instruction[asked_at].cycles += 1
        continue
      }

      if has_stopped or results[core] is not none {
        idle_cycles += 1
        continue
      }

      if pause_left[core] > 0 {
        pause_left[core] -= 1
        by_instruction[processors[core].position - 1].cycles += 1
        continue
      }

      position = copy processors[core].position
      by_instruction[position].runs += 1
      by_instruction[position].cycles += 1
      instructions += 1
      match processors[core].step(code, u8(core), design.cores) {
        :ran => {}
        :sent(request) => {
          network.send(core, request)
          waiting[core] = position
        }
        :paused(length) => pause_left[core] = length
        :halted(result) => results[core] = result
        :faulted(fault) =>
          faults.push(CoreFault { core: u8(core), position: processors[core].position, fault })
      }
    }

    has_stopped = cycles >= max_cycles or not faults.is_empty() or not results.has(none)
  }

  var memory: Box<Memory> = Box.of([0; memory_words])
  for address, word in network.memory { memory.value[address] = word }
  ending = if faults.first() is some(fault) {
    Ending.faulted(fault)
  } else if results.has(none) {
    :out_of_cycles
  } else {
    :all_halted
  }

  ProfiledRun {
    run: Run { ending, cycles, instructions, results, traffic: network.traffic(), memory },
    profile: Profile { core_cycles: design.cores * cycles, by_instruction, idle_cycles, by_word },
  }
}

fn count_plainly(edit tally: Tally, trip: Trip) {
  tally.requests += 1
  tally.cycles += trip.delay
  if trip.has_merged { tally.merged += 1 }
  tally.missed += trip.misses
  if trip.delay > tally.longest_delay { tally.longest_delay = trip.delay }
}
