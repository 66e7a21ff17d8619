import ./drawn_programs { Style, busy_program, pausing_program, without_loops }
import ./plain_machine { plain_run }
import ./profile { Cost, Tally }
import ./program { Instruction }
import ./requests { Room }
import ./samples { Buffers, SomeCores, design_for, take_a_number }
import ./wiring { CoreCount }

// How a run ends

test "every core gets a different number, with any count of cores" {
  for cores in 1..=max_lines {
    for split_room in [0, 1] {
      done = run(take_a_number(), design_for(cores, split_room), none)
      expect done.ending == :all_halted and done.instructions == 3 * cores
      expect done.results.filter_map(each => each).sorted() == List.filled_by(cores, i => i32(i))
      expect done.memory.value[9] == cores
    }
  }
}

// The request is sent in cycle 2 and takes 5, and the core halts in the cycle that it's answered.
test "a run that ends in its last allowed cycle has finished" {
  expect run(take_a_number(), design_for(1, 8), none).cycles == 7
  expect run(take_a_number(), design_for(1, 8), 7).ending == :all_halted
  expect run(take_a_number(), design_for(1, 8), 6).ending == :out_of_cycles
}

test "a run that's cut short still answers its requests" {
  done = run(take_a_number(), design_for(4, 0), 2)
  expect done.ending == :out_of_cycles and done.instructions == 8
  expect done.results == [none, none, none, none]
  expect done.traffic.delays.count == 4 and done.memory.value[9] == 4
}

test "a fault stops cores that would never halt, and the lowest core's is reported" {
  code = Program([
    Instruction { op: :core, d: 1 },
    Instruction { op: :multiply, d: 1, a: 1, n: 40_000 },
    Instruction { op: :load, b: 1 },
    Instruction { op: :jump, n: 2 },
  ])

  done = run(code, design_for(4, 8), none)
  expect done.ending == :faulted(CoreFault { core: 2, position: 2, fault: :bad_address(80_000) })
  expect done.traffic.delays.count == 2
}

// Core 1 runs on while core 0 pauses, so it's ahead of it in the list of running cores.
test "the lowest core's fault is reported, whichever began to run first" {
  code = Program([
    Instruction { op: :core, d: 1 },
    Instruction { op: :jump_if_equal, a: 1, n: 3 },
    Instruction { op: :jump, n: 4 },
    Instruction { op: :pause },
    Instruction { op: :divide },
    Instruction { op: :halt },
  ])

  expect check_run(code, design_for(2, 8), 10)
    == :faulted(CoreFault { core: 0, position: 4, fault: :divided_by_zero })
}

test "any program runs without a crash, and each request is served or merged" (
  drawn: List<Instruction>,
  cores: SomeCores,
  split_room: Room,
) {
  var instructions = drawn + [Instruction { op: :jump }]
  for edit each in instructions {
    if each.op.operands.has(:target) { each.n = each.n.floor_mod(i32(drawn.size + 1)) }
  }

  traffic = run(Program(instructions), design_for(cores, split_room), 300).traffic
  expect traffic.served + traffic.layers.sum(layer => layer.merges) == traffic.delays.count
}

// Pauses

fn pause_for(cycles: i32) -> Program {
  Program([Instruction { op: :pause, n: cycles }, Instruction { op: :halt, n: 7 }])
}

test "a pause is one instruction, and the next comes after its cycles" {
  (length, cycles) = each((i32(0), 2), (1, 3), (5, 7), (65_535, 65_537))
  cores = each(1, 256)
  done = run(pause_for(length), design_for(cores, 8), none)
  expect done.ending == :all_halted and done.cycles == cycles and done.instructions == 2 * cores
  expect done.results.all(result => result == 7) and done.traffic.delays.count == 0
}

test "the cycle limit stops a core that's pausing" {
  limit = each(1..=6)
  done = run(pause_for(5), design_for(1, 8), limit)
  expect done.ending == :out_of_cycles and done.cycles == limit and done.results == [none]
}

// Core 1 begins its pause in cycle 3, as core 0 sends a load that's answered in cycle 8.
test "a pause that's cut short has its cycles up to the stop, and the rest are idle" {
  code = Program([
    Instruction { op: :core, d: 1 },
    Instruction { op: :jump_if_equal, a: 1, n: 3 },
    Instruction { op: :pause, n: 100 },
    Instruction { op: :load },
    Instruction { op: :divide },
    Instruction { op: :halt },
  ])

  (limit, cycles, pausing, idle) = each((3, 8, 1, 6), (5, 8, 3, 4), (1000, 8, 6, 0))
  profiled = profile(code, design_for(2, 8), limit)
  expect profiled.run.cycles == cycles and profiled.profile.idle_cycles == idle
  expect profiled.profile.by_instruction[2] == Cost { runs: 1, cycles: pausing }
}

// A core's pause is `stride` longer than that of the core before it, modulo 65,536.
data Backoff { base: u16, stride: u16 }
type Backoffs = List<Backoff> where it.size <= 8

test "long pauses take their own cycles, however they overlap" (
  backoffs: Backoffs,
  cores: CoreCount,
) {
  var instructions: List<Instruction> = [Instruction { op: :core, d: 1 }]
  var halts_in = List.filled(cores, 2)
  for backoff in backoffs {
    instructions.extend([
      Instruction { op: :multiply, d: 2, a: 1, n: backoff.stride },
      Instruction { op: :add, d: 2, a: 2, n: backoff.base },
      Instruction { op: :bit_and, d: 2, a: 2, n: 65_535 },
      Instruction { op: :pause, b: 2 },
    ])

    for core in 0..cores {
      halts_in[core] += 4 + (core * backoff.stride + backoff.base) % 65_536
    }
  }

  code = Program(instructions + [Instruction { op: :halt }])
  profiled = profile(code, design_for(cores, 8), none)
  expect profiled.run == run(code, design_for(cores, 8), none)
  expect profiled.run.ending == :all_halted and profiled.run.cycles == halts_in.max()
  expect profiled.profile.idle_cycles == cores * profiled.run.cycles - halts_in.sum()
}

// Against the plain machine

// Checks a run against the plain one, both with a profile and without, and returns how it ended.
fn check_run(code: Program, design: Design, max_cycles: Int) -> Ending {
  plain = plain_run(code, design, max_cycles)
  profiled = profile(code, design, max_cycles)
  expect run(code, design, max_cycles) == plain.run
  expect profiled == plain
  check_totals(profiled, design)
  plain.run.ending
}

// Checks that both of a profile's tables add up to the figures in the run's summary.
fn check_totals(profiled: ProfiledRun, design: Design) {
  Profile { by_instruction, idle_cycles, by_word, .. } = profiled.profile
  Run { cycles, instructions, traffic, .. } = profiled.run
  expect by_instruction.sum(cost => cost.cycles) + idle_cycles == design.cores * cycles
  expect by_instruction.sum(cost => cost.runs) == instructions

  used_words = by_word.filter(tally => tally != Tally {})
  for tallies in [by_instruction.map(cost => cost.tally), used_words] {
    expect tallies.sum(tally => tally.requests) == traffic.delays.count
    expect tallies.sum(tally => tally.cycles) == traffic.delays.total
    expect tallies.sum(tally => tally.merged) == traffic.layers.sum(layer => layer.merges)
    expect (tallies.map(tally => tally.longest_delay).max() else 0) == traffic.delays.longest
  }

  expect by_instruction.sum(cost => cost.tally.missed) == used_words.sum(tally => tally.missed)
}

type SomeCycles = Int where 1 <= it <= 30
type ManyCycles = Int where 1 <= it <= 400

// With slow banks the cores mostly wait, so the real machine skips many cycles. An early limit
// stops a run while banks are at work and cores are pausing.
test "a drawn run agrees with a plain one, however slow its banks are and wherever it's stopped" (
  cores: SomeCores,
  buffers: Buffers,
  slow_cycles: SomeCycles,
  early_limit: SomeCycles,
  any_limit: ManyCycles,
  seed: u32,
) {
  style = each(Style.all)
  quick_banks = buffers.design(cores)
  slow_banks = Design { ..quick_banks, memory_cycles: slow_cycles }

  // A test as slow as this is given few inputs, so it makes several programs from each.
  for offset in 0..5 {
    code = style.program(seed +% u32(offset))
    _ = check_run(code, quick_banks, early_limit)
    _ = check_run(code, quick_banks, 150)
    _ = check_run(code, slow_banks, early_limit)
    _ = check_run(code, slow_banks, any_limit)
  }
}

test "runs that halt, fault and reach the cycle limit each agree with a plain one" {
  style = each(Style.all)
  design = Design { cores: 11, queue_size: 2, split_room: 2, memory_cycles: 2 }
  endings = List.filled_by(40, seed => check_run(style.program(u32(seed)), design, 150))
  expect endings.has(:all_halted) and endings.has(:out_of_cycles)
  expect endings.any(ending => {
    ending is :faulted(at) and (style == :busy or at.fault is :bad_pause(_))
  })
}

test "a run on hundreds of cores agrees with a plain one" {
  (cores, queue_size, split_room) = each((256, 2, 1), (130, 256, 0))
  design = Design { cores, queue_size, split_room, memory_cycles: 2 }
  _ = check_run(busy_program(u32(each(0..3))), design, 60)
}

test "a run in which hundreds of cores wake at different times agrees with a plain one" {
  code = Program([
    Instruction { op: :core, d: 1 },
    Instruction { op: :remainder, d: 2, a: 1, n: 37 },
    Instruction { op: :pause, b: 2 },
    Instruction { op: :fetch_and_add, d: 2, a: 1 },
    Instruction { op: :jump, n: 1 },
  ])

  expect check_run(code, design_for(256, 8), 30) == :out_of_cycles
}

// Banks that are too slow for the plain machine

test "a profile adds up when a stopped run skips billions of cycles" (seed: u32, cores: SomeCores) {
  design = Design { cores, queue_size: 2, split_room: 1, memory_cycles: 1_000_000_000 }
  profiled = profile(busy_program(seed), design, 20)
  expect profiled.run == run(busy_program(seed), design, 20)
  check_totals(profiled, design)
}

const slow = 10_000_000  // far longer than all else that a generated program does

type SlowerCycles = Int where slow <= it <= 1_000_000_000

// Things then happen in the same order, so each total grows in step with the banks' time. A machine
// that emulated each cycle of any wait would never finish this test.
test "making slow banks slower only stretches the waits" (
  cores: SomeCores,
  buffers: Buffers,
  memory_cycles: SlowerCycles,
  seed: u32,
) {
  code = without_loops(pausing_program(seed))
  design = Design { ..buffers.design(cores), memory_cycles }
  first = run(code, Design { ..design, memory_cycles: slow }, none)
  second = run(code, Design { ..design, memory_cycles: slow + 1 }, none)
  profiled = profile(code, design, none)
  expect profiled.run == run(code, design, none)
  expect Run { ..profiled.run, cycles: first.cycles, traffic: first.traffic } == first
  check_totals(profiled, design)
  for at, total in time_totals(first) {
    growth = time_totals(second)[at] - total
    expect time_totals(profiled.run)[at] == total + growth * (memory_cycles - slow)
  }
}

fn time_totals(done: Run) -> List<Int> {
  [done.cycles, done.traffic.delays.total, done.traffic.delays.longest]
    + done.traffic.layers.flat_map(layer => [layer.to_memory.total, layer.to_cores.total])
}
