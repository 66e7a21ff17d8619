import ./program { Instruction }
import ./requests { Room }
import ./wiring { CoreCount }

fn design_for(cores: CoreCount, split_room: Room) -> Design {
  Design { cores, queue_size: 4, split_room, memory_cycles: 2 }
}

fn take_a_number() -> Program {
  Program([
    Instruction { op: :set, d: 1, n: 1 },
    Instruction { op: :fetch_and_add, d: 2, a: 1, n: 9 },
    Instruction { op: :halt, b: 2 },
  ])
}

test "every core gets a different number, with any count of cores" {
  for cores in 1..=max_lines {
    for split_room in [0, 1] {
      done = run(take_a_number(), design_for(cores, split_room), none)
      expect done.ending == :all_halted and done.instructions == 3 * cores
      expect done.results.filter_map(each => each).sorted() == List.filled_by(cores, i => i32(i))
      expect done.memory.value[9] == cores
    }
  }
}

// The request is sent in cycle 2 and takes 5, and the core halts in the cycle that it's answered.
test "a run that ends in its last allowed cycle has finished" {
  expect run(take_a_number(), design_for(1, 8), none).cycles == 7
  expect run(take_a_number(), design_for(1, 8), 7).ending == :all_halted
  expect run(take_a_number(), design_for(1, 8), 6).ending == :out_of_cycles
}

test "a run that's cut short still answers its requests" {
  done = run(take_a_number(), design_for(4, 0), 2)
  expect done.ending == :out_of_cycles and done.instructions == 8
  expect done.results == [none, none, none, none]
  expect done.traffic.delays.count == 4 and done.memory.value[9] == 4
}

test "a fault stops cores that would never halt, and the lowest core's is reported" {
  code = Program([
    Instruction { op: :core, d: 1 },
    Instruction { op: :multiply, d: 1, a: 1, n: 40_000 },
    Instruction { op: :load, b: 1 },
    Instruction { op: :jump, n: 2 },
  ])

  done = run(code, design_for(4, 8), none)
  expect done.ending == :faulted(CoreFault { core: 2, position: 2, fault: :bad_address(80_000) })
  expect done.traffic.delays.count == 2
}

type SomeCores = Int where 1 <= it <= 20

test "any program runs without a crash, and each request is served or merged" (
  drawn: List<Instruction>,
  cores: SomeCores,
  split_room: Room,
) {
  var instructions = drawn + [Instruction { op: :jump }]
  for edit each in instructions {
    if each.op.operands.has(:target) { each.n = each.n.floor_mod(i32(drawn.size + 1)) }
  }

  traffic = run(Program(instructions), design_for(cores, split_room), 300).traffic
  expect traffic.served + traffic.layers.sum(layer => layer.merges) == traffic.delays.count
}
