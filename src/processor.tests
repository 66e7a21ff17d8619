import ./program { Op }

// Runs one instruction on core 3 of 5, with these values in r1 and r2. Two halts follow it.
fn after(instruction: Instruction, r1: i32, r2: i32) -> (Outcome, Processor) {
  var processor = Processor()
  processor.write(1, r1)
  processor.write(2, r2)
  code = Program([instruction, Instruction { op: :halt }, Instruction { op: :halt }])
  outcome = processor.step(code, 3, 5)
  (outcome, processor)
}

fn computed(op: Op, left: i32, right: i32) -> i32 {
  (outcome, processor) = after(Instruction { op, d: 3, a: 1, b: 2, n: 1 }, left, right -% 1)
  expect outcome == :ran and processor.position == 1
  processor.registers[3]
}

const lowest = i32.min_value()
const highest = i32.max_value()

test "arithmetic wraps, and division rounds toward 0" {
  expect computed(:set, 1, -4) == -4 and computed(:core, 0, 0) == 3 and computed(:cores, 0, 0) == 5
  expect computed(:add, 2, 3) == 5 and computed(:add, highest, 1) == lowest
  expect computed(:subtract, 2, 3) == -1 and computed(:subtract, lowest, 1) == highest
  expect computed(:multiply, -2, 3) == -6 and computed(:multiply, 65_536, 65_537) == 65_536
  expect computed(:divide, -7, 2) == -3 and computed(:divide, lowest, -1) == lowest
  expect computed(:remainder, -7, 2) == -1 and computed(:remainder, lowest, -1) == 0
}

test "bit operations, where a shift uses the low 5 bits of its count" {
  expect computed(:bit_and, 12, 10) == 8 and computed(:bit_or, 12, 10) == 14
  expect computed(:bit_xor, 12, 10) == 6
  expect computed(:shift_left, 3, 34) == 12 and computed(:shift_left, 3, -1) == lowest
  expect computed(:shift_right, -8, 1) == -4 and computed(:shift_right, 8, 32) == 8
}

test "jumps compare signed numbers" {
  (op, expected) = each(
    (Op.jump, [2, 2, 2]),
    (Op.jump_if_equal, [1, 2, 1]),
    (Op.jump_if_unequal, [2, 1, 2]),
    (Op.jump_if_less, [2, 1, 1]),
    (Op.jump_if_at_least, [1, 2, 2]),
  )

  jump = Instruction { op, a: 1, b: 2, n: 2 }
  expect [i32(-1), 0, 1].map(left => Int(after(jump, left, 0).1.position)) == expected
}

test "r0 stays 0" {
  expect after(Instruction { op: :set, n: 9 }, 0, 0).1.registers[0] == 0
}

test "a memory instruction sends a request, and only a store ignores the reply" {
  (op, kind, operand, r3) = each(
    (Op.load, Kind.load, i32(0), i32(42)),
    (Op.store, Kind.store, i32(7), i32(0)),
    (Op.fetch_and_add, Kind.add, i32(7), i32(42)),
  )

  (outcome, sender) = after(Instruction { op, d: 3, a: 1, b: 2, n: 5 }, 7, 65_530)
  expect outcome == :sent(Request { kind, address: 65_535, operand })

  var processor = copy sender
  processor.receive(42)
  expect processor.registers[3] == r3 and processor.position == 1
}

test "a pause lasts for a register plus a number, and only moves the core on" {
  (r2, n, length) = each((i32(0), i32(0), 0), (-3, 8, 5), (65_534, 1, 65_535), (lowest, lowest, 0))
  (outcome, processor) = after(Instruction { op: :pause, b: 2, n }, 7, r2)
  expect outcome == :paused(length)
  expect processor == Processor { ..after(Instruction { op: :halt }, 7, r2).1, position: 1 }
}

test "a fault stops the core at its instruction" {
  (instruction, fault) = each(
    (Instruction { op: :divide }, Fault.divided_by_zero),
    (Instruction { op: :remainder }, Fault.divided_by_zero),
    (Instruction { op: :load, n: -1 }, Fault.bad_address(-1)),
    (Instruction { op: :store, n: 65_536 }, Fault.bad_address(65_536)),
    (Instruction { op: :pause, n: -1 }, Fault.bad_pause(-1)),
    (Instruction { op: :pause, n: 65_536 }, Fault.bad_pause(65_536)),
  )

  (outcome, processor) = after(instruction, 0, 0)
  expect outcome == :faulted(fault) and processor.position == 0
}
