// Programs that are made from a seed, for the machine's tests.
import random
import ./program { Instruction, Op, Program }

pub type Style = busy | pausing

pub fn Style.program(self, seed: u32) -> Program {
  match self {
    :busy => busy_program(seed)
    :pausing => pausing_program(seed)
  }
}

const busy_ops: List<Op> = [
  :fetch_and_add,
  :fetch_and_add,
  :fetch_and_add,
  :fetch_and_add,
  :load,
  :store,
  :add,
  :bit_and,
  :remainder,
  :jump_if_less,
  :jump_if_equal,
]

// Generated instructions nearly all fault at once. These use a few words, and branch on the
// replies.
pub fn busy_program(seed: u32) -> Program {
  var rng = random.new(seed), instructions: List<Instruction> = [Instruction { op: :core, d: 1 }]
  size = 2 + rng.below(12)
  while instructions.size < size {
    op = busy_ops[rng.below(busy_ops.size)]
    instructions.push(Instruction {
      op,
      d: u8(2 + rng.below(2)),
      a: u8(rng.below(4)),
      b: if rng.below(3) == 0 { u8(rng.below(4)) } else { 0 },
      n: if op.operands.has(:target) {
        i32(rng.below(size + 1))
      } else {
        [i32(0), 1, 1, 1, 257][rng.below(5)]
      },
    })
  }

  Program(instructions + [Instruction { op: :halt, b: 2 }])
}

// Turns about a third of a busy program's instructions into pauses. Their lengths come from the
// core's number or from a reply, so they overlap in many ways, and a few are out of range.
pub fn pausing_program(seed: u32) -> Program {
  var rng = random.new(~seed), instructions = copy busy_program(seed).instructions
  for at in 1..instructions.size - 1 {
    if rng.below(3) == 0 {
      n = [i32(-1), 0, 0, 1, 2, 7, 30][rng.below(7)]
      instructions[at] = Instruction { op: :pause, b: u8(rng.below(3)), n }
    }
  }

  Program(instructions)
}

// Every jump goes forward, so the program ends by itself.
pub fn without_loops(code: Program) -> Program {
  var instructions = copy code.instructions
  for at, each in code.instructions {
    if each.op.operands.has(:target) { instructions[at].n = max(each.n, i32(at + 1)) }
  }

  Program(instructions)
}
