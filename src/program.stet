// The byte program that every core runs. It's a series of instructions of 8 bytes each:
//
//   byte 0     the opcode
//   byte 1     d, the register that's written
//   byte 2     a, a register that's read
//   byte 3     b, another register that's read
//   bytes 4-7  n, a signed number, lowest byte first
//
// A value or an address is register b plus n. A jump's target is n, counted in instructions from 0.
// A field that an instruction doesn't use has to be 0.
must not panic

pub const instruction_size = 8
pub const register_count = 16

pub type Register = u8 where it < register_count
pub type Operand = d | a | b | value | address | target

// An opcode is its row's position, from 0, so add new rows only at the end.
pub table Op       | mnemonic: Str | operands: [Operand] {
  halt             | "halt"        | [:value]
  set              | "set"         | [:d, :value]
  core             | "core"        | [:d]
  cores            | "cores"       | [:d]
  add              | "add"         | [:d, :a, :value]
  subtract         | "sub"         | [:d, :a, :value]
  multiply         | "mul"         | [:d, :a, :value]
  divide           | "div"         | [:d, :a, :value]
  remainder        | "rem"         | [:d, :a, :value]
  bit_and          | "and"         | [:d, :a, :value]
  bit_or           | "or"          | [:d, :a, :value]
  bit_xor          | "xor"         | [:d, :a, :value]
  shift_left       | "shl"         | [:d, :a, :value]
  shift_right      | "shr"         | [:d, :a, :value]
  jump             | "jump"        | [:target]
  jump_if_equal    | "jeq"         | [:a, :b, :target]
  jump_if_unequal  | "jne"         | [:a, :b, :target]
  jump_if_less     | "jlt"         | [:a, :b, :target]
  jump_if_at_least | "jge"         | [:a, :b, :target]
  load             | "load"        | [:d, :address]
  store            | "store"       | [:address, :a]
  fetch_and_add    | "faa"         | [:d, :address, :a]
  pause            | "pause"       | [:value]
}

pub data Instruction { op: Op, d: Register = 0, a: Register = 0, b: Register = 0, n: i32 = 0 }

pub table Flaw     | message: Str {
  empty            | "the program is empty"
  truncated        | "it has fewer than 8 bytes"
  unknown_opcode   | "there's no such opcode"
  unknown_register | "the registers are r0 to r15"
  unused_field     | "a field that it doesn't use isn't 0"
  bad_target       | "it jumps outside the program"
  open_end         | "the last instruction has to be a halt or a jump"
}

// `at` is the instruction's position.
pub data Invalid { at: Int, flaw: Flaw }

pub type Program { pub readonly instructions: List<Instruction> }
  // A core can't leave the program, by a jump or by running off its end.
  claim @instructions.size > 0 and not falls_through(@instructions[@instructions.size - 1].op)
  claim every instruction in @instructions { stays_inside(instruction, @instructions.size) }

fn falls_through(op: Op) -> Bool { op is not (:halt | :jump) }

fn stays_inside(instruction: Instruction, size: Int) -> Bool {
  not instruction.op.operands.has(:target) or 0 <= instruction.n < size
}

pub fn Program.new(take instructions: List<Instruction>) -> Program {
  last = instructions.last() else fail Invalid { at: 0, flaw: :empty }
  if instructions.find_where(each => not stays_inside(each, instructions.size)) is some(at) {
    fail Invalid { at, flaw: :bad_target }
  }

  if falls_through(last.op) { fail Invalid { at: instructions.size - 1, flaw: :open_end } }
  Program { instructions }
}

pub fn decode(bytes: [u8]) -> Program {
  count = bytes.size / instruction_size
  var instructions = List<Instruction>()
  for at in 0..count {
    start = at * instruction_size
    instruction = decode_instruction(bytes[start..start + instruction_size]) catch flaw {
      fail Invalid { at, flaw }
    }

    instructions.push(instruction)
  }

  if bytes.size % instruction_size != 0 { fail Invalid { at: count, flaw: :truncated } }
  Program(instructions)
}

fn decode_instruction(bytes: [u8]) -> Instruction {
  require bytes.size == instruction_size

  instruction = Instruction {
    op: Op.all.get(bytes[0]) else fail Flaw.unknown_opcode,
    d: Register.of(bytes[1]) else fail Flaw.unknown_register,
    a: Register.of(bytes[2]) else fail Flaw.unknown_register,
    b: Register.of(bytes[3]) else fail Flaw.unknown_register,
    n: i32.wrap(bytes.load_le32(4)),
  }

  if instruction != used_fields(instruction) { fail Flaw.unused_field }
  instruction
}

fn used_fields(instruction: Instruction) -> Instruction {
  var used = Instruction { op: instruction.op }
  for operand in instruction.op.operands {
    match operand {
      :d => used.d = instruction.d
      :a => used.a = instruction.a
      :b => used.b = instruction.b
      :value | :address => (used.b, used.n) = (instruction.b, instruction.n)
      :target => used.n = instruction.n
    }
  }

  used
}

pub fn Program.encode(self) -> List<u8> {
  var bytes = List<u8>()
  for instruction in @instructions {
    bytes.extend([u8(Int(instruction.op)), instruction.d, instruction.a, instruction.b])
    bytes.put_le32(u32.wrap(instruction.n))
  }

  bytes
}
