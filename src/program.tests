const halt: List<u8> = [0, 0, 0, 0, 0, 0, 0, 0]

test "the format, worked by hand" {
  bytes: List<u8> = [21, 1, 2, 3, 0xfe, 0xff, 0xff, 0xff, 14, 0, 0, 0, 1, 0, 0, 0]
  expect decode(bytes).instructions == [
    Instruction { op: :fetch_and_add, d: 1, a: 2, b: 3, n: -2 },
    Instruction { op: :jump, n: 1 },
  ]
  expect decode(bytes).encode() == bytes
}

// Students' files depend on these.
test "the opcodes keep their numbers" {
  expect Op.all.map(op => op.mnemonic).join(" ")
    == "halt set core cores add sub mul div rem and or xor shl shr jump jeq jne jlt jge load store faa"
      + " pause"
}

test "each flaw is refused, with its position" {
  expect decode([]) fails Invalid { at: 0, flaw: :empty }
  expect decode(halt + [0]) fails Invalid { at: 1, flaw: :truncated }
  expect decode(halt + [23, 0, 0, 0, 0, 0, 0, 0]) fails Invalid { at: 1, flaw: :unknown_opcode }
  expect decode(halt + [4, 16, 0, 0, 0, 0, 0, 0]) fails Invalid { at: 1, flaw: :unknown_register }
  expect decode(halt + [4, 0, 0, 16, 0, 0, 0, 0]) fails Invalid { at: 1, flaw: :unknown_register }
  expect decode(halt + [4, 0, 16, 0, 0, 0, 0, 0]) fails Invalid { at: 1, flaw: :unknown_register }
  expect decode(halt + [0, 1, 0, 0, 0, 0, 0, 0]) fails Invalid { at: 1, flaw: :unused_field }
  expect decode(halt + [14, 0, 0, 0, 2, 0, 0, 0]) fails Invalid { at: 1, flaw: :bad_target }
  expect decode(halt + [14, 0, 0, 0, 0, 0, 0, 128]) fails Invalid { at: 1, flaw: :bad_target }
  expect decode(halt + [15, 0, 0, 0, 0, 0, 0, 0]) fails Invalid { at: 1, flaw: :open_end }
  expect decode(halt + [22, 0, 0, 0, 0, 0, 0, 0]) fails Invalid { at: 1, flaw: :open_end }
  expect decode([22, 1, 0, 0, 0, 0, 0, 0] + halt) fails Invalid { at: 0, flaw: :unused_field }
  expect decode([22, 0, 1, 0, 0, 0, 0, 0] + halt) fails Invalid { at: 0, flaw: :unused_field }
}

test "decoding undoes encoding" (drawn: List<Instruction>) {
  var instructions = drawn.map(each => used_fields(each))
  for edit each in instructions {
    if each.op.operands.has(:target) { each.n = each.n.floor_mod(i32(drawn.size + 1)) }
  }

  instructions.push(Instruction { op: :halt })
  expect decode(Program(instructions).encode()).instructions == instructions
}
