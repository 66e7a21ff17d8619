import ./program

test "labels, constants, comments and every kind of operand" {
  source = """
    ; A comment may hold : and =
    base = 0x10
    counter = base - 2

    again:\tfaa r2, [counter + r3], r15  ; another
            store [ -1+r1 ], r2
            jlt r1, r2, done
            sub r1, r1, 0xffffffff
            jump again
    done:
            halt -2147483648
    """

  expect assemble(source).instructions == [
    Instruction { op: :fetch_and_add, d: 2, a: 15, b: 3, n: 14 },
    Instruction { op: :store, a: 2, b: 1, n: -1 },
    Instruction { op: :jump_if_less, a: 1, b: 2, n: 5 },
    Instruction { op: :subtract, d: 1, a: 1, n: -1 },
    Instruction { op: :jump, n: 0 },
    Instruction { op: :halt, n: i32.min_value() },
  ]
}

test "a listing has the line of each instruction, with its label and without its comment" {
  source = "; Twice.\r\nn = 2\r\n\r\n top:\tset r1,  n ; why\r\nend:\r\n  halt r1"
  expect assemble_listing(source) == Listing {
    code: assemble(source),
    lines: [
      SourceLine { number: 4, text: "top:\tset r1,  n" },
      SourceLine { number: 6, text: "halt r1" },
    ],
  }
}

test "each mistake is explained, with its line" {
  (line, message) = each(
    ("nop", "there's no instruction 'nop'"),
    ("faa r1, [0]", "expected faa REGISTER, [ADDRESS], REGISTER"),
    ("halt", "expected halt VALUE"),
    ("core r16", "expected a register from r0 to r15, not 'r16'"),
    ("jeq r1, 5, top", "expected a register from r0 to r15, not '5'"),
    ("load r1, 5", "an address needs brackets, as in [5]"),
    ("jump nowhere", "'nowhere' isn't defined"),
    ("jump r1", "'r1' can't use a register here"),
    ("jump 3", "it jumps outside the program"),
    ("set r1, r2+r3", "'r2+r3' can add one register, and can't subtract any"),
    ("set r1, 1-r3", "'1-r3' can add one register, and can't subtract any"),
    ("set r1, 1+", "a number or a name is missing"),
    ("set r1, 4294967296", "'4294967296' isn't a number of 32 bits"),
    ("set r1, -2147483649", "'-2147483649' doesn't fit in 32 bits"),
    ("top = 1", "'top' is already defined"),
    ("r20: halt 0", "'r20' can't be a name"),
    ("é: halt 0", "'é' can't be a name"),
    ("early = end", "'end' isn't defined"),
  )

  expect assemble("top: core r1\n\n{line}\nend: halt 0") fails Mistake { line: 3, message }
}

test "a program needs an end" {
  expect assemble("; nothing") fails Mistake { line: 1, message: "the program is empty" }
  expect assemble("halt 0\ncore r1\n") fails Mistake {
    line: 2,
    message: "the last instruction has to be a halt or a jump",
  }
}

const pieces: List<Text> = [
  "faa ", "halt ", "jump ", "r1", "r", "x", "0x", "9", "é", "[", "]", ",", "+", "-", ":", "=", ";",
  " ", "\n",
]

test "any text is refused, or gives bytes that can be run" (picks: List<u8>, noise: Text) {
  for source in [picks.map(pick => pieces[pick % pieces.size]).join("") + "\nhalt 0", noise] {
    code = assemble(source) catch _ { continue }
    expect program.decode(code.encode()).instructions == code.instructions
  }
}

table LineEnd | text: Str {
  lf          | "\n"
  cr_lf       | "\r\n"
  cr          | "\r"
}

data DrawnLine { halts_with: u8?, comment: Text?, end: LineEnd }

// Other programs end a line at each of these.
const other_breaks = "\u{b}\u{c}\u{1c}\u{1d}\u{1e}\u{85}\u{2028}\u{2029}"

test "each instruction is kept, at its own line, however the lines end" (
  drawn: List<DrawnLine>,
  has_byte_order_mark: Bool,
) {
  var source: Text = if has_byte_order_mark { "\u{feff}" } else { "" }
  var expected = List<SourceLine>()
  for index, line in drawn {
    if line.halts_with is some(result) {
      source.add("halt {result}")
      expected.push(SourceLine { number: index + 1, text: "halt {result}" })
    }

    if line.comment is some(comment) {
      source.add(";{comment.replace("\r", "").replace("\n", "")}{other_breaks}halt 0")
    }

    // Without this, an empty line's LF would make a CR LF with the CR before it.
    if source.ends_with("\r") and line.end == :lf { source.add(" ") }
    source.add(line.end.text)
  }

  expected.push(SourceLine { number: drawn.size + 1, text: "halt 0" })
  code = assemble(expected.map(line => line.text).join("\n"))
  expect assemble_listing(source + "halt 0") == Listing { code, lines: expected }
  expect assemble(source + "halt 0") == code
  expect assemble(source + "fly") fails Mistake {
    line: drawn.size + 1,
    message: "there's no instruction 'fly'",
  }
}
