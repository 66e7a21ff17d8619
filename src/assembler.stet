// Turns assembly text into a byte program. A line has any of these, in this order:
//
//   again:  faa r2, [counter+r3], r1  ; a label, an instruction and a comment
//
// or else it defines a constant, as in `counter = 8`. A value adds and subtracts numbers and names,
// and may add one register. A constant can only use the names that are defined above it.
must not panic

import ./listing { Listing, SourceLine, blank }
import ./program { Instruction, Op, Operand, Program, Register }

// Lines count from 1.
pub data Mistake { line: Int, message: Text }

// A mistake whose line isn't known yet.
data Problem { message: Text }

type Names = Map<Text, Int>
data Statement { line: Int, text: Str }

// This leaves out the lines, since copying them slows a long program.
pub fn assemble(source: Str) -> Program { translate(source, keeps_lines: false).code }

// Assembles the source, and keeps each instruction's line.
pub fn assemble_listing(source: Str) -> Listing { translate(source, keeps_lines: true) }

fn translate(source: Str, keeps_lines: Bool) -> Listing {
  var names = Names()
  lines = split_lines(source)
  statements = read_statements(lines, edit names)
  code = parse_program(statements, names)
  if not keeps_lines { return Listing { code } }

  Listing {
    code,
    lines: statements.map(each => SourceLine {
      number: each.line,
      text: without_comment(lines[each.line - 1]),
    }),
  }
}

// A line ends with LF, CR LF or a lone CR. `lines` knows the first two.
fn split_lines(source: Str) -> List<Str> {
  if not source.has('\r') { return source.lines() }  // This is quicker than a look at each line.

  var lines = List<Str>()
  for stretch in source.lines() {
    for line in stretch.split('\r') { lines.push(line) }
  }

  lines
}

fn without_comment(line: Str) -> Str { line.cut(';').0.trim() }

fn read_statements(lines: [Str], edit names: Names) -> List<Statement> {
  claim if succeeds {
    every statement in result { 1 <= statement.line <= lines.size }
  }

  var statements = List<Statement>()
  for index, line in lines {
    text = read_names(without_comment(line), statements.size, edit names) catch e {
      fail Mistake { line: index + 1, message: e.message }
    }

    if not text.is_empty() { statements.push(Statement { line: index + 1, text }) }
  }

  statements
}

fn parse_program(statements: [Statement], names: Names) -> Program {
  claim if succeeds { result.instructions.size == statements.size }

  instructions = statements.map(statement => {
    parse_instruction(statement.text, names) catch e {
      fail Mistake { line: statement.line, message: e.message }
    }
  })

  Program(instructions) catch e {
    fail Mistake {
      line: if e.flaw == :empty { 1 } else { statements[e.at].line },
      message: e.flaw.message,
    }
  }
}

// Defines the line's constant or label, and returns what's left of the line.
fn read_names(line: Str, position: Int, edit names: Names) -> Str {
  if line.cut('=') is (name, some(value)) {
    define(edit names, name.trim(), parse_constant(value.trim(), names))
    return ""
  }

  (label, some(rest)) = line.cut(':') else return line
  define(edit names, label.trim(), position)
  rest.trim()
}

fn define(edit names: Names, name: Str, value: Int) {
  is_word = name.bytes.all(c => c.is_letter() or c.is_digit() or c == '_')
  if name.is_empty() or not is_word or name[0].is_digit() or is_register_name(name) {
    fail Problem { message: "'{name}' can't be a name" }
  }

  if names.has(name) { fail Problem { message: "'{name}' is already defined" } }
  names[name] = value
}

fn parse_instruction(text: Str, names: Names) -> Instruction {
  mnemonic = text[..text.find_in(blank) else text.size]
  rest = text[mnemonic.size..].trim()
  op = Op.all.first_where(each => each.mnemonic == mnemonic)
    else fail Problem { message: "there's no instruction '{mnemonic}'" }

  words = rest.split(',').map(word => word.trim())
  if words.size != op.operands.size or words.has("") {
    fail Problem {
      message: "expected {mnemonic} {op.operands.map(each => placeholder(each)).join(", ")}",
    }
  }

  var instruction = Instruction { op }
  for index, operand in op.operands {
    word = words[index]
    match operand {
      :d => instruction.d = parse_register(word)
      :a => instruction.a = parse_register(word)
      :b => instruction.b = parse_register(word)
      :target => instruction.n = i32.wrap(parse_constant(word, names))
      :value | :address => {
        sum = parse_sum(if operand == :address { unbracketed(word) } else { word }, names)
        (instruction.b, instruction.n) = (sum.register else 0, i32.wrap(sum.number))
      }
    }
  }

  instruction
}

table placeholder(operand: Operand) -> Str {
  :d or :a or :b => "REGISTER"
  :value         => "VALUE"
  :address       => "[ADDRESS]"
  :target        => "LABEL"
}

fn unbracketed(word: Str) -> Str {
  word.strip_prefix("[")?.strip_suffix("]")
    else fail Problem { message: "an address needs brackets, as in [{word}]" }
}

fn is_register_name(word: Str) -> Bool {
  word.size > 1 and word[0] == 'r' and word.bytes[1..].all(c => c.is_digit())
}

fn parse_register(word: Str) -> Register {
  if is_register_name(word)
      and word[1..].to_int() is some(number)
      and Register.of(number) is some(register) {
    return register
  }

  fail Problem { message: "expected a register from r0 to r15, not '{word}'" }
}

fn parse_constant(text: Str, names: Names) -> Int {
  sum = parse_sum(text, names)
  if sum.register is not none {
    fail Problem { message: "'{text}' can't use a register here" }
  }

  sum.number
}

// A number can be signed or unsigned, so 0xffffffff is another way to write -1.
type Number = Int where -(1 << 31) <= it < 1 << 32
data Sum { register: Register? = none, number: Number = 0 }

fn parse_sum(text: Str, names: Names) -> Sum {
  var sum = Sum {}
  signed = text.trim().replace("-", "+-")
  for part in (if text.trim().starts_with("-") { signed[1..] } else { signed[..] }).split('+') {
    is_negative = part.starts_with("-")
    term = part.trim_prefix("-").trim()
    if not is_register_name(term) {
      size = parse_term(term, names)
      sum.number = Number.of(if is_negative { sum.number - size } else { sum.number + size })
        else fail Problem { message: "'{text}' doesn't fit in 32 bits" }
    } else if is_negative or sum.register is not none {
      fail Problem { message: "'{text}' can add one register, and can't subtract any" }
    } else {
      sum.register = parse_register(term)
    }
  }

  sum
}

fn parse_term(term: Str, names: Names) -> Number {
  if term.is_empty() { fail Problem { message: "a number or a name is missing" } }
  if not term[0].is_digit() {
    value = names.get(term) else fail Problem { message: "'{term}' isn't defined" }
    return Number.of(value) else fail Problem { message: "'{term}' isn't a number of 32 bits" }
  }

  digits = if term.strip_prefix("0x") is some(hex) {
    hex.parse_digits(16)
  } else {
    term.parse_digits(10)
  }

  if digits is some(number) and Number.of(number) is some(fitting) { return fitting }
  fail Problem { message: "'{term}' isn't a number of 32 bits" }
}
