// A program, with what the user wrote for each of its instructions.
import ./program { Program }

// What separates the words in a line of assembly.
pub const blank = ascii_set(" \t")

// A line of assembly that has an instruction. `text` is trimmed, and has no comment.
pub data SourceLine { number: Int, text: Text }

// There's a line for each instruction, or none at all in a byte program.
pub data Listing { code: Program, lines: List<SourceLine> = [] }
  where lines.is_empty() or lines.size == code.instructions.size

// Says where an instruction is, for a message.
pub fn Listing.place(self, position: Size) -> Text {
  if @lines.get(position) is some(line) { "line {line.number}" } else { "instruction {position}" }
}
