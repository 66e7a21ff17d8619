// The combnet command. Only this module reads or writes anything.
must only panic explicitly

import cli
import io
import ./assembler { Mistake }
import ./listing { Listing }
import ./machine { cycle_limit }
import ./network { Design, MemoryCycles }
import ./profile_report { WordCount }
import ./program
import ./queues { Capacity }
import ./report
import ./requests { Room }
import ./wiring { CoreCount }

// Emulates many cores whose fetch-and-add requests merge on their way to memory.
type Command =
  | run(program: cli.FileOrDash, RunOptions)  // run a program with and without merging
  // show where the cycles go, by instruction and by word
  | profile(program: cli.FileOrDash, RunOptions, ProfileOptions)
  | assemble(source: cli.FileOrDash, AssembleOptions)  // turn assembly text into a byte program

data AssembleOptions {
  out: cli.File?,  // where to save it, in place of standard output
}

data RunOptions {
  cores: CoreCount = 16,            // how many cores run the program
  queue_size: Capacity = 4,         // how many messages fit in each queue
  split_room: Room = 8,             // how many splits each switch can remember
  memory_cycles: MemoryCycles = 2,  // how long a bank takes over each request
  max_cycles: CycleOption?,         // stop the cores after this many cycles (at least 1)
} where max_cycles is not some(given) or given.cycles >= 1, "--max-cycles must be at least 1"

// A number that's too high for an Int is still accepted, since it only means the cycle limit.
data CycleOption { cycles: Int }

CycleOption is Shown {
  fn text(self) -> Text { "{@cycles}" }
}

CycleOption is FromText {
  misfit = "has to be an integer"

  fn read(text: Str) -> CycleOption? {
    if text.to_int() is some(cycles) { return CycleOption { cycles } }
    digits = text.trim_prefix("+")
    if digits.is_empty() or not digits.bytes.all(c => c.is_digit()) { return none }
    CycleOption { cycles: cycle_limit }
  }
}

data ProfileOptions {
  words: WordCount = 10,  // how many words to list
}

fn RunOptions.design(self) -> Design {
  Design {
    cores: @cores,
    queue_size: @queue_size,
    split_room: @split_room,
    memory_cycles: @memory_cycles,
  }
}

Command is cli.Cli
AssembleOptions is cli.Cli { out as "-o --out" }
RunOptions is cli.Cli { cores as "-n --cores", max_cycles as "--max-cycles N" }

table Exit     | code: u8 {
  bad_program  | 1
  bad_argument | 2
  output_lost  | 3
}

data Failure { exit: Exit, messages: List<Text> }

fn file_failure(exit: Exit, error: io.Error) -> Failure { Failure { exit, messages: ["{error}"] } }

fn execute(command: Command) {
  match command {
    :run(file, options) => run(file.path(), options)
    :profile(file, options, shown) => profile(file.path(), options, shown.words)
    :assemble(file, options) => assemble(file.path(), options.out?.path())
  }
}

fn run(file: Path?, options: RunOptions) {
  listing = read_program(file)
  comparison = report.compare(listing.code, options.design(), options.max_cycles?.cycles)
  print_report(comparison.text(listing), comparison.problems(listing))
}

fn profile(file: Path?, options: RunOptions, words: WordCount) {
  listing = read_program(file)
  profiles = profile_report.compare(listing.code, options.design(), options.max_cycles?.cycles)
  print_report(profiles.text(listing, words), profiles.runs.problems(listing))
}

fn print_report(text: Str, take problems: List<Text>) {
  io.with_stdout(add => add(text)) catch e {
    fail Failure { exit: :output_lost, messages: ["the report is incomplete: {e}"] }
  }

  if not problems.is_empty() { fail Failure { exit: :bad_program, messages: problems } }
}

fn read_input(file: Path?) -> List<u8> {
  io.reader_or_stdin(file).read_all() catch e { fail file_failure(:bad_argument, e) }
}

// Every byte program has a 0 byte, in the halt or the jump that ends it.
fn read_program(file: Path?) -> Listing {
  bytes = read_input(file)
  if not bytes.has(0) {
    return assembler.assemble_listing(bytes.utf8_lossy()) catch e { fail bad_assembly(e) }
  }

  code = program.decode(bytes) catch e {
    fail Failure {
      exit: :bad_program,
      messages: ["not a byte program: instruction {e.at}: {e.flaw.message}"],
    }
  }

  Listing { code }
}

fn bad_assembly(mistake: Mistake) -> Failure {
  Failure { exit: :bad_program, messages: ["line {mistake.line}: {mistake.message}"] }
}

// An output is refused before the source is read, so that comes before any mistake in it.
fn assemble(source: Path?, out: Path?) {
  refuse_output(out, source)
  text = read_input(source).utf8_lossy()
  code = assembler.assemble(text) catch e { fail bad_assembly(e) }

  // Text may have been written since, as by a `tee` that feeds standard input.
  if out is some(file) and is_ordinary_file(file) { refuse_text(file) }
  io.save_or_print(out, add => add(code.encode())) catch e { fail file_failure(:output_lost, e) }
}

// Refuses an output that's the source, and then an --out that holds text or might. Each of those is
// a bad argument.
fn refuse_output(out: Path?, source: Path?) {
  output = out else "/dev/stdout"
  if not is_ordinary_file(output) { return }  // A new file, a pipe or a terminal loses nothing.

  // Standard input may have been redirected from the output.
  is_source = io.is_same_file(source else "/dev/stdin", output) catch e {
    fail file_failure(:bad_argument, e)
  }

  if is_source {
    name = if out is none { "standard output" } else { "--out" }
    fail Failure { exit: :bad_argument, messages: ["{name} is the source file"] }
  }

  if out is some(file) { refuse_text(file) }
}

// A path that can't be looked up can't be written either, so it fails as the save would.
fn is_ordinary_file(output: Path) -> Bool {
  existing = io.stat(output) catch e { fail file_failure(:output_lost, e) }
  existing?.kind == :file
}

// A file that can't be read might hold text, so it's refused too, although it could be written.
fn refuse_text(out: Path) {
  is_text = holds_text(out) catch e { fail file_failure(:bad_argument, e) }
  if is_text {
    fail Failure { exit: :bad_argument, messages: ["--out holds text, so it isn't replaced"] }
  }
}

fn holds_text(file: Path) -> Bool {
  var is_empty = true
  for chunk in io.reader(file) {
    if chunk.has(0) { return false }
    is_empty = false
  }

  not is_empty
}

fn main() -> u8 {
  command = cli.read<Command>("combnet") catch e { return cli.report(e) }
  execute(command) catch failure {
    for message in failure.messages { io.print_error("combnet: {message}") }
    return failure.exit.code
  }

  0
}
