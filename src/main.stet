// The combnet command. Only this module reads or writes anything.
import cli
import io
import ./network { Cycles, Design }
import ./program
import ./queues { Capacity }
import ./report
import ./requests { Room }
import ./wiring { CoreCount }

// Emulates many cores whose fetch-and-add requests merge on their way to memory.
type Command =
  | run(program: cli.FileOrDash, RunOptions)  // run a byte program with and without merging

data RunOptions {
  cores: CoreCount = 16,      // how many cores run the program
  queue_size: Capacity = 4,   // how many messages fit in each queue
  split_room: Room = 8,       // how many splits each switch can remember
  memory_cycles: Cycles = 2,  // how long a bank takes over each request
  max_cycles: Cycles?,        // stop the cores after this many cycles
}

Command is cli.Cli
RunOptions is cli.Cli { cores as "-n --cores" }

table Exit    | code: u8 {
  bad_program | 1
  unreadable  | 2
  output_lost | 3
}

data Failure { exit: Exit, messages: List<Text> }

fn read(file: cli.FileOrDash) -> List<u8> {
  io.reader_or_stdin(file.path()).read_all() catch e {
    fail Failure { exit: :unreadable, messages: ["{e}"] }
  }
}

fn run(file: cli.FileOrDash, options: RunOptions) {
  bytes = read(file)
  code = program.decode(bytes) catch e {
    fail Failure {
      exit: :bad_program,
      messages: ["not a byte program: instruction {e.at}: {e.flaw.message}"],
    }
  }

  RunOptions { cores, queue_size, split_room, memory_cycles, max_cycles } = options
  comparison =
    report.compare(code, Design { cores, queue_size, split_room, memory_cycles }, max_cycles)
  io.with_stdout(add => add(comparison.text())) catch e {
    fail Failure { exit: :output_lost, messages: ["the report is incomplete: {e}"] }
  }

  problems = comparison.problems()
  if not problems.is_empty() { fail Failure { exit: :bad_program, messages: problems } }
}

fn main() -> u8 {
  command = cli.read<Command>("combnet") catch e { return cli.report(e) }
  match command {
    :run(file, options) => run(file, options)
  } catch failure {
    for message in failure.messages { io.print_error("combnet: {message}") }
    return failure.exit.code
  }

  0
}
