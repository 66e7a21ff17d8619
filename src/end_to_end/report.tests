// What `run` prints for a program that finishes.
import server/scenarios { CommandResult, run_command, start_command, write_file }
import ../main { in_scene }
import ../program { Instruction, Program }
import ../samples { take_a_number }

// Without merging, the bank takes a request every 2 cycles, so the delays are 7, 9, 11 and 13.
pub const four_cores_report = """
  4 cores, 2 layers, queues of 2, room for 8 splits, 2 cycles at a bank

  == With merging ==
  cores 0-3:  0  1  2  3

  words 8-15:  0  4  0  0  0  0  0  0

                   most  to memory:                     to cores:
  layer  merges  splits  mean queue  busiest  longest  mean queue  busiest  longest
  0           2       1        0.06     0.11        1        0.11     0.11        1
  1           1       1        0.03     0.11        1        0.06     0.11        1

  == Without merging ==
  cores 0-3:  0  3  1  2

  words 8-15:  0  4  0  0  0  0  0  0

                   most  to memory:                     to cores:
  layer  merges  splits  mean queue  busiest  longest  mean queue  busiest  longest
  0           0       0        0.13     0.33        2        0.07     0.07        1
  1           0       0        0.20     0.80        2        0.07     0.13        1

  == Summary ==
                      merging  no merging
  cycles                    9          15
  instructions             12          12
  requests                  4           4
    merged                  3           0
    served by memory        1           4
  shortest delay            7           7
  mean delay             7.00       10.00
  longest delay             7          13

  Speedup from merging: 1.67

  """

test "the whole report for four cores" with scenarios {
  in_scene(() => {
    write_file("in", take_a_number().encode())
    expect run_command("run in -n 4 --queue-size 2") == CommandResult { stdout: four_cores_report }
  })
}

test "a program that never touches memory has no delays" with scenarios {
  code = Program([Instruction { op: :halt }])
  in_scene(() => {
    write_file("in", code.encode())
    result = run_command("run in -n 1")
    expect result.exit_code == 0 and result.stdout.contains("core 0:  0\n\nevery word is 0\n")
    expect result.stdout.contains("mean delay                -           -\n")
  })
}

test "a reader that goes away ends the tool with 141" with scenarios {
  in_scene(() => {
    write_file("in", take_a_number().encode())
    process = start_command("run in")
    process.close_output()
    expect process.wait_for_exit(1m) == 141
  })
}

const examples = embed "../../examples/"

// Assembles an example, and returns the report of its run.
fn run_example(name: Str, options: Str) -> Text {
  (_, source) = examples.first_where(((file, _)) => file == name) else panic("no such example")
  write_file("source", source)
  expect run_command("assemble source -o example") == CommandResult {}
  result = run_command("run example {options}")
  expect result.exit_code == 0
  result.stdout
}

test "each example leaves the right words, with and without merging" with scenarios {
  (name, words) = each(
    ("counter.asm", "words 0-7:  3700  0  0"),
    ("private.asm", "words 32-39:  100  100  100  100  100    0"),
    ("barrier.asm", "words 0-7:  370  0  0"),
    ("primes.asm", "words 0-7:  10035  1229  0"),
    ("backoff.asm", "words 0-7:  37  37  37  0"),
  )

  in_scene(() => { expect run_example(name, "-n 37").count(words) == 2 })
}
