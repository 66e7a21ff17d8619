// What `run` prints for a program that finishes.
import server/scenarios { CommandResult, run_command, start_command, write_file }
import ../main { in_scene, twice }
import ../program { Instruction, Program }
import ../samples { take_a_number }

// Without merging, the bank takes a request every 2 cycles, so the delays are 7, 9, 11 and 13.
pub const four_cores_report = """
  4 cores, 2 layers, queues of 2, room for 8 splits, 2 cycles at a bank

  == With merging ==
  cores 0-3:  0  1  2  3

  words 8-15:  0  4  0  0  0  0  0  0

                   most  to memory:                     to cores:
  layer  merges  splits  mean queue  busiest  longest  mean queue  busiest  longest
  0           2       1        0.06     0.11        1        0.11     0.11        1
  1           1       1        0.03     0.11        1        0.06     0.11        1

  == Without merging ==
  cores 0-3:  0  3  1  2

  words 8-15:  0  4  0  0  0  0  0  0

                   most  to memory:                     to cores:
  layer  merges  splits  mean queue  busiest  longest  mean queue  busiest  longest
  0           0       0        0.13     0.33        2        0.07     0.07        1
  1           0       0        0.20     0.80        2        0.07     0.13        1

  == Summary ==
                      merging  no merging
  cycles                    9          15
  instructions             12          12
  requests                  4           4
    merged                  3           0
    served by memory        1           4
  shortest delay            7           7
  mean delay             7.00       10.00
  longest delay             7          13

  Speedup from merging: 1.67

  """

test "the whole report for four cores" with scenarios {
  in_scene(() => {
    write_file("in", take_a_number().encode())
    expect run_command("run in -n 4 --queue-size 2") == CommandResult { stdout: four_cores_report }
  })
}

test "the whole report of arithmetic at its edges" with scenarios {
  source = """
    ; Arithmetic at its edges, with one word for each answer.
    set r1, 0x7fffffff
    add r2, r1, 1
    store [0], r2
    div r3, r2, -1
    store [1], r3
    set r4, -7
    div r3, r4, 2
    store [2], r3
    rem r3, r4, 2
    store [3], r3
    shr r3, r4, 33
    store [4], r3
    shl r3, r4, 34
    store [5], r3
    xor r3, r4, 0xffffffff
    store [6], r3
    mul r3, r1, r1
    or r3, r3, 8
    store [65535], r3
    set r0, 5
    halt r0

    """

  design = "1 core, 1 layer, queues of 4, room for 8 splits, 2 cycles at a bank"
  each_run = """
    core 0:  0

    words 0-7:          -2147483648  -2147483648  -3  -1  -4  -28  6  0
    words 65528-65535:            0            0   0   0   0    0  0  9

                     most  to memory:                     to cores:
    layer  merges  splits  mean queue  busiest  longest  mean queue  busiest  longest
    0           0       0        0.08     0.08        1        0.08     0.15        1

    """

  summary = """
    == Summary ==
                        merging  no merging
    cycles                   53          53
    instructions             21          21
    requests                  8           8
      merged                  0           0
      served by memory        8           8
    shortest delay            5           5
    mean delay             5.00        5.00
    longest delay             5           5

    Speedup from merging: 1.00

    """

  in_scene(() => {
    write_file("p.asm", source)
    expect run_command("run p.asm -n 1 --max-cycles 99999999999999999999")
      == CommandResult { stdout: "{twice(design, each_run)}\n{summary}" }
  })
}

test "the whole report of a barrier that was assembled over an older program" with scenarios {
  source = """
    ; The cores meet once. Core c arrives 3c cycles after core 0.
          core r3
          mul r3, r3, 3
          pause r3
          set r1, 1
          cores r2
          faa r5, [0], r1
    wait: faa r4, [0], r0
          jlt r4, r2, wait
          halt r5

    """

  expected = """
    9 cores, 4 layers, queues of 1, room for 1 split, 2 cycles at a bank

    == With merging ==
    cores 0-7:  0  1  2  3  4  5  6  7
    core 8:     8

    words 0-7:  9  0  0  0  0  0  0  0

                     most  to memory:                     to cores:
    layer  merges  splits  mean queue  busiest  longest  mean queue  busiest  longest
    0           0       0        0.03     0.13        1        0.03     0.07        1
    1           0       0        0.03     0.24        1        0.03     0.13        1
    2           0       0        0.03     0.44        1        0.03     0.24        1
    3           8       1        0.03     0.51        1        0.03     0.38        1

    == Without merging ==
    cores 0-7:  0  1  2  3  4  5  6  8
    core 8:     7

    words 0-7:  9  0  0  0  0  0  0  0

                     most  to memory:                     to cores:
    layer  merges  splits  mean queue  busiest  longest  mean queue  busiest  longest
    0           0       0        0.03     0.13        1        0.02     0.05        1
    1           0       0        0.06     0.44        1        0.02     0.10        1
    2           0       0        0.04     0.59        1        0.02     0.19        1
    3           0       0        0.04     0.62        1        0.02     0.32        1

    == Summary ==
                        merging  no merging
    cycles                   55          63
    instructions             91          89
    requests                 23          22
      merged                  8           0
      served by memory       15          22
    shortest delay           11          11
    mean delay            11.96       14.55
    longest delay            14          20

    Speedup from merging: 1.15

    """

  in_scene(() => {
    write_file("p.asm", source)
    write_file("p.bin", [0, 0, 0, 0, 9, 0, 0, 0])
    expect run_command("assemble p.asm -o p.bin") == CommandResult {}
    expect run_command("assemble p.asm -o ./p.asm")
      == CommandResult { exit_code: 2, stderr: "combnet: --out is the source file\n" }
    expect scenarios.read_file("p.asm") == source
    expect run_command("run p.bin -n 9 --queue-size 1 --split-room 1")
      == CommandResult { stdout: expected }
  })
}

test "a program that never touches memory has no delays" with scenarios {
  code = Program([Instruction { op: :halt }])
  in_scene(() => {
    write_file("in", code.encode())
    result = run_command("run in -n 1")
    expect result.exit_code == 0 and result.stdout.contains("core 0:  0\n\nevery word is 0\n")
    expect result.stdout.contains("mean delay                -           -\n")
  })
}

test "a reader that goes away ends the tool with 141" with scenarios {
  in_scene(() => {
    write_file("in", take_a_number().encode())
    process = start_command("run in")
    process.close_output()
    expect process.wait_for_exit(1m) == 141
  })
}

const examples = embed "../../examples/"

// Assembles an example, and returns the report of its run.
fn run_example(name: Str, options: Str) -> Text {
  (_, source) = examples.first_where(((file, _)) => file == name) else panic("no such example")
  write_file("source", source)
  expect run_command("assemble source -o example") == CommandResult {}
  result = run_command("run example {options}")
  expect result.exit_code == 0
  result.stdout
}

test "each example leaves the right words, with and without merging" with scenarios {
  (name, words) = each(
    ("counter.asm", "words 0-7:  3700  0  0"),
    ("private.asm", "words 32-39:  100  100  100  100  100    0"),
    ("barrier.asm", "words 0-7:  370  0  0"),
    ("primes.asm", "words 0-7:  10035  1229  0"),
    ("backoff.asm", "words 0-7:  37  37  37  0"),
  )

  in_scene(() => { expect run_example(name, "-n 37").count(words) == 2 })
}
