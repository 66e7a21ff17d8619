// These tests run the real main on a simulated machine.
import server/scenarios { CommandResult, run_command, start_command, write_file }
import ./program { Instruction, Program }

const take_a_number: List<Instruction> = [
  Instruction { op: :set, d: 1, n: 1 },
  Instruction { op: :fetch_and_add, d: 2, a: 1, n: 9 },
  Instruction { op: :halt, b: 2 },
]

// Runs a test's commands on a machine whose file "in" has this program.
fn with_program(instructions: List<Instruction>, scene: fn()) {
  bytes = Program(instructions).encode()
  scenarios.run(main, autostart: false, () => {
    write_file("in", bytes)
    scene()
  })
}

// Without merging, the bank takes a request every 2 cycles, so the delays are 7, 9, 11 and 13.
const four_cores_report = """
  4 cores, 2 layers, queues of 2, room for 8 splits, 2 cycles at a bank

  == With merging ==
  cores 0-3:  0  1  2  3

  words 8-15:  0  4  0  0  0  0  0  0

                   most  to memory:                     to cores:
  layer  merges  splits  mean queue  busiest  longest  mean queue  busiest  longest
  0           2       1        0.06     0.11        1        0.11     0.11        1
  1           1       1        0.03     0.11        1        0.06     0.11        1

  == Without merging ==
  cores 0-3:  0  3  1  2

  words 8-15:  0  4  0  0  0  0  0  0

                   most  to memory:                     to cores:
  layer  merges  splits  mean queue  busiest  longest  mean queue  busiest  longest
  0           0       0        0.13     0.33        2        0.07     0.07        1
  1           0       0        0.20     0.80        2        0.07     0.13        1

  == Summary ==
                      merging  no merging
  cycles                    9          15
  instructions             12          12
  requests                  4           4
    merged                  3           0
    served by memory        1           4
  shortest delay            7           7
  mean delay             7.00       10.00
  longest delay             7          13

  Speedup from merging: 1.67

  """

test "the whole report for four cores" with scenarios {
  with_program(take_a_number, () => {
    expect run_command("run in -n 4 --queue-size 2") == CommandResult { stdout: four_cores_report }
  })
}

test "each option reaches the machine" with scenarios {
  with_program(take_a_number, () => {
    text = run_command("run in -n 9 --queue-size 1 --split-room 0 --memory-cycles 1000").stdout
    expect text.starts_with("9 cores, 4 layers, queues of 1, room for 0 splits, 1,000 cycles at")
    expect text.contains("\ncore 8: ")
    expect text.ends_with(
      "longest delay          9,009       9,009\n\nSpeedup from merging: 1.00\n"
    )
  })
}

test "the largest options reach the machine" with scenarios {
  with_program(take_a_number, () => {
    text = run_command("run in -n 256 --queue-size 256 --split-room 256").stdout
    expect text.starts_with("256 cores, 8 layers, queues of 256, room for 256 splits, 2 cycles at")
  })
}

test "a program that never touches memory has no delays" with scenarios {
  with_program([Instruction { op: :halt }], () => {
    result = run_command("run in -n 1")
    expect result.exit_code == 0 and result.stdout.contains("core 0:  0\n\nevery word is 0\n")
    expect result.stdout.contains("mean delay                -           -\n")
  })
}

test "a run that doesn't finish is still reported, but has no speedup" with scenarios {
  with_program(take_a_number, () => {
    result = run_command("run in -n 4 --max-cycles 9")
    expect result.exit_code == 1
    expect result.stderr
      == "combnet: without merging, some cores hadn't halted at the cycle limit\n"
    expect result.stdout.contains("Stopped: some cores") and not result.stdout.contains("Speedup")
    expect result.stdout.contains("cores 0-3:  0  -  -  -\n")
  })
}

test "a fault names its core and its instruction" with scenarios {
  (instruction, what) = each(
    (Instruction { op: :divide }, "divided by 0"),
    (Instruction { op: :load, n: -1 }, "used address -1, outside 0 to 65535"),
    (Instruction { op: :pause, n: -1 }, "asked for a pause of -1, outside 0 to 65535"),
  )

  with_program([Instruction { op: :set }, instruction, Instruction { op: :halt }], () => {
    result = run_command("run in")
    why = "core 0 at instruction 1 {what}"
    expect result.exit_code == 1
    expect result.stderr == "combnet: with merging, {why}\ncombnet: without merging, {why}\n"
  })
}

const two_cores_report = """
  2 cores, 1 layer, queues of 4, room for 8 splits, 2 cycles at a bank

  == With merging ==
  cores 0-1:  0  5

  words 0-7:  0  0  0  10  0  0  0  0

                   most  to memory:                     to cores:
  layer  merges  splits  mean queue  busiest  longest  mean queue  busiest  longest
  0           1       1        0.07     0.14        1        0.14     0.14        1

  == Without merging ==
  cores 0-1:  0  5

  words 0-7:  0  0  0  10  0  0  0  0

                   most  to memory:                     to cores:
  layer  merges  splits  mean queue  busiest  longest  mean queue  busiest  longest
  0           0       0        0.22     0.44        2        0.11     0.11        1

  == Summary ==
                      merging  no merging
  cycles                    7           9
  instructions              6           6
  requests                  2           2
    merged                  1           0
    served by memory        1           2
  shortest delay            5           5
  mean delay             5.00        6.00
  longest delay             5           7

  Speedup from merging: 1.29

  """

test "assembly text is run as its bytes are" with scenarios {
  with_program(take_a_number, () => {
    write_file("p.asm", "set r1, 5\nfaa r2, [3], r1\nhalt r2\n")
    expect run_command("run p.asm -n 2") == CommandResult { stdout: two_cores_report }
    expect run_command("assemble p.asm -o p") == CommandResult {}
    expect run_command("run p -n 2") == CommandResult { stdout: two_cores_report }
  })
}

test "with assembly text, a fault names its line" with scenarios {
  with_program(take_a_number, () => {
    result = run_command("run -", input: "; Oops.\nset r1, 1\n\ndiv r1, r1, 0\nhalt 0")
    why = "core 0 at line 4 divided by 0"
    expect result.exit_code == 1 and result.stdout.count("==\nStopped: {why}\n") == 2
    expect result.stderr == "combnet: with merging, {why}\ncombnet: without merging, {why}\n"
  })
}

test "a mistake in assembly text is reported as assemble reports it" with scenarios {
  (source, message) = each(
    ("set r1, 1\n\nfaa r2, [nowhere], r1\nhalt r2\n", "line 3: 'nowhere' isn't defined"),
    ("", "line 1: the program is empty"),
  )

  with_program(take_a_number, () => {
    for command in ["assemble", "run", "profile"] {
      expect run_command("{command} -", input: source)
        == CommandResult { exit_code: 1, stderr: "combnet: {message}\n" }
    }
  })
}

test "bad input and bad options are refused" with scenarios {
  with_program(take_a_number, () => {
    expect run_command("run -", input: "halt r1\0") == CommandResult {
      exit_code: 1,
      stderr: "combnet: not a byte program: instruction 0: there's no such opcode\n",
    }

    expect run_command("run x")
      == CommandResult { exit_code: 2, stderr: "combnet: \"x\": no such file or folder\n" }
    for option in [
      "-n 0",
      "-n 257",
      "--queue-size 0",
      "--split-room 257",
      "--memory-cycles 0",
      "--max-cycles 0",
      "--memory-cycles 1000000001",
    ] {
      expect run_command("run in {option}").exit_code == 2
    }
  })
}

test "a reader that goes away ends the tool with 141" with scenarios {
  with_program(take_a_number, () => {
    process = start_command("run in")
    process.close_output()
    expect process.wait_for_exit(1m) == 141
  })
}

test "assemble saves the bytes, and leaves files alone if it can't" with scenarios {
  with_program(take_a_number, () => {
    write_file("a.asm", "set r1, 1\nfaa r2, [9], r1\nhalt r2\n")
    expect run_command("assemble a.asm -o out") == CommandResult {}
    expect run_command("assemble - -o out", input: "halt 0\nfly")
      == CommandResult { exit_code: 1, stderr: "combnet: line 2: there's no instruction 'fly'\n" }
    expect scenarios.read_file_bytes("out") == scenarios.read_file_bytes("in")
    expect run_command("assemble a.asm -o ./a.asm")
      == CommandResult { exit_code: 2, stderr: "combnet: --out is the source file\n" }
    expect run_command("assemble a.asm -o nowhere/out").exit_code == 3
  })
}

const examples = embed "../examples/"

// Assembles an example, and returns the report of its run.
fn run_example(name: Str, options: Str) -> Text {
  (_, source) = examples.first_where(((file, _)) => file == name) else panic("no such example")
  write_file("source", source)
  expect run_command("assemble source -o example") == CommandResult {}
  result = run_command("run example {options}")
  expect result.exit_code == 0
  result.stdout
}

test "each example leaves the right words, with and without merging" with scenarios {
  (name, words) = each(
    ("counter.asm", "words 0-7:  3700  0  0"),
    ("private.asm", "words 32-39:  100  100  100  100  100    0"),
    ("barrier.asm", "words 0-7:  370  0  0"),
    ("primes.asm", "words 0-7:  10035  1229  0"),
    ("backoff.asm", "words 0-7:  37  37  37  0"),
  )

  with_program(take_a_number, () => { expect run_example(name, "-n 37").count(words) == 2 })
}

test "profile has the messages and exit codes of run" with scenarios {
  arguments = each("in", "in -n 4 --max-cycles 9", "fault.asm", "damaged", "missing")
  with_program(take_a_number, () => {
    write_file("fault.asm", "\ncore r1\ndiv r1, r1, r1\nhalt 0")
    write_file("damaged", "halt r1\0")
    expect CommandResult { ..run_command("profile {arguments}"), stdout: "" }
      == CommandResult { ..run_command("run {arguments}"), stdout: "" }
  })
}

test "profile lists 10 words, or as many as --words says" with scenarios {
  with_program(
    [Instruction { op: :core, d: 1 }, Instruction { op: :load, b: 1 }, Instruction { op: :halt }],
    () => {
      for (option, listed) in [
        ("", 10),
        ("--words 1", 1),
        ("--words 15", 15),
        ("--words 16", 16),
        ("--words 65536", 16),
      ] {
        text = run_command("profile in {option}").stdout
        rows = (text.cut_text("\nword ").1 else "").cut_text("\n\n").0.lines()[1..]
        labels = List.filled_by(listed, word => "{word}")
          + if listed < 16 { ["others"] } else { [] }
        expect rows.map(row => "{row.cut(' ').0}") == labels
      }

      for command in [
        "profile in --words 0",
        "profile in --words 65537",
        "profile in -n 0",
        "run in --words 1",
      ] {
        expect run_command(command).exit_code == 2
      }
    },
  )
}

// Checks all that `profile` prints for a program. `stop` is why both runs stopped, if they did.
fn check_profile(program: [u8], options: Str, stdout: Str, stop: Str? = none) {
  expected = if stop is some(why) {
    CommandResult {
      exit_code: 1,
      stdout,
      stderr: "combnet: with merging, {why}\ncombnet: without merging, {why}\n",
    }
  } else {
    CommandResult { stdout }
  }

  scenarios.run(main, autostart: false, () => {
    write_file("in", program)
    expect run_command("profile in {options}") == expected
    expect run_command("profile - {options}", input: program) == expected
  })
}

test "the whole profile of a hot word, and lines that never run" with scenarios {
  source = """
    ; Each core takes two numbers.
    counter = 8

    \tset\tr1, 1
            set r2,  2   ; how many
    again:  faa r3, [counter], r1 ; the hot word
            sub r2, r2, 1
            jne r2, r0, again
    done:
            halt r3
            store [9], r1  ; never reached
            jump done

    """

  expected = """
    4 cores, 2 layers, queues of 4, room for 8 splits, 2 cycles at a bank

    == With merging ==
    line   runs  cycles    share  merged  missed  mean delay  longest delay  instruction
    4         4       4    4.76%       -       -           -              -  set r1, 1
    5         4       4    4.76%       -       -           -              -  set r2, 2
    6         8      56   66.67%       6       0        7.00              7  again: faa r3, [counter], r1
    7         8       8    9.52%       -       -           -              -  sub r2, r2, 1
    8         8       8    9.52%       -       -           -              -  jne r2, r0, again
    10        4       4    4.76%       -       -           -              -  halt r3
    11        0       0    0.00%       -       -           -              -  store [9], r1
    12        0       0    0.00%       -       -           -              -  jump done
    idle      -       0    0.00%       -       -           -              -
    total    36      84  100.00%       6       0        7.00              7

    word  requests  cycles   share  merged  missed  mean delay  longest delay
    8            8      56  66.67%       6       0        7.00              7

    == Without merging ==
    line   runs  cycles    share  merged  missed  mean delay  longest delay  instruction
    4         4       4    3.70%       -       -           -              -  set r1, 1
    5         4       4    3.70%       -       -           -              -  set r2, 2
    6         8      68   62.96%       0       5        8.50             13  again: faa r3, [counter], r1
    7         8       8    7.41%       -       -           -              -  sub r2, r2, 1
    8         8       8    7.41%       -       -           -              -  jne r2, r0, again
    10        4       4    3.70%       -       -           -              -  halt r3
    11        0       0    0.00%       -       -           -              -  store [9], r1
    12        0       0    0.00%       -       -           -              -  jump done
    idle      -      12   11.11%       -       -           -              -
    total    36     108  100.00%       0       5        8.50             13

    word  requests  cycles   share  merged  missed  mean delay  longest delay
    8            8      68  62.96%       0       5        8.50             13

    """

  check_profile(source, "-n 4", expected)
}

test "the whole profile of additions that miss, and more words than are listed" with scenarios {
  source = """
    core r1
    set r2, 1
    and r3, r1, 1
    jne r3, r0, odd
    faa r4, [0], r2
    jump both
    odd: faa r4, [0], r1
    both: faa r4, [0], r2
    load r5, [16+r1]
    store [100+r1], r4
    halt r4

    """

  expected = """
    13 cores, 4 layers, queues of 2, room for 1 split, 3 cycles at a bank

    == With merging ==
    line   runs  cycles    share  merged  missed  mean delay  longest delay  instruction
    1        13      13    1.52%       -       -           -              -  core r1
    2        13      13    1.52%       -       -           -              -  set r2, 1
    3        13      13    1.52%       -       -           -              -  and r3, r1, 1
    4        13      13    1.52%       -       -           -              -  jne r3, r0, odd
    5         7      84    9.79%       6       0       12.00             12  faa r4, [0], r2
    6         7       7    0.82%       -       -           -              -  jump both
    7         6      72    8.39%       6       0       12.00             12  odd: faa r4, [0], r1
    8        13     206   24.01%       8       9       15.85             24  both: faa r4, [0], r2
    9        13     156   18.18%       0       0       12.00             12  load r5, [16+r1]
    10       13     156   18.18%       0       0       12.00             12  store [100+r1], r4
    11       13      13    1.52%       -       -           -              -  halt r4
    idle      -     112   13.05%       -       -           -              -
    total   124     858  100.00%      20       9       12.96             24

    word    requests  cycles   share  merged  missed  mean delay  longest delay
    0             26     362  42.19%      20       9       13.92             24
    16             1      12   1.40%       0       0       12.00             12
    17             1      12   1.40%       0       0       12.00             12
    18             1      12   1.40%       0       0       12.00             12
    others        23     276  32.17%       0       0       12.00             12

    == Without merging ==
    line   runs  cycles    share  merged  missed  mean delay  longest delay  instruction
    1        13      13    0.83%       -       -           -              -  core r1
    2        13      13    0.83%       -       -           -              -  set r2, 1
    3        13      13    0.83%       -       -           -              -  and r3, r1, 1
    4        13      13    0.83%       -       -           -              -  jne r3, r0, odd
    5         7     150    9.62%       0      14       21.43             33  faa r4, [0], r2
    6         7       7    0.45%       -       -           -              -  jump both
    7         6     258   16.54%       0      24       43.00             57  odd: faa r4, [0], r1
    8        13     477   30.58%       0      33       36.69             56  both: faa r4, [0], r2
    9        13     179   11.47%       0       0       13.77             24  load r5, [16+r1]
    10       13     162   10.38%       0       0       12.46             18  store [100+r1], r4
    11       13      13    0.83%       -       -           -              -  halt r4
    idle      -     262   16.79%       -       -           -              -
    total   124   1,560  100.00%       0      71       23.58             57

    word    requests  cycles   share  merged  missed  mean delay  longest delay
    0             26     885  56.73%       0      71       34.04             57
    16             1      24   1.54%       0       0       24.00             24
    24             1      20   1.28%       0       0       20.00             20
    112            1      18   1.15%       0       0       18.00             18
    others        23     279  17.88%       0       0       12.13             15

    """

  check_profile(source, "-n 13 --split-room 1 --queue-size 2 --memory-cycles 3 --words 4", expected)
}

test "the whole profile of a byte program" with scenarios {
  source: List<u8> = [
    2, 1, 0, 0, 0, 0, 0, 0,
    19, 2, 0, 1, 20, 0, 0, 0,
    21, 2, 1, 0, 5, 0, 0, 0,
    0, 0, 0, 2, 0, 0, 0, 0,
  ]

  expected = """
    3 cores, 2 layers, queues of 4, room for 8 splits, 2 cycles at a bank

    == With merging ==
    number  runs  cycles    share  merged  missed  mean delay  longest delay  instruction
    0          3       3    6.25%       -       -           -              -  core
    1          3      21   43.75%       0       0        7.00              7  load
    2          3      21   43.75%       2       0        7.00              7  faa
    3          3       3    6.25%       -       -           -              -  halt
    idle       -       0    0.00%       -       -           -              -
    total     12      48  100.00%       2       0        7.00              7

    word  requests  cycles   share  merged  missed  mean delay  longest delay
    5            3      21  43.75%       2       0        7.00              7
    20           1       7  14.58%       0       0        7.00              7
    21           1       7  14.58%       0       0        7.00              7
    22           1       7  14.58%       0       0        7.00              7

    == Without merging ==
    number  runs  cycles    share  merged  missed  mean delay  longest delay  instruction
    0          3       3    5.00%       -       -           -              -  core
    1          3      21   35.00%       0       0        7.00              7  load
    2          3      27   45.00%       0       3        9.00             11  faa
    3          3       3    5.00%       -       -           -              -  halt
    idle       -       6   10.00%       -       -           -              -
    total     12      60  100.00%       0       3        8.00             11

    word  requests  cycles   share  merged  missed  mean delay  longest delay
    5            3      27  45.00%       0       3        9.00             11
    20           1       7  11.67%       0       0        7.00              7
    21           1       7  11.67%       0       0        7.00              7
    22           1       7  11.67%       0       0        7.00              7

    """

  check_profile(source, "-n 3", expected)
}

test "the whole profile of a fault, after which the other cores are idle" with scenarios {
  source = """
    ; Core 0 strays outside memory.
    core r1
    faa r2, [0], r1
    load r3, [r1-1]
    halt r3

    """

  expected = """
    3 cores, 2 layers, queues of 4, room for 8 splits, 2 cycles at a bank

    == With merging ==
    Stopped: core 0 at line 4 used address -1, outside 0 to 65535
    line   runs  cycles    share  merged  missed  mean delay  longest delay  instruction
    2         3       3    6.25%       -       -           -              -  core r1
    3         3      21   43.75%       2       0        7.00              7  faa r2, [0], r1
    4         3      15   31.25%       0       0        7.00              7  load r3, [r1-1]
    5         0       0    0.00%       -       -           -              -  halt r3
    idle      -       9   18.75%       -       -           -              -
    total     9      48  100.00%       2       0        7.00              7

    word  requests  cycles   share  merged  missed  mean delay  longest delay
    0            4      28  58.33%       2       0        7.00              7
    1            1       7  14.58%       0       0        7.00              7

    == Without merging ==
    Stopped: core 0 at line 4 used address -1, outside 0 to 65535
    line   runs  cycles    share  merged  missed  mean delay  longest delay  instruction
    2         3       3    7.69%       -       -           -              -  core r1
    3         3      27   69.23%       0       3        9.00             11  faa r2, [0], r1
    4         1       1    2.56%       -       -           -              -  load r3, [r1-1]
    5         0       0    0.00%       -       -           -              -  halt r3
    idle      -       8   20.51%       -       -           -              -
    total     7      39  100.00%       0       3        9.00             11

    word  requests  cycles   share  merged  missed  mean delay  longest delay
    0            3      27  69.23%       0       3        9.00             11

    """

  check_profile(
    source,
    "-n 3",
    expected,
    stop: "core 0 at line 4 used address -1, outside 0 to 65535",
  )
}

test "the whole profile of the cycle limit, with the slowest banks" with scenarios {
  source = """
    again: faa r1, [7], r0
    jump again

    """

  expected = """
    2 cores, 1 layer, queues of 4, room for 8 splits, 1,000,000,000 cycles at a bank

    == With merging ==
    Stopped: some cores hadn't halted at the cycle limit
    line   runs         cycles    share  merged  missed        mean delay  longest delay  instruction
    1         2  2,000,000,006  100.00%       1       0  1,000,000,003.00  1,000,000,003  again: faa r1, [7], r0
    2         0              0    0.00%       -       -                 -              -  jump again
    idle      -              2    0.00%       -       -                 -              -
    total     2  2,000,000,008  100.00%       1       0  1,000,000,003.00  1,000,000,003

    word  requests         cycles    share  merged  missed        mean delay  longest delay
    7            2  2,000,000,006  100.00%       1       0  1,000,000,003.00  1,000,000,003

    == Without merging ==
    Stopped: some cores hadn't halted at the cycle limit
    line   runs         cycles    share  merged  missed        mean delay  longest delay  instruction
    1         2  3,000,000,006   75.00%       0       1  1,500,000,003.00  2,000,000,003  again: faa r1, [7], r0
    2         0              0    0.00%       -       -                 -              -  jump again
    idle      -  1,000,000,002   25.00%       -       -                 -              -
    total     2  4,000,000,008  100.00%       0       1  1,500,000,003.00  2,000,000,003

    word  requests         cycles   share  merged  missed        mean delay  longest delay
    7            2  3,000,000,006  75.00%       0       1  1,500,000,003.00  2,000,000,003

    """

  check_profile(
    source,
    "-n 2 --memory-cycles 1000000000 --max-cycles 5",
    expected,
    stop: "some cores hadn't halted at the cycle limit",
  )
}

test "the whole profile of no requests, and cores that halt early" with scenarios {
  source = """
    core r1
    wait: sub r1, r1, 1
    jge r1, r0, wait
    halt 0

    """

  expected = """
    3 cores, 2 layers, queues of 4, room for 8 splits, 2 cycles at a bank

    == With merging ==
    line   runs  cycles    share  merged  missed  mean delay  longest delay  instruction
    1         3       3   12.50%       -       -           -              -  core r1
    2         6       6   25.00%       -       -           -              -  wait: sub r1, r1, 1
    3         6       6   25.00%       -       -           -              -  jge r1, r0, wait
    4         3       3   12.50%       -       -           -              -  halt 0
    idle      -       6   25.00%       -       -           -              -
    total    18      24  100.00%       -       -           -              -

    no requests

    == Without merging ==
    line   runs  cycles    share  merged  missed  mean delay  longest delay  instruction
    1         3       3   12.50%       -       -           -              -  core r1
    2         6       6   25.00%       -       -           -              -  wait: sub r1, r1, 1
    3         6       6   25.00%       -       -           -              -  jge r1, r0, wait
    4         3       3   12.50%       -       -           -              -  halt 0
    idle      -       6   25.00%       -       -           -              -
    total    18      24  100.00%       -       -           -              -

    no requests

    """

  check_profile(source, "-n 3", expected)
}

test "the whole profile of two pauses" with scenarios {
  source = """
    pause 5
    pause 0
    halt 7

    """

  expected = """
    1 core, 1 layer, queues of 4, room for 8 splits, 2 cycles at a bank

    == With merging ==
    line   runs  cycles    share  merged  missed  mean delay  longest delay  instruction
    1         1       6   75.00%       -       -           -              -  pause 5
    2         1       1   12.50%       -       -           -              -  pause 0
    3         1       1   12.50%       -       -           -              -  halt 7
    idle      -       0    0.00%       -       -           -              -
    total     3       8  100.00%       -       -           -              -

    no requests

    == Without merging ==
    line   runs  cycles    share  merged  missed  mean delay  longest delay  instruction
    1         1       6   75.00%       -       -           -              -  pause 5
    2         1       1   12.50%       -       -           -              -  pause 0
    3         1       1   12.50%       -       -           -              -  halt 7
    idle      -       0    0.00%       -       -           -              -
    total     3       8  100.00%       -       -           -              -

    no requests

    """

  check_profile(source, "-n 1", expected)
}

test "the whole report of cores that pause so that nothing meets" with scenarios {
  source = """
    ; Each core waits 4 cycles longer than the one before, so nothing meets.
    core r1
    mul r2, r1, 4
    pause r2+1
    faa r3, [0], r1
    halt r2

    """

  expected = """
    4 cores, 2 layers, queues of 4, room for 8 splits, 2 cycles at a bank

    == With merging ==
    cores 0-3:  0  4  8  12

    words 0-7:  6  0  0  0  0  0  0  0

                     most  to memory:                     to cores:
    layer  merges  splits  mean queue  busiest  longest  mean queue  busiest  longest
    0           0       0        0.04     0.08        1        0.04     0.04        1
    1           0       0        0.04     0.17        1        0.04     0.08        1

    == Without merging ==
    cores 0-3:  0  4  8  12

    words 0-7:  6  0  0  0  0  0  0  0

                     most  to memory:                     to cores:
    layer  merges  splits  mean queue  busiest  longest  mean queue  busiest  longest
    0           0       0        0.04     0.08        1        0.04     0.04        1
    1           0       0        0.04     0.17        1        0.04     0.08        1

    == Summary ==
                        merging  no merging
    cycles                   24          24
    instructions             20          20
    requests                  4           4
      merged                  0           0
      served by memory        4           4
    shortest delay            7           7
    mean delay             7.00        7.00
    longest delay             7           7

    Speedup from merging: 1.00

    """

  scenarios.run(main, autostart: false, () => {
    write_file("p.asm", source)
    expect run_command("run p.asm -n 4") == CommandResult { stdout: expected }
  })
}

test "the whole profile of a ticket lock that backs off" with scenarios {
  source = """
    ; A ticket lock. Each core backs off by how far it is from its turn.
            set r1, 1
            faa r2, [0], r1
    look:   load r3, [1]
            sub r4, r2, r3
            jeq r4, r0, mine
            mul r4, r4, 10
            pause r4
            jump look
    mine:   faa r0, [1], r1
            halt 0

    """

  expected = """
    6 cores, 3 layers, queues of 2, room for 8 splits, 2 cycles at a bank

    == With merging ==
    line   runs  cycles    share  merged  missed  mean delay  longest delay  instruction
    2         6       6    0.65%       -       -           -              -  set r1, 1
    3         6      54    5.81%       5       0        9.00              9  faa r2, [0], r1
    4        16     174   18.71%       0       0       10.88             19  look: load r3, [1]
    5        16      16    1.72%       -       -           -              -  sub r4, r2, r3
    6        16      16    1.72%       -       -           -              -  jeq r4, r0, mine
    7        10      10    1.08%       -       -           -              -  mul r4, r4, 10
    8        10     220   23.66%       -       -           -              -  pause r4
    9        10      10    1.08%       -       -           -              -  jump look
    10        6      54    5.81%       0       0        9.00              9  mine: faa r0, [1], r1
    11        6       6    0.65%       -       -           -              -  halt 0
    idle      -     364   39.14%       -       -           -              -
    total   102     930  100.00%       5       0       10.07             19

    word  requests  cycles   share  merged  missed  mean delay  longest delay
    1           22     228  24.52%       0       0       10.36             19
    0            6      54   5.81%       5       0        9.00              9

    == Without merging ==
    line   runs  cycles    share  merged  missed  mean delay  longest delay  instruction
    2         6       6    0.61%       -       -           -              -  set r1, 1
    3         6      84    8.59%       0      11       14.00             19  faa r2, [0], r1
    4        16     147   15.03%       0       0        9.19             11  look: load r3, [1]
    5        16      16    1.64%       -       -           -              -  sub r4, r2, r3
    6        16      16    1.64%       -       -           -              -  jeq r4, r0, mine
    7        10      10    1.02%       -       -           -              -  mul r4, r4, 10
    8        10     220   22.49%       -       -           -              -  pause r4
    9        10      10    1.02%       -       -           -              -  jump look
    10        6      58    5.93%       0       0        9.67             11  mine: faa r0, [1], r1
    11        6       6    0.61%       -       -           -              -  halt 0
    idle      -     405   41.41%       -       -           -              -
    total   102     978  100.00%       0      11       10.32             19

    word  requests  cycles   share  merged  missed  mean delay  longest delay
    1           22     205  20.96%       0       0        9.32             11
    0            6      84   8.59%       0      11       14.00             19

    """

  check_profile(source, "-n 6 --queue-size 2", expected)
}

test "the whole profile of the longest pause, in a byte program" with scenarios {
  source: List<u8> = [
    2, 1, 0, 0, 0, 0, 0, 0,
    12, 2, 1, 0, 16, 0, 0, 0,
    5, 2, 2, 1, 0, 0, 0, 0,
    22, 0, 0, 2, 0, 0, 0, 0,
    0, 0, 0, 2, 0, 0, 0, 0,
  ]

  expected = """
    2 cores, 1 layer, queues of 4, room for 8 splits, 2 cycles at a bank

    == With merging ==
    number  runs   cycles    share  merged  missed  mean delay  longest delay  instruction
    0          2        2    0.00%       -       -           -              -  core
    1          2        2    0.00%       -       -           -              -  shl
    2          2        2    0.00%       -       -           -              -  sub
    3          2   65,537   50.00%       -       -           -              -  pause
    4          2        2    0.00%       -       -           -              -  halt
    idle       -   65,535   50.00%       -       -           -              -
    total     10  131,080  100.00%       -       -           -              -

    no requests

    == Without merging ==
    number  runs   cycles    share  merged  missed  mean delay  longest delay  instruction
    0          2        2    0.00%       -       -           -              -  core
    1          2        2    0.00%       -       -           -              -  shl
    2          2        2    0.00%       -       -           -              -  sub
    3          2   65,537   50.00%       -       -           -              -  pause
    4          2        2    0.00%       -       -           -              -  halt
    idle       -   65,535   50.00%       -       -           -              -
    total     10  131,080  100.00%       -       -           -              -

    no requests

    """

  check_profile(source, "-n 2", expected)
}

test "the whole profile of a pause that's too short" with scenarios {
  source = """
    core r1
    pause r1-1
    halt 0

    """

  expected = """
    1 core, 1 layer, queues of 4, room for 8 splits, 2 cycles at a bank

    == With merging ==
    Stopped: core 0 at line 2 asked for a pause of -1, outside 0 to 65535
    line   runs  cycles    share  merged  missed  mean delay  longest delay  instruction
    1         1       1   50.00%       -       -           -              -  core r1
    2         1       1   50.00%       -       -           -              -  pause r1-1
    3         0       0    0.00%       -       -           -              -  halt 0
    idle      -       0    0.00%       -       -           -              -
    total     2       2  100.00%       -       -           -              -

    no requests

    == Without merging ==
    Stopped: core 0 at line 2 asked for a pause of -1, outside 0 to 65535
    line   runs  cycles    share  merged  missed  mean delay  longest delay  instruction
    1         1       1   50.00%       -       -           -              -  core r1
    2         1       1   50.00%       -       -           -              -  pause r1-1
    3         0       0    0.00%       -       -           -              -  halt 0
    idle      -       0    0.00%       -       -           -              -
    total     2       2  100.00%       -       -           -              -

    no requests

    """

  check_profile(
    source,
    "-n 1",
    expected,
    stop: "core 0 at line 2 asked for a pause of -1, outside 0 to 65535",
  )
}

test "the whole profile of a pause that's too long, and a label called pause" with scenarios {
  source = """
    pause: pause 2
    faa r1, [4], r0
    pause 65536
    jump pause

    """

  expected = """
    1 core, 1 layer, queues of 4, room for 8 splits, 2 cycles at a bank

    == With merging ==
    Stopped: core 0 at line 3 asked for a pause of 65536, outside 0 to 65535
    line   runs  cycles    share  merged  missed  mean delay  longest delay  instruction
    1         1       3   33.33%       -       -           -              -  pause: pause 2
    2         1       5   55.56%       0       0        5.00              5  faa r1, [4], r0
    3         1       1   11.11%       -       -           -              -  pause 65536
    4         0       0    0.00%       -       -           -              -  jump pause
    idle      -       0    0.00%       -       -           -              -
    total     3       9  100.00%       0       0        5.00              5

    word  requests  cycles   share  merged  missed  mean delay  longest delay
    4            1       5  55.56%       0       0        5.00              5

    == Without merging ==
    Stopped: core 0 at line 3 asked for a pause of 65536, outside 0 to 65535
    line   runs  cycles    share  merged  missed  mean delay  longest delay  instruction
    1         1       3   33.33%       -       -           -              -  pause: pause 2
    2         1       5   55.56%       0       0        5.00              5  faa r1, [4], r0
    3         1       1   11.11%       -       -           -              -  pause 65536
    4         0       0    0.00%       -       -           -              -  jump pause
    idle      -       0    0.00%       -       -           -              -
    total     3       9  100.00%       0       0        5.00              5

    word  requests  cycles   share  merged  missed  mean delay  longest delay
    4            1       5  55.56%       0       0        5.00              5

    """

  check_profile(
    source,
    "-n 1",
    expected,
    stop: "core 0 at line 3 asked for a pause of 65536, outside 0 to 65535",
  )
}

test "a pause is assembled as opcode 22, and a constant can be called pause" with scenarios {
  scenarios.run(main, autostart: false, () => {
    result = run_command("assemble -", input: "pause = 3\npause r2+pause\npause 0\nhalt 0\n")
    expect result.exit_code == 0
      and result.stdout.bytes == [
        22, 0, 0, 2, 3, 0, 0, 0,
        22, 0, 0, 0, 0, 0, 0, 0,
        0, 0, 0, 0, 0, 0, 0, 0,
      ]
  })
}

test "a program can't end with a pause" with scenarios {
  scenarios.run(main, autostart: false, () => {
    expect run_command("run -", input: "set r1, 1\npause r1\n") == CommandResult {
      exit_code: 1,
      stderr: "combnet: line 2: the last instruction has to be a halt or a jump\n",
    }
  })
}

test "the whole profile of shares that end in an exact half" with scenarios {
  source = """
    pause 200
    pause 28
    pause 19768
    halt 0

    """

  expected = """
    1 core, 1 layer, queues of 4, room for 8 splits, 2 cycles at a bank

    == With merging ==
    line   runs  cycles    share  merged  missed  mean delay  longest delay  instruction
    1         1     201    1.01%       -       -           -              -  pause 200
    2         1      29    0.15%       -       -           -              -  pause 28
    3         1  19,769   98.85%       -       -           -              -  pause 19768
    4         1       1    0.01%       -       -           -              -  halt 0
    idle      -       0    0.00%       -       -           -              -
    total     4  20,000  100.00%       -       -           -              -

    no requests

    == Without merging ==
    line   runs  cycles    share  merged  missed  mean delay  longest delay  instruction
    1         1     201    1.01%       -       -           -              -  pause 200
    2         1      29    0.15%       -       -           -              -  pause 28
    3         1  19,769   98.85%       -       -           -              -  pause 19768
    4         1       1    0.01%       -       -           -              -  halt 0
    idle      -       0    0.00%       -       -           -              -
    total     4  20,000  100.00%       -       -           -              -

    no requests

    """

  check_profile(source, "-n 1", expected)
}

test "the whole profile of lines that end with a lone CR, CR LF and LF" with scenarios {
  source = "set r1, 1 ; one\radd r1, r1, 1\r\n\r; two\radd r1, r1, 40\nhalt r1\r"
  expected = """
    1 core, 1 layer, queues of 4, room for 8 splits, 2 cycles at a bank

    == With merging ==
    line   runs  cycles    share  merged  missed  mean delay  longest delay  instruction
    1         1       1   25.00%       -       -           -              -  set r1, 1
    2         1       1   25.00%       -       -           -              -  add r1, r1, 1
    5         1       1   25.00%       -       -           -              -  add r1, r1, 40
    6         1       1   25.00%       -       -           -              -  halt r1
    idle      -       0    0.00%       -       -           -              -
    total     4       4  100.00%       -       -           -              -

    no requests

    == Without merging ==
    line   runs  cycles    share  merged  missed  mean delay  longest delay  instruction
    1         1       1   25.00%       -       -           -              -  set r1, 1
    2         1       1   25.00%       -       -           -              -  add r1, r1, 1
    5         1       1   25.00%       -       -           -              -  add r1, r1, 40
    6         1       1   25.00%       -       -           -              -  halt r1
    idle      -       0    0.00%       -       -           -              -
    total     4       4  100.00%       -       -           -              -

    no requests

    """

  check_profile(source, "-n 1", expected)
}

test "a lone CR ends a comment, and counts as a line in a mistake or a fault" with scenarios {
  scenarios.run(main, autostart: false, () => {
    expect run_command("run - -n 1", input: "set r1, 1 ; one\radd r1, r1, 1\nhalt r1").stdout
        .count("core 0:  2\n")
      == 2
    for command in ["assemble", "run", "profile"] {
      expect run_command("{command} -", input: "; one\r\r\n\n\rfly\rhalt 0")
        == CommandResult { exit_code: 1, stderr: "combnet: line 5: there's no instruction 'fly'\n" }
    }

    expect run_command("run -", input: "; one\r\rdiv r1, r1, 0\rhalt 0").stderr
        .count("core 0 at line 3 divided by 0\n")
      == 2
  })
}

const holds_text_refusal = CommandResult {
  exit_code: 2,
  stderr: "combnet: --out holds text, so it isn't replaced\n",
}

test "assemble doesn't replace a source that's piped in, or another one" with scenarios {
  source = "set r1, 6\nhalt r1+1\n"
  input = each("-", "q.asm")
  scenarios.run(main, autostart: false, () => {
    write_file("p.asm", source)
    write_file("q.asm", "halt 0")
    expect run_command("assemble {input} -o p.asm", input: source) == holds_text_refusal
    expect scenarios.read_file("p.asm") == source
    expect run_command("profile p.asm -n 1").stdout.count("-  halt r1+1\n") == 2
  })
}

const halt_7: List<u8> = [0, 0, 0, 0, 7, 0, 0, 0]

// The padding puts the drawn bytes beyond the first few reads.
test "assemble never replaces a file of text, and replaces any other" (
  drawn: List<u8>,
  is_padded: Bool,
  is_piped: Bool,
) with scenarios {
  padding = List.filled(if is_padded { 20_000 } else { 0 }, u8(';'))
  without_0 = drawn.filter(byte => byte != 0)
  scenarios.run(main, autostart: false, () => {
    write_file("source", "halt 7")
    for contents in [padding + drawn, padding + without_0, padding + without_0 + [0] + padding] {
      write_file("out", contents)
      result = run_command("assemble {if is_piped { "-" } else { "source" }} -o out", "halt 7")
      if contents.is_empty() or contents.has(0) {
        expect result == CommandResult {} and scenarios.read_file_bytes("out") == halt_7
      } else {
        expect result == holds_text_refusal and scenarios.read_file_bytes("out") == contents
      }
    }
  })
}

// As in `generate | tee out | combnet assemble - -o out`.
test "nor does it replace text that's written while it waits for its source" with scenarios {
  scenarios.run(main, autostart: false, () => {
    process = start_command("assemble - -o out")
    process.type_text("halt 7")
    expect process.wait_for_exit(1s) is none
    write_file("out", "halt 7")
    process.close_input()
    expect process.wait_for_exit(1m) == 2 and scenarios.read_file("out") == "halt 7"
  })
}

test "nor a file that it can't read" with scenarios {
  scenarios.run(main, autostart: false, () => {
    scenarios.main_host().edit_disk(disk => { disk.fixed_mode = 0o200 })
    expect run_command("assemble - -o out", input: "halt 7") == CommandResult {}
    expect run_command("assemble - -o out", input: "halt 0")
      == CommandResult { exit_code: 2, stderr: "combnet: \"out\": access is denied\n" }
    expect scenarios.read_file_bytes("out") == halt_7
  })
}

test "the whole profile of pauses and a limit that fall while the banks work" with scenarios {
  source = """
    ; Pauses end, and the limit falls, while the banks are at work.
           core r1
           mul r2, r1, 9000
           and r3, r1, 1
    again: pause r2+5
           faa r4, [r3], r1
           load r5, [8]
           jump again

    """

  expected = """
    6 cores, 3 layers, queues of 1, room for 1 split, 1,000,000,000 cycles at a bank

    == With merging ==
    Stopped: some cores hadn't halted at the cycle limit
    line   runs           cycles    share  merged  missed        mean delay  longest delay  instruction
    2         6                6    0.00%       -       -                 -              -  core r1
    3         6                6    0.00%       -       -                 -              -  mul r2, r1, 9000
    4         6                6    0.00%       -       -                 -              -  and r3, r1, 1
    5        24          576,144    0.00%       -       -                 -              -  again: pause r2+5
    6        24   55,999,820,070   32.18%       4       0  2,333,325,836.25  7,999,999,993  faa r4, [r3], r1
    7        22  103,999,630,860   59.77%       0       0  4,727,255,948.18  8,000,000,000  load r5, [8]
    8        18               18    0.00%       -       -                 -              -  jump again
    idle      -   13,999,972,992    8.05%       -       -                 -              -
    total   106  174,000,000,102  100.00%       4       0  3,478,248,933.26  8,000,000,000

    word  requests           cycles   share  merged  missed        mean delay  longest delay
    8           22  103,999,630,860  59.77%       0       0  4,727,255,948.18  8,000,000,000
    0           10   39,999,801,972  22.99%       3       0  3,999,980,197.20  7,999,999,993
    1           14   16,000,018,098   9.20%       1       0  1,142,858,435.57  1,999,982,007

    == Without merging ==
    Stopped: some cores hadn't halted at the cycle limit
    line   runs           cycles    share  merged  missed        mean delay  longest delay  instruction
    2         6                6    0.00%       -       -                 -              -  core r1
    3         6                6    0.00%       -       -                 -              -  mul r2, r1, 9000
    4         6                6    0.00%       -       -                 -              -  and r3, r1, 1
    5        23          585,138    0.00%       -       -                 -              -  again: pause r2+5
    6        23   60,999,820,063   35.06%       0       0  2,652,166,089.70  7,999,999,993  faa r4, [r3], r1
    7        19   98,999,639,874   56.90%       0       0  5,210,507,361.79  8,999,991,000  load r5, [8]
    8        17               17    0.00%       -       -                 -              -  jump again
    idle      -   13,999,954,992    8.05%       -       -                 -              -
    total   100  174,000,000,102  100.00%       0       0  3,809,510,950.88  8,999,991,000

    word  requests          cycles   share  merged  missed        mean delay  longest delay
    8           19  98,999,639,874  56.90%       0       0  5,210,507,361.79  8,999,991,000
    0           10  44,999,801,972  25.86%       0       0  4,499,980,197.20  7,999,999,993
    1           13  16,000,018,091   9.20%       0       0  1,230,770,622.38  2,999,964,007

    """

  check_profile(
    source,
    "-n 6 --queue-size 1 --split-room 1 --memory-cycles 1000000000 --max-cycles 25000000000",
    expected,
    stop: "some cores hadn't halted at the cycle limit",
  )
}

test "--max-cycles is any integer from 1 up" with scenarios {
  with_program(take_a_number, () => {
    for high in [
      "1000000000000001",
      "+9223372036854775807",
      "9223372036854775808",
      "9".repeat(50),
    ] {
      expect run_command("run in -n 4 --queue-size 2 --max-cycles {high}")
        == CommandResult { stdout: four_cores_report }
    }

    for (value, why) in [
      ("0", "must be at least 1"),
      ("-5", "must be at least 1"),
      ("+", "has to be an integer"),
      ("1e30", "has to be an integer"),
      ("-99999999999999999999", "has to be an integer"),
    ] {
      expect run_command("profile in --max-cycles {value}")
        == CommandResult { exit_code: 2, stderr: "combnet: --max-cycles {why} (see --help)\n" }
    }
  })
}
