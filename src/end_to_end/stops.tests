// Runs that are stopped by a fault or the cycle limit.
import server/scenarios { CommandResult, run_command, write_file }
import ../main { check_profile, in_scene, twice }
import ../program { Instruction, Program }
import ../samples { take_a_number }

test "a fault names its core and its instruction" with scenarios {
  (instruction, what) = each(
    (Instruction { op: :divide }, "divided by 0"),
    (Instruction { op: :load, n: -1 }, "used address -1, outside 0 to 65535"),
    (Instruction { op: :pause, n: -1 }, "asked for a pause of -1, outside 0 to 65535"),
  )

  code = Program([Instruction { op: :set }, instruction, Instruction { op: :halt }])
  in_scene(() => {
    write_file("in", code.encode())
    result = run_command("run in")
    why = "core 0 at instruction 1 {what}"
    expect result.exit_code == 1
    expect result.stderr == "combnet: with merging, {why}\ncombnet: without merging, {why}\n"
  })
}

test "with assembly text, a fault names its line" with scenarios {
  in_scene(() => {
    result = run_command("run -", input: "; Oops.\nset r1, 1\n\ndiv r1, r1, 0\nhalt 0")
    why = "core 0 at line 4 divided by 0"
    expect result.exit_code == 1 and result.stdout.count("==\nStopped: {why}\n") == 2
    expect result.stderr == "combnet: with merging, {why}\ncombnet: without merging, {why}\n"
  })
}

test "the whole report of two faults in one cycle, which names the lower core" with scenarios {
  source = """
    ; Cores 1 and 2 divide by 0 in one cycle. Core 1 has paused, and core 2 hasn't.
           core r1
           set r2, 1
           jeq r1, r0, wait
           jeq r1, r2, rest
           jump bad
    rest:  pause 0
    bad:   rem r3, r1, r0
    wait:  load r4, [3]
           jump wait

    """

  design = "3 cores, 2 layers, queues of 4, room for 8 splits, 2 cycles at a bank"
  each_run = """
    Stopped: core 1 at line 8 divided by 0
    cores 0-2:  -  -  -

    every word is 0

                     most  to memory:                     to cores:
    layer  merges  splits  mean queue  busiest  longest  mean queue  busiest  longest
    0           0       0        0.02     0.09        1        0.02     0.09        1
    1           0       0        0.02     0.09        1        0.02     0.09        1

    """

  summary = """
    == Summary ==
                        merging  no merging
    cycles                   11          11
    instructions             16          16
    requests                  1           1
      merged                  0           0
      served by memory        1           1
    shortest delay            7           7
    mean delay             7.00        7.00
    longest delay             7           7

    """

  why = "core 1 at line 8 divided by 0"
  in_scene(() => {
    write_file("p.asm", source)
    expect run_command("run p.asm -n 3") == CommandResult {
      exit_code: 1,
      stdout: "{twice(design, each_run)}\n{summary}",
      stderr: "combnet: with merging, {why}\ncombnet: without merging, {why}\n",
    }
  })
}

test "the whole profile of a fault, after which the other cores are idle" with scenarios {
  source = """
    ; Core 0 strays outside memory.
    core r1
    faa r2, [0], r1
    load r3, [r1-1]
    halt r3

    """

  expected = """
    3 cores, 2 layers, queues of 4, room for 8 splits, 2 cycles at a bank

    == With merging ==
    Stopped: core 0 at line 4 used address -1, outside 0 to 65535
    line   runs  cycles    share  merged  missed  mean delay  longest delay  instruction
    2         3       3    6.25%       -       -           -              -  core r1
    3         3      21   43.75%       2       0        7.00              7  faa r2, [0], r1
    4         3      15   31.25%       0       0        7.00              7  load r3, [r1-1]
    5         0       0    0.00%       -       -           -              -  halt r3
    idle      -       9   18.75%       -       -           -              -
    total     9      48  100.00%       2       0        7.00              7

    word  requests  cycles   share  merged  missed  mean delay  longest delay
    0            4      28  58.33%       2       0        7.00              7
    1            1       7  14.58%       0       0        7.00              7

    == Without merging ==
    Stopped: core 0 at line 4 used address -1, outside 0 to 65535
    line   runs  cycles    share  merged  missed  mean delay  longest delay  instruction
    2         3       3    7.69%       -       -           -              -  core r1
    3         3      27   69.23%       0       3        9.00             11  faa r2, [0], r1
    4         1       1    2.56%       -       -           -              -  load r3, [r1-1]
    5         0       0    0.00%       -       -           -              -  halt r3
    idle      -       8   20.51%       -       -           -              -
    total     7      39  100.00%       0       3        9.00             11

    word  requests  cycles   share  merged  missed  mean delay  longest delay
    0            3      27  69.23%       0       3        9.00             11

    """

  check_profile(
    source,
    "-n 3",
    expected,
    stop: "core 0 at line 4 used address -1, outside 0 to 65535",
  )
}

test "a run that doesn't finish is still reported, but has no speedup" with scenarios {
  in_scene(() => {
    write_file("in", take_a_number().encode())
    result = run_command("run in -n 4 --max-cycles 9")
    expect result.exit_code == 1
    expect result.stderr
      == "combnet: without merging, some cores hadn't halted at the cycle limit\n"
    expect result.stdout.contains("Stopped: some cores") and not result.stdout.contains("Speedup")
    expect result.stdout.contains("cores 0-3:  0  -  -  -\n")
  })
}

test "the whole report of a limit that only the run without merging reaches" with scenarios {
  source = """
    set r1, 2
    faa r2, [5], r1
    halt r2+100

    """

  expected = """
    4 cores, 2 layers, queues of 4, room for 8 splits, 2 cycles at a bank

    == With merging ==
    cores 0-3:  100  102  104  106

    words 0-7:  0  0  0  0  0  8  0  0

                     most  to memory:                     to cores:
    layer  merges  splits  mean queue  busiest  longest  mean queue  busiest  longest
    0           2       1        0.06     0.11        1        0.11     0.11        1
    1           1       1        0.03     0.11        1        0.06     0.11        1

    == Without merging ==
    Stopped: some cores hadn't halted at the cycle limit
    cores 0-3:  100  -  102  -

    words 0-7:  0  0  0  0  0  8  0  0

                     most  to memory:                     to cores:
    layer  merges  splits  mean queue  busiest  longest  mean queue  busiest  longest
    0           0       0        0.10     0.20        2        0.07     0.07        1
    1           0       0        0.23     0.93        3        0.07     0.13        1

    == Summary ==
                        merging  no merging
    cycles                    9          15
    instructions             12          10
    requests                  4           4
      merged                  3           0
      served by memory        1           4
    shortest delay            7           7
    mean delay             7.00       10.00
    longest delay             7          13

    """

  in_scene(() => {
    write_file("p.asm", source)
    expect run_command("run p.asm -n 4 --max-cycles 11") == CommandResult {
      exit_code: 1,
      stdout: expected,
      stderr: "combnet: without merging, some cores hadn't halted at the cycle limit\n",
    }
  })
}

test "the whole profile of the cycle limit, with the slowest banks" with scenarios {
  source = """
    again: faa r1, [7], r0
    jump again

    """

  expected = """
    2 cores, 1 layer, queues of 4, room for 8 splits, 1,000,000,000 cycles at a bank

    == With merging ==
    Stopped: some cores hadn't halted at the cycle limit
    line   runs         cycles    share  merged  missed        mean delay  longest delay  instruction
    1         2  2,000,000,006  100.00%       1       0  1,000,000,003.00  1,000,000,003  again: faa r1, [7], r0
    2         0              0    0.00%       -       -                 -              -  jump again
    idle      -              2    0.00%       -       -                 -              -
    total     2  2,000,000,008  100.00%       1       0  1,000,000,003.00  1,000,000,003

    word  requests         cycles    share  merged  missed        mean delay  longest delay
    7            2  2,000,000,006  100.00%       1       0  1,000,000,003.00  1,000,000,003

    == Without merging ==
    Stopped: some cores hadn't halted at the cycle limit
    line   runs         cycles    share  merged  missed        mean delay  longest delay  instruction
    1         2  3,000,000,006   75.00%       0       1  1,500,000,003.00  2,000,000,003  again: faa r1, [7], r0
    2         0              0    0.00%       -       -                 -              -  jump again
    idle      -  1,000,000,002   25.00%       -       -                 -              -
    total     2  4,000,000,008  100.00%       0       1  1,500,000,003.00  2,000,000,003

    word  requests         cycles   share  merged  missed        mean delay  longest delay
    7            2  3,000,000,006  75.00%       0       1  1,500,000,003.00  2,000,000,003

    """

  check_profile(
    source,
    "-n 2 --memory-cycles 1000000000 --max-cycles 5",
    expected,
    stop: "some cores hadn't halted at the cycle limit",
  )
}

test "profile has the messages and exit codes of run" with scenarios {
  arguments = each("in", "in -n 4 --max-cycles 9", "fault.asm", "damaged", "missing")
  in_scene(() => {
    write_file("in", take_a_number().encode())
    write_file("fault.asm", "\ncore r1\ndiv r1, r1, r1\nhalt 0")
    write_file("damaged", "halt r1\0")
    expect CommandResult { ..run_command("profile {arguments}"), stdout: "" }
      == CommandResult { ..run_command("run {arguments}"), stdout: "" }
  })
}
