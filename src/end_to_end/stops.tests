// Runs that are stopped by a fault or the cycle limit.
import server/scenarios { CommandResult, run_command, write_file }
import ../main { check_profile, in_scene }
import ../program { Instruction, Program }
import ../samples { take_a_number }

test "a fault names its core and its instruction" with scenarios {
  (instruction, what) = each(
    (Instruction { op: :divide }, "divided by 0"),
    (Instruction { op: :load, n: -1 }, "used address -1, outside 0 to 65535"),
    (Instruction { op: :pause, n: -1 }, "asked for a pause of -1, outside 0 to 65535"),
  )

  code = Program([Instruction { op: :set }, instruction, Instruction { op: :halt }])
  in_scene(() => {
    write_file("in", code.encode())
    result = run_command("run in")
    why = "core 0 at instruction 1 {what}"
    expect result.exit_code == 1
    expect result.stderr == "combnet: with merging, {why}\ncombnet: without merging, {why}\n"
  })
}

test "with assembly text, a fault names its line" with scenarios {
  in_scene(() => {
    result = run_command("run -", input: "; Oops.\nset r1, 1\n\ndiv r1, r1, 0\nhalt 0")
    why = "core 0 at line 4 divided by 0"
    expect result.exit_code == 1 and result.stdout.count("==\nStopped: {why}\n") == 2
    expect result.stderr == "combnet: with merging, {why}\ncombnet: without merging, {why}\n"
  })
}

test "the whole profile of a fault, after which the other cores are idle" with scenarios {
  source = """
    ; Core 0 strays outside memory.
    core r1
    faa r2, [0], r1
    load r3, [r1-1]
    halt r3

    """

  expected = """
    3 cores, 2 layers, queues of 4, room for 8 splits, 2 cycles at a bank

    == With merging ==
    Stopped: core 0 at line 4 used address -1, outside 0 to 65535
    line   runs  cycles    share  merged  missed  mean delay  longest delay  instruction
    2         3       3    6.25%       -       -           -              -  core r1
    3         3      21   43.75%       2       0        7.00              7  faa r2, [0], r1
    4         3      15   31.25%       0       0        7.00              7  load r3, [r1-1]
    5         0       0    0.00%       -       -           -              -  halt r3
    idle      -       9   18.75%       -       -           -              -
    total     9      48  100.00%       2       0        7.00              7

    word  requests  cycles   share  merged  missed  mean delay  longest delay
    0            4      28  58.33%       2       0        7.00              7
    1            1       7  14.58%       0       0        7.00              7

    == Without merging ==
    Stopped: core 0 at line 4 used address -1, outside 0 to 65535
    line   runs  cycles    share  merged  missed  mean delay  longest delay  instruction
    2         3       3    7.69%       -       -           -              -  core r1
    3         3      27   69.23%       0       3        9.00             11  faa r2, [0], r1
    4         1       1    2.56%       -       -           -              -  load r3, [r1-1]
    5         0       0    0.00%       -       -           -              -  halt r3
    idle      -       8   20.51%       -       -           -              -
    total     7      39  100.00%       0       3        9.00             11

    word  requests  cycles   share  merged  missed  mean delay  longest delay
    0            3      27  69.23%       0       3        9.00             11

    """

  check_profile(
    source,
    "-n 3",
    expected,
    stop: "core 0 at line 4 used address -1, outside 0 to 65535",
  )
}

test "a run that doesn't finish is still reported, but has no speedup" with scenarios {
  in_scene(() => {
    write_file("in", take_a_number().encode())
    result = run_command("run in -n 4 --max-cycles 9")
    expect result.exit_code == 1
    expect result.stderr
      == "combnet: without merging, some cores hadn't halted at the cycle limit\n"
    expect result.stdout.contains("Stopped: some cores") and not result.stdout.contains("Speedup")
    expect result.stdout.contains("cores 0-3:  0  -  -  -\n")
  })
}

test "the whole profile of the cycle limit, with the slowest banks" with scenarios {
  source = """
    again: faa r1, [7], r0
    jump again

    """

  expected = """
    2 cores, 1 layer, queues of 4, room for 8 splits, 1,000,000,000 cycles at a bank

    == With merging ==
    Stopped: some cores hadn't halted at the cycle limit
    line   runs         cycles    share  merged  missed        mean delay  longest delay  instruction
    1         2  2,000,000,006  100.00%       1       0  1,000,000,003.00  1,000,000,003  again: faa r1, [7], r0
    2         0              0    0.00%       -       -                 -              -  jump again
    idle      -              2    0.00%       -       -                 -              -
    total     2  2,000,000,008  100.00%       1       0  1,000,000,003.00  1,000,000,003

    word  requests         cycles    share  merged  missed        mean delay  longest delay
    7            2  2,000,000,006  100.00%       1       0  1,000,000,003.00  1,000,000,003

    == Without merging ==
    Stopped: some cores hadn't halted at the cycle limit
    line   runs         cycles    share  merged  missed        mean delay  longest delay  instruction
    1         2  3,000,000,006   75.00%       0       1  1,500,000,003.00  2,000,000,003  again: faa r1, [7], r0
    2         0              0    0.00%       -       -                 -              -  jump again
    idle      -  1,000,000,002   25.00%       -       -                 -              -
    total     2  4,000,000,008  100.00%       0       1  1,500,000,003.00  2,000,000,003

    word  requests         cycles   share  merged  missed        mean delay  longest delay
    7            2  3,000,000,006  75.00%       0       1  1,500,000,003.00  2,000,000,003

    """

  check_profile(
    source,
    "-n 2 --memory-cycles 1000000000 --max-cycles 5",
    expected,
    stop: "some cores hadn't halted at the cycle limit",
  )
}

test "profile has the messages and exit codes of run" with scenarios {
  arguments = each("in", "in -n 4 --max-cycles 9", "fault.asm", "damaged", "missing")
  in_scene(() => {
    write_file("in", take_a_number().encode())
    write_file("fault.asm", "\ncore r1\ndiv r1, r1, r1\nhalt 0")
    write_file("damaged", "halt r1\0")
    expect CommandResult { ..run_command("profile {arguments}"), stdout: "" }
      == CommandResult { ..run_command("run {arguments}"), stdout: "" }
  })
}
