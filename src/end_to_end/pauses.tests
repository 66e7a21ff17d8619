// The `pause` instruction, from its assembly to its rows in a profile.
import server/scenarios { CommandResult, run_command, write_file }
import ../main { check_profile, in_scene, twice }

test "a pause is assembled as opcode 22, and a constant can be called pause" with scenarios {
  in_scene(() => {
    result = run_command("assemble -", input: "pause = 3\npause r2+pause\npause 0\nhalt 0\n")
    expect result.exit_code == 0
      and result.stdout.bytes == [
        22, 0, 0, 2, 3, 0, 0, 0,
        22, 0, 0, 0, 0, 0, 0, 0,
        0, 0, 0, 0, 0, 0, 0, 0,
      ]
  })
}

test "a program can't end with a pause" with scenarios {
  in_scene(() => {
    expect run_command("run -", input: "set r1, 1\npause r1\n") == CommandResult {
      exit_code: 1,
      stderr: "combnet: line 2: the last instruction has to be a halt or a jump\n",
    }
  })
}

test "the whole report of cores that pause so that nothing meets" with scenarios {
  source = """
    ; Each core waits 4 cycles longer than the one before, so nothing meets.
    core r1
    mul r2, r1, 4
    pause r2+1
    faa r3, [0], r1
    halt r2

    """

  design = "4 cores, 2 layers, queues of 4, room for 8 splits, 2 cycles at a bank"
  each_run = """
    cores 0-3:  0  4  8  12

    words 0-7:  6  0  0  0  0  0  0  0

                     most  to memory:                     to cores:
    layer  merges  splits  mean queue  busiest  longest  mean queue  busiest  longest
    0           0       0        0.04     0.08        1        0.04     0.04        1
    1           0       0        0.04     0.17        1        0.04     0.08        1

    """

  summary = """
    == Summary ==
                        merging  no merging
    cycles                   24          24
    instructions             20          20
    requests                  4           4
      merged                  0           0
      served by memory        4           4
    shortest delay            7           7
    mean delay             7.00        7.00
    longest delay             7           7

    Speedup from merging: 1.00

    """

  in_scene(() => {
    write_file("p.asm", source)
    expect run_command("run p.asm -n 4")
      == CommandResult { stdout: "{twice(design, each_run)}\n{summary}" }
  })
}

test "the whole profile of two pauses" with scenarios {
  source = """
    pause 5
    pause 0
    halt 7

    """

  design = "1 core, 1 layer, queues of 4, room for 8 splits, 2 cycles at a bank"
  tables = """
    line   runs  cycles    share  merged  missed  mean delay  longest delay  instruction
    1         1       6   75.00%       -       -           -              -  pause 5
    2         1       1   12.50%       -       -           -              -  pause 0
    3         1       1   12.50%       -       -           -              -  halt 7
    idle      -       0    0.00%       -       -           -              -
    total     3       8  100.00%       -       -           -              -

    no requests

    """

  check_profile(source, "-n 1", twice(design, tables))
}

test "the whole profile of a ticket lock that backs off" with scenarios {
  source = """
    ; A ticket lock. Each core backs off by how far it is from its turn.
            set r1, 1
            faa r2, [0], r1
    look:   load r3, [1]
            sub r4, r2, r3
            jeq r4, r0, mine
            mul r4, r4, 10
            pause r4
            jump look
    mine:   faa r0, [1], r1
            halt 0

    """

  expected = """
    6 cores, 3 layers, queues of 2, room for 8 splits, 2 cycles at a bank

    == With merging ==
    line   runs  cycles    share  merged  missed  mean delay  longest delay  instruction
    2         6       6    0.65%       -       -           -              -  set r1, 1
    3         6      54    5.81%       5       0        9.00              9  faa r2, [0], r1
    4        16     174   18.71%       0       0       10.88             19  look: load r3, [1]
    5        16      16    1.72%       -       -           -              -  sub r4, r2, r3
    6        16      16    1.72%       -       -           -              -  jeq r4, r0, mine
    7        10      10    1.08%       -       -           -              -  mul r4, r4, 10
    8        10     220   23.66%       -       -           -              -  pause r4
    9        10      10    1.08%       -       -           -              -  jump look
    10        6      54    5.81%       0       0        9.00              9  mine: faa r0, [1], r1
    11        6       6    0.65%       -       -           -              -  halt 0
    idle      -     364   39.14%       -       -           -              -
    total   102     930  100.00%       5       0       10.07             19

    word  requests  cycles   share  merged  missed  mean delay  longest delay
    1           22     228  24.52%       0       0       10.36             19
    0            6      54   5.81%       5       0        9.00              9

    == Without merging ==
    line   runs  cycles    share  merged  missed  mean delay  longest delay  instruction
    2         6       6    0.61%       -       -           -              -  set r1, 1
    3         6      84    8.59%       0      11       14.00             19  faa r2, [0], r1
    4        16     147   15.03%       0       0        9.19             11  look: load r3, [1]
    5        16      16    1.64%       -       -           -              -  sub r4, r2, r3
    6        16      16    1.64%       -       -           -              -  jeq r4, r0, mine
    7        10      10    1.02%       -       -           -              -  mul r4, r4, 10
    8        10     220   22.49%       -       -           -              -  pause r4
    9        10      10    1.02%       -       -           -              -  jump look
    10        6      58    5.93%       0       0        9.67             11  mine: faa r0, [1], r1
    11        6       6    0.61%       -       -           -              -  halt 0
    idle      -     405   41.41%       -       -           -              -
    total   102     978  100.00%       0      11       10.32             19

    word  requests  cycles   share  merged  missed  mean delay  longest delay
    1           22     205  20.96%       0       0        9.32             11
    0            6      84   8.59%       0      11       14.00             19

    """

  check_profile(source, "-n 6 --queue-size 2", expected)
}

test "the whole profile of the longest pause, in a byte program" with scenarios {
  source: List<u8> = [
    2, 1, 0, 0, 0, 0, 0, 0,
    12, 2, 1, 0, 16, 0, 0, 0,
    5, 2, 2, 1, 0, 0, 0, 0,
    22, 0, 0, 2, 0, 0, 0, 0,
    0, 0, 0, 2, 0, 0, 0, 0,
  ]

  design = "2 cores, 1 layer, queues of 4, room for 8 splits, 2 cycles at a bank"
  tables = """
    number  runs   cycles    share  merged  missed  mean delay  longest delay  instruction
    0          2        2    0.00%       -       -           -              -  core
    1          2        2    0.00%       -       -           -              -  shl
    2          2        2    0.00%       -       -           -              -  sub
    3          2   65,537   50.00%       -       -           -              -  pause
    4          2        2    0.00%       -       -           -              -  halt
    idle       -   65,535   50.00%       -       -           -              -
    total     10  131,080  100.00%       -       -           -              -

    no requests

    """

  check_profile(source, "-n 2", twice(design, tables))
}

test "the whole profile of a pause that's too short" with scenarios {
  source = """
    core r1
    pause r1-1
    halt 0

    """

  design = "1 core, 1 layer, queues of 4, room for 8 splits, 2 cycles at a bank"
  tables = """
    Stopped: core 0 at line 2 asked for a pause of -1, outside 0 to 65535
    line   runs  cycles    share  merged  missed  mean delay  longest delay  instruction
    1         1       1   50.00%       -       -           -              -  core r1
    2         1       1   50.00%       -       -           -              -  pause r1-1
    3         0       0    0.00%       -       -           -              -  halt 0
    idle      -       0    0.00%       -       -           -              -
    total     2       2  100.00%       -       -           -              -

    no requests

    """

  check_profile(
    source,
    "-n 1",
    twice(design, tables),
    stop: "core 0 at line 2 asked for a pause of -1, outside 0 to 65535",
  )
}

test "the whole profile of a pause that's too long, and a label called pause" with scenarios {
  source = """
    pause: pause 2
    faa r1, [4], r0
    pause 65536
    jump pause

    """

  design = "1 core, 1 layer, queues of 4, room for 8 splits, 2 cycles at a bank"
  tables = """
    Stopped: core 0 at line 3 asked for a pause of 65536, outside 0 to 65535
    line   runs  cycles    share  merged  missed  mean delay  longest delay  instruction
    1         1       3   33.33%       -       -           -              -  pause: pause 2
    2         1       5   55.56%       0       0        5.00              5  faa r1, [4], r0
    3         1       1   11.11%       -       -           -              -  pause 65536
    4         0       0    0.00%       -       -           -              -  jump pause
    idle      -       0    0.00%       -       -           -              -
    total     3       9  100.00%       0       0        5.00              5

    word  requests  cycles   share  merged  missed  mean delay  longest delay
    4            1       5  55.56%       0       0        5.00              5

    """

  check_profile(
    source,
    "-n 1",
    twice(design, tables),
    stop: "core 0 at line 3 asked for a pause of 65536, outside 0 to 65535",
  )
}

test "the whole profile of pauses and a limit that fall while the banks work" with scenarios {
  source = """
    ; Pauses end, and the limit falls, while the banks are at work.
           core r1
           mul r2, r1, 9000
           and r3, r1, 1
    again: pause r2+5
           faa r4, [r3], r1
           load r5, [8]
           jump again

    """

  expected = """
    6 cores, 3 layers, queues of 1, room for 1 split, 1,000,000,000 cycles at a bank

    == With merging ==
    Stopped: some cores hadn't halted at the cycle limit
    line   runs           cycles    share  merged  missed        mean delay  longest delay  instruction
    2         6                6    0.00%       -       -                 -              -  core r1
    3         6                6    0.00%       -       -                 -              -  mul r2, r1, 9000
    4         6                6    0.00%       -       -                 -              -  and r3, r1, 1
    5        24          576,144    0.00%       -       -                 -              -  again: pause r2+5
    6        24   55,999,820,070   32.18%       4       0  2,333,325,836.25  7,999,999,993  faa r4, [r3], r1
    7        22  103,999,630,860   59.77%       0       0  4,727,255,948.18  8,000,000,000  load r5, [8]
    8        18               18    0.00%       -       -                 -              -  jump again
    idle      -   13,999,972,992    8.05%       -       -                 -              -
    total   106  174,000,000,102  100.00%       4       0  3,478,248,933.26  8,000,000,000

    word  requests           cycles   share  merged  missed        mean delay  longest delay
    8           22  103,999,630,860  59.77%       0       0  4,727,255,948.18  8,000,000,000
    0           10   39,999,801,972  22.99%       3       0  3,999,980,197.20  7,999,999,993
    1           14   16,000,018,098   9.20%       1       0  1,142,858,435.57  1,999,982,007

    == Without merging ==
    Stopped: some cores hadn't halted at the cycle limit
    line   runs           cycles    share  merged  missed        mean delay  longest delay  instruction
    2         6                6    0.00%       -       -                 -              -  core r1
    3         6                6    0.00%       -       -                 -              -  mul r2, r1, 9000
    4         6                6    0.00%       -       -                 -              -  and r3, r1, 1
    5        23          585,138    0.00%       -       -                 -              -  again: pause r2+5
    6        23   60,999,820,063   35.06%       0       0  2,652,166,089.70  7,999,999,993  faa r4, [r3], r1
    7        19   98,999,639,874   56.90%       0       0  5,210,507,361.79  8,999,991,000  load r5, [8]
    8        17               17    0.00%       -       -                 -              -  jump again
    idle      -   13,999,954,992    8.05%       -       -                 -              -
    total   100  174,000,000,102  100.00%       0       0  3,809,510,950.88  8,999,991,000

    word  requests          cycles   share  merged  missed        mean delay  longest delay
    8           19  98,999,639,874  56.90%       0       0  5,210,507,361.79  8,999,991,000
    0           10  44,999,801,972  25.86%       0       0  4,499,980,197.20  7,999,999,993
    1           13  16,000,018,091   9.20%       0       0  1,230,770,622.38  2,999,964,007

    """

  check_profile(
    source,
    "-n 6 --queue-size 1 --split-room 1 --memory-cycles 1000000000 --max-cycles 25000000000",
    expected,
    stop: "some cores hadn't halted at the cycle limit",
  )
}
