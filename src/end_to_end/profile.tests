// What `profile` prints for a program that finishes.
import server/scenarios
import ../main { check_profile, twice }

test "the whole profile of a hot word, and lines that never run" with scenarios {
  source = """
    ; Each core takes two numbers.
    counter = 8

    \tset\tr1, 1
            set r2,  2   ; how many
    again:  faa r3, [counter], r1 ; the hot word
            sub r2, r2, 1
            jne r2, r0, again
    done:
            halt r3
            store [9], r1  ; never reached
            jump done

    """

  expected = """
    4 cores, 2 layers, queues of 4, room for 8 splits, 2 cycles at a bank

    == With merging ==
    line   runs  cycles    share  merged  missed  mean delay  longest delay  instruction
    4         4       4    4.76%       -       -           -              -  set r1, 1
    5         4       4    4.76%       -       -           -              -  set r2, 2
    6         8      56   66.67%       6       0        7.00              7  again: faa r3, [counter], r1
    7         8       8    9.52%       -       -           -              -  sub r2, r2, 1
    8         8       8    9.52%       -       -           -              -  jne r2, r0, again
    10        4       4    4.76%       -       -           -              -  halt r3
    11        0       0    0.00%       -       -           -              -  store [9], r1
    12        0       0    0.00%       -       -           -              -  jump done
    idle      -       0    0.00%       -       -           -              -
    total    36      84  100.00%       6       0        7.00              7

    word  requests  cycles   share  merged  missed  mean delay  longest delay
    8            8      56  66.67%       6       0        7.00              7

    == Without merging ==
    line   runs  cycles    share  merged  missed  mean delay  longest delay  instruction
    4         4       4    3.70%       -       -           -              -  set r1, 1
    5         4       4    3.70%       -       -           -              -  set r2, 2
    6         8      68   62.96%       0       5        8.50             13  again: faa r3, [counter], r1
    7         8       8    7.41%       -       -           -              -  sub r2, r2, 1
    8         8       8    7.41%       -       -           -              -  jne r2, r0, again
    10        4       4    3.70%       -       -           -              -  halt r3
    11        0       0    0.00%       -       -           -              -  store [9], r1
    12        0       0    0.00%       -       -           -              -  jump done
    idle      -      12   11.11%       -       -           -              -
    total    36     108  100.00%       0       5        8.50             13

    word  requests  cycles   share  merged  missed  mean delay  longest delay
    8            8      68  62.96%       0       5        8.50             13

    """

  check_profile(source, "-n 4", expected)
}

test "the whole profile of additions that miss, and more words than are listed" with scenarios {
  source = """
    core r1
    set r2, 1
    and r3, r1, 1
    jne r3, r0, odd
    faa r4, [0], r2
    jump both
    odd: faa r4, [0], r1
    both: faa r4, [0], r2
    load r5, [16+r1]
    store [100+r1], r4
    halt r4

    """

  expected = """
    13 cores, 4 layers, queues of 2, room for 1 split, 3 cycles at a bank

    == With merging ==
    line   runs  cycles    share  merged  missed  mean delay  longest delay  instruction
    1        13      13    1.52%       -       -           -              -  core r1
    2        13      13    1.52%       -       -           -              -  set r2, 1
    3        13      13    1.52%       -       -           -              -  and r3, r1, 1
    4        13      13    1.52%       -       -           -              -  jne r3, r0, odd
    5         7      84    9.79%       6       0       12.00             12  faa r4, [0], r2
    6         7       7    0.82%       -       -           -              -  jump both
    7         6      72    8.39%       6       0       12.00             12  odd: faa r4, [0], r1
    8        13     206   24.01%       8       9       15.85             24  both: faa r4, [0], r2
    9        13     156   18.18%       0       0       12.00             12  load r5, [16+r1]
    10       13     156   18.18%       0       0       12.00             12  store [100+r1], r4
    11       13      13    1.52%       -       -           -              -  halt r4
    idle      -     112   13.05%       -       -           -              -
    total   124     858  100.00%      20       9       12.96             24

    word    requests  cycles   share  merged  missed  mean delay  longest delay
    0             26     362  42.19%      20       9       13.92             24
    16             1      12   1.40%       0       0       12.00             12
    17             1      12   1.40%       0       0       12.00             12
    18             1      12   1.40%       0       0       12.00             12
    others        23     276  32.17%       0       0       12.00             12

    == Without merging ==
    line   runs  cycles    share  merged  missed  mean delay  longest delay  instruction
    1        13      13    0.83%       -       -           -              -  core r1
    2        13      13    0.83%       -       -           -              -  set r2, 1
    3        13      13    0.83%       -       -           -              -  and r3, r1, 1
    4        13      13    0.83%       -       -           -              -  jne r3, r0, odd
    5         7     150    9.62%       0      14       21.43             33  faa r4, [0], r2
    6         7       7    0.45%       -       -           -              -  jump both
    7         6     258   16.54%       0      24       43.00             57  odd: faa r4, [0], r1
    8        13     477   30.58%       0      33       36.69             56  both: faa r4, [0], r2
    9        13     179   11.47%       0       0       13.77             24  load r5, [16+r1]
    10       13     162   10.38%       0       0       12.46             18  store [100+r1], r4
    11       13      13    0.83%       -       -           -              -  halt r4
    idle      -     262   16.79%       -       -           -              -
    total   124   1,560  100.00%       0      71       23.58             57

    word    requests  cycles   share  merged  missed  mean delay  longest delay
    0             26     885  56.73%       0      71       34.04             57
    16             1      24   1.54%       0       0       24.00             24
    24             1      20   1.28%       0       0       20.00             20
    112            1      18   1.15%       0       0       18.00             18
    others        23     279  17.88%       0       0       12.13             15

    """

  check_profile(source, "-n 13 --split-room 1 --queue-size 2 --memory-cycles 3 --words 4", expected)
}

test "the whole profile of a byte program" with scenarios {
  source: List<u8> = [
    2, 1, 0, 0, 0, 0, 0, 0,
    19, 2, 0, 1, 20, 0, 0, 0,
    21, 2, 1, 0, 5, 0, 0, 0,
    0, 0, 0, 2, 0, 0, 0, 0,
  ]

  expected = """
    3 cores, 2 layers, queues of 4, room for 8 splits, 2 cycles at a bank

    == With merging ==
    number  runs  cycles    share  merged  missed  mean delay  longest delay  instruction
    0          3       3    6.25%       -       -           -              -  core
    1          3      21   43.75%       0       0        7.00              7  load
    2          3      21   43.75%       2       0        7.00              7  faa
    3          3       3    6.25%       -       -           -              -  halt
    idle       -       0    0.00%       -       -           -              -
    total     12      48  100.00%       2       0        7.00              7

    word  requests  cycles   share  merged  missed  mean delay  longest delay
    5            3      21  43.75%       2       0        7.00              7
    20           1       7  14.58%       0       0        7.00              7
    21           1       7  14.58%       0       0        7.00              7
    22           1       7  14.58%       0       0        7.00              7

    == Without merging ==
    number  runs  cycles    share  merged  missed  mean delay  longest delay  instruction
    0          3       3    5.00%       -       -           -              -  core
    1          3      21   35.00%       0       0        7.00              7  load
    2          3      27   45.00%       0       3        9.00             11  faa
    3          3       3    5.00%       -       -           -              -  halt
    idle       -       6   10.00%       -       -           -              -
    total     12      60  100.00%       0       3        8.00             11

    word  requests  cycles   share  merged  missed  mean delay  longest delay
    5            3      27  45.00%       0       3        9.00             11
    20           1       7  11.67%       0       0        7.00              7
    21           1       7  11.67%       0       0        7.00              7
    22           1       7  11.67%       0       0        7.00              7

    """

  check_profile(source, "-n 3", expected)
}

test "the whole profile of no requests, and cores that halt early" with scenarios {
  source = """
    core r1
    wait: sub r1, r1, 1
    jge r1, r0, wait
    halt 0

    """

  design = "3 cores, 2 layers, queues of 4, room for 8 splits, 2 cycles at a bank"
  tables = """
    line   runs  cycles    share  merged  missed  mean delay  longest delay  instruction
    1         3       3   12.50%       -       -           -              -  core r1
    2         6       6   25.00%       -       -           -              -  wait: sub r1, r1, 1
    3         6       6   25.00%       -       -           -              -  jge r1, r0, wait
    4         3       3   12.50%       -       -           -              -  halt 0
    idle      -       6   25.00%       -       -           -              -
    total    18      24  100.00%       -       -           -              -

    no requests

    """

  check_profile(source, "-n 3", twice(design, tables))
}

test "the whole profile of shares that end in an exact half" with scenarios {
  source = """
    pause 200
    pause 28
    pause 19768
    halt 0

    """

  design = "1 core, 1 layer, queues of 4, room for 8 splits, 2 cycles at a bank"
  tables = """
    line   runs  cycles    share  merged  missed  mean delay  longest delay  instruction
    1         1     201    1.01%       -       -           -              -  pause 200
    2         1      29    0.15%       -       -           -              -  pause 28
    3         1  19,769   98.85%       -       -           -              -  pause 19768
    4         1       1    0.01%       -       -           -              -  halt 0
    idle      -       0    0.00%       -       -           -              -
    total     4  20,000  100.00%       -       -           -              -

    no requests

    """

  check_profile(source, "-n 1", twice(design, tables))
}
