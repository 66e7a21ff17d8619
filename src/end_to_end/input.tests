// How a program is read, as assembly text or as bytes.
import server/scenarios { CommandResult, run_command, write_file }
import ../main { check_profile, in_scene, twice }

const two_cores_report = """
  2 cores, 1 layer, queues of 4, room for 8 splits, 2 cycles at a bank

  == With merging ==
  cores 0-1:  0  5

  words 0-7:  0  0  0  10  0  0  0  0

                   most  to memory:                     to cores:
  layer  merges  splits  mean queue  busiest  longest  mean queue  busiest  longest
  0           1       1        0.07     0.14        1        0.14     0.14        1

  == Without merging ==
  cores 0-1:  0  5

  words 0-7:  0  0  0  10  0  0  0  0

                   most  to memory:                     to cores:
  layer  merges  splits  mean queue  busiest  longest  mean queue  busiest  longest
  0           0       0        0.22     0.44        2        0.11     0.11        1

  == Summary ==
                      merging  no merging
  cycles                    7           9
  instructions              6           6
  requests                  2           2
    merged                  1           0
    served by memory        1           2
  shortest delay            5           5
  mean delay             5.00        6.00
  longest delay             5           7

  Speedup from merging: 1.29

  """

test "assembly text is run as its bytes are" with scenarios {
  in_scene(() => {
    write_file("p.asm", "set r1, 5\nfaa r2, [3], r1\nhalt r2\n")
    expect run_command("run p.asm -n 2") == CommandResult { stdout: two_cores_report }
    expect run_command("assemble p.asm -o p") == CommandResult {}
    expect run_command("run p -n 2") == CommandResult { stdout: two_cores_report }
  })
}

test "a mistake in assembly text is reported as assemble reports it" with scenarios {
  (source, message) = each(
    ("set r1, 1\n\nfaa r2, [nowhere], r1\nhalt r2\n", "line 3: 'nowhere' isn't defined"),
    ("", "line 1: the program is empty"),
  )

  in_scene(() => {
    for command in ["assemble", "run", "profile"] {
      expect run_command("{command} -", input: source)
        == CommandResult { exit_code: 1, stderr: "combnet: {message}\n" }
    }
  })
}

test "a damaged byte program and a missing file are refused" with scenarios {
  in_scene(() => {
    expect run_command("run -", input: "halt r1\0") == CommandResult {
      exit_code: 1,
      stderr: "combnet: not a byte program: instruction 0: there's no such opcode\n",
    }

    expect run_command("run x")
      == CommandResult { exit_code: 2, stderr: "combnet: \"x\": no such file or folder\n" }
  })
}

test "a byte program is refused if a field that's unused isn't 0" with scenarios {
  bytes: List<u8> = [
    1, 1, 0, 0, 1, 0, 0, 0,
    2, 1, 0, 0, 5, 0, 0, 0,
    0, 0, 0, 0, 0, 0, 0, 0,
  ]

  in_scene(() => {
    expect run_command("run -", input: bytes) == CommandResult {
      exit_code: 1,
      stderr: "combnet: not a byte program: instruction 1: a field that it doesn't use isn't 0\n",
    }
  })
}

test "the whole profile of lines that end with a lone CR, CR LF and LF" with scenarios {
  source = "set r1, 1 ; one\radd r1, r1, 1\r\n\r; two\radd r1, r1, 40\nhalt r1\r"
  design = "1 core, 1 layer, queues of 4, room for 8 splits, 2 cycles at a bank"
  tables = """
    line   runs  cycles    share  merged  missed  mean delay  longest delay  instruction
    1         1       1   25.00%       -       -           -              -  set r1, 1
    2         1       1   25.00%       -       -           -              -  add r1, r1, 1
    5         1       1   25.00%       -       -           -              -  add r1, r1, 40
    6         1       1   25.00%       -       -           -              -  halt r1
    idle      -       0    0.00%       -       -           -              -
    total     4       4  100.00%       -       -           -              -

    no requests

    """

  check_profile(source, "-n 1", twice(design, tables))
}

test "a lone CR ends a comment, and counts as a line in a mistake or a fault" with scenarios {
  in_scene(() => {
    expect run_command("run - -n 1", input: "set r1, 1 ; one\radd r1, r1, 1\nhalt r1").stdout
        .count("core 0:  2\n")
      == 2
    for command in ["assemble", "run", "profile"] {
      expect run_command("{command} -", input: "; one\r\r\n\n\rfly\rhalt 0")
        == CommandResult { exit_code: 1, stderr: "combnet: line 5: there's no instruction 'fly'\n" }
    }

    expect run_command("run -", input: "; one\r\rdiv r1, r1, 0\rhalt 0").stderr
        .count("core 0 at line 3 divided by 0\n")
      == 2
  })
}
