// The options of `run` and `profile`.
import server/scenarios { CommandResult, run_command, write_file }
import ../main { in_scene }
import ../program { Instruction, Program }
import ../samples { take_a_number }
import ./report { four_cores_report }

test "each option reaches the machine" with scenarios {
  in_scene(() => {
    write_file("in", take_a_number().encode())
    text = run_command("run in -n 9 --queue-size 1 --split-room 0 --memory-cycles 1000").stdout
    expect text.starts_with("9 cores, 4 layers, queues of 1, room for 0 splits, 1,000 cycles at")
    expect text.contains("\ncore 8: ")
    expect text.ends_with(
      "longest delay          9,009       9,009\n\nSpeedup from merging: 1.00\n"
    )
  })
}

test "the largest options reach the machine" with scenarios {
  in_scene(() => {
    write_file("in", take_a_number().encode())
    text = run_command("run in -n 256 --queue-size 256 --split-room 256").stdout
    expect text.starts_with("256 cores, 8 layers, queues of 256, room for 256 splits, 2 cycles at")
  })
}

test "an option that's out of range is refused" with scenarios {
  in_scene(() => {
    write_file("in", take_a_number().encode())
    for option in [
      "-n 0",
      "-n 257",
      "--queue-size 0",
      "--split-room 257",
      "--memory-cycles 0",
      "--max-cycles 0",
      "--memory-cycles 1000000001",
    ] {
      expect run_command("run in {option}").exit_code == 2
    }
  })
}

test "--max-cycles is any integer from 1 up" with scenarios {
  in_scene(() => {
    write_file("in", take_a_number().encode())
    for high in [
      "1000000000000001",
      "+9223372036854775807",
      "9223372036854775808",
      "9".repeat(50),
    ] {
      expect run_command("run in -n 4 --queue-size 2 --max-cycles {high}")
        == CommandResult { stdout: four_cores_report }
    }

    for (value, why) in [
      ("0", "must be at least 1"),
      ("-5", "must be at least 1"),
      ("+", "has to be an integer"),
      ("1e30", "has to be an integer"),
      ("-99999999999999999999", "has to be an integer"),
    ] {
      expect run_command("profile in --max-cycles {value}")
        == CommandResult { exit_code: 2, stderr: "combnet: --max-cycles {why} (see --help)\n" }
    }
  })
}

test "profile lists 10 words, or as many as --words says" with scenarios {
  code = Program([
    Instruction { op: :core, d: 1 },
    Instruction { op: :load, b: 1 },
    Instruction { op: :halt },
  ])
  in_scene(() => {
    write_file("in", code.encode())
    for (option, listed) in [
      ("", 10),
      ("--words 1", 1),
      ("--words 15", 15),
      ("--words 16", 16),
      ("--words 65536", 16),
    ] {
      text = run_command("profile in {option}").stdout
      rows = (text.cut_text("\nword ").1 else "").cut_text("\n\n").0.lines()[1..]
      labels = List.filled_by(listed, word => "{word}") + if listed < 16 { ["others"] } else { [] }
      expect rows.map(row => "{row.cut(' ').0}") == labels
    }

    for command in [
      "profile in --words 0",
      "profile in --words 65537",
      "profile in -n 0",
      "run in --words 1",
    ] {
      expect run_command(command).exit_code == 2
    }
  })
}
