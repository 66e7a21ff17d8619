// What `assemble` writes, and what it refuses to replace.
import server/scenarios { CommandResult, run_command, start_command, write_file }
import ../main { in_scene }
import ../samples { take_a_number }

const holds_text_refusal = CommandResult {
  exit_code: 2,
  stderr: "combnet: --out holds text, so it isn't replaced\n",
}

const halt_7: List<u8> = [0, 0, 0, 0, 7, 0, 0, 0]

test "assemble gives each instruction its bytes" with scenarios {
  source = """
    base = 0x10
    slot = base - 2
    top:  set r1, slot
          core r2
          cores r3
          add r4, r1, r2+1
          sub r5, r1, 2
          mul r6, r1, r3
          div r7, r1, 3
          rem r8, r1, 4
          and r9, r1, 5
          or r10, r1, 6
          xor r11, r1, 7
          shl r12, r1, 8
          shr r13, r1, 9
          jeq r1, r2, end
          jne r2, r3, top
          jlt r3, r4, end
          jge r4, r5, end
          load r14, [base+r2]
          store [r2+0x101], r14
          faa r15, [slot], r1
          jump top
    end:
          halt r15+1

    """

  expected: List<u8> = [
    1, 1, 0, 0, 14, 0, 0, 0,
    2, 2, 0, 0, 0, 0, 0, 0,
    3, 3, 0, 0, 0, 0, 0, 0,
    4, 4, 1, 2, 1, 0, 0, 0,
    5, 5, 1, 0, 2, 0, 0, 0,
    6, 6, 1, 3, 0, 0, 0, 0,
    7, 7, 1, 0, 3, 0, 0, 0,
    8, 8, 1, 0, 4, 0, 0, 0,
    9, 9, 1, 0, 5, 0, 0, 0,
    10, 10, 1, 0, 6, 0, 0, 0,
    11, 11, 1, 0, 7, 0, 0, 0,
    12, 12, 1, 0, 8, 0, 0, 0,
    13, 13, 1, 0, 9, 0, 0, 0,
    15, 0, 1, 2, 21, 0, 0, 0,
    16, 0, 2, 3, 0, 0, 0, 0,
    17, 0, 3, 4, 21, 0, 0, 0,
    18, 0, 4, 5, 21, 0, 0, 0,
    19, 14, 0, 2, 16, 0, 0, 0,
    20, 0, 14, 2, 1, 1, 0, 0,
    21, 15, 1, 0, 14, 0, 0, 0,
    14, 0, 0, 0, 0, 0, 0, 0,
    0, 0, 0, 15, 1, 0, 0, 0,
  ]

  in_scene(() => {
    result = run_command("assemble -", input: source)
    expect result.exit_code == 0 and result.stdout.bytes == expected
  })
}

test "assemble saves the bytes, and leaves files alone if it can't" with scenarios {
  in_scene(() => {
    write_file("a.asm", "set r1, 1\nfaa r2, [9], r1\nhalt r2\n")
    expect run_command("assemble a.asm -o out") == CommandResult {}
    expect run_command("assemble - -o out", input: "halt 0\nfly")
      == CommandResult { exit_code: 1, stderr: "combnet: line 2: there's no instruction 'fly'\n" }
    expect scenarios.read_file_bytes("out") == take_a_number().encode()
    expect run_command("assemble a.asm -o ./a.asm")
      == CommandResult { exit_code: 2, stderr: "combnet: --out is the source file\n" }
    expect run_command("assemble a.asm -o nowhere/out").exit_code == 3
  })
}

test "assemble doesn't replace a source that's piped in, or another one" with scenarios {
  source = "set r1, 6\nhalt r1+1\n"
  input = each("-", "q.asm")
  in_scene(() => {
    write_file("p.asm", source)
    write_file("q.asm", "halt 0")
    expect run_command("assemble {input} -o p.asm", input: source) == holds_text_refusal
    expect scenarios.read_file("p.asm") == source
    expect run_command("profile p.asm -n 1").stdout.count("-  halt r1+1\n") == 2
  })
}

// The padding puts the drawn bytes beyond the first few reads.
test "assemble never replaces a file of text, and replaces any other" (
  drawn: List<u8>,
  is_padded: Bool,
  is_piped: Bool,
) with scenarios {
  padding = List.filled(if is_padded { 20_000 } else { 0 }, u8(';'))
  without_0 = drawn.filter(byte => byte != 0)
  in_scene(() => {
    write_file("source", "halt 7")
    for contents in [padding + drawn, padding + without_0, padding + without_0 + [0] + padding] {
      write_file("out", contents)
      result = run_command("assemble {if is_piped { "-" } else { "source" }} -o out", "halt 7")
      if contents.is_empty() or contents.has(0) {
        expect result == CommandResult {} and scenarios.read_file_bytes("out") == halt_7
      } else {
        expect result == holds_text_refusal and scenarios.read_file_bytes("out") == contents
      }
    }
  })
}

// As in `generate | tee out | combnet assemble - -o out`.
test "assemble doesn't replace text that's written while it waits for its source" with scenarios {
  in_scene(() => {
    process = start_command("assemble - -o out")
    process.type_text("halt 7")
    expect process.wait_for_exit(1s) is none
    write_file("out", "halt 7")
    process.close_input()
    expect process.wait_for_exit(1m) == 2 and scenarios.read_file("out") == "halt 7"
  })
}

test "assemble doesn't replace a file that it can't read" with scenarios {
  in_scene(() => {
    scenarios.main_host().edit_disk(disk => { disk.fixed_mode = 0o200 })
    expect run_command("assemble - -o out", input: "halt 7") == CommandResult {}
    expect run_command("assemble - -o out", input: "halt 0")
      == CommandResult { exit_code: 2, stderr: "combnet: \"out\": access is denied\n" }
    expect scenarios.read_file_bytes("out") == halt_7
  })
}
