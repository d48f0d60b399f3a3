// All that smug refuses: a command line, a program that's cut off, source and an earlier winner.
import server/scenarios { CommandResult, run_command, write_file }
import ./scenes { with_tool }

fn refusal(exit_code: u8, message: Str) -> CommandResult {
  CommandResult { exit_code, stderr: "smug: {message}\n" }
}

fn not_one_program() -> CommandResult {
  refusal(2, "give one program: as HEX, by --file or by --asm")
}

fn cut_off(input: Str) -> CommandResult {
  rule = "A run may jump back 255 times, in all its loops together."
  refusal(1, "your program was cut off on {input}. {rule} Come back when that's enough.")
}

test "a bad command line is refused" with scenarios {
  with_tool(() => {
    expect run_command("run 1") == refusal(2, "write each byte as two hex digits")
    for ways in ["", "11 -f either", "11 -a either", "-f either -a either", "11 -f - -a -"] {
      expect run_command("run {ways}") == not_one_program()
    }

    expect run_command("source") == not_one_program()
    write_file("w.hex", "2ef9\n")
    expect run_command("run 2ef9 --file w.hex") == not_one_program()

    expect run_command("run -a missing") == refusal(2, "\"missing\": no such file or folder")
    expect run_command("run -f missing") == refusal(2, "\"missing\": no such file or folder")
    expect run_command("run 11 -x 256").exit_code == 2
    expect run_command("beat 11 -i 3") == refusal(2, "--inputs must be 0 to 2 (see --help)")
    expect run_command("beat 11 -b -1") == refusal(2, "--budget: can't be negative (see --help)")
  })
}

test "an option that's given twice is refused, in either spelling" with scenarios {
  (command, names, value) = each(
    ("run", "-f --file", "either"),
    ("source", "-a --asm", "one.s"),
    ("beat f1 -b 0", "-i --inputs", "1"),
    ("beat f1 -b 0", "-s --seed", "1"),
    ("beat f1", "-b --budget", "0"),
    ("beat f1 -b 0", "--from", "f1"),
    ("run f1", "-x", "0"),
    ("run f1", "-y", "0"),
  )
  full_name = names.cut(' ').1 else names
  with_tool(() => {
    write_file("one.s", "neg\n")
    for first in names.words() {
      expect run_command("{command} {first} {value}").exit_code == 0
      for second in names.words() {
        expect run_command("{command} {first} {value} {second} {value}")
          == refusal(2, "{full_name} was given twice (see --help)")
      }
    }
  })
}

test "a repeated option doesn't hide the first, however they're written" with scenarios {
  with_tool(() => {
    write_file("two.s", "not\n")
    for line in [
      "run --asm one.s --asm two.s",
      "-a one.s run --asm two.s",
      "run -aone.s --asm=two.s",
    ] {
      expect run_command(line) == refusal(2, "--asm was given twice (see --help)")
    }

    expect run_command("beat f1f1 --from zz --from 0c")
      == refusal(2, "--from was given twice (see --help)")
  })
}

test "a program that's cut off is refused" with scenarios {
  with_tool(() => {
    expect run_command("run 11bf -x 1 -y 2") == cut_off("x=1 y=2")
    expect run_command("beat 0edf") == cut_off("x=0 y=1")
    expect run_command("beat --asm -", input: "again: add 1\njmp again\n") == cut_off("x=0 y=0")
    expect run_command("run 31df0e31df -x 200 -y 58") == cut_off("x=200 y=58")
  })
}

test "a program whose loops all end is told the limit that it passed" with scenarios {
  // This multiplies, and then counts bits.
  program = "0ec631fb0f1dfcb90ffa00fc0dc6f4fa0f20fcb90f"
  with_tool(() => {
    expect run_command("beat {program}") == cut_off("x=1 y=248")
    expect run_command("run {program} -x 1 -y 248") == cut_off("x=1 y=248")
  })
}

test "the limit in the message is the one that's enforced, however loops share it" with scenarios {
  with_tool(() => {
    limit = run_command("run 11bf").stderr.words().filter_map(word => word.to_int()).first()
      else panic("the message gives no limit")

    // This counts x down to 0 and then y, so it jumps back x - 1 times and then y - 1 times.
    for x in 2..=255 {
      y = limit + 2 - x
      expect run_command("run 31df0e31df -x {x} -y {y}").exit_code == 0
      expect run_command("run 31df0e31df -x {x} -y {(y + 1) % 256}").exit_code == 1
    }
  })
}

test "faulty source gets a message for each faulty line, and nothing else" with scenarios {
  stderr = """
    smug: line 1: "and 15" isn't an instruction. "and" takes a number from 0 to 11, or a, x, y or z
    smug: line 4: the label "top" is already defined, on line 1
    smug: line 5: the hex digits say 1e, but the instruction is 1d

    """
  with_tool(() => {
    write_file("slips.s", "top: and 15\n\njnz top\nTop: not\n1e  add x\n")
    expect run_command("beat --asm slips.s") == CommandResult { exit_code: 2, stderr }
    write_file("far.s", "; one too far\njz end\n{"add 1\n".repeat(8)}end:\n")
    expect run_command("run --asm far.s")
      == refusal(2, `line 2: the label "end" is +9 away, and a jump goes at most 8`)
  })
}

test "source with a lone CR is refused, even if that's in a comment" with scenarios {
  reason = "this has a lone CR, and a line ends with LF or CRLF"
  with_tool(() => {
    expect run_command("beat -a -", input: "; twice\rnot\rnot\r") == refusal(2, "line 1: {reason}")
    write_file("mixed.s", "not ; fine\r\nand 15 ; mask\rnot\nneg\n")
    expect run_command("source --asm mixed.s") == refusal(2, "line 2: {reason}")
  })
}

test "--from has to be hex, is only for beat, and isn't the golfer's program" with scenarios {
  with_tool(() => {
    for line in ["6efc0d8ea11f --from 2ef", "11 --from '1 1'", "11bf --from zz", "1 --from 1"] {
      expect run_command("beat {line}") == refusal(2, "--from: write each byte as two hex digits")
    }

    for command in ["run", "source"] {
      expect run_command("{command} 6efc0d8ea11f --from 2ef9")
        == refusal(2, "unknown option --from (see --help)")
    }

    expect run_command("beat --from 2ef9") == not_one_program()
  })
}

test "--from is refused unless it gives the golfer's answers" with scenarios {
  mismatch = "--from: that doesn't give your program's answer on"
  with_tool(() => {
    expect run_command("beat f111 --from f1") == refusal(2, "{mismatch} x=0 y=0")

    // It loops.
    expect run_command("beat f1f1f1f1 --from b0cf") == refusal(2, "{mismatch} x=0 y=0")
    expect run_command("beat f1f1 --from 0c0c0e") == refusal(2, "{mismatch} x=1 y=0")
    expect run_command("beat f1f1 --from 0c0e") == refusal(2, "{mismatch} x=1 y=0")
    expect run_command("beat 1e --from ''") == refusal(2, "{mismatch} x=0 y=1")
    expect run_command("beat 1e --from '' -i 1").stdout.contains("\nMine, 0 bytes\n")
    expect run_command("beat 0edf --from 0e") == cut_off("x=0 y=1")
  })
}
