// These tests run the real main on a simulated machine.
import server/scenarios { CommandResult, run_command, write_file }

fn with_tool(scene: fn()) {
  scenarios.run(main, autostart: false, files: [("either", "~")], scene)
}

fn refusal(exit_code: u8, message: Str) -> CommandResult {
  CommandResult { exit_code, stderr: "smug: {message}\n" }
}

fn cut_off(input: Str) -> CommandResult {
  rule = "A run may jump back 255 times, in all its loops together."
  refusal(1, "your program was cut off on {input}. {rule} Come back when that's enough.")
}

test "run lists a program and prints its answer" with scenarios {
  with_tool(() => {
    expect run_command("run '1e f9' -x 200 -y 100")
      == CommandResult { stdout: "Yours, 2 bytes: 1ef9\n  1e  add y\n  f9  rcr\n\nAnswer: 150\n" }
  })
}

test "beat shows its winner and gloats" with scenarios {
  with_tool(() => {
    stdout = """
      Yours, 2 bytes: f111
        f1  not
        11  add 1

      Mine, 1 byte: f2
        f2  neg

      I tried 10,000 candidates with seed 7.
      Mine matches yours on 256 of 256 inputs.
      One byte. I'd say it was close, but I don't like to lie to beginners.

      """
    expect run_command("beat f111 --inputs 1 --seed 7 --budget 10000") == CommandResult { stdout }
  })
}

test "the winner is for the number of inputs that was asked for" with scenarios {
  // This is not (x + y), and then ld a. With fewer inputs, less of it is needed.
  (inputs, mine, count) =
    each((0, "1 byte", "1"), (1, "1 byte: f1", "256"), (2, "2 bytes", "65,536"))
  with_tool(() => {
    stdout = run_command("beat 1ef10c --inputs {inputs} --budget 4000").stdout
    expect stdout.contains("\nMine, {mine}") and stdout.contains(" {count} of {count} inputs.\n")
  })
}

test "a program with no inputs only has to give one answer" with scenarios {
  stdout = """
    Yours, 4 bytes: 0b5bf1f4
      0b  ld 11
      5b  mul 11
      f1  not
      f4  lsr

    Mine, 3 bytes: 74f313
      74  or 4
      f3  swap
      13  add 3

    I tried 50,000 candidates with seed 4.
    Mine matches yours on 1 of 1 inputs.
    You left a byte lying around. I've thrown it out for you.

    """
  with_tool(() => {
    expect run_command("beat 0b5bf1f4 --inputs 0 --budget 50000 --seed 4")
      == CommandResult { stdout }
  })
}

test "beat concedes if it finds nothing" with scenarios {
  with_tool(() => {
    stdout = """
      Yours, 1 byte: 7e
        7e  or y

      I tried 1,000 candidates with seed 1, and found nothing shorter.
      You win this hole. The seed was in my eyes.

      """
    expect run_command("beat -f either -b 1000") == CommandResult { stdout }
    expect run_command("beat f1f1 -i 1 -b 0").stdout.contains("0 candidates with seed 1, and found")
    expect run_command("beat '' -i 0").stdout.contains("I concede")
  })
}

test "a budget of 1 is one candidate" with scenarios {
  stdout = """
    Yours, 1 byte: f2
      f2  neg

    I tried 1 candidate with seed 1, and found nothing shorter.
    That says more about my budget than your talent.

    """
  with_tool(() => {
    expect run_command("beat f2 -i 1 -b 1") == CommandResult { stdout }
  })
}

test "beat concedes to the empty program without trying" with scenarios {
  stdout = """
    Yours, 0 bytes

    I tried 0 candidates with seed 1, and found nothing shorter.
    You wrote nothing, and it's your best work. I concede.

    """
  with_tool(() => { expect run_command("beat ''") == CommandResult { stdout } })
}

test "a program can be raw bytes, in a file or on standard input" with scenarios {
  with_tool(() => {
    expected = CommandResult { stdout: "Yours, 1 byte: 7e\n  7e  or y\n\nAnswer: 7\n" }
    expect run_command("run --file either -x 3 -y 5") == expected
    expect run_command("run --file - -x 3 -y 5", input: [0x7e]) == expected
  })
}

test "--file takes even a file of hex as raw bytes" with scenarios {
  stdout = """
    Yours, 5 bytes: 326566390a
      32  sub 2
      65  and 5
      66  and 6
      39  sub 9
      0a  ld 10

    Answer: 10

    """
  with_tool(() => {
    write_file("w.hex", "2ef9\n")
    expect run_command("run --file w.hex -x 7") == CommandResult { stdout }
  })
}

test "two loops may use all 255 jumps back between them" with scenarios {
  stdout = """
    Yours, 5 bytes: 31df0e31df
      31  sub 1
      df  jnz -1
      0e  ld y
      31  sub 1
      df  jnz -1

    Answer: 0

    """
  with_tool(() => {
    expect run_command("run 31df0e31df -x 200 -y 57") == CommandResult { stdout }
  })
}

test "a program that's cut off is refused" with scenarios {
  with_tool(() => {
    expect run_command("run 11bf -x 1 -y 2") == cut_off("x=1 y=2")
    expect run_command("beat 0edf") == cut_off("x=0 y=1")
    expect run_command("run 31df0e31df -x 200 -y 58") == cut_off("x=200 y=58")
  })
}

test "a program whose loops all end is told the limit that it passed" with scenarios {
  // This multiplies, and then counts bits.
  program = "0ec631fb0f1dfcb90ffa00fc0dc6f4fa0f20fcb90f"
  with_tool(() => {
    expect run_command("beat {program}") == cut_off("x=1 y=248")
    expect run_command("run {program} -x 1 -y 248") == cut_off("x=1 y=248")
  })
}

test "the limit in the message is the one that's enforced, however loops share it" with scenarios {
  with_tool(() => {
    limit = run_command("run 11bf").stderr.words().filter_map(word => word.to_int()).first()
      else panic("the message gives no limit")

    // This counts x down to 0 and then y, so it jumps back x - 1 times and then y - 1 times.
    for x in 2..=255 {
      y = limit + 2 - x
      expect run_command("run 31df0e31df -x {x} -y {y}").exit_code == 0
      expect run_command("run 31df0e31df -x {x} -y {(y + 1) % 256}").exit_code == 1
    }
  })
}

test "a bad command line is refused" with scenarios {
  with_tool(() => {
    expect run_command("run 1") == refusal(2, "write each byte as two hex digits")
    for ways in ["", "11 -f either", "11 -a either", "-f either -a either", "11 -f - -a -"] {
      expect run_command("run {ways}")
        == refusal(2, "give one program: as HEX, by --file or by --asm")
    }

    write_file("w.hex", "2ef9\n")
    expect run_command("run 2ef9 --file w.hex")
      == refusal(2, "give one program: as HEX, by --file or by --asm")

    expect run_command("run -a missing") == refusal(2, "\"missing\": no such file or folder")
    expect run_command("run -f missing") == refusal(2, "\"missing\": no such file or folder")
    expect run_command("run 11 -x 256").exit_code == 2
    expect run_command("beat 11 -i 3") == refusal(2, "--inputs must be 0 to 2 (see --help)")
    expect run_command("beat 11 -b -1") == refusal(2, "--budget: can't be negative (see --help)")
  })
}

test "an option that's given twice is refused, in either spelling" with scenarios {
  (command, names, value) = each(
    ("run", "-f --file", "either"),
    ("source", "-a --asm", "one.s"),
    ("beat f1 -b 0", "-i --inputs", "1"),
    ("beat f1 -b 0", "-s --seed", "1"),
    ("beat f1", "-b --budget", "0"),
    ("beat f1 -b 0", "--from", "f1"),
    ("run f1", "-x", "0"),
    ("run f1", "-y", "0"),
  )
  full_name = names.cut(' ').1 else names
  with_tool(() => {
    write_file("one.s", "neg\n")
    for first in names.words() {
      expect run_command("{command} {first} {value}").exit_code == 0
      for second in names.words() {
        expect run_command("{command} {first} {value} {second} {value}")
          == refusal(2, "{full_name} was given twice (see --help)")
      }
    }
  })
}

test "a repeated option doesn't hide the first, however they're written" with scenarios {
  with_tool(() => {
    write_file("two.s", "not\n")
    for line in [
      "run --asm one.s --asm two.s",
      "-a one.s run --asm two.s",
      "run -aone.s --asm=two.s",
    ] {
      expect run_command(line) == refusal(2, "--asm was given twice (see --help)")
    }

    expect run_command("beat f1f1 --from zz --from 0c")
      == refusal(2, "--from was given twice (see --help)")
  })
}

const bit_counter = """
  ; count the bits that are set
  loop:\tld x
  \tjz done    ; none left
  \tlsr
  \tst x
  \tld z
  \tadc 0
  \tst z
  \tjmp loop

  done:
  \tld z

  """

test "run takes source, and prints what it does for the same bytes in hex" with scenarios {
  with_tool(() => {
    write_file("bits.s", bit_counter)
    reply = run_command("run --asm bits.s -x 183")
    expect reply == run_command("run 0dc6f4fa0f20fcb90f -x 183")
    expect reply.exit_code == 0 and reply.stdout.ends_with("\nAnswer: 6\n")
  })
}

test "beat takes source, and prints what it does for the same bytes in hex" with scenarios {
  input = "; average, partly pasted\r\n  6e  and y\r\n  FC  ST Z\r\nLd X\r\n"
    + "xor y ; the bits that differ\r\nshr 1\r\nadd z"
  with_tool(() => {
    reply = run_command("beat -a - -i 1 -b 1000", input: input)
    expect reply.exit_code == 0 and reply == run_command("beat 6efc0d8ea11f -i 1 -b 1000")
    expect run_command("beat --asm -", input: "again: add 1\njmp again\n") == cut_off("x=0 y=0")
  })
}

test "faulty source gets a message for each faulty line, and nothing else" with scenarios {
  stderr = """
    smug: line 1: "and 15" isn't an instruction. "and" takes a number from 0 to 11, or a, x, y or z
    smug: line 4: the label "top" is already defined, on line 1
    smug: line 5: the hex digits say 1e, but the instruction is 1d

    """
  with_tool(() => {
    write_file("slips.s", "top: and 15\n\njnz top\nTop: not\n1e  add x\n")
    expect run_command("beat --asm slips.s") == CommandResult { exit_code: 2, stderr }
    write_file("far.s", "; one too far\njz end\n{"add 1\n".repeat(8)}end:\n")
    expect run_command("run --asm far.s")
      == refusal(2, `line 2: the label "end" is +9 away, and a jump goes at most 8`)
  })
}

test "source with a lone CR is refused, even if that's in a comment" with scenarios {
  reason = "this has a lone CR, and a line ends with LF or CRLF"
  with_tool(() => {
    expect run_command("beat -a -", input: "; twice\rnot\rnot\r") == refusal(2, "line 1: {reason}")
    write_file("mixed.s", "not ; fine\r\nand 15 ; mask\rnot\nneg\n")
    expect run_command("source --asm mixed.s") == refusal(2, "line 2: {reason}")
  })
}

test "source prints a program that's given in any way, without running it" with scenarios {
  stdout = """
    ; 8 bytes: cec4e331dfb2bab1
    L1:
      jz -2
      jz L3
      jc L3
    L2:
      sub 1
      jnz L2
      jmp L4
    L3:
      jmp L1
      jmp +2
    L4:

    """
  with_tool(() => {
    expect run_command("source cec4e331dfb2bab1") == CommandResult { stdout }
    expect run_command("source -a -", input: stdout) == CommandResult { stdout }
    expect run_command("source -f either") == CommandResult { stdout: "; 1 byte: 7e\n  or y\n" }
    expect run_command("source 11bf")
      == CommandResult { stdout: "; 2 bytes: 11bf\nL1:\n  add 1\n  jmp L1\n" }
    expect run_command("source --asm -", input: "; nothing yet\nstart:\n")
      == CommandResult { stdout: "; 0 bytes\n" }
    expect run_command("source") == refusal(2, "give one program: as HEX, by --file or by --asm")
  })
}

test "source renames the labels, and leaves one at each place" with scenarios {
  stdout = "; 10 bytes: c71b1b1b1b1b1bfed8e0\nL1:\n  jz L2\n{"  add 11\n".repeat(6)}"
    + "  xch y\nL2:\n  jnz L1\n  jc L3\nL3:\n"
  with_tool(() => {
    write_file(
      "edge.s",
      "x:\nADD:jz End\n{"add 11\n".repeat(6)}xch y\nend: jnz add\njc _last\n_last:",
    )
    expect run_command("source --asm edge.s") == CommandResult { stdout }
  })
}

test "--from shows the earlier winner again if the hunt finds nothing shorter" with scenarios {
  stdout = """
    Yours, 8 bytes: a18dfaa28dfaa48d
      a1  shr 1
      8d  xor x
      fa  st x
      a2  shr 2
      8d  xor x
      fa  st x
      a4  shr 4
      8d  xor x

    Mine, 6 bytes: fe8efef4dc1e
      fe  xch y
      8e  xor y
      fe  xch y
      f4  lsr
      dc  jnz -4
      1e  add y

    I tried 100,000 candidates with seed 2.
    Mine matches yours on 256 of 256 inputs.
    Were you being paid by the byte?

    """
  with_tool(() => {
    write_file(
      "gray.s",
      "; undo a Gray code\nshr 1\nxor x\nst x\nshr 2\nxor x\nst x\nshr 4\nxor x\n",
    )
    expect run_command("beat --asm gray.s -i 1 -s 2 -b 100000 --from 'FE 8E FE F4 DC 1E'")
      == CommandResult { stdout }
  })
}

const multiplier_listing = """
  Yours, 9 bytes: 0ec631fb0f1dfcb90f
    0e  ld y
    c6  jz +7
    31  sub 1
    fb  st y
    0f  ld z
    1d  add x
    fc  st z
    b9  jmp -7
    0f  ld z

  """

test "--from wins even with a budget of 0" with scenarios {
  stdout = """
    {multiplier_listing}
    Mine, 2 bytes: 0e5d
      0e  ld y
      5d  mul x

    I tried 0 candidates with seed 1.
    Mine matches yours on 65,536 of 65,536 inputs.
    Mine would fit inside yours twice. It could sublet.

    """
  with_tool(() => {
    expect run_command("beat 0ec631fb0f1dfcb90f --from 0e5d --budget 0") == CommandResult { stdout }
  })
}

test "--from carries on to a shorter winner, and gloats over the golfer's program" with scenarios {
  stdout = """
    {multiplier_listing}
    Mine, 1 byte: 5e
      5e  mul y

    I tried 100,000 candidates with seed 1.
    Mine matches yours on 65,536 of 65,536 inputs.
    Mine would fit inside yours twice. It could sublet.

    """
  with_tool(() => {
    expect run_command("beat 0ec631fb0f1dfcb90f --from 0e5d --budget 100000")
      == CommandResult { stdout }
  })
}

test "--from may be the empty program" with scenarios {
  stdout = """
    Yours, 2 bytes: f1f1
      f1  not
      f1  not

    Mine, 0 bytes

    I tried 0 candidates with seed 3.
    Mine matches yours on 65,536 of 65,536 inputs.
    All that work, to hand back the byte that you started with.

    """
  with_tool(() => {
    expect run_command("beat f1f1 --from '' --seed 3") == CommandResult { stdout }
  })
}

test "if the golfer has caught up with --from, it's set aside" with scenarios {
  earlier = each("f111", "f1110c")
  with_tool(() => {
    expect run_command("beat 31f1 -i 1 -b 0 --from {earlier}") == run_command("beat 31f1 -i 1 -b 0")
    expect run_command("beat 31f1 -i 1 -b 4000 --from {earlier}").stdout
      .contains("\nMine, 1 byte: f2\n")
    expect run_command("beat f2 -i 1 -b 4000 --from {earlier}")
      == run_command("beat f2 -i 1 -b 4000")
    expect run_command("beat '' -i 1 --from ''") == run_command("beat '' -i 1")
  })
}

test "an earlier winner that's longer doesn't cost smug its win" with scenarios {
  command = "beat ff32fff9ff2cec0c -i 1 -b 1000"
  with_tool(() => {
    reply = run_command("{command} --from fca1f5ff2cfff5ff2c1cf6fff7f4f4ff2cfff4fff81c8f")
    expect reply.stdout.contains("\nMine, 7 bytes: ") and reply == run_command(command)
  })
}

test "--from is refused unless it gives the golfer's answers" with scenarios {
  mismatch = "--from: that doesn't give your program's answer on"
  with_tool(() => {
    expect run_command("beat f111 --from f1") == refusal(2, "{mismatch} x=0 y=0")

    // It loops.
    expect run_command("beat f1f1f1f1 --from b0cf") == refusal(2, "{mismatch} x=0 y=0")
    expect run_command("beat f1f1 --from 0c0c0e") == refusal(2, "{mismatch} x=1 y=0")
    expect run_command("beat f1f1 --from 0c0e") == refusal(2, "{mismatch} x=1 y=0")
    expect run_command("beat 1e --from ''") == refusal(2, "{mismatch} x=0 y=1")
    expect run_command("beat 1e --from '' -i 1").stdout.contains("\nMine, 0 bytes\n")
    expect run_command("beat 0edf --from 0e") == cut_off("x=0 y=1")
  })
}

test "--from has to be hex, is only for beat, and isn't the golfer's program" with scenarios {
  with_tool(() => {
    for line in ["6efc0d8ea11f --from 2ef", "11 --from '1 1'", "11bf --from zz", "1 --from 1"] {
      expect run_command("beat {line}") == refusal(2, "--from: write each byte as two hex digits")
    }

    for command in ["run", "source"] {
      expect run_command("{command} 6efc0d8ea11f --from 2ef9")
        == refusal(2, "unknown option --from (see --help)")
    }

    expect run_command("beat --from 2ef9")
      == refusal(2, "give one program: as HEX, by --file or by --asm")
  })
}
