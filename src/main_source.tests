// The replies for a program that's read or printed as source.
import server/scenarios { CommandResult, run_command, write_file }
import ./scenes { with_tool }

const bit_counter = """
  ; count the bits that are set
  loop:\tld x
  \tjz done    ; none left
  \tlsr
  \tst x
  \tld z
  \tadc 0
  \tst z
  \tjmp loop

  done:
  \tld z

  """

test "run takes source, and prints what it does for the same bytes in hex" with scenarios {
  with_tool(() => {
    write_file("bits.s", bit_counter)
    reply = run_command("run --asm bits.s -x 183")
    expect reply == run_command("run 0dc6f4fa0f20fcb90f -x 183")
    expect reply.exit_code == 0 and reply.stdout.ends_with("\nAnswer: 6\n")
  })
}

test "beat takes source, and prints what it does for the same bytes in hex" with scenarios {
  input = "; average, partly pasted\r\n  6e  and y\r\n  FC  ST Z\r\nLd X\r\n"
    + "xor y ; the bits that differ\r\nshr 1\r\nadd z"
  with_tool(() => {
    reply = run_command("beat -a - -i 1 -b 1000", input: input)
    expect reply.exit_code == 0 and reply == run_command("beat 6efc0d8ea11f -i 1 -b 1000")
  })
}

test "source prints a program that's given in any way, without running it" with scenarios {
  stdout = """
    ; 8 bytes: cec4e331dfb2bab1
    L1:
      jz -2
      jz L3
      jc L3
    L2:
      sub 1
      jnz L2
      jmp L4
    L3:
      jmp L1
      jmp +2
    L4:

    """
  with_tool(() => {
    expect run_command("source cec4e331dfb2bab1") == CommandResult { stdout }
    expect run_command("source -a -", input: stdout) == CommandResult { stdout }
    expect run_command("source -f either") == CommandResult { stdout: "; 1 byte: 7e\n  or y\n" }
    expect run_command("source 11bf")
      == CommandResult { stdout: "; 2 bytes: 11bf\nL1:\n  add 1\n  jmp L1\n" }
    expect run_command("source --asm -", input: "; nothing yet\nstart:\n")
      == CommandResult { stdout: "; 0 bytes\n" }
  })
}

test "source renames the labels, and leaves one at each place" with scenarios {
  stdout = "; 10 bytes: c71b1b1b1b1b1bfed8e0\nL1:\n  jz L2\n{"  add 11\n".repeat(6)}"
    + "  xch y\nL2:\n  jnz L1\n  jc L3\nL3:\n"
  with_tool(() => {
    write_file(
      "edge.s",
      "x:\nADD:jz End\n{"add 11\n".repeat(6)}xch y\nend: jnz add\njc _last\n_last:",
    )
    expect run_command("source --asm edge.s") == CommandResult { stdout }
  })
}
