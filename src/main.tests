// The replies of `beat` and `run`. Source, --from and refusals each have a main_*.tests.
import server/scenarios { CommandResult, run_command, write_file }
import ./scenes { with_tool }

test "run lists a program and prints its answer" with scenarios {
  with_tool(() => {
    expect run_command("run '1e f9' -x 200 -y 100")
      == CommandResult { stdout: "Yours, 2 bytes: 1ef9\n  1e  add y\n  f9  rcr\n\nAnswer: 150\n" }
  })
}

test "beat shows its winner and gloats" with scenarios {
  with_tool(() => {
    stdout = """
      Yours, 2 bytes: f111
        f1  not
        11  add 1

      Mine, 1 byte: f2
        f2  neg

      I tried 10,000 candidates with seed 7.
      Mine matches yours on 256 of 256 inputs.
      One byte. I'd say it was close, but I don't like to lie to beginners.

      """
    expect run_command("beat f111 --inputs 1 --seed 7 --budget 10000") == CommandResult { stdout }
  })
}

test "the winner is for the number of inputs that was asked for" with scenarios {
  // This is not (x + y), and then ld a. With fewer inputs, less of it is needed.
  (inputs, mine, count) =
    each((0, "1 byte", "1"), (1, "1 byte: f1", "256"), (2, "2 bytes", "65,536"))
  with_tool(() => {
    stdout = run_command("beat 1ef10c --inputs {inputs} --budget 4000").stdout
    expect stdout.contains("\nMine, {mine}") and stdout.contains(" {count} of {count} inputs.\n")
  })
}

test "a program with no inputs only has to give one answer" with scenarios {
  stdout = """
    Yours, 4 bytes: 0b5bf1f4
      0b  ld 11
      5b  mul 11
      f1  not
      f4  lsr

    Mine, 3 bytes: 74f313
      74  or 4
      f3  swap
      13  add 3

    I tried 50,000 candidates with seed 4.
    Mine matches yours on 1 of 1 inputs.
    You left a byte lying around. I've thrown it out for you.

    """
  with_tool(() => {
    expect run_command("beat 0b5bf1f4 --inputs 0 --budget 50000 --seed 4")
      == CommandResult { stdout }
  })
}

test "beat concedes if it finds nothing" with scenarios {
  with_tool(() => {
    stdout = """
      Yours, 1 byte: 7e
        7e  or y

      I tried 1,000 candidates with seed 1, and found nothing shorter.
      You win this hole. The seed was in my eyes.

      """
    expect run_command("beat -f either -b 1000") == CommandResult { stdout }
    expect run_command("beat f1f1 -i 1 -b 0").stdout.contains("0 candidates with seed 1, and found")
    expect run_command("beat '' -i 0").stdout.contains("I concede")
  })
}

test "a budget of 1 is one candidate" with scenarios {
  stdout = """
    Yours, 1 byte: f2
      f2  neg

    I tried 1 candidate with seed 1, and found nothing shorter.
    That says more about my budget than your talent.

    """
  with_tool(() => {
    expect run_command("beat f2 -i 1 -b 1") == CommandResult { stdout }
  })
}

test "beat concedes to the empty program without trying" with scenarios {
  stdout = """
    Yours, 0 bytes

    I tried 0 candidates with seed 1, and found nothing shorter.
    You wrote nothing, and it's your best work. I concede.

    """
  with_tool(() => { expect run_command("beat ''") == CommandResult { stdout } })
}

test "a program can be raw bytes, in a file or on standard input" with scenarios {
  with_tool(() => {
    expected = CommandResult { stdout: "Yours, 1 byte: 7e\n  7e  or y\n\nAnswer: 7\n" }
    expect run_command("run --file either -x 3 -y 5") == expected
    expect run_command("run --file - -x 3 -y 5", input: [0x7e]) == expected
  })
}

test "--file takes even a file of hex as raw bytes" with scenarios {
  stdout = """
    Yours, 5 bytes: 326566390a
      32  sub 2
      65  and 5
      66  and 6
      39  sub 9
      0a  ld 10

    Answer: 10

    """
  with_tool(() => {
    write_file("w.hex", "2ef9\n")
    expect run_command("run --file w.hex -x 7") == CommandResult { stdout }
  })
}

test "two loops may use all 255 jumps back between them" with scenarios {
  stdout = """
    Yours, 5 bytes: 31df0e31df
      31  sub 1
      df  jnz -1
      0e  ld y
      31  sub 1
      df  jnz -1

    Answer: 0

    """
  with_tool(() => {
    expect run_command("run 31df0e31df -x 200 -y 57") == CommandResult { stdout }
  })
}
