// The replies of a match that carries on from an earlier winner.
import server/scenarios { CommandResult, run_command, write_file }
import ./scenes { with_tool }

test "--from shows the earlier winner again if the hunt finds nothing shorter" with scenarios {
  stdout = """
    Yours, 8 bytes: a18dfaa28dfaa48d
      a1  shr 1
      8d  xor x
      fa  st x
      a2  shr 2
      8d  xor x
      fa  st x
      a4  shr 4
      8d  xor x

    Mine, 6 bytes: fe8efef4dc1e
      fe  xch y
      8e  xor y
      fe  xch y
      f4  lsr
      dc  jnz -4
      1e  add y

    I tried 100,000 candidates with seed 2.
    Mine matches yours on 256 of 256 inputs.
    Were you being paid by the byte?

    """
  with_tool(() => {
    write_file(
      "gray.s",
      "; undo a Gray code\nshr 1\nxor x\nst x\nshr 2\nxor x\nst x\nshr 4\nxor x\n",
    )
    expect run_command("beat --asm gray.s -i 1 -s 2 -b 100000 --from 'FE 8E FE F4 DC 1E'")
      == CommandResult { stdout }
  })
}

const multiplier_listing = """
  Yours, 9 bytes: 0ec631fb0f1dfcb90f
    0e  ld y
    c6  jz +7
    31  sub 1
    fb  st y
    0f  ld z
    1d  add x
    fc  st z
    b9  jmp -7
    0f  ld z

  """

test "--from wins even with a budget of 0" with scenarios {
  stdout = """
    {multiplier_listing}
    Mine, 2 bytes: 0e5d
      0e  ld y
      5d  mul x

    I tried 0 candidates with seed 1.
    Mine matches yours on 65,536 of 65,536 inputs.
    Mine would fit inside yours twice. It could sublet.

    """
  with_tool(() => {
    expect run_command("beat 0ec631fb0f1dfcb90f --from 0e5d --budget 0") == CommandResult { stdout }
  })
}

test "--from carries on to a shorter winner, and gloats over the golfer's program" with scenarios {
  stdout = """
    {multiplier_listing}
    Mine, 1 byte: 5e
      5e  mul y

    I tried 100,000 candidates with seed 1.
    Mine matches yours on 65,536 of 65,536 inputs.
    Mine would fit inside yours twice. It could sublet.

    """
  with_tool(() => {
    expect run_command("beat 0ec631fb0f1dfcb90f --from 0e5d --budget 100000")
      == CommandResult { stdout }
  })
}

test "--from may be the empty program" with scenarios {
  stdout = """
    Yours, 2 bytes: f1f1
      f1  not
      f1  not

    Mine, 0 bytes

    I tried 0 candidates with seed 3.
    Mine matches yours on 65,536 of 65,536 inputs.
    All that work, to hand back the byte that you started with.

    """
  with_tool(() => {
    expect run_command("beat f1f1 --from '' --seed 3") == CommandResult { stdout }
  })
}

test "if the golfer has caught up with --from, it's set aside" with scenarios {
  earlier = each("f111", "f1110c")
  with_tool(() => {
    expect run_command("beat 31f1 -i 1 -b 0 --from {earlier}") == run_command("beat 31f1 -i 1 -b 0")
    expect run_command("beat 31f1 -i 1 -b 4000 --from {earlier}").stdout
      .contains("\nMine, 1 byte: f2\n")
    expect run_command("beat f2 -i 1 -b 4000 --from {earlier}")
      == run_command("beat f2 -i 1 -b 4000")
    expect run_command("beat '' -i 1 --from ''") == run_command("beat '' -i 1")
  })
}

test "an earlier winner that's longer doesn't cost smug its win" with scenarios {
  command = "beat ff32fff9ff2cec0c -i 1 -b 1000"
  with_tool(() => {
    reply = run_command("{command} --from fca1f5ff2cfff5ff2c1cf6fff7f4f4ff2cfff4fff81c8f")
    expect reply.stdout.contains("\nMine, 7 bytes: ") and reply == run_command(command)
  })
}
