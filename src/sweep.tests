import ./machine

fn swept(program: [u8], x: Row, y: Row) -> Sweep {
  var rows = copy starting_rows
  var state = start(x, y).resume(edit rows)
  state.run(program, edit rows)

  // The shortcuts have to leave everything as the formula does.
  by_formula = state.rewound(u8(program.size)).snapshot(rows)
  var again = start(x, y).resume(edit rows)
  again.lap(program, edit rows)
  expect again.snapshot(rows) == by_formula
  state
}

test "each instruction gives the plain machine's result, carry and registers, for every a" {
  first = each(0..8) * lane_count
  (x, y) =
    (row(k => u8(first + k)), row(k => u8(if k % 2 == 0 { k / 2 } else { 37 * (first + k) % 256 })))
  for byte in 0..256 {
    instruction = u8(byte)
    if is_jump(instruction) and -5 <= distance(instruction) < 0 { continue }  // One sweep won't do.

    // This gives z and the carry a value, and then a jc makes some lanes skip the instruction.
    for skip in [u8(0xb0), 0xe1] {
      for ending in [[u8(0xb0), 0xb0], [0x00, 0x20], [0x0d, 0x1e], [0x0f, 0xb0]] {
        program: List<u8> = [0x8e, 0xf6, 0xfc, 0x0d, skip, instruction, ending[0], ending[1]]
        state = swept(program, x, y)
        for k in 0..lane_count {
          expect machine.run(program, machine.input_of(x[k], y[k])) == state.a[k]
        }
      }
    }
  }
}

test "a lane that jumps back waits for the next sweep" {
  state = swept([0x31, 0xdf, 0xf1], row(k => u8(k)), [0; lane_count])  // sub 1, jnz -1, not
  expect (state.a[1], state.wait[1]) == (0xff, 0)
  expect (state.a[5], state.wait[5]) == (4, u8.wrap(-3))
}
