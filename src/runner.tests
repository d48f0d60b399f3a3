import random
import ./machine

// Small values make conditional jumps go both ways, and keep shifts in range.
fn mixed_row(edit rng: random.Rng) -> Row {
  row(_ => u8(if rng.below(2) == 0 { rng.below(10) } else { rng.below(256) }))
}

fn expect_same_as_machine(edit runner: Runner, program: [u8], x: Row, y: Row) {
  plain = List.filled_by(lane_count, k => machine.run(program, machine.input_of(x[k], y[k])))
  match runner.run(program, x, y, machine.max_laps) {
    :answers(answers) => for k in 0..lane_count { expect plain[k] == answers[k] }
    :cut_off(lane) => expect plain[lane] is none
  }
}

test "any bytes give the plain machine's answers" (program: List<u8>, x: Row, y: Row) {
  var runner = Runner.new(program.size)
  expect_same_as_machine(edit runner, program, x, y)
}

test "each instruction gives the plain machine's result, carry and registers" {
  var rng = random.new(1), runner = Runner.new(8)
  for instruction in 0..256 {
    (x, y) = (mixed_row(edit rng), mixed_row(edit rng))

    // This gives z and the carry a value, and then a jc makes some lanes skip the instruction.
    for skip in [u8(0xb0), 0xe1] {
      start: List<u8> = [0x8e, 0xf7, 0xfc, 0x0d, skip, u8(instruction)]
      for ending in [[u8(0xb0), 0xb0], [0x00, 0x20], [0x0d, 0x1e], [0x0f, 0xb0]] {
        expect_same_as_machine(edit runner, concat([start, ending]), x, y)
      }
    }
  }
}

// One runner takes them all, so anything that a run left behind would show in the next.
test "programs that are full of jumps give the plain machine's answers" (seed: u64) {
  var rng = random.new(seed), runner = Runner.new(20)
  for _ in 0..20 {
    program = List.filled_by(
      rng.below(21),
      _ => u8(if rng.below(4) == 0 { rng.between(0xb0, 0xf0) } else { rng.below(256) }),
    )

    expect_same_as_machine(edit runner, program, mixed_row(edit rng), mixed_row(edit rng))
  }
}

test "each lane counts its own laps" {
  // Counts x down and then y, which takes x + y - 2 laps.
  program: List<u8> = [0x31, 0xdf, 0x0e, 0x31, 0xdf]
  var runner = Runner.new(program.size)
  x = row(k => u8(2 + 8 * k))
  var y = row(k => u8(255 - 8 * k))
  expect runner.run(program, x, y, 255) == :answers([0; lane_count])
  expect runner.run(program, x, y, 254) is :cut_off(_)
  y[9] += 1
  expect runner.run(program, x, y, 255) == :cut_off(9)
}
