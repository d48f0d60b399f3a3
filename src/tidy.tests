import random
import ./runner { Runner }
import ./samples

fn tidied(program: [u8], takes_y: Bool = true) -> List<u8> {
  short = tidy(Short { bytes: row(k => program.get(k) else halt), size: program.size }, takes_y)
  expect short.bytes[short.size..].all(byte => byte == halt)
  copy short.bytes[..short.size]
}

test "what can't matter is dropped, and jumps keep their targets" {
  expect tidied([0x31, 0xfb, 0x70, 0xdd]) == [0x31, 0xdf]  // sub 1, st y, or 0, jnz -3
  expect tidied([0xc2, 0xf0, 0x11, 0xf1]) == [0xc1, 0xf0, 0xf1]  // jz +3, halt, add 1, not
  expect tidied([0x8e, 0x8f]) == [0x8e] and tidied([0x8e, 0x8f], false) == []  // xor y, xor z
}

test "an endless loop stays endless" { expect tidied([0x11, 0xbf]) == [0x11, 0xbf] }

fn expect_same_runs(program: [u8], takes_y: Bool, edit rng: random.Rng) {
  var runner = Runner.new(lane_count)
  x = row(k => u8(rng.below(if k < 8 { 9 } else { 256 })))
  y = row(k => u8(rng.below(if not takes_y { 1 } else if k % 2 == 0 { 9 } else { 256 })))
  max_laps = [u8(0), 1, 16, 255][rng.below(4)]
  short = tidied(program, takes_y)
  match runner.run(program, x, y, max_laps) {
    :answers(answers) => expect runner.run(short, x, y, max_laps) == :answers(answers)
    :cut_off(_) => expect runner.run(short, x, y, max_laps) is :cut_off(_)
  }
}

test "no instruction loses what it reads or writes" {
  var rng = random.new(1)
  for instruction in 0..256 {
    for ending in [[u8(0x0c), 0x0c], [0x00, 0x20], [0x0d, 0x0c], [0x0e, 0x0c], [0x0f, 0x0c]] {
      // This gives each register and the carry a new value.
      start: List<u8> = [0x8e, 0xfc, 0x53, 0xfb, 0x67, 0xfa, 0xf7, 0x0f]
      expect_same_runs(concat([start, [u8(instruction)], ending]), true, edit rng)
    }
  }
}

test "any program runs as it did before" (seed: u64, takes_y: Bool) {
  var rng = random.new(seed)
  for _ in 0..50 {
    expect_same_runs(samples.any_program(edit rng, [6, 12, 32][rng.below(3)]), takes_y, edit rng)
  }
}
