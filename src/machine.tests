fn run_on(program: [u8], first: u8, second: u8 = 0) -> u8? { run(program, input_of(first, second)) }

// Returns the accumulator and the carry after one instruction, given the same before it.
fn effect(instruction: u8, a: u8, y: u8, carry: u8) -> (u8?, u8?) {
  // ld CARRY, lsr, ld x, and then the instruction. The second run adds ld 0, adc 0.
  program: List<u8> = [carry, 0xf4, 0x0d, instruction]
  (run_on(program, a, y), run_on(program + [0x00, 0x20], a, y))
}

test "the empty program answers with its first input" { expect run_on([], 7, 9) == 7 }

test "an operand is a number or a register" {
  expect run_on([0x00], 20, 30) == 0 and run_on([0x0b], 20, 30) == 11
  expect run_on([0x11, 0x0c], 20, 30) == 21
  expect run_on([0x11, 0x0d], 20, 30) == 20
  expect run_on([0x0e], 20, 30) == 30
  expect run_on([0x0f], 20, 30) == 0
}

test "sums and differences set the carry" {
  expect run_on([0x00, 0x20], 255, 255) == 0  // It starts clear.
  expect effect(0x1e, 200, 55, 1) == (255, 0) and effect(0x1e, 200, 56, 0) == (0, 1)
  expect effect(0x2e, 200, 55, 0) == (255, 0) and effect(0x2e, 200, 255, 1) == (200, 1)
  expect effect(0x3e, 5, 5, 1) == (0, 0) and effect(0x3e, 5, 6, 0) == (255, 1)
  expect effect(0x4e, 5, 4, 1) == (0, 0) and effect(0x4e, 5, 255, 1) == (5, 1)
}

test "the other arithmetic leaves the carry alone" {
  carry = each(u8(0), 1)
  expect effect(0x5e, 20, 13, carry) == (4, carry)
  expect effect(0x6e, 0b1100, 0b1010, carry) == (0b1000, carry)
  expect effect(0x7e, 0b1100, 0b1010, carry) == (0b1110, carry)
  expect effect(0x8e, 0b1100, 0b1010, carry) == (0b0110, carry)
  expect effect(0x9e, 0xff, 7, carry) == (0x80, carry)
    and effect(0x9e, 0xff, 8, carry) == (0, carry)
  expect effect(0xae, 0xff, 7, carry) == (1, carry) and effect(0xae, 0xff, 8, carry) == (0, carry)
  expect effect(0xf1, 0x0f, 0, carry) == (0xf0, carry)
  expect effect(0xf2, 1, 0, carry) == (255, carry)
  expect effect(0xf3, 0x12, 0, carry) == (0x21, carry)
}

test "a shift by one bit puts the bit that leaves in the carry" {
  expect effect(0xf4, 0x82, 0, 1) == (0x41, 0) and effect(0xf4, 0x03, 0, 0) == (0x01, 1)
  expect effect(0xf5, 0x82, 0, 1) == (0xc1, 0) and effect(0xf5, 0x03, 0, 0) == (0x01, 1)
  expect effect(0xf6, 0x82, 0, 0) == (0x05, 1) and effect(0xf6, 0x03, 0, 1) == (0x06, 0)
  expect effect(0xf7, 0x82, 0, 1) == (0x41, 0) and effect(0xf7, 0x03, 0, 0) == (0x81, 1)
  expect effect(0xf8, 0x82, 0, 0) == (0x04, 1) and effect(0xf8, 0x03, 0, 1) == (0x07, 0)
  expect effect(0xf9, 0x82, 0, 1) == (0xc1, 0) and effect(0xf9, 0x03, 0, 0) == (0x01, 1)
}

test "each register can be stored to and exchanged" {
  (store, exchange, load, start) =
    each((u8(0xfa), u8(0xfd), u8(0x0d), u8(20)), (0xfb, 0xfe, 0x0e, 30), (0xfc, 0xff, 0x0f, 0))

  expect run_on([0x05, store], 20, 30) == 5 and run_on([0x05, store, 0x00, load], 20, 30) == 5
  expect run_on([0x05, exchange], 20, 30) == start and run_on([0x05, exchange, load], 20, 30) == 5
}

test "a jump is counted from itself, and is taken if its condition holds" {
  expect run_on([0xb0, 0x11, 0x12], 0) == 3 and run_on([0xb1, 0x11, 0x12], 0) == 2
  expect run_on([0xc1, 0x11], 0) == 0 and run_on([0xc1, 0x11], 5) == 6
  expect run_on([0xd1, 0x11], 0) == 1 and run_on([0xd1, 0x11], 5) == 5
  expect run_on([0x31, 0xe1, 0x07], 0) == 255 and run_on([0x31, 0xe1, 0x07], 5) == 7
}

test "a program ends at halt, or by jumping out of either end" {
  expect run_on([0x11, each(u8(0xf0), 0xb7, 0xbe), 0x11], 0) == 1
}

test "an endless loop is cut off" { expect run_on([0x11, 0xbf], 0) is none }

test "255 laps are allowed, and 256 aren't" {
  // sub 1, jnz -1 takes 255 laps from 0, and 1 from 2.
  expect run_on([0x31, 0xdf], 0) == 0
  expect run_on([0x31, 0xdf, 0x01, 0x31, 0xdf], 0) == 0
  expect run_on([0x31, 0xdf, 0x02, 0x31, 0xdf], 0) is none
}

test "a long program isn't cut off" { expect run_on(List.filled(1000, u8(0x11)), 0) == 232 }

test "any bytes can be run" (program: List<u8>, input: u16) { _ = run(program, input) }
