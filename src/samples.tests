// Sample programs, for any module's tests.
import random { Rng }
import ./draft { Draft }
import ./plain
import ./referee { Arity }

pub const parity: List<u8> = [0xa4, 0x8d, 0xfa, 0xa2, 0x8d, 0xfa, 0xa1, 0x8d, 0x61]

// Programs that golfers might write, and some that beat them, with how many inputs each takes.
pub const real_programs: List<(List<u8>, Arity)> = [
  (parity, 1),
  ([0x3e, 0xe2, 0x0d, 0xf0, 0x0e], 2),                          // maximum
  ([0x0d, 0xc6, 0xf4, 0xfa, 0x0f, 0x20, 0xfc, 0xb9, 0x0f], 1),  // bit count
  ([0xff, 0x32, 0xff, 0xf9, 0xff, 0x2c, 0xec], 1),              // bit reversal
  ([0x3a, 0xe1, 0xbe, 0x1a], 1),                                // last digit
  ([0x9a, 0xfd, 0x4e, 0xfd, 0xe2, 0x11, 0xdb], 2),              // division
  ([0xfe, 0x4e, 0xe1, 0xdd, 0xf2, 0xfe, 0x3e, 0xd9, 0x0e], 2),  // greatest common divisor
]

// Answers 1 if x is 11 and y is 7, and otherwise 0, so `ld 0` looks right at first.
pub const needle: List<u8> = [0x8b, 0xfc, 0x0e, 0x87, 0x7f, 0x31, 0x00, 0x20]

// Random bytes, with more jumps and registers than chance would give.
pub fn any_program(edit rng: Rng, max_size: Size) -> List<u8> {
  List.filled_by(rng.below(max_size + 1), _ => {
    if rng.below(8) == 0 {
      u8(rng.between(0xb0, 0xf0))
    } else {
      plain.pool[rng.below(plain.pool.size)]
    }
  })
}

// Random bytes nearly always halt early or loop forever. This runs to its end on every input,
// through branches and short loops, and keeps mixing x and y into its answer.
pub fn long_program(edit rng: Rng, size: Size) -> List<u8> {
  var program = List<u8>()
  while program.size < size {
    mixer = [u8(0x1e), 0x8d, 0x2f, 0x3e, 0xf6, 0xfe, 0xfd, 0x5b][rng.below(8)]
    piece: List<u8> = match rng.below(24) {
      0 => [[u8(0xc1), 0xd1, 0xe1][rng.below(3)], mixer]
      1 => [0xff, 0x63, 0xff, 0x1e, 0xff, 0x31, 0xe1, 0xbb, 0xff]  // Adds y up to four times.
      else => [mixer]
    }

    if program.size + piece.size <= size { program.extend(piece) }
  }

  program
}

// With no capacity, it has no room to grow.
pub fn draft_of(program: [u8], capacity: Size? = none) -> Draft {
  var made = Draft.new(capacity else program.size)
  made.set(program)
  made
}
