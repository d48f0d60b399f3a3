// The instruction set. Every byte is one instruction, so any bytes at all are a program.

// The first fifteen are chosen by a byte's high hex digit, and the low digit is their operand.
pub table Operation     | mnemonic: Str {
  load                  | "ld"
  add                   | "add"
  add_with_carry        | "adc"
  subtract              | "sub"
  subtract_with_carry   | "sbc"
  multiply              | "mul"
  bit_and               | "and"
  bit_or                | "or"
  bit_xor               | "xor"
  shift_left            | "shl"
  shift_right           | "shr"
  jump                  | "jmp"
  jump_if_zero          | "jz"
  jump_if_not_zero      | "jnz"
  jump_if_carry         | "jc"

  // These are the bytes f0 to ff, in order.
  halt                  | "halt"
  invert                | "not"
  negate                | "neg"
  swap_digits           | "swap"
  halve                 | "lsr"
  halve_signed          | "asr"
  rotate_left           | "rol"
  rotate_right          | "ror"
  rotate_left_by_carry  | "rcl"
  rotate_right_by_carry | "rcr"
  store_x               | "st x"
  store_y               | "st y"
  store_z               | "st z"
  exchange_x            | "xch x"
  exchange_y            | "xch y"
  exchange_z            | "xch z"
}

// Operands below these are the numbers 0 to 11.
pub const register_a: u8 = 0xc
pub const register_x: u8 = 0xd
pub const register_y: u8 = 0xe
pub const register_z: u8 = 0xf

pub const max_distance = 8

pub const halt: u8 = 0xf0

// The instructions that write y or z.
pub const store_y: u8 = 0xfb
pub const store_z: u8 = 0xfc
pub const exchange_y: u8 = 0xfe
pub const exchange_z: u8 = 0xff

// Where some of the operations start. Comparing with these is quicker than finding the operation.
pub const first_shift_left: u8 = 0x90
pub const first_shift_right: u8 = 0xa0
pub const first_jump: u8 = 0xb0
pub const first_without_operand: u8 = 0xf0

pub inline fn operation(instruction: u8) -> Operation {
  Operation.all[
    if instruction < first_without_operand { instruction >> 4 } else { 15 + operand(instruction) }
  ]
}

pub inline fn operand(instruction: u8) -> u8 { instruction & 0xf }

pub inline fn is_jump(instruction: u8) -> Bool { first_jump <= instruction < first_without_operand }

pub fn Operation.is_exchange(self) -> Bool { self is :exchange_x | :exchange_y | :exchange_z }

// Returns how far a jump goes, counted from the jump itself.
pub inline fn distance(jump: u8) -> Int {
  claim -max_distance <= result <= max_distance and result != 0

  digit = Int(operand(jump))
  if digit < 8 { digit + 1 } else { digit - 16 }
}

// Returns the same kind of jump over another distance, or none if one byte can't say it.
pub inline fn with_distance(jump: u8, wanted: Int) -> u8? {
  if wanted == 0 or not (-max_distance <= wanted <= max_distance) { return none }
  with_operand(jump, u8(if wanted > 0 { wanted - 1 } else { wanted + 16 }))
}

// Returns the instruction with the low hex digit of `other`.
pub inline fn with_operand(instruction: u8, other: u8) -> u8 {
  (instruction & 0xf0) | operand(other)
}
