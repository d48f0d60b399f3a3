// The accumulator machine. This plain interpreter defines what a program means.
must not panic

import ./instructions { distance, is_jump, operand, operation }

// The first input byte is the low half, and the second is the high half.
pub type Input = u16

// A lap is a jump back to an earlier instruction. This many let a loop visit every value of a byte.
pub const max_laps: u8 = 255

pub data Registers { a: u8, x: u8, y: u8, z: u8 = 0, carry: u8 = 0 }

pub inline fn input_of(first: u8, second: u8) -> Input { u16(first) + 256 * u16(second) }
pub inline fn first_byte(input: Input) -> u8 { u8(input & 0xff) }
pub inline fn second_byte(input: Input) -> u8 { u8(input >> 8) }

// Returns the accumulator once the program halts or leaves by either end, or none if it's cut off.
pub fn run(program: [u8], input: Input) -> u8? {
  claim never panics
  claim terminates
  claim never allocates
  claim result == answer(program, first_byte(input), second_byte(input), max_laps)

  // However long a program is, it's only cut off for looping.
  claim if result is none {
    any byte in program { is_jump(byte) and distance(byte) < 0 }
  }

  var registers = Registers { a: first_byte(input), x: first_byte(input), y: second_byte(input) }
  var at = 0, laps_left = max_laps
  while at < program.size {
    invariant answer_from(program, registers, at, laps_left)
      == answer(program, first_byte(input), second_byte(input), max_laps)
    decreases (laps_left, program.size - at)

    instruction = program[at]
    if operation(instruction) is :halt { break }
    if not registers.takes_jump(instruction) {
      registers.execute(instruction)
      at += 1
      continue
    }

    at += distance(instruction)
    if at < 0 { break }
    if distance(instruction) < 0 {
      if laps_left == 0 { return none }
      laps_left -= 1
    }
  }

  registers.a
}

// What `run` gives if this many laps are allowed. The fast interpreters are held to this.
pub spec fn answer(program: [u8], x: u8, y: u8, laps: Int) -> u8? {
  answer_from(program, Registers { a: x, x, y }, 0, laps)
}

// The same, from partway through a run.
pub spec fn answer_from(program: [u8], registers: Registers, at: Int, laps_left: Int) -> u8? {
  opaque

  decreases (laps_left, program.size - at)

  if not (0 <= at < program.size) or operation(program[at]) is :halt { return registers.a }
  if not registers.takes_jump(program[at]) {
    return answer_from(program, registers.after(program[at]), at + 1, laps_left)
  }

  target = at + distance(program[at])
  if target < 0 { return registers.a }
  if target > at { return answer_from(program, registers, target, laps_left) }
  if laps_left <= 0 { none } else { answer_from(program, registers, target, laps_left - 1) }
}

pub spec fn Registers.after(self, instruction: u8) -> Registers {
  opaque

  var registers = self
  registers.execute(instruction)
  registers
}

pub inline fn Registers.takes_jump(self, instruction: u8) -> Bool {
  match operation(instruction) {
    :jump => true
    :jump_if_zero => @a == 0
    :jump_if_not_zero => @a != 0
    :jump_if_carry => @carry == 1
    else => false
  }
}

inline fn Registers.execute(edit self, instruction: u8) {
  value = @value_of(operand(instruction))
  match operation(instruction) {
    :load => @a = value
    :add => @set_with_carry(Int(@a) + value)
    :add_with_carry => @set_with_carry(Int(@a) + value + @carry)
    :subtract => @set_with_carry(Int(@a) - value)
    :subtract_with_carry => @set_with_carry(Int(@a) - value - @carry)
    :multiply => @a = @a *% value
    :bit_and => @a &= value
    :bit_or => @a |= value
    :bit_xor => @a ^= value
    :shift_left => @a = if value < 8 { @a <<% value } else { 0 }
    :shift_right => @a = if value < 8 { @a >> value } else { 0 }
    :jump | :jump_if_zero | :jump_if_not_zero | :jump_if_carry | :halt => {}
    :invert => @a = ~@a
    :negate => @a = 0 -% @a
    :swap_digits => @a = @a.rotate_left(4)
    :halve => (@a, @carry) = (@a >> 1, @a & 1)
    :halve_signed => (@a, @carry) = ((@a >> 1) | (@a & 0x80), @a & 1)
    :rotate_left => (@a, @carry) = (@a.rotate_left(1), @a >> 7)
    :rotate_right => (@a, @carry) = (@a.rotate_right(1), @a & 1)
    :rotate_left_by_carry => (@a, @carry) = ((@a <<% 1) | @carry, @a >> 7)
    :rotate_right_by_carry => (@a, @carry) = ((@a >> 1) | (@carry <<% 7), @a & 1)
    :store_x => @x = @a
    :store_y => @y = @a
    :store_z => @z = @a
    :exchange_x => (@a, @x) = (@x, @a)
    :exchange_y => (@a, @y) = (@y, @a)
    :exchange_z => (@a, @z) = (@z, @a)
  }
}

pub inline fn Registers.value_of(self, digit: u8) -> u8 {
  match digit {
    instructions.register_a => @a
    instructions.register_x => @x
    instructions.register_y => @y
    instructions.register_z => @z
    else => digit
  }
}

// The carry says whether the exact result was outside a byte's range.
inline fn Registers.set_with_carry(edit self, exact: Int) {
  @a = u8.wrap(exact)
  @carry = if 0 <= exact <= 255 { 0 } else { 1 }
}
