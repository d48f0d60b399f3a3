// Runs a program of any length on 32 inputs at once, one in each vector lane. The search uses this
// for its full check, and for programs that are too long for a sweep.
//
// The lanes share one position in the program. When a jump splits them, those that are further
// ahead wait, and the others run until they catch up.
part proofs/runner

import ./instructions {
  distance, is_jump, operand, operation, register_a, register_x, register_y, register_z,
}
import ./lanes { Lane, LaneSet, Row, lane_count, lanes_where, row }
import ./machine { Registers, answer, answer_from }

// As soon as one lane is cut off, the others are abandoned.
pub type Outcome = answers(Row) | cut_off(Lane)

// Scratch space, which is reused for every run.
pub type Runner {
  operands: [Row; 16],     // The value of each operand digit, including the registers.
  waiting: List<LaneSet>,  // The lanes that wait at each instruction. There are none between runs.
}
  claim holds_numbers(@operands)
  claim every at in 0..@waiting.size {
    every k in 0..lane_count { not has_bit32(@waiting[at], k) }
  }

// The size of the longest program that it can run.
pub spec fn Runner.capacity(self) -> Int { @waiting.size }

pub fn Runner.new(max_program_size: Size) -> Runner {
  claim result.capacity() == max_program_size

  var operands = [[u8(0); lane_count]; 16]
  for digit in 0..register_a { operands[digit] = [u8(digit); lane_count] }
  Runner { operands, waiting: List.filled(max_program_size, LaneSet(0)) }
}

pub simd fn Runner.run(edit self, program: [u8], x: Row, y: Row, max_laps: u8) -> Outcome {
  require program.size <= @waiting.size

  claim never panics
  claim terminates
  claim @capacity() == (old self).capacity()

  // Each lane gives what the plain machine does.
  claim match result {
    :answers(answers) => every k in 0..lane_count {
      answer(program, x[k], y[k], max_laps) == answers[k]
    }
    :cut_off(k) => answer(program, x[k], y[k], max_laps) is none
  }

  var a = x, carry = [u8(0); lane_count], laps = [u8(0); lane_count]
  @operands[register_x] = x
  @operands[register_y] = y
  @operands[register_z] = [0; lane_count]

  // `running` and `active` say the same thing, as bits and as a row.
  var running = LaneSet.max_value(), active = [u8(0xff); lane_count], at = 0
  var unfinished = LaneSet.max_value()  // These are running or waiting.
  spec var places = moved(range_list(0, lane_count), running, 0)
  while at < program.size {
    invariant 0 <= at <= program.size
      and @waiting.size == old @waiting.size
      and places.size == lane_count
    invariant holds_numbers(@operands) and is_mask_of(active, running)
    invariant every k in 0..lane_count { carry[k] <= 1 and laps[k] <= max_laps }
    invariant are_placed(places, at, running, @waiting, program.size)
    invariant every k in 0..lane_count {
      answer_from(program, registers_in(k, a, carry, @operands), places[k], max_laps - laps[k])
        == answer(program, x[k], y[k], max_laps)
    }

    invariant at == program.size
      or every k in 0..lane_count { has_bit32(unfinished, k) == (places[k] < program.size) }

    invariant unfinished != 0
    invariant at == program.size or places[unfinished.trailing_zeros()] < program.size

    // It stops with the last lane, so the bytes after an early halt cost nothing.
    invariant at == program.size or any k in 0..lane_count { places[k] < program.size }
    decreases (lane_count * 255 - laps_in_first(laps, lane_count), program.size - at)

    if @waiting[at] != 0 {
      running |= replace(edit @waiting[at], 0)
      active = mask_of(running)
    }

    prove are_placed(places, at, running, @waiting, program.size)
    prove every k in 0..lane_count { has_bit32(running, k) == (places[k] == at) }

    instruction = program[at]
    next = at + 1
    if not is_jump(instruction) and operation(instruction) is not :halt {
      proof goes_straight_on(program, at)
      execute(instruction, active, edit a, edit carry, edit @operands)
      spec places = moved(places, running, next)
      at = next
      continue
    }

    leaving = running & lanes_that_leave(instruction, a, carry)
    target = if is_jump(instruction) { at + distance(instruction) } else { program.size }
    proof may_leave(program, at, target)
    prove every k in 0..lane_count {
      has_bit32(leaving, k)
        == (places[k] == at and leaves(registers_in(k, a, carry, @operands), instruction))
    }

    spec places =
      moved(moved(places, running, next), leaving, if target < 0 { program.size } else { target })
    if leaving == 0 {
      at = next
    } else if 0 <= target < at {
      if leaving != running {
        going_on = running & ~leaving
        if next < program.size { @waiting[next] |= going_on } else { unfinished &= ~going_on }
        running = leaving
        active = mask_of(running)
      }

      spent = running & lanes_equal_to(laps, max_laps)
      if spent != 0 {
        @waiting[..program.size].fill(0)
        return :cut_off(spent.trailing_zeros())
      }

      spec earlier = laps
      for k in 0..lane_count { laps[k] +%= active[k] & 1 }
      proof more_laps(earlier, laps, lane_count, running.trailing_zeros())
      at = target
    } else {
      if 0 <= target < program.size { @waiting[target] |= leaving } else { unfinished &= ~leaving }
      prove every k in 0..lane_count {
        answer_from(program, registers_in(k, a, carry, @operands), places[k], max_laps - laps[k])
          == answer(program, x[k], y[k], max_laps)
      }

      if unfinished == 0 {
        prove every k in 0..lane_count { not has_bit32(unfinished, k) }
        prove every k in 0..lane_count { places[k] >= program.size }
        break
      }

      running &= ~leaving
      active = mask_of(running)
      at = next
    }
  }

  :answers(a)
}

// Returns the lanes that would take this jump, or all of them for a halt.
inline fn lanes_that_leave(instruction: u8, a: Row, carry: Row) -> LaneSet {
  claim every k in 0..lane_count {
    has_bit32(result, k) == match operation(instruction) {
      :jump_if_zero => a[k] == 0
      :jump_if_not_zero => a[k] != 0
      :jump_if_carry => carry[k] == 1
      else => true
    }
  }

  match operation(instruction) {
    :jump_if_zero => lanes_equal_to(a, 0)
    :jump_if_not_zero => ~lanes_equal_to(a, 0)
    :jump_if_carry => lanes_equal_to(carry, 1)
    else => LaneSet.max_value()
  }
}

// Changes only the active lanes.
inline fn execute(
  instruction: u8,
  active: Row,
  edit a: Row,
  edit carry: Row,
  edit operands: [Row; 16],
) {
  proved require holds_numbers(operands)
  proved require every k in 0..lane_count {
    carry[k] <= 1 and (active[k] == 0 or active[k] == 0xff)
  }

  claim holds_numbers(operands)
  claim every k in 0..lane_count { carry[k] <= 1 }
  claim every k in 0..lane_count {
    before = registers_in(k, old a, old carry, old operands)
    registers_in(k, a, carry, operands)
      == if active[k] == 0 { before } else { before.after(instruction) }
  }

  operands[register_a] = a
  value = copy operands[operand(instruction)]
  spec start = operands
  prove every k in 0..lane_count {
    value[k] == registers_in(k, a, carry, start).value_of(operand(instruction))
  }

  var out = a, carry_out = carry
  match operation(instruction) {
    :load => out = value
    :add => (out, carry_out) = sum(a, value, [0; lane_count])
    :add_with_carry => (out, carry_out) = sum(a, value, carry)
    :subtract => (out, carry_out) = difference(a, value, [0; lane_count])
    :subtract_with_carry => (out, carry_out) = difference(a, value, carry)
    :multiply => out = row(k => a[k] *% value[k])
    :bit_and => out = row(k => a[k] & value[k])
    :bit_or => out = row(k => a[k] | value[k])
    :bit_xor => out = row(k => a[k] ^ value[k])
    :shift_left => out = row(k => lanes.shifted_left(a[k], value[k]))
    :shift_right => out = row(k => lanes.shifted_right(a[k], value[k]))
    :jump | :jump_if_zero | :jump_if_not_zero | :jump_if_carry | :halt => {}
    :invert => out = row(k => ~a[k])
    :negate => out = row(k => 0 -% a[k])
    :swap_digits => out = row(k => (a[k] <<% 4) | (a[k] >> 4))
    :halve => (out, carry_out) = one_bit_right(a, [0; lane_count])
    :halve_signed => (out, carry_out) = one_bit_right(a, row(k => a[k] >> 7))
    :rotate_left => (out, carry_out) = one_bit_left(a, row(k => a[k] >> 7))
    :rotate_right => (out, carry_out) = one_bit_right(a, row(k => a[k] & 1))
    :rotate_left_by_carry => (out, carry_out) = one_bit_left(a, carry)
    :rotate_right_by_carry => (out, carry_out) = one_bit_right(a, carry)
    :store_x => set_where(active, edit operands[register_x], a)
    :store_y => set_where(active, edit operands[register_y], a)
    :store_z => set_where(active, edit operands[register_z], a)
    :exchange_x => out = exchange_where(active, edit operands[register_x], a)
    :exchange_y => out = exchange_where(active, edit operands[register_y], a)
    :exchange_z => out = exchange_where(active, edit operands[register_z], a)
  }

  prove every k in 0..lane_count {
    if active[k] != 0 {
      registers_in(k, out, carry_out, operands)
        == registers_in(k, a, carry, start).after(instruction)
    }
  } by {
    cases operation(instruction)
  }

  set_where(active, edit a, out)
  set_where(active, edit carry, carry_out)
}

// This and the next three return a result and its carry.
inline fn sum(a: Row, b: Row, carry: Row) -> (Row, Row) {
  proved require every k in 0..lane_count { carry[k] <= 1 }
  claim every k in 0..lane_count { result.0[k] + 256 * result.1[k] == a[k] + b[k] + carry[k] }

  out = row(k => a[k] +% b[k] +% carry[k])
  (out, row(k => ((a[k] & b[k]) | ((a[k] | b[k]) & ~out[k])) >> 7))
}

inline fn difference(a: Row, b: Row, borrow: Row) -> (Row, Row) {
  proved require every k in 0..lane_count { borrow[k] <= 1 }
  claim every k in 0..lane_count { result.0[k] - 256 * result.1[k] == a[k] - b[k] - borrow[k] }

  out = row(k => a[k] -% b[k] -% borrow[k])
  (out, row(k => ((~a[k] & b[k]) | ((~a[k] | b[k]) & out[k])) >> 7))
}

inline fn one_bit_left(a: Row, entering: Row) -> (Row, Row) {
  (row(k => (a[k] <<% 1) | entering[k]), row(k => a[k] >> 7))
}

inline fn one_bit_right(a: Row, entering: Row) -> (Row, Row) {
  (row(k => (a[k] >> 1) | (entering[k] <<% 7)), row(k => a[k] & 1))
}

inline fn set_where(active: Row, edit register: Row, value: Row) {
  claim every k in 0..lane_count {
    (active[k] != 0 or register[k] == (old register)[k])
      and (active[k] != 0xff or register[k] == value[k])
  }

  register = row(k => (value[k] & active[k]) | (register[k] & ~active[k]))
}

inline fn exchange_where(active: Row, edit register: Row, value: Row) -> Row {
  previous = copy register
  set_where(active, edit register, value)
  previous
}

inline fn lanes_equal_to(values: Row, wanted: u8) -> LaneSet {
  claim every k in 0..lane_count { has_bit32(result, k) == (values[k] == wanted) }

  lanes_where(k => values[k] == wanted)
}

inline fn mask_of(lanes: LaneSet) -> Row {
  claim is_mask_of(result, lanes)

  row(k => if (lanes >> k) & 1 == 1 { 0xff } else { 0 })
}
