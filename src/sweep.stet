// The interpreter for the quick tests. A new candidate would defeat the processor's branch
// prediction, so nearly every instruction is the same formula here, with masks from a table.
//
// A sweep goes down the program once, with 32 inputs in vector lanes. A lane that jumps sits out
// until the sweep reaches its target. If that's behind it, it waits for the next sweep, so the
// lanes that haven't finished after n sweeps have all jumped back exactly n times.
part proofs/sweep

import ./instructions {
  distance, is_jump, operand, operation, register_a, register_x, register_y, register_z,
}
import ./lanes { LaneSet, Row, lane_count, lanes_where, mask, pick, row }
import ./machine { Registers }
import ./tables

// A lane's position has to fit in a byte, even once it has halted or left by either end.
pub const max_size = 120
const halting_distance = max_size

// The rows that an instruction can read. The first sixteen are chosen by its operand's digit.
const first_distance_row = 16
const halt_row = 32
const spare_row = 33  // An instruction that doesn't store anything stores it here.

type RowIndex = u8 where it <= spare_row

pub type Rows = [Row; spare_row + 1]

// A sweep that's under way. This much stays in the processor's registers, while x, y and z are in
// the Rows.
pub data Sweep {
  a: Row,
  carry: Row,  // All of a lane's bits are set, or none.
  wait: Row,   // How far each lane is ahead of the sweep. It wraps for a lane that's behind.
}

// Everything that a sweep needs to go on from where it was.
pub data Snapshot { sweep: Sweep, x: Row, y: Row, z: Row }

// The masks in the formula, which is in `step`.
data Masks<T> {
  // What's added is (value & ((a & and_a) ^ and_ones)) ^ (a & xor_a) ^ subtract.
  and_a: T,
  and_ones: T,
  xor_a: T,
  subtract: T,
  carry_in: T,

  // The flag says whether the sum wrapped or any of these bits are set, or else the opposite.
  test_a: T,
  test_carry: T,
  flag_if_set: T,
  sets_carry: T,
  jumps: T,
}

type MasksIndex = u8 where it < 32

// The kinds of instruction that need only a small part of the formula.
type Shortcut =
  | look_up
  | load
  | store
  | exchange
  | add
  | rotate
  | jump
  | jump_on_a
  | jump_on_carry
  | scale  // This multiplies or shifts by a register.
  | whole_formula

data Route { masks: MasksIndex, source: RowIndex, target: RowIndex, shortcut: Shortcut }

fn masks_of(instruction: u8) -> Masks<u8> {
  kind = operation(instruction)
  is_sum = kind is :add | :add_with_carry | :subtract | :subtract_with_carry
  subtracts = kind is :subtract | :subtract_with_carry
  goes_right = kind is :halve | :halve_signed | :rotate_right | :rotate_right_by_carry
  goes_left = kind is :rotate_left | :rotate_left_by_carry
  Masks {
    and_a: mask(kind is :bit_and | :bit_or),
    and_ones: mask(is_sum or kind is :load | :bit_or | :bit_xor or kind.is_exchange()),
    xor_a: mask(if operand(instruction) == register_a { is_sum } else { kind is :bit_xor }),
    subtract: mask(subtracts),
    carry_in: match kind {
      :add_with_carry | :subtract_with_carry | :rotate_left_by_carry => 0xff
      :rotate_right_by_carry => 0x80
      else => 0
    },
    test_a: if goes_right {
      1
    } else if goes_left {
      0x80
    } else {
      mask(kind is :jump_if_zero | :jump_if_not_zero)
    },
    test_carry: mask(kind is :jump_if_carry),
    flag_if_set: mask(not (subtracts or kind is :jump | :jump_if_zero | :halt)),
    sets_carry: mask(is_sum or goes_right or goes_left),
    jumps: mask(is_jump(instruction) or kind is :halt),
  }
}

// Returns the part of an instruction's result that comes from `a` alone.
fn part_from(a: u8, instruction: u8) -> u8 {
  digit = operand(instruction)
  match operation(instruction) {
    :load | :bit_and => a & mask(digit == register_a)
    :bit_xor | :exchange_x | :exchange_y | :exchange_z => 0
    :multiply => a *% digit
    :shift_left => lanes.shifted_left(a, digit)
    :shift_right => lanes.shifted_right(a, digit)
    :invert => ~a
    :negate => 0 -% a
    :swap_digits => a.rotate_left(4)
    :halve | :rotate_right_by_carry => a >> 1
    :halve_signed => (a >> 1) | (a & 0x80)
    :rotate_left => a.rotate_left(1)
    :rotate_right => a.rotate_right(1)
    :rotate_left_by_carry => a <<% 1
    else => a
  }
}

// That part is always the sum of something for each of a's hex digits.
const low_parts: [[u8; 16]; 256] =
  tables.array(byte => tables.array(digit => part_from(u8(digit), u8(byte))))

const high_parts: [[u8; 16]; 256] = tables.array(byte => {
  tables.array(digit => part_from(u8(16 * digit), u8(byte)) -% part_from(0, u8(byte)))
})

fn shortcut_of(instruction: u8) -> Shortcut {
  match operation(instruction) {
    :invert | :negate | :swap_digits => :look_up
    :multiply | :shift_left | :shift_right if operand(instruction) < register_a => :look_up
    :multiply | :shift_left | :shift_right => :scale
    :load => if operand(instruction) == register_a { :look_up } else { :load }
    :store_x | :store_y | :store_z => :store
    :exchange_x | :exchange_y | :exchange_z => :exchange
    :add | :add_with_carry | :subtract | :subtract_with_carry
      if operand(instruction) != register_a => :add
    :halve | :halve_signed | :rotate_left | :rotate_right | :rotate_left_by_carry
      | :rotate_right_by_carry => :rotate
    :jump | :halt => :jump
    :jump_if_zero | :jump_if_not_zero => :jump_on_a
    :jump_if_carry => :jump_on_carry
    else => :whole_formula
  }
}

fn route_of(instruction: u8) -> Route {
  kind = operation(instruction)
  digit = operand(instruction)
  target: u8 = match kind {
    :store_x | :exchange_x => register_x
    :store_y | :exchange_y => register_y
    :store_z | :exchange_z => register_z
    else => spare_row
  }

  Route {
    masks: u8(distinct_masks.find(masks_of(instruction)) else panic("they're all listed")),
    source: if target != spare_row {
      target
    } else if kind is :halt {
      halt_row
    } else if is_jump(instruction) {
      first_distance_row + digit
    } else {
      digit
    },
    target,
    shortcut: shortcut_of(instruction),
  }
}

const distinct_masks: List<Masks<u8>> =
  Set.of(List.filled_by(256, byte => masks_of(u8(byte)))).keys()

fn spread(masks: Masks<u8>) -> Masks<Row> {
  Masks {
    and_a: [masks.and_a; lane_count],
    and_ones: [masks.and_ones; lane_count],
    xor_a: [masks.xor_a; lane_count],
    subtract: [masks.subtract; lane_count],
    carry_in: [masks.carry_in; lane_count],
    test_a: [masks.test_a; lane_count],
    test_carry: [masks.test_carry; lane_count],
    flag_if_set: [masks.flag_if_set; lane_count],
    jumps: [masks.jumps; lane_count],
    sets_carry: [masks.sets_carry; lane_count],
  }
}

const mask_rows: [Masks<Row>; 32] =
  tables.array(at => spread(distinct_masks[at % distinct_masks.size]))

const routes: [Route; 256] = tables.array(byte => route_of(u8(byte)))

// The row for the operand `a` stays 0, since the masks deal with that one. A jump's row has how
// many instructions it skips.
pub const starting_rows: Rows = tables.array(at => {
  value = if at < register_a {
    at
  } else if at < first_distance_row {
    0
  } else if at < halt_row {
    distance(u8(at)) - 1
  } else {
    halting_distance - 1
  }

  [u8.wrap(value); lane_count]
})

pub inline fn start(x: Row, y: Row) -> Snapshot {
  zeros = [u8(0); lane_count]
  Snapshot { sweep: Sweep { a: x, carry: zeros, wait: zeros }, x, y, z: zeros }
}

pub inline fn Snapshot.resume(self, edit rows: Rows) -> Sweep {
  proved require are_intact(rows)
  claim are_intact(rows) and result == @sweep and result.snapshot(rows) == self

  rows[register_x] = @x
  rows[register_y] = @y
  rows[register_z] = @z
  @sweep
}

pub inline fn Sweep.snapshot(self, rows: Rows) -> Snapshot {
  Snapshot { sweep: self, x: rows[register_x], y: rows[register_y], z: rows[register_z] }
}

pub inline fn Snapshot.combine(self, other: Snapshot, join: fn(Row, Row) -> Row) -> Snapshot {
  Snapshot {
    sweep: Sweep {
      a: join(@sweep.a, other.sweep.a),
      carry: join(@sweep.carry, other.sweep.carry),
      wait: join(@sweep.wait, other.sweep.wait),
    },
    x: join(@x, other.x),
    y: join(@y, other.y),
    z: join(@z, other.z),
  }
}

pub inline fn Snapshot.lanes_same_as(self, other: Snapshot) -> LaneSet {
  claim every k in 0..lane_count {
    if has_bit32(result, k) { @solo(k) == other.solo(k) }
  }

  bits = @combine(other, (ours, theirs) => row(k => ours[k] ^ theirs[k]))
  lanes_where(
    k => bits.sweep.a[k]
        | bits.sweep.carry[k]
        | bits.sweep.wait[k]
        | bits.x[k]
        | bits.y[k]
        | bits.z[k]
      == 0
  )
}

// Moves the sweep back by this many instructions. The lanes stay where they are.
pub inline fn Sweep.rewound(self, count: u8) -> Sweep {
  Sweep { a: @a, carry: @carry, wait: row(k => @wait[k] +% count) }
}

// Returns the lanes that are in a part of the program, when the sweep is at its start.
pub inline fn Sweep.within(self, part: [u8]) -> LaneSet {
  claim every k in 0..lane_count { has_bit32(result, k) == (@wait[k] < part.size) }

  size = u8(part.size)
  lanes_where(k => @wait[k] < size)
}

// Sweeps a part of the program, and goes back to its start.
pub inline fn Sweep.lap(edit self, part: [u8], edit rows: Rows) {
  proved require are_intact(rows) and is_mask(@carry)
  claim are_intact(rows) and is_mask(@carry)
  claim every k in 0..lane_count { @solo(rows, k) == (old self).solo(old rows, k).lapped(part) }

  @run_by_shortcuts(part, edit rows)
  self = @rewound(u8(part.size))
}

pub inline fn Sweep.run_by_shortcuts(edit self, part: [u8], edit rows: Rows) {
  proved require are_intact(rows) and is_mask(@carry)
  claim are_intact(rows) and is_mask(@carry)
  claim every k in 0..lane_count { @solo(rows, k) == (old self).solo(old rows, k).swept(part) }

  var a = @a, carry = @carry, wait = @wait
  for instruction in part {
    step_by_shortcut(instruction, edit a, edit carry, edit wait, edit rows)
  }

  self = Sweep { a, carry, wait }
}

pub inline fn Sweep.run(edit self, part: [u8], edit rows: Rows) {
  proved require are_intact(rows) and is_mask(@carry)
  claim are_intact(rows) and is_mask(@carry)
  claim every k in 0..lane_count { @solo(rows, k) == (old self).solo(old rows, k).swept(part) }

  var a = @a, carry = @carry, wait = @wait
  for instruction in part { step(instruction, edit a, edit carry, edit wait, edit rows) }

  self = Sweep { a, carry, wait }
}

pub inline fn wrong_bits(answers: Row, wanted: Row, counted: Row = [0xff; lane_count]) -> Int {
  claim 0 <= result <= 8 * lane_count
  claim result == bits_in_first(lane_count, answers, wanted, counted)

  wrong = row(k => (answers[k] ^ wanted[k]) & counted[k])
  var count = 0
  for k in 0..lane_count {
    invariant count == bits_in_first(k, answers, wanted, counted)

    count += wrong[k].count_ones()
  }

  count
}

// Runs an instruction in the lanes that the sweep has reached.
inline fn step(instruction: u8, edit a: Row, edit carry: Row, edit wait: Row, edit rows: Rows) {
  proved require are_intact(rows) and is_mask(carry)
  claim are_intact(rows) and is_mask(carry)
  claim every k in 0..lane_count {
    solo_of(a, carry, wait, rows, k)
      == solo_of(old a, old carry, old wait, old rows, k).after(instruction)
  }

  route = routes[instruction]
  masks = mask_rows[route.masks]
  value = copy rows[route.source]
  running = row(k => mask(wait[k] == 0))

  var own = looked_up(instruction, a)
  if route.shortcut is :scale { own = scaled(instruction, a, value) }

  factor = row(k => (masks.and_a[k] & a[k]) ^ masks.and_ones[k])
  added = row(k => (factor[k] & value[k]) ^ ((masks.xor_a[k] & a[k]) ^ masks.subtract[k]))
  sum = row(k => own[k] +% (added[k] -% ((masks.carry_in[k] & carry[k]) ^ masks.subtract[k])))
  wrapped = row(k => carries(own[k], added[k], sum[k]))
  tested =
    row(k => (wrapped[k] & 0x80) | ((masks.test_a[k] & a[k]) +% (masks.test_carry[k] & carry[k])))
  flag = row(k => (mask(tested[k] == 0) ^ masks.flag_if_set[k]) & running[k])

  rows[route.target] = pick(running, a, value)
  a = row(k => a[k] ^ ((sum[k] ^ a[k]) & running[k]))
  carry = row(k => carry[k] ^ (((running[k] & carry[k]) ^ flag[k]) & masks.sets_carry[k]))
  wait = row(k => wait[k].saturating_sub(1) +% (value[k] & flag[k] & masks.jumps[k]))

  proof tables_are_right(instruction)
  prove every k in 0..lane_count { own[k] == own_part(instruction, (old a)[k], value[k]) }
  prove every k in 0..lane_count {
    (a[k], carry[k], wait[k]) == by_formula(
      masks_of(instruction),
      own[k],
      (old a)[k],
      (old carry)[k],
      (old wait)[k],
      value[k],
    )
  }

  proof step_is_right(instruction, old a, old carry, old wait, old rows, a, carry, wait, rows)
}

// Does what `step` does. It's faster in a loop, where its branches can be predicted.
inline fn step_by_shortcut(
  instruction: u8,
  edit a: Row,
  edit carry: Row,
  edit wait: Row,
  edit rows: Rows,
) {
  proved require are_intact(rows) and is_mask(carry)
  claim are_intact(rows) and is_mask(carry)
  claim every k in 0..lane_count {
    solo_of(a, carry, wait, rows, k)
      == solo_of(old a, old carry, old wait, old rows, k).after(instruction)
  }

  route = routes[instruction]
  masks = mask_rows[route.masks]
  value = copy rows[route.source]
  running = row(k => mask(wait[k] == 0))
  proof tables_are_right(instruction)
  prove every k in 0..lane_count {
    was = solo_of(a, carry, wait, rows, k).registers
    value[k] == value_for(instruction, was) and carry[k] == mask(was.carry == 1)
  }

  var next = row(k => wait[k].saturating_sub(1))
  match route.shortcut {
    :look_up => a = pick(running, looked_up(instruction, a), a)
    :load => a = pick(running, value, a)
    :store => rows[route.source] = pick(running, a, value)
    :exchange => {
      change = row(k => (a[k] ^ value[k]) & running[k])
      rows[route.source] = row(k => value[k] ^ change[k])
      a = row(k => a[k] ^ change[k])
    }
    :add => {
      added = row(k => value[k] ^ masks.subtract[k])
      sum = row(k => a[k] +% (added[k] -% ((carry[k] & masks.carry_in[k]) ^ masks.subtract[k])))
      wrapped = row(k => mask(i8.wrap(((a[k] ^ added[k]) & (a[k] ^ sum[k])) ^ value[k]) < 0))
      (a, carry) = (pick(running, sum, a), pick(running, wrapped, carry))
    }
    :rotate => {
      moved = looked_up(instruction, a)
      sum = row(k => moved[k] -% (carry[k] & masks.carry_in[k]))
      leaving = row(k => mask(a[k] & masks.test_a[k] == masks.test_a[k]))
      (a, carry) = (pick(running, sum, a), pick(running, leaving, carry))
    }
    :jump => next = row(k => next[k] | (running[k] & value[k]))
    :jump_on_a => next =
      row(k => next[k] | ((mask(a[k] == 0) ^ masks.flag_if_set[k]) & (running[k] & value[k])))
    :jump_on_carry => next = row(k => next[k] | (running[k] & (carry[k] & value[k])))
    :scale => a = pick(running, scaled(instruction, a, value), a)
    :whole_formula => return step(instruction, edit a, edit carry, edit wait, edit rows)
  }

  wait = next
  prove every k in 0..lane_count {
    was = solo_of(old a, old carry, old wait, old rows, k)
    solo_of(a, carry, wait, rows, k)
      == if was.wait == 0 {
        by_shortcut(was.registers, instruction)
      } else {
        Solo { ..was, wait: was.wait - 1 }
      }
  } by {
    cases route.shortcut, (old wait)[k] == 0
  }

  prove every k in 0..lane_count {
    solo_of(a, carry, wait, rows, k)
      == solo_of(old a, old carry, old wait, old rows, k).after(instruction)
  } by {
    shortcut_suffices(
      solo_of(old a, old carry, old wait, old rows, k),
      solo_of(a, carry, wait, rows, k),
      instruction,
    )
  }
}

// Returns the carry out of each bit of a sum. AVX-512 has logic instructions with three inputs, and
// asking for it here also gives every function that sweeps a version that can use them.
inline fn carries(a: u8, b: u8, sum: u8) -> u8 {
  claim result == (a & b) | ((a | b) & ~sum)
  claim never panics
  claim terminates

  if has_avx512() { ((a ^ b) & (a ^ sum)) ^ b } else { (a & b) | ((a | b) & ~sum) }
}

inline fn looked_up(instruction: u8, a: Row) -> Row {
  claim every k in 0..lane_count { result[k] == part_from(a[k], instruction) }

  row(k => low_parts[instruction][a[k] & 15] +% high_parts[instruction][a[k] >> 4])
}

// Multiplies or shifts by a register, which is too rare and too costly to be in the formula.
inline fn scaled(instruction: u8, a: Row, value: Row) -> Row {
  claim every k in 0..lane_count { result[k] == scaled_part(instruction, a[k], value[k]) }

  by_a = mask(operand(instruction) == register_a)
  amount = row(k => value[k] | (a[k] & by_a))
  if instruction < instructions.first_shift_left { return row(k => a[k] *% amount[k]) }
  if instruction < instructions.first_shift_right {
    return row(k => lanes.shifted_left(a[k], amount[k]))
  }

  row(k => lanes.shifted_right(a[k], amount[k]))
}
