// Why a sweep does in each lane what the plain machine would.
part of sweep

// One lane of a sweep, as the plain machine would see it.
pub data Solo { registers: Registers, wait: u8 }

pub spec fn Sweep.solo(self, rows: Rows, k: Int) -> Solo {
  require 0 <= k < lane_count

  solo_of(@a, @carry, @wait, rows, k)
}

pub spec fn Snapshot.solo(self, k: Int) -> Solo {
  require 0 <= k < lane_count

  registers = Registers { a: @sweep.a[k], x: @x[k], y: @y[k], z: @z[k], carry: @sweep.carry[k] & 1 }
  Solo { registers, wait: @sweep.wait[k] }
}

spec fn solo_of(a: Row, carry: Row, wait: Row, rows: Rows, k: Int) -> Solo {
  require 0 <= k < lane_count

  (x, y, z) = (rows[register_x][k], rows[register_y][k], rows[register_z][k])
  Solo { registers: Registers { a: a[k], x, y, z, carry: carry[k] & 1 }, wait: wait[k] }
}

pub spec fn Solo.after(self, instruction: u8) -> Solo {
  opaque

  if @wait != 0 { return Solo { registers: @registers, wait: @wait - 1 } }
  if operation(instruction) is :halt {
    return Solo { registers: @registers, wait: u8(halting_distance - 1) }
  }

  if @registers.takes_jump(instruction) {
    return Solo { registers: @registers, wait: u8.wrap(distance(instruction) - 1) }
  }

  Solo { registers: @registers.after(instruction), wait: 0 }
}

pub spec fn is_mask(carry: Row) -> Bool {
  every k in 0..lane_count { carry[k] == 0 or carry[k] == 0xff }
}

spec fn constant_in(index: Int) -> u8 {
  if index < register_a { return u8.wrap(index) }
  if index < first_distance_row { return 0 }
  u8.wrap(if index < halt_row { distance(u8.wrap(index)) - 1 } else { halting_distance - 1 })
}

// Only the registers and the spare row have changed.
pub spec fn are_intact(rows: Rows) -> Bool {
  opaque

  every index in 0..spare_row {
    every k in 0..lane_count {
      register_x <= index <= register_z or rows[index][k] == constant_in(index)
    }
  }
}

spec fn masks_in(masks: Masks<Row>, k: Int) -> Masks<u8> {
  require 0 <= k < lane_count

  Masks {
    and_a: masks.and_a[k],
    and_ones: masks.and_ones[k],
    xor_a: masks.xor_a[k],
    subtract: masks.subtract[k],
    carry_in: masks.carry_in[k],
    test_a: masks.test_a[k],
    test_carry: masks.test_carry[k],
    flag_if_set: masks.flag_if_set[k],
    sets_carry: masks.sets_carry[k],
    jumps: masks.jumps[k],
  }
}

// What an instruction's source row holds in a lane.
spec fn value_for(instruction: u8, registers: Registers) -> u8 {
  match routes[instruction].source {
    instructions.register_x => registers.x
    instructions.register_y => registers.y
    instructions.register_z => registers.z
    else => constant_in(routes[instruction].source)
  }
}

spec fn with_register(registers: Registers, index: Int, value: u8) -> Registers {
  Registers {
    ..registers,
    x: if index == register_x { value } else { registers.x },
    y: if index == register_y { value } else { registers.y },
    z: if index == register_z { value } else { registers.z },
  }
}

// The sum in `step`, and whether its flag is set, for one lane that's running.
spec fn formula(masks: Masks<u8>, own: u8, a: u8, carry: u8, value: u8) -> (u8, u8) {
  added = (((masks.and_a & a) ^ masks.and_ones) & value) ^ ((masks.xor_a & a) ^ masks.subtract)
  sum = own +% (added -% ((masks.carry_in & carry) ^ masks.subtract))
  tested = (((own & added) | ((own | added) & ~sum)) & 0x80)
    | ((masks.test_a & a) +% (masks.test_carry & carry))
  (sum, mask(tested == 0) ^ masks.flag_if_set)
}

spec fn formula_for(registers: Registers, instruction: u8) -> (u8, u8) {
  value = value_for(instruction, registers)
  own = own_part(instruction, registers.a, value)
  formula(masks_of(instruction), own, registers.a, mask(registers.carry == 1), value)
}

spec fn own_part(instruction: u8, a: u8, value: u8) -> u8 {
  if shortcut_of(instruction) is not :scale { return part_from(a, instruction) }
  scaled_part(instruction, a, value)
}

spec fn scaled_part(instruction: u8, a: u8, value: u8) -> u8 {
  amount = value | (a & mask(operand(instruction) == register_a))
  if instruction < instructions.first_shift_left { return a *% amount }
  if amount >= 8 {
    0
  } else if instruction < instructions.first_shift_right {
    a <<% amount
  } else {
    a >> amount
  }
}

proof fn tables_are_right(instruction: u8) {
  claim routes[instruction].shortcut == shortcut_of(instruction)
    and routes[instruction].source < spare_row
  claim routes[instruction].target == spare_row
    or (routes[instruction].target == routes[instruction].source
      and register_x <= routes[instruction].target <= register_z)
  claim if shortcut_of(instruction) is :store | :exchange {
    register_x <= routes[instruction].source <= register_z
  }

  claim every k in 0..lane_count {
    masks_in(mask_rows[routes[instruction].masks], k) == masks_of(instruction)
  }
}

proof fn sum_is_right(registers: Registers, instruction: u8) {
  require registers.carry <= 1

  spec is_right = formula_for(registers, instruction).0 == registers.after(instruction).a
  claim is_right

  unfold registers.after(instruction)
  if instruction < 0x50 {
    prove is_right by { cases instruction }
  }

  if 0x50 <= instruction < 0x60 {
    prove is_right by { cases operand(instruction) }
  }

  if 0x60 <= instruction < 0x90 {
    prove is_right by { cases instruction }
  }

  if 0x90 <= instruction < 0xb0 {
    prove is_right by { cases instruction }
  }

  if 0xb0 <= instruction < 0xf0 {
    prove is_right by { cases instruction }
  }

  if 0xf0 <= instruction {
    prove is_right by { cases operand(instruction) }
  }
}

proof fn flag_is_right(registers: Registers, instruction: u8) {
  require registers.carry <= 1
  claim if masks_of(instruction).sets_carry == 0 {
    registers.after(instruction).carry == registers.carry
  } else {
    formula_for(registers, instruction).1 == mask(registers.after(instruction).carry == 1)
  } by {
    cases instruction
  }
}

proof fn jump_is_right(registers: Registers, instruction: u8) {
  require registers.carry <= 1
  claim formula_for(registers, instruction).1 & masks_of(instruction).jumps
    == mask(registers.takes_jump(instruction) or operation(instruction) is :halt)
}

proof fn store_is_right(registers: Registers, instruction: u8) {
  spec now = registers.after(instruction)
  claim now == Registers {
    ..with_register(registers, routes[instruction].target, registers.a),
    a: now.a,
    carry: now.carry,
  }
}

// How far a jump or a halt puts a lane ahead is in its source row.
proof fn distance_is_right(registers: Registers, instruction: u8) {
  claim if operation(instruction) is :halt {
    value_for(instruction, registers) == halting_distance - 1
  }

  claim if is_jump(instruction) {
    value_for(instruction, registers) == u8.wrap(distance(instruction) - 1)
  }
}

// What `step` leaves in one lane, given its sum and its flag.
spec fn blended(solo: Solo, instruction: u8, sum: u8, flag: u8) -> Solo {
  (masks, value) = (masks_of(instruction), value_for(instruction, solo.registers))
  if solo.wait != 0 {
    return Solo { registers: solo.registers, wait: solo.wait - 1 }
  }

  stored = with_register(solo.registers, routes[instruction].target, solo.registers.a)
  carry = if masks.sets_carry == 0 { solo.registers.carry } else { flag & 1 }
  Solo { registers: Registers { ..stored, a: sum, carry }, wait: value & (flag & masks.jumps) }
}

proof fn formula_is_right(solo: Solo, instruction: u8) {
  require solo.registers.carry <= 1

  spec given = formula_for(solo.registers, instruction)
  claim blended(solo, instruction, given.0, given.1) == solo.after(instruction)

  sum_is_right(solo.registers, instruction)
  flag_is_right(solo.registers, instruction)
  jump_is_right(solo.registers, instruction)
  store_is_right(solo.registers, instruction)
  distance_is_right(solo.registers, instruction)
  unfold solo.after(instruction)
  prove solo.registers.after(instruction).carry <= 1 by { unfold solo.registers.after(instruction) }
}

// The a, carry and wait that `step` leaves in one lane.
spec fn by_formula(
  masks: Masks<u8>,
  own: u8,
  a: u8,
  carry: u8,
  wait: u8,
  value: u8,
) -> (u8, u8, u8) {
  (sum, is_set) = formula(masks, own, a, carry, value)
  running = mask(wait == 0)
  flag = is_set & running
  (
    a ^ ((sum ^ a) & running),
    carry ^ (((running & carry) ^ flag) & masks.sets_carry),
    wait.saturating_sub(1) +% (value & flag & masks.jumps),
  )
}

proof fn lane_is_right(solo: Solo, instruction: u8) {
  require solo.registers.carry <= 1

  spec was = solo.registers
  spec value = value_for(instruction, was)
  spec now = by_formula(
    masks_of(instruction),
    own_part(instruction, was.a, value),
    was.a,
    mask(was.carry == 1),
    solo.wait,
    value,
  )
  spec stored =
    with_register(was, routes[instruction].target, if solo.wait == 0 { was.a } else { value })
  claim now.1 == 0 or now.1 == 0xff
  claim solo.after(instruction)
    == Solo { registers: Registers { ..stored, a: now.0, carry: now.1 & 1 }, wait: now.2 }

  formula_is_right(solo, instruction)
  given = formula_for(was, instruction)
  prove given.1 == 0 or given.1 == 0xff
  if solo.wait == 0 { prove now.0 == given.0 }
}

proof fn step_is_right(
  instruction: u8,
  a: Row,
  carry: Row,
  wait: Row,
  rows: Rows,
  new_a: Row,
  new_carry: Row,
  new_wait: Row,
  new_rows: Rows,
) {
  spec route = routes[instruction]

  require are_intact(rows), is_mask(carry)
  require every k in 0..lane_count {
    value = rows[route.source][k]
    (new_a[k], new_carry[k], new_wait[k]) == by_formula(
      masks_of(instruction),
      own_part(instruction, a[k], value),
      a[k],
      carry[k],
      wait[k],
      value,
    )
  }

  require every k in 0..lane_count {
    new_rows[route.target][k] == if wait[k] == 0 { a[k] } else { rows[route.source][k] }
  }

  require every index in 0..=spare_row { index == route.target or new_rows[index] == rows[index] }

  claim are_intact(new_rows)
  claim is_mask(new_carry)
  claim every k in 0..lane_count {
    solo_of(new_a, new_carry, new_wait, new_rows, k)
      == solo_of(a, carry, wait, rows, k).after(instruction)
  }

  tables_are_right(instruction)
  prove every k in 0..lane_count {
    was = solo_of(a, carry, wait, rows, k).registers
    rows[route.source][k] == value_for(instruction, was) and carry[k] == mask(was.carry == 1)
  }

  prove every k in 0..lane_count {
    (new_carry[k] == 0 or new_carry[k] == 0xff)
      and solo_of(new_a, new_carry, new_wait, new_rows, k)
        == solo_of(a, carry, wait, rows, k).after(instruction)
  } by {
    lane_is_right(solo_of(a, carry, wait, rows, k), instruction)
  }
}

// What `step_by_shortcut` leaves in a lane that's running.
spec fn by_shortcut(was: Registers, instruction: u8) -> Solo {
  (masks, value, source) =
    (masks_of(instruction), value_for(instruction, was), routes[instruction].source)
  (a, carry) = (was.a, mask(was.carry == 1))
  registers = match shortcut_of(instruction) {
    :look_up => Registers { ..was, a: part_from(a, instruction) }
    :load => Registers { ..was, a: value }
    :store => with_register(was, source, a)
    :exchange => Registers { ..with_register(was, source, a), a: value }
    :add => {
      added = value ^ masks.subtract
      sum = a +% (added -% ((carry & masks.carry_in) ^ masks.subtract))
      Registers { ..was, a: sum, carry: mask(i8.wrap(((a ^ added) & (a ^ sum)) ^ value) < 0) & 1 }
    }
    :rotate => Registers {
      ..was,
      a: part_from(a, instruction) -% (carry & masks.carry_in),
      carry: mask(a & masks.test_a == masks.test_a) & 1,
    }
    :scale => Registers { ..was, a: scaled_part(instruction, a, value) }
    else => was
  }

  wait: u8 = match shortcut_of(instruction) {
    :jump => value
    :jump_on_a => (mask(a == 0) ^ masks.flag_if_set) & value
    :jump_on_carry => carry & value
    else => 0
  }

  Solo { registers, wait }
}

proof fn short_sum_is_right(a: u8, value: u8, carry: u8, subtract: u8) {
  require carry == 0 or carry == 0xff, subtract == 0 or subtract == 0xff

  spec added = value ^ subtract
  spec sum = a +% (added -% (carry ^ subtract))
  spec exact = if subtract == 0 { a + value + (carry & 1) } else { a - value - (carry & 1) }
  claim sum == u8.wrap(exact)
  claim (i8.wrap(((a ^ added) & (a ^ sum)) ^ value) < 0) == not (0 <= exact <= 255)
}

proof fn shortcut_is_right(was: Registers, instruction: u8) {
  require was.carry <= 1, shortcut_of(instruction) is not :whole_formula

  spec solo = Solo { registers: was, wait: 0 }
  spec given = by_shortcut(was, instruction)
  spec now = was.after(instruction)
  claim given == solo.after(instruction)

  distance_is_right(was, instruction)
  store_is_right(was, instruction)
  masks = masks_of(instruction)
  if shortcut_of(instruction) is :add {
    prove value_for(instruction, was) == was.value_of(operand(instruction))
    short_sum_is_right(
      was.a,
      value_for(instruction, was),
      mask(was.carry == 1) & masks.carry_in,
      masks.subtract,
    )
  } else {
    prove given.registers.a == now.a
  }

  prove given.wait == solo.after(instruction).wait
}

proof fn shortcut_suffices(was: Solo, now: Solo, instruction: u8) {
  require was.registers.carry <= 1, shortcut_of(instruction) is not :whole_formula
  require now
    == if was.wait == 0 {
      by_shortcut(was.registers, instruction)
    } else {
      Solo { ..was, wait: was.wait - 1 }
    }

  claim now == was.after(instruction)

  shortcut_is_right(was.registers, instruction)
}

// A lane, once the sweep has gone over a part of the program.
pub spec fn Solo.swept(self, code: [u8]) -> Solo {
  last = code.last() else return self
  @swept(code[..code.size - 1]).after(last)
}

// The same, once the sweep has gone back to that part's start.
pub spec fn Solo.lapped(self, code: [u8]) -> Solo {
  next = @swept(code)
  Solo { registers: next.registers, wait: u8.wrap(next.wait + code.size) }
}

pub spec fn bits_in_first(count: Int, answers: Row, wanted: Row, counted: Row) -> Int {
  require 0 <= count <= lane_count
  claim 0 <= result <= 8 * count

  if count == 0 { return 0 }
  k = count - 1
  bits_in_first(k, answers, wanted, counted) + ((answers[k] ^ wanted[k]) & counted[k]).count_ones()
}
