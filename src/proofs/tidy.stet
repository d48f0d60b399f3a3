// Why tidying ends, and keeps a program's answers.
part of tidy

spec fn has_all(set: u64, part_of_it: u64) -> Bool { part_of_it & ~set == 0 }

spec fn below(end: ShortSize) -> u64 { (u64(1) <<% end) -% 1 }

proof fn visit_keeps_sets(
  reached: u64,
  visited: u64,
  due: u64,
  earlier: u64,
  next: u64,
  at: ShortSize,
  size: ShortSize,
) {
  require at < size, has_all(reached & below(size), visited), has_all(reached, due)
  require has_all(visited, earlier), has_all(visited, due & below(at))

  spec now = visited | (reached & (u64(1) <<% at))
  claim has_all((reached | next) & below(size), now) by bits
  claim has_all(reached | next, due) and has_all(now, earlier) by bits
  claim has_all(now, due & below(at + 1)) by bits
}

proof fn pass_visits_more(visited: u64, due: u64, earlier: u64, inside: u64) {
  require has_all(due & inside, earlier), earlier != due & inside, has_all(visited, due & inside)
  claim visited > earlier by bits
}

spec fn room_left(sets: [RegisterSet]) -> Int {
  claim result >= 0

  sets.sum(set => 255 - set)
}

proof fn set_grows(sets: [RegisterSet], at: Int, now: RegisterSet, changes: u8) {
  require 0 <= at < sets.size, sets[at] <= now
  claim (changes | (now ^ sets[at]) == 0) == (changes == 0 and now == sets[at])
  claim if now == sets[at] { sets.with_item_at(at, now) == sets }
  claim room_left(sets.with_item_at(at, now)) == room_left(sets) - (now - sets[at])
}

// A register that's never written stays 0.
spec fn never_writes(bytes: Row, store: u8, exchange: u8) -> Bool {
  every k in 0..lane_count { bytes[k] != store and bytes[k] != exchange }
}

spec fn zeroed(instruction: u8, y_is_zero: Bool, z_is_zero: Bool) -> u8 {
  digit = operand(instruction)
  is_zero = (y_is_zero and digit == register_y) or (z_is_zero and digit == register_z)
  if is_zero and instruction < instructions.first_jump {
    with_operand(instruction, 0)
  } else {
    instruction
  }
}

proof fn zeroing_keeps_effect(
  was: machine.Registers,
  instruction: u8,
  y_is_zero: Bool,
  z_is_zero: Bool,
) {
  require if y_is_zero {
    was.y == 0 and instruction != store_y and instruction != exchange_y
  }

  require if z_is_zero {
    was.z == 0 and instruction != store_z and instruction != exchange_z
  }

  spec other = zeroed(instruction, y_is_zero, z_is_zero)
  spec now = was.after(instruction)
  claim was.after(other) == now and operation(other) == operation(instruction)
  claim (not y_is_zero or now.y == 0) and (not z_is_zero or now.z == 0)
  claim instruction < instructions.first_jump or other == instruction

  prove operation(other) == operation(instruction)
  prove was.value_of(operand(other)) == was.value_of(operand(instruction))
}

proof fn zeroing_keeps_answer(
  one: [u8],
  other: [u8],
  y_is_zero: Bool,
  z_is_zero: Bool,
  was: machine.Registers,
  at: Int,
  laps: Int,
) {
  require one.size == other.size, not y_is_zero or was.y == 0, not z_is_zero or was.z == 0
  require every k, byte in one {
    other[k] == zeroed(byte, y_is_zero, z_is_zero)
      and not (y_is_zero and (byte == store_y or byte == exchange_y))
      and not (z_is_zero and (byte == store_z or byte == exchange_z))
  }

  claim answer_from(one, was, at, laps) == answer_from(other, was, at, laps)
  decreases (laps, one.size - at)

  if 0 <= at < one.size {
    zeroing_keeps_effect(was, one[at], y_is_zero, z_is_zero)
    target = at + distance(one[at])
    if not was.takes_jump(one[at]) {
      zeroing_keeps_answer(one, other, y_is_zero, z_is_zero, was.after(one[at]), at + 1, laps)
    } else {
      if target > at {
        zeroing_keeps_answer(one, other, y_is_zero, z_is_zero, was, target, laps)
      }

      if laps > 0 {
        zeroing_keeps_answer(one, other, y_is_zero, z_is_zero, was, target, laps - 1)
      }
    }
  }
}

// Whatever can follow a reachable instruction is reachable.
spec fn hops_land_in(bytes: Row, size: Int, at: Int, set: u64) -> Bool {
  require 0 <= at < lane_count

  (one, other) = (at + effects[bytes[at]].hop, at + effects[bytes[at]].other_hop)
  (not (0 <= one < size) or has_bit(set, one)) and (not (0 <= other < size) or has_bit(set, other))
}

spec fn are_followed(bytes: Row, size: ShortSize, visited: u64, reached: u64) -> Bool {
  every at in 0..size {
    if has_bit(visited, at) { hops_land_in(bytes, size, at, reached) }
  }
}

spec fn is_closed(bytes: Row, size: ShortSize, reached: u32) -> Bool {
  opaque

  (size == 0 or has_bit32(reached, 0))
    and (every at in size..lane_count { not has_bit32(reached, at) })
    and are_followed(bytes, size, u64(reached), u64(reached))
}

proof fn hop_sets_bit(reached: u64, at: Int, hop: Hop) {
  require 0 <= at < lane_count, has_bit(reached, at), 0 <= at + hop < lane_count
  claim has_bit((reached & (u64(1) <<% at)).rotate_left(Int(hop) & 63), at + hop)
}

proof fn visit_is_followed(bytes: Row, size: ShortSize, visited: u64, reached: u64, at: Int) {
  require 0 <= at < size, are_followed(bytes, size, visited, reached)

  spec effect = effects[bytes[at]]
  spec here = reached & (u64(1) <<% at)
  spec next = here.rotate_left(Int(effect.hop) & 63) | here.rotate_left(Int(effect.other_hop) & 63)
  claim are_followed(bytes, size, visited | here, reached | next)

  prove every k in 0..64 {
    has_bit(reached | next, k)
      == (has_bit(reached, k)
        or has_bit(here.rotate_left(Int(effect.hop) & 63), k)
        or has_bit(here.rotate_left(Int(effect.other_hop) & 63), k))
  }

  prove every k in 0..64 {
    has_bit(visited | here, k) == (has_bit(visited, k) or (k == at and has_bit(reached, at)))
  }

  if has_bit(reached, at) and 0 <= at + effect.hop < size { hop_sets_bit(reached, at, effect.hop) }
  if has_bit(reached, at) and 0 <= at + effect.other_hop < size {
    hop_sets_bit(reached, at, effect.other_hop)
  }
}

// The registers that matter before each instruction, with a margin at both ends.
type Sets = [RegisterSet; margin + 2 * lane_count]

spec fn ends_need_a(sets: Sets, size: Int) -> Bool {
  every k in 0..sets.size { margin <= k < margin + size or sets[k] == in_a }
}

spec fn later_of(bytes: Row, sets: Sets, at: Int) -> RegisterSet {
  require 0 <= at < lane_count

  effect = effects[bytes[at]]
  (sets[margin + at + effect.hop] | sets[margin + at + effect.other_hop]) % in_path
}

spec fn is_settled(bytes: Row, sets: Sets, at: Int) -> Bool {
  require 0 <= at < lane_count

  sets[margin + at] | needs[bytes[at]][later_of(bytes, sets, at)] == sets[margin + at]
}

proof fn needs_are_small(instruction: u8, later: RegisterSet) {
  require later < in_path
  claim needs[instruction][later] < 2 * in_path
}

proof fn bit_is_shifted_in(found: u32, set: RegisterSet) {
  require set < 2 * in_path

  spec now = (found <<% 1) | u32(set / in_path)
  claim has_bit32(now, 0) == (set >= in_path)
  claim every k in 1..lane_count { has_bit32(now, k) == has_bit32(found, k - 1) }
}

proof fn hops_are_right(instruction: u8) {
  spec effect = effects[instruction]
  claim effect.hop
    == if instruction == halt {
      lane_count
    } else if is_jump(instruction) {
      distance(instruction)
    } else {
      1
    }

  claim effect.other_hop == 1 or operation(instruction) is :halt | :jump
}

// Where an instruction goes when those that aren't kept are dropped.
spec fn rank(kept: u32, at: Int) -> Int {
  claim -1 <= result <= max(at, 0) and (result < 0) == (at < 0)

  if at <= 0 {
    return if at < 0 { -1 } else { 0 }
  }

  rank(kept, at - 1) + if has_bit32(kept, at - 1) { 1 } else { 0 }
}

proof fn rank_is_count(kept: u32, end: Int) {
  require 0 <= end < 64
  claim (u64(kept) & ((u64(1) <<% end) -% 1)).count_ones() == rank(kept, end)

  if end > 0 {
    rank_is_count(kept, end - 1)
    prove (u64(kept) & ((u64(1) <<% end) -% 1)).count_ones()
      == (u64(kept) & ((u64(1) <<% (end - 1)) -% 1)).count_ones()
        + (if has_bit32(kept, end - 1) { 1 } else { 0 })
  }
}

proof fn rank_rises(kept: u32, from: Int, to: Int) {
  require 0 <= from <= to
  claim rank(kept, from) + (if from < to and has_bit32(kept, from) { 1 } else { 0 })
    <= rank(kept, to)
  claim if every k in from..to { not has_bit32(kept, k) } { rank(kept, from) == rank(kept, to) }
  decreases to

  if from < to { rank_rises(kept, from, to - 1) }
}

proof fn ranks_rise(kept: u32) {
  claim rank(kept, lane_count) == kept.count_ones()
  claim every to in 0..=lane_count {
    every from in 0..to {
      if has_bit32(kept, from) { rank(kept, from) < rank(kept, to) }
    }
  }
}

proof fn next_is_first(kept: u32, left: u32, from: Int) {
  require 0 <= from <= lane_count, rank(kept, from) < rank(kept, lane_count)
  require every k in 0..lane_count { has_bit32(left, k) == (k >= from and has_bit32(kept, k)) }

  spec at = left.trailing_zeros()
  claim left != 0
    and from <= at < lane_count
    and has_bit32(kept, at)
    and rank(kept, at) == rank(kept, from)
  claim every k in from..at { not has_bit32(kept, k) }

  rank_rises(kept, from, at)
}

spec fn aimed(instruction: u8, kept: u32, at: Int) -> u8? {
  require 0 <= at < lane_count

  if not is_jump(instruction) { return instruction }
  with_distance(instruction, rank(kept, at + distance(instruction)) - rank(kept, at))
}

spec fn is_packed(bytes: Row, kept: u32, short: Short) -> Bool {
  short.size == rank(kept, lane_count) and every at in 0..lane_count {
    if has_bit32(kept, at) {
      rank(kept, at) < short.size and aimed(bytes[at], kept, at) == short.bytes[rank(kept, at)]
    }
  }
}

// All that `tidy` has worked out.
spec data Plan { bytes: Row, size: ShortSize, reached: u32, needed: u32, sets: Sets, short: Short }

spec fn Plan.is_sound(self) -> Bool {
  opaque

  is_closed(@bytes, @size, @reached)
    and ends_need_a(@sets, @size)
    and is_packed(@bytes, @reached & @needed, @short)
    and every at in 0..@size {
      is_settled(@bytes, @sets, at) and has_bit32(@needed, at) == (@sets[margin + at] >= in_path)
    }
}

spec fn agree(one: machine.Registers, other: machine.Registers, set: RegisterSet) -> Bool {
  (set & in_a == 0 or one.a == other.a)
    and (set & in_x == 0 or one.x == other.x)
    and (set & in_y == 0 or one.y == other.y)
    and (set & in_z == 0 or one.z == other.z)
    and (set & in_carry == 0 or one.carry == other.carry)
}

proof fn needs_are_listed(instruction: u8, later: RegisterSet) {
  require later < in_path

  spec (flow, other) = (effects[instruction].flow, effects[instruction].other_flow)
  spec uses = (if flow.writes & (later | in_path) != 0 { flow.reads | in_path } else { 0 })
    | (if other.writes & (later | in_path) != 0 { other.reads | in_path } else { 0 })
  claim needs[instruction][later] == (later & ~(flow.writes | other.writes)) | uses
}

// An instruction changes only what its flows write, and that depends only on what they read.
proof fn flows_are_right(one: machine.Registers, other: machine.Registers, instruction: u8) {
  spec (flow, second) = (effects[instruction].flow, effects[instruction].other_flow)
  spec (one_now, other_now) = (one.after(instruction), other.after(instruction))
  claim agree(one, one_now, ~(flow.writes | second.writes))
  claim if agree(one, other, flow.reads) { agree(one_now, other_now, flow.writes) }
  claim if agree(one, other, second.reads) { agree(one_now, other_now, second.writes) }
}

proof fn paths_are_right(one: machine.Registers, other: machine.Registers, instruction: u8) {
  spec flow = effects[instruction].flow
  claim if instruction == halt or (is_jump(instruction) and distance(instruction) != 1) {
    flow.writes == in_path
      and if agree(one, other, flow.reads) {
        one.takes_jump(instruction) == other.takes_jump(instruction)
      }
  }

  claim if instruction == halt or is_jump(instruction) {
    one.after(instruction) == one and other.after(instruction) == other
  }
}

proof fn needs_are_right(
  one: machine.Registers,
  other: machine.Registers,
  instruction: u8,
  set: RegisterSet,
  later: RegisterSet,
) {
  require later < in_path, set | needs[instruction][later] == set, agree(one, other, set)

  spec steers = instruction == halt or (is_jump(instruction) and distance(instruction) != 1)
  claim agree(one.after(instruction), other.after(instruction), later)
  claim if set < in_path { not steers and agree(one.after(instruction), other, later) }
  claim if steers { one.takes_jump(instruction) == other.takes_jump(instruction) }

  needs_are_listed(instruction, later)
  flows_are_right(one, other, instruction)
  flows_are_right(other, one, instruction)
  paths_are_right(one, other, instruction)
  (flow, second) = (effects[instruction].flow, effects[instruction].other_flow)
  sets_are_met(set, later, flow, second)
  if flow.writes & (later | in_path) != 0 { agrees_on_less(one, other, set, flow.reads) }
  if second.writes & (later | in_path) != 0 { agrees_on_less(one, other, set, second.reads) }
  (one_now, other_now) = (one.after(instruction), other.after(instruction))
  left_alone = later & ~(flow.writes | second.writes)
  agrees_on_less(one, other, set, left_alone)
  agrees_on_less(one, one_now, ~(flow.writes | second.writes), left_alone)
  agrees_on_parts(one_now, other_now, later, flow.writes, second.writes)
}

proof fn sets_are_met(set: RegisterSet, later: RegisterSet, flow: Flow, other: Flow) {
  spec (matters, other_matters) =
    (flow.writes & (later | in_path) != 0, other.writes & (later | in_path) != 0)
  spec left_alone = later & ~(flow.writes | other.writes)
  spec uses = (if matters { flow.reads | in_path } else { 0 })
    | (if other_matters { other.reads | in_path } else { 0 })

  require set | (left_alone | uses) == set

  claim left_alone & ~set == 0 and left_alone & ~(~(flow.writes | other.writes)) == 0
  claim if matters { flow.reads & ~set == 0 and set >= in_path }
  claim if other_matters { other.reads & ~set == 0 and set >= in_path }
  claim if set < in_path { left_alone == later }
  claim matters or flow.writes != in_path
}

proof fn agrees_on_less(
  one: machine.Registers,
  other: machine.Registers,
  set: RegisterSet,
  less: RegisterSet,
) {
  require agree(one, other, set), less & ~set == 0
  claim agree(one, other, less)
}

proof fn agrees_on_parts(
  one: machine.Registers,
  other: machine.Registers,
  set: RegisterSet,
  first: RegisterSet,
  second: RegisterSet,
) {
  require agree(one, other, set & ~(first | second))
  require first & (set | in_path) == 0 or agree(one, other, first)
  require second & (set | in_path) == 0 or agree(one, other, second)
  claim agree(one, other, set)
}

// What the plan says of one reachable instruction.
proof fn plan_covers(plan: Plan, at: Int) {
  require plan.is_sound(), 0 <= at < plan.size, has_bit32(plan.reached, at)

  spec (kept, instruction) = (plan.reached & plan.needed, plan.bytes[at])
  claim is_settled(plan.bytes, plan.sets, at)
    and has_bit32(kept, at) == (plan.sets[margin + at] >= in_path)
  claim hops_land_in(plan.bytes, plan.size, at, u64(plan.reached))
    and ends_need_a(plan.sets, plan.size)
  claim if has_bit32(kept, at) {
    rank(kept, at) < plan.short.size
      and aimed(instruction, kept, at) == plan.short.bytes[rank(kept, at)]
  }
}

proof fn plan_ends(plan: Plan, at: Int) {
  require plan.is_sound(), -margin <= at < 2 * lane_count, not (0 <= at < plan.size)

  spec kept = plan.reached & plan.needed
  claim plan.sets[margin + at] == in_a and not (0 <= rank(kept, at) < plan.short.size)
}

proof fn aiming_keeps_kind(jump: u8, wanted: Int, other: u8) {
  require is_jump(jump), -64 <= wanted <= 64, with_distance(jump, wanted) == other
  claim is_jump(other) and operation(other) == operation(jump) and distance(other) == wanted
}

proof fn packing_keeps_answer(
  plan: Plan,
  one: machine.Registers,
  other: machine.Registers,
  at: Int,
  laps: Int,
) {
  require plan.is_sound(), -margin <= at < 2 * lane_count, agree(one, other, plan.sets[margin + at])
  require if 0 <= at < plan.size { has_bit32(plan.reached, at) }

  spec kept = plan.reached & plan.needed
  spec (long, short) = (plan.bytes[..plan.size], plan.short.program())
  claim answer_from(long, one, at, laps) == answer_from(short, other, rank(kept, at), laps)

  decreases (laps, 2 * lane_count - at)

  unfold answer_from(long, one, at, laps)
  if not (0 <= at < plan.size) {
    plan_ends(plan, at)
    unfold answer_from(short, other, rank(kept, at), laps)
    return
  }

  instruction = plan.bytes[at]
  later = later_of(plan.bytes, plan.sets, at)
  plan_covers(plan, at)
  hops_are_right(instruction)
  needs_are_right(one, other, instruction, plan.sets[margin + at], later)
  paths_are_right(one, other, instruction)
  if instruction == halt {
    unfold answer_from(short, other, rank(kept, at), laps)
    prove one.a == other.a
    return
  }

  next = if one.takes_jump(instruction) { at + distance(instruction) } else { at + 1 }
  now = if has_bit32(kept, at) { other.after(instruction) } else { other }
  prove next == at + effects[instruction].hop or next == at + effects[instruction].other_hop
  prove plan.sets[margin + next] & ~later & 31 == 0
  prove agree(one.after(instruction), now, plan.sets[margin + next])
  prove if 0 <= next < plan.size { has_bit32(plan.reached, next) }
  if next > at {
    packing_keeps_answer(plan, one.after(instruction), now, next, laps)
  }

  if next < at and laps > 0 { packing_keeps_answer(plan, one, now, next, laps - 1) }
  if has_bit32(kept, at) {
    unfold answer_from(short, other, rank(kept, at), laps)
    if is_jump(instruction) {
      aiming_keeps_kind(
        instruction,
        rank(kept, at + distance(instruction)) - rank(kept, at),
        short[rank(kept, at)],
      )
      paths_are_right(other, other, short[rank(kept, at)])
      if next > at { rank_rises(kept, at, next) }
      if 0 <= next < at { rank_rises(kept, next, at) }
      prove answer_from(long, one, at, laps) == answer_from(short, other, rank(kept, at), laps)
    } else {
      prove answer_from(long, one, at, laps) == answer_from(short, other, rank(kept, at), laps)
    }
  }
}

proof fn tidying_keeps_answers(program: Short, takes_y: Bool, plan: Plan) {
  spec y_is_zero = not takes_y and never_writes(program.bytes, store_y, exchange_y)
  spec z_is_zero = never_writes(program.bytes, store_z, exchange_z)

  require plan.is_sound(), plan.size == program.size
  require every k in 0..lane_count {
    plan.bytes[k] == zeroed(program.bytes[k], y_is_zero, z_is_zero)
  }

  claim every x: u8, y: u8, laps: u8 {
    if takes_y or y == 0 {
      answer(plan.short.program(), x, y, laps) == answer(program.program(), x, y, laps)
    }
  } by {
    start = machine.Registers { a: x, x, y }
    zeroing_keeps_answer(
      program.program(),
      plan.bytes[..plan.size],
      y_is_zero,
      z_is_zero,
      start,
      0,
      laps,
    )
    packing_keeps_answer(plan, start, start, 0, laps)
  }
}
